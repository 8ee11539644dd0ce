// scrollstock [--show UNIT] [FILE]
//
// Reads a job from the file, or from standard input, and prints its cut list.
import cli
import io
import system
import ./cut_list
import ./job
import ./units { Unit }

// Works out how much bar to cut for tapered scrolls and collars. README.md describes the job file.
data Options {
  file: cli.FileOrDash?,  // the job; standard input if there's none
  show: Text?,  // the unit to show the list in, `mm` or `in`; the job's own if there's none
}

Options is cli.Cli { file as "FILE", show as "--show UNIT" }

const cannot_be_made: u8 = 1
const bad_input: u8 = 2
const output_lost: u8 = 3

// Prints the message on standard error, with any control characters escaped, and returns the code.
fn report(exit_code: u8, message: Str) -> u8 {
  io.report(exit_code, "scrollstock: {system.unquoted_line(message)}")
}

// Whether this is the unit that `--show` names, or the job's own if there's no such option.
spec fn is_asked_for(shown: Unit, options: Options, job_unit: Unit) -> Bool {
  if options.show is some(word) { shown.symbol == word } else { shown == job_unit }
}

fn main() -> u8 {
  // What's printed is the cut list for the job that was read, in the unit that was asked for.
  // There's none if the job or the list is refused.
  claim result != 0 or not cli.read<Options> returned _ or any cli.read<Options> returned given {
    any io.Reader.read_all(_, _) returned input {
      input.utf8() is some(text) and any shown: Unit {
        is_asked_for(shown, given, job.parse(text).unit)
          and io.printed() == cut_list.write(job.parse(text), shown).bytes
      }
    }
  }

  claim if job.parse failed _ or cut_list.write failed _ {
    result != 0 and io.printed() == "".bytes
  }

  options = cli.read<Options>("scrollstock") catch e { return cli.report(e) }
  var asked: Unit? = none
  if options.show is some(word) {
    asked = Unit.from_symbol(word)
    if asked is none {
      return report(bad_input, "expected `--show mm` or `--show in`, not `{word}`")
    }
  }

  input = io.reader_or_stdin(options.file?.path()).read_all() catch e {
    return report(bad_input, "{e}")
  }

  text = input.utf8() else return report(bad_input, "the job isn't UTF-8 text")
  work = job.parse(text) catch mistake {
    return report(bad_input, "line {mistake.line_number}: {mistake.message}")
  }

  list = cut_list.write(work, asked else work.unit) catch refused {
    for message in refused.messages { _ = report(cannot_be_made, message) }
    return cannot_be_made
  }

  io.with_stdout(add => add(list)) catch e {
    return report(output_lost, "the cut list is incomplete: {e}")
  }

  0
}
