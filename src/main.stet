// scrollstock [FILE]
//
// Reads a job from the file, or from standard input, and prints its cut list.
import cli
import io
import system
import ./cut_list
import ./job

// Works out how much bar to cut for tapered scrolls and collars. README.md describes the job file.
data Options {
  file: cli.FileOrDash?,  // the job; standard input if there's none
}

Options is cli.Cli { file as "FILE" }

const cannot_be_made: u8 = 1
const bad_input: u8 = 2
const output_lost: u8 = 3

// Prints the message on standard error, with any control characters escaped, and returns the code.
fn report(exit_code: u8, message: Str) -> u8 {
  io.report(exit_code, "scrollstock: {system.unquoted_line(message)}")
}

fn main() -> u8 {
  // What's printed is the cut list for the job that was read. There's none if either is refused.
  claim result != 0
    or not cli.read<Options> returned _
    or any io.Reader.read_all(_, _) returned input {
      input.utf8() is some(text)
        and io.printed() == cut_list.write(job.parse(text), job.parse(text).unit).bytes
    }

  claim if job.parse failed _ or cut_list.write failed _ {
    result != 0 and io.printed() == "".bytes
  }

  options = cli.read<Options>("scrollstock") catch e { return cli.report(e) }
  input = io.reader_or_stdin(options.file?.path()).read_all() catch e {
    return report(bad_input, "{e}")
  }

  text = input.utf8() else return report(bad_input, "the job isn't UTF-8 text")
  work = job.parse(text) catch mistake {
    return report(bad_input, "line {mistake.line_number}: {mistake.message}")
  }

  list = cut_list.write(work, work.unit) catch refused {
    for message in refused.messages { _ = report(cannot_be_made, message) }
    return cannot_be_made
  }

  io.with_stdout(add => add(list)) catch e {
    return report(output_lost, "the cut list is incomplete: {e}")
  }

  0
}
