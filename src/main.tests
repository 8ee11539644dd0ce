// These tests run the real main on a simulated machine.
import server/scenarios { CommandResult, run_command, start_command }
import ./helpers { job_lines }

fn with_tool(scene: fn()) {
  scenarios.run(main, autostart: false, files: [("collars.job", collars)], scene)
}

fn listed(list: Str) -> CommandResult { CommandResult { stdout: list + "\n" } }

// `messages` has a line for each message.
fn stopped(exit_code: Int, messages: Str) -> CommandResult {
  stderr = messages.lines().map(message => "scrollstock: {message}\n").join("")
  CommandResult { exit_code, stderr }
}

fn expect_answer(input: Str, options: Str, answer: CommandResult) {
  with_tool(() => { expect run_command(options, input: input) == answer })
}

fn expect_list(input: Str, list: Str, options: Str = "") {
  expect_answer(input, options, listed(list))
}

fn expect_refusal(input: Str, messages: Str, options: Str = "") {
  expect_answer(input, options, stopped(1, messages))
}

fn expect_mistake(input: Str, message: Str, options: Str = "") {
  expect_answer(input, options, stopped(2, message))
}

// ---- Input and output ----

const collars = """
  bar flat 12x4
  collar Band
    count 4
    around 24x12
  collar Ring
    bar round 6
    around round 20
    waste 5% + 1
  collar On edge
    bar flat 4x12
    around round 40
    neutral 0.4
  collar Clip
    count 2
    around 24x12
    taper 10 to 12x0
  """

// Band is 72 + 4 pi, On edge is 49.6 pi, and Ring is 26 pi before its waste. Each of Clip's wedges
// covers 10 of the bundle, takes 5 of stock, and has an axis of sqrt(10^2 + 2^2).
const collars_list = """
  Flat 12 x 4 mm: 7 blanks, 646 mm total
  Qty  Cut  Finished  Piece
    4   85      84.6  collar Band
    1  156     155.8  collar On edge
    2   75        85  collar Clip
                        each end: draw 5 out to 10, ending at 12x0

  Round 6 mm: 1 blank, 87 mm total
  Qty  Cut  Finished  Piece
    1   87      81.7  collar Ring
  """

test "the cut list is grouped by bar, from a file or standard input" with scenarios {
  with_tool(() => {
    expect run_command("collars.job") == listed(collars_list)
    expect run_command("", input: collars) == listed(collars_list)
    expect run_command("-", input: collars) == listed(collars_list)
  })
}

test "a missing file exits with 2" with scenarios {
  expect_mistake("", "\"x\": no such file or folder", options: "x")
}

test "a file that isn't text exits with 2" with scenarios {
  with_tool(() => {
    scenarios.write_file("binary", [u8(0xff)])
    expect run_command("binary") == stopped(2, "the job isn't UTF-8 text")
  })
}

test "a reader that goes away ends the tool with 141" with scenarios {
  with_tool(() => {
    process = start_command("collars.job")
    process.close_output()
    expect process.wait_for_exit(1m) == 141
  })
}

// ---- The cut list ----

const gate_job: [u8] = embed "../examples/gate.job"
const gate_list: [u8] = embed "../examples/gate.txt"

test "the example gate has every kind of piece" with scenarios {
  with_tool(() => {
    scenarios.write_file("gate.job", gate_job)
    expect run_command("gate.job") == CommandResult { stdout: gate_list.utf8_lossy() }
  })
}

test "a job in inches is cut to the next 32nd" with scenarios {
  // 3-1/2 + pi/4 is 4.2854, between 4-9/32 and 4-5/16.
  input = "units in\nbar square 1/4\ncollar\n count 3\n around 1-1/4x1/2"
  list = """
    Square 1/4 in: 3 blanks, 12-15/16 in total
    Qty     Cut  Finished  Piece
      3  4-5/16    4-9/32  collar
    """
  expect_list(input, list)
}

test "each scroll's last note is its overall size, and a collar has none" with scenarios {
  input = """
    bar flat 20x6
    waste 3
    scroll Finial
      count 2
      spiral log from 6 to 46 turns 1.75
      straight 120
      taper 80 to 30x1.5
    s-scroll Brace
      spiral archimedean from 12 to 60 turns 2
      straight 90
    collar Band
      around 20x12
    """
  list = """
    Flat 20 x 6 mm: 4 blanks, 1862 mm total
    Qty    Cut  Finished  Piece
      2  347.5     364.4  scroll Finial
                            first end: draw 60 out to 80, ending at 30x1.5
                            overall 168.2x82.6
      1   1081    1077.7  s-scroll Brace
                            overall 272.1x124.9
      1     86      82.8  collar Band
    """
  expect_list(input, list)
}

test "a collar's corners, gap, waste and neutral axis all reach its cut" with scenarios {
  input = """
    bar flat 20x6
    waste 3
    collar Band #2
      count 4
      around 20x10 corner 5
      gap 2
    collar Own waste
      around 20x12
      waste 5%
    neutral 0.4
    collar On edge
      bar flat 6x20
      around round 40
      gap 20
    """
  list = """
    Flat 20 x 6 mm: 6 blanks, 523 mm total
    Qty   Cut  Finished  Piece
      4  71.5      68.3  collar Band #2
      1    87      82.8  collar Own waste
      1   150     146.6  collar On edge
    """
  expect_list(input, list)
}

test "a taper at just the second end has a note for that end" with scenarios {
  input = """
    bar round 12
    scroll Spike
      spiral archimedean from 15 to 50 turns 1-1/4
      straight 150
      taper none
      taper 100 to 12x0
    """
  list = """
    Round 12 mm: 1 blank, 406.5 mm total
    Qty    Cut  Finished  Piece
      1  406.5     456.4  scroll Spike
                            second end: draw 50 out to 100, ending at 12x0
                            overall 209.3x109.7
    """
  expect_list(input, list)
}

const readme: [u8] = embed "../README.md"
const examples = embed "../examples/"

// Indents the text as README.md does.
fn as_sample(text: Str) -> Text {
  text.lines().map(written => if written.is_empty() { "\n" } else { "    {written}\n" }).join("")
}

test "each command in README.md prints the list that follows it" with scenarios {
  page = readme.utf8_lossy()
  commands = page.split_text("    tmp/main ").list()[1..]
  expect commands.size == 4
  (arguments, some(below)) = each(commands).cut('\n') else panic("a list follows the command")
  with_tool(() => {
    (name, contents) = examples.first_where(((name, _)) => arguments.ends_with("examples/{name}"))
      else panic("the command names an example")
    expect page.contains(as_sample(contents.utf8_lossy()))

    scenarios.write_file("examples/{name}", contents)
    answer = run_command(arguments)
    expect answer.exit_code == 0 and below.contains("\n\n{as_sample(answer.stdout)}\n")
  })
}

// ---- Reading a job ----

test "a job that can't be read exits with 2" with scenarios {
  expect_mistake("bar round 0", "line 1: expected a length above zero, not `0`")
}

test "a lone carriage return ends a line, and its comment" with scenarios {
  list = """
    Flat 20 x 6 mm: 4 blanks, 332 mm total
    Qty  Cut  Finished  Piece
      4   83      82.8  collar Band
    """
  expect_list("bar flat 20x6\r\ncollar Band # lower rail\r  count 4\n  around 20x12\r", list)
}

test "other comments end nothing, and a whole piece can be commented out" with scenarios {
  input = """
    bar flat 20x6
    scroll straight tail
    # the jig is on the wall
      spiral log from 8 to 40 turns 1.5
    #  count 3
      # collar it to the rail
      straight 110
    # scroll Hook
    #   count 6
      # spiral log from 6 to 25 turns 1
    collar top bar 2
      count 2
      around 20x12
    """
  list = """
    Flat 20 x 6 mm: 3 blanks, 494.5 mm total
    Qty    Cut  Finished  Piece
      1  328.5     328.4  scroll straight tail
                            overall 152.9x74.5
      2     83      82.8  collar top bar 2
    """
  expect_list(input, list)
}

test "a line that's left under a commented-out piece exits with 2" with scenarios {
  input = """
    bar flat 20x6
    c-scroll Infill
      spiral log from 8 to 40 turns 1.5
      straight 110
    # scroll Hook
      count 6
      spiral log from 6 to 25 turns 1
    """
  expect_mistake(input, "line 6: this line is under a piece that's commented out, on line 5")
}

test "a line under a commented-out piece is reported before an earlier mistake" with scenarios {
  input = "bar flat 20x0\r\ncollar Band\r\n  around 20x12\r\n##collar Spare\r\n\r\n  count 3\r\n"
  expect_mistake(input, "line 6: this line is under a piece that's commented out, on line 4")
}

test "a line's words at the end of a name exit with 2" with scenarios {
  (piece, words) = each(
    ("collar Band count 12\n  around 20x12\n", "count 12"),
    ("scroll Hook straight 120\n  spiral log from 8 to 40 turns 1.5\n", "straight 120"),
    ("scroll Hook taper 80 to 0\n  spiral log from 8 to 40 turns 1.5\n", "taper 80 to 0"),
  )
  expect_mistake(
    "bar flat 20x6\n" + piece,
    "line 2: the words `{words}` need their own line, indented under the piece",
  )
}

test "a line that a piece can't have is reported with those that it can" with scenarios {
  expect_mistake(
    "bar flat 20x6\ncollar Band\n  around 20x12\n  fit length 300\n",
    "line 4: this collar can't have `fit`, only around, gap, count, bar, neutral, waste, taper",
  )
}

// ---- Refusals ----

test "every piece that can't be made gets a reason, and there's no cut list" with scenarios {
  input = """
    bar square 6
    collar Fine
      around 20x10
    collar Open
      around 20x10 corner 5
      gap 11
    collar Thick
      around 20x10
      taper 10 to 7
    """
  messages = """
    line 4: collar Open can't be made: the gap is wider than the 10 mm of flat side that it's in
    line 7: collar Thick can't be made: the taper of 10 mm to 7x7 doesn't thin the bar, so it can't be drawn out from it
    """
  expect_refusal(input, messages)
}

// The lines of each piece are parted by semicolons.
table Impossible | lines: Str                                         | reason: Str {
  coils          | "scroll; spiral archimedean from 10 to 20 turns 3" | "its coils run into each other; try fewer turns, a larger scroll or a thinner end"
  straight       | "scroll; spiral log from 20 to 21 turns 0.98; straight 50" | "its coil runs into its straight; try a larger scroll or a thinner end"
  ends           | "c-scroll; spiral log from 8 to 40 turns 1.5; straight 20" | "its two ends run into each other; try a longer straight"
  closing        | "scroll; spiral log from 40 to 8 turns 1"          | "the spiral's outer radius isn't larger than its radius at the tip"
  long_taper     | "collar; around 10x10; taper 40 to 0"              | "the tapering is longer than the whole piece"
  steep_taper    | "collar; around 10x10; taper 3 to 0"               | "the taper of 3 mm to 0x0 is too short to lose that much thickness"
  corner         | "collar; around 10x10 corner 6"                    | "the corner's radius is more than half of the bundle's shorter side"
  open           | "collar; around round 10; gap 10"                  | "the gap is as wide as the bundle, so the collar would fall off"
  endless        | "collar; around round 1000000"                     | "it's more than a kilometre long"
  too_long       | "scroll; spiral log from 8 to 40 turns 1.5; fit length 50" | "it's too long for its opening, even with no straight"
  crowded        | "c-scroll; spiral log from 8 to 40 turns 1.5; fit length 50" | "its two ends run into each other; try a longer opening or smaller spirals; but it's too long for its opening, even with no straight"
  squat          | "s-scroll Squat; spiral log from 8 to 40 turns 1.5; fit length 150; fit height 120; bar flat 20x6" | "it's too long for its opening, even with no straight"
  small          | "scroll Small; spiral archimedean from 10 to 50 turns 2.5; straight 100; fit height 60; bar square 10" | "its coils run into each other; try fewer turns, a larger scroll or a thinner end"
  too_high       | "scroll; spiral log from 8 to 40 turns 1.5; fit height 6" | "it's too high for its opening, however small its spirals are"
  vast           | "s-scroll; spiral log from 90000 to 90001 turns 0.01; fit length 1000000" | "it would need a radius or a straight of a kilometre to fill its opening"
}

test "each refusal gives its own reason, whichever unit is shown" with scenarios {
  piece = each(Impossible.all)
  name = piece.lines.cut(';').0
  expect_refusal(
    job_lines("bar square 6;{piece.lines}"),
    "line 2: {name} can't be made: {piece.reason}",
    options: each("", "--show in"),
  )
}

test "a scroll whose straight is written is told to lengthen it, even with `fit height`"
    with scenarios {
  input = """
    bar flat 20x6
    c-scroll Tight
      spiral log from 8 to 40 turns 1.5
      straight 10
      fit height 90
    """
  message = "line 2: c-scroll Tight can't be made: "
    + "its two ends run into each other; try a longer straight"
  expect_refusal(input, message)
}

test "a scroll whose straight is fitted isn't told to lengthen it" with scenarios {
  input = """
    bar flat 20x6
    c-scroll Tight
      spiral log from 8 to 40 turns 1.5
      fit length 140
      fit height 90
    """
  message = "line 2: c-scroll Tight can't be made: "
    + "its two ends run into each other; try a longer opening or smaller spirals"
  expect_refusal(input, message)
}

test "a scroll whose ends meet, and that's too long as well, gets both reasons" with scenarios {
  input = """
    bar flat 20x6
    c-scroll Crowded
      spiral log from 8 to 40 turns 1.5
      fit length 50
    """
  message = "line 2: c-scroll Crowded can't be made: "
    + "its two ends run into each other; try a longer opening or smaller spirals; "
    + "but it's too long for its opening, even with no straight"
  expect_refusal(input, message)
}

// ---- Fitting ----

test "a scroll that's fitted to a length is given its straight, and its waste as usual"
    with scenarios {
  input = """
    bar square 10
    waste 5% + 3
    scroll Hook
      spiral log from 10 to 45 turns 1.25
      taper 90 to 2
      fit length 250
    """
  list = """
    Square 10 mm: 1 blank, 381.5 mm total
    Qty    Cut  Finished  Piece
      1  381.5     413.3  scroll Hook
                            first end: draw 37.2 out to 90, ending at 2x2
                            straight 198.8
                            overall 250x88.5
    """
  expect_list(input, list)
}

test "a C that's fitted to both sides has one note for its one spiral line" with scenarios {
  input = """
    bar flat 20x6
    c-scroll Infill
      count 8
      spiral log from 8 to 40 turns 1.5
      taper 70 to 20x1
      fit length 300
      fit height 90
    """
  list = """
    Flat 20 x 6 mm: 8 blanks, 5256 mm total
    Qty  Cut  Finished  Piece
      8  657     715.1  c-scroll Infill
                          each end: draw 40.8 out to 70, ending at 20x1
                          spiral log from 10 to 49.9 turns 1.5
                          straight 195.9
                          overall 300x90
    """
  expect_list(input, list)
}

test "an S with two spirals is fitted along the line between their centres" with scenarios {
  input = """
    bar round 10
    s-scroll Brace
      fit height 150
      fit length 450
      spiral archimedean from 12 to 60 turns 2
      spiral log from 10 to 35 turns 1.25
      taper 100 to 2
      taper 60 to 2
    """
  list = """
    Round 10 mm: 1 blank, 1052.5 mm total
    Qty     Cut  Finished  Piece
      1  1052.5    1146.3  s-scroll Brace
                             first end: draw 41.3 out to 100, ending at 2x2
                             second end: draw 24.8 out to 60, ending at 2x2
                             spiral archimedean from 14.9 to 74.4 turns 2
                             spiral log from 12.4 to 43.4 turns 1.25
                             straight 296.9
                             overall 450x150
    """
  expect_list(input, list)
}

test "a pattern that's too small for its bar and taper is enlarged, in inches" with scenarios {
  input = """
    units in
    bar flat 3/4x1/4
    scroll Crest
      spiral log from 1/16 to 5/16 turns 1.5
      straight 2
      taper 6 to 3/4x1/16
      fit height 4-1/2
    """
  list = """
    Flat 3/4 x 1/4 in: 1 blank, 12-11/16 in total
    Qty       Cut  Finished  Piece
      1  12-11/16  14-29/32  scroll Crest
                               first end: draw 3-3/4 out to 6, ending at 3/4x1/16
                               spiral log from 1/2 to 2-9/16 turns 1.5
                               overall 4-5/8x4-1/2
    """
  expect_list(input, list)
}

test "a scroll with both a straight and a fitted length exits with 2" with scenarios {
  input = """
    bar flat 20x6
    c-scroll Both
      spiral log from 8 to 40 turns 1.5
      straight 110
      fit length 300
    """
  expect_mistake(
    input,
    "line 5: `fit length` works out the straight, so it can't go with `straight`",
  )
}

// ---- Showing another unit ----

test "a cut that's shown in inches is rounded up from the metal, and not from the cut in mm"
    with scenarios {
  input = """
    bar flat 20x6
    waste 3
    scroll Finial
      count 2
      spiral log from 6 to 45 turns 1.75
      straight 120
      taper 80 to 30x1.5
    """
  list = """
    Flat 20 x 6 mm: 2 blanks, 27-1/8 in total
    Qty      Cut  Finished  Piece
      2  13-9/16   14-7/32  scroll Finial
                              first end: draw 2-3/8 out to 3-5/32, ending at 1-3/16x1/16
                              overall 6-19/32x3-7/32
    """
  expect_list(input, list, options: "--show in")
}

test "a cut that's shown in millimetres goes to the next half" with scenarios {
  input = """
    units in
    bar flat 1/2x1/8
    collar Band
      count 40
      around 1x1/2
    """
  list = """
    Flat 1/2 x 1/8 in: 40 blanks, 3460 mm total
    Qty   Cut  Finished  Piece
     40  86.5      86.2  collar Band
    """
  expect_list(input, list, options: "--show mm")
}

test "a job in inches is shown in millimetres, where a tip of 3/4 goes up to 19.1" with scenarios {
  input = """
    units in
    bar flat 3/4x1/4
    waste 1/8
    c-scroll Infill
      count 6
      spiral log from 3/8 to 1-3/4 turns 1.5
      straight 5
      taper 3 to 3/4x1/16
    """
  list = """
    Flat 3/4 x 1/4 in: 6 blanks, 3321 mm total
    Qty    Cut  Finished  Piece
      6  553.5     607.3  c-scroll Infill
                            each end: draw 47.6 out to 76.2, ending at 19.1x1.6
                            overall 222x82.9
    """
  expect_list(input, list, options: "--show mm")
}

test "each bar of a job file keeps its name, and its total adds up the cuts as shown"
    with scenarios {
  input = """
    bar round 10
    s-scroll Brace
      spiral archimedean from 12 to 60 turns 2
      spiral archimedean from 10 to 35 turns 1.25
      straight 93
      taper 100 to 2
      taper 60 to 0
    collar Band
      count 12
      bar flat 12x4
      around 20x12
    collar Ring
      count 5
      bar flat 12x4
      around round 21
    """
  list = """
    Round 10 mm: 1 blank, 28-1/16 in total
    Qty      Cut  Finished  Piece
      1  28-1/16  31-15/16  s-scroll Brace
                              first end: draw 1-5/8 out to 3-15/16, ending at 3/32x3/32
                              second end: draw 25/32 out to 2-3/8, ending at 0x0
                              overall 9-19/32x4-13/16

    Flat 12 x 4 mm: 17 blanks, 51-27/32 in total
    Qty     Cut  Finished  Piece
     12  3-1/32         3  collar Band
      5  3-3/32    3-3/32  collar Ring
    """
  with_tool(() => {
    scenarios.write_file("gate.job", input)
    expect run_command("--show in gate.job") == listed(list)
  })
}

test "showing a job in its own unit doesn't round its tapers" with scenarios {
  input = """
    bar square 10
    scroll Hook
      spiral log from 8 to 40 turns 1.25
      straight 100
      taper 70.25 to 1.25
    """
  list = """
    Square 10 mm: 1 blank, 244 mm total
    Qty  Cut  Finished  Piece
      1  244     287.4  scroll Hook
                          first end: draw 26.7 out to 70.25, ending at 1.25x1.25
                          overall 146.5x79.8
    """
  expect_list(input, list, options: each("", "--show mm"))
}

test "a fitted scroll's lines stay in the job's unit, with a comment in the other" with scenarios {
  input = """
    bar flat 20x6
    c-scroll Infill
      count 8
      spiral log from 8 to 40 turns 1.5
      taper 70 to 20x1
      fit length 300
      fit height 90
    """
  list = """
    Flat 20 x 6 mm: 8 blanks, 207 in total
    Qty     Cut  Finished  Piece
      8  25-7/8   28-5/32  c-scroll Infill
                             each end: draw 1-19/32 out to 2-3/4, ending at 25/32x1/32
                             spiral log from 10 to 49.9 turns 1.5  # from 0.394 to 1.965 in
                             straight 195.9  # 7.713 in
                             overall 11-13/16x3-9/16
    """
  expect_list(input, list, options: "--show in")
}

test "each fitted spiral's note spells its turns as its own line did" with scenarios {
  input = """
    bar flat 20x6
    c-scroll Uneven
      spiral log from 8 to 40 turns 1-1/2
      spiral archimedean from 10 to 30 turns 1.250
      fit length 320
      fit height 100
    """
  list = """
    Flat 20 x 6 mm: 1 blank, 29-29/32 in total
    Qty       Cut  Finished  Piece
      1  29-29/32  29-29/32  c-scroll Uneven
                               spiral log from 11.3 to 56.3 turns 1-1/2  # from 0.445 to 2.217 in
                               spiral archimedean from 14.1 to 42.2 turns 1.250  # from 0.555 to 1.661 in
                               straight 216  # 8.504 in
                               overall 12-5/8x3-15/16
    """
  expect_list(input, list, options: "--show in")
}

test "a comment in millimetres goes to the nearest 0.01, where 161.925 goes up" with scenarios {
  input = """
    units in
    bar flat 3/4x1/4
    scroll Crest
      spiral log from 1/16 to 5/16 turns 1.5
      taper 6 to 3/4x1/16
      fit height 4-1/2
      fit length 9
    """
  list = """
    Flat 3/4 x 1/4 in: 1 blank, 433 mm total
    Qty  Cut  Finished  Piece
      1  433     489.9  scroll Crest
                          first end: draw 95.3 out to 152.4, ending at 19.1x1.6
                          spiral log from 1/2 to 2-9/16 turns 1.5  # from 12.7 to 65.09 mm
                          straight 6-3/8  # 161.93 mm
                          overall 228.3x114.1
    """
  expect_list(input, list, options: "--show mm")
}

test "a refusal stays in the job's unit" with scenarios {
  stub = "bar square 10\nscroll Stub\n  spiral log from 8 to 40 turns 1.25\n  taper 5 to 0\n"
  message = "line 2: scroll Stub can't be made: "
    + "the taper of 5 mm to 0x0 is too short to lose that much thickness"
  expect_refusal(stub, message, options: "--show in")
}

test "a mistake is the same whichever unit is shown" with scenarios {
  input = "bar square 10\ncollar\n  around 20x0\n"
  options = each("", "--show in")
  expect_mistake(input, "line 3: expected a length above zero, not `0`", options)
}

const band = "bar flat 12x4\ncollar Band\n  around 20x12\n"

test "any other unit is named as a mistake, and there's no cut list" with scenarios {
  word = each("cm", "inch", "millimetre", "IN", "collars.job", "")
  expect_mistake(
    band,
    "expected `--show mm` or `--show in`, not `{word}`",
    options: "--show={word}",
  )
}

test "`--show` with no unit exits with 2" with scenarios {
  with_tool(() => {
    answer = run_command(each("--show", "collars.job --show"), input: band)
    expect answer.exit_code == 2 and answer.stdout == "" and answer.stderr.contains("--show")
  })
}
