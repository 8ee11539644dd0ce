import ./fit { Opening }
import ./helpers { job_lines, mm }
import ./scroll { Scroll, Spiral }

const band = "bar square 6\ncollar\n  around 20x10\n"

const hook = "bar square 6\nscroll\n  spiral log from 8 to 45 turns 1\n"

fn mistake_in(text: Str) -> Text {
  _ = parse(text) catch mistake { return "{mistake.line_number}: {mistake.message}" }
  "no mistake"
}

fn Kind.shape_line(self) -> Str {
  if self is :collar { "around 20x10" } else { "spiral log from 8 to 45 turns 1" }
}

// ---- Line endings ----

test "a file from Windows reads the same" {
  expect parse("\u{feff}" + band.replace("\n", "\r\n")) == parse(band)
}

test "CR LF is one line ending, and LF CR is two" {
  (endings, number) = each(("\r\n", 2), ("\n\r", 3), ("\r\r", 3), ("\r\r\n", 3), ("\r\n\n", 3))
  expect mistake_in("bar square 6{endings}collar") == "{number}: this collar has no `around` line"
}

table LineEnding | text: Str {
  lf             | "\n"
  cr_lf          | "\r\n"
  cr             | "\r"
}

table Passage | lines: Str {
  piece       | "collar Band # lower rail;  around 20x10"
  count       | "  count 4"
  taper       | "  taper 9 to 0 # a point"
  setting     | "waste 3"
  blank       | ""
  remark      | "# a note"
  left_out    | "# scroll Hook"
}

type Passages = List<Passage> where it.size <= 6
type LineEndings = List<LineEnding> where it.size > 0

test "a job and its mistakes are the same however its lines end" (
  passages: Passages,
  endings: LineEndings,
) {
  plain =
    job_lines("bar square 6;collar;  around 9x9" + passages.map(next => ";{next.lines}").join(""))
  var text = ""
  for index, written in plain.split('\n').list() {
    ending = endings[index % endings.size]

    // A blank line's LF would join the CR before it, as one line ending.
    is_joined = written.is_empty() and ending is :lf and text.ends_with("\r")
    text.add(written + if is_joined { "\r\n" } else { ending.text })
  }

  expect mistake_in(text) == mistake_in(plain)
  if mistake_in(plain) == "no mistake" { expect parse(text) == parse(plain) }
}

// ---- Commented-out pieces ----

test "a comment that reads like a piece ends the one that it's in, and is named in the mistake" {
  expect mistake_in("bar square 6\ncollar\n# collar it to the rail\n\n  around 20x10")
    == "5: this line is under a piece that's commented out, on line 3"
}

// A piece, and which of its lines to comment out. `prefix` is what goes before its first line.
data Draft { kind: Kind, is_named: Bool, prefix: Prefix?, lines: [DraftLine; 3] }
data DraftLine { above: Aside?, is_kept: Bool }
type Drafts = List<Draft> where 1 <= it.size <= 4

table Prefix | text: Str {
  spaced     | "# "
  tight      | "#"
  doubled    | "## "
  twice      | "# # "
  tabbed     | "#\t "
}

// These neither start a piece nor end one.
table Aside | text: Str {
  blank     | ""
  bare      | "#"
  remark    | "# the scroll jig"
  plural    | "# collars go on last"
  setting   | "# waste 3"
  indented  | "  # collar it to the rail"
}

test "a commented-out piece's lines never reach another piece" (drafts: Drafts) {
  // `without` has blank lines in place of the pieces that are commented out.
  var text = "bar square 6\n", without = "bar square 6\n", first_stray: Int? = none
  for draft in drafts {
    head = draft.kind.word + if draft.is_named { " Hook # a note\n" } else { "\n" }
    text.add((draft.prefix?.text else "") + head)
    without.add(if draft.prefix is none { head } else { "\n" })
    for at, own in ["count 2", draft.kind.shape_line(), "taper 9 to 0"] {
      if draft.lines[at].above is some(aside) {
        text.add("{aside.text}\n")
        without.add("\n")
      }

      is_kept = draft.prefix is none or draft.lines[at].is_kept
      text.add(if is_kept { "  {own}\n" } else { "#  {own}\n" })
      without.add(if draft.prefix is none { "  {own}\n" } else { "\n" })
      if is_kept and draft.prefix is not none { first_stray = first_stray else text.count("\n") }
    }
  }

  last = "collar\n  around 20x10\n"
  if first_stray is some(number) {
    mistake = mistake_in(text + last)
    expect mistake.starts_with("{number}: ") and mistake.contains("commented out")
  } else {
    expect parse(text + last) == parse(without + last)
  }
}

// ---- Settings ----

test "settings reach the pieces below them, and a piece's own stay with it" {
  parsed = parse("""
    bar square 6
    waste 2
    collar Own settings
      around 20x10
      count 4
      bar round 8
      waste 5%
      neutral 0.4
    collar
      around 20x10
    bar square 10
    collar
      around 20x10
    """)
  expect parsed.items.map(item => (item.line_number, item.count)) == [(3, 4), (9, 1), (12, 1)]
  expect parsed.items[0].name == "collar Own settings"

  pieces = parsed.items.map(item => item.piece)
  expect pieces.map(made => made.bar.width) == [8 * mm, 6 * mm, 10 * mm]
  expect pieces.map(made => made.neutral) == [400_000, 500_000, 500_000]
  expect pieces.map(made => (made.waste.share, made.waste.length))
    == [(50_000, 0), (0, 2 * mm), (0, 2 * mm)]
}

test "a setting that lost its indent is reported, even if the piece below it has its own" {
  expect mistake_in(band + "waste 10\ncollar\n  around 20x10\n  waste 1")
    == "4: no piece below uses this `waste`; indent it if it's for the one above"
}

test "a setting may pass over a piece that has its own, and a default needn't be used" {
  own = "collar\n  around 20x10\n  waste 1\n"
  parsed = parse(band + "waste 3\n" + own + "collar\n  around 20x10")
  expect parsed.items.map(item => item.piece.waste.length) == [0, mm, 3 * mm]
  expect parse("bar square 6\nwaste 3\n" + own).items[0].piece.waste.length == mm
}

// A line that gives a setting, or a collar with some settings of its own.
type Step = margin(SettingName) | collar(List<SettingName>)
type SettingName = bar | neutral | waste
type Steps = List<Step> where it.size <= 8

// Each number gives a different value, and none gives a default.
fn SettingName.line(self, number: Int) -> Text {
  match self {
    :bar => "bar round {number}\n"
    :neutral => "neutral {number}/100\n"
    :waste => "waste {number}\n"
  }
}

fn Step.text(self, number: Int) -> Text {
  match self {
    :margin(keyword) => keyword.line(number)
    :collar(own) => {
      lines =
        SettingName.all.filter(keyword => own.has(keyword)).map(keyword => keyword.line(number))
      (["collar\n", "around 20x10\n"] + lines).join("  ")
    }
  }
}

test "a job is accepted only if each setting below a piece makes a difference" (steps: Steps) {
  parts = List.filled_by(steps.size, at => steps[at].text(at + 1))
  parsed = parse(band + parts.join("")) catch mistake {
    expect mistake.message.starts_with("no piece below uses this")
    return
  }

  for at, step in steps {
    if step is not :margin(_) { continue }
    var changed = copy parts
    changed[at] = step.text(40)
    expect parse(band + changed.join("")) != parsed
  }
}

// ---- Units ----

// Each digit that follows an @ is a length in inches.
const every_length = """
  bar flat @2x@1
  waste @3
  scroll
    spiral log from @4 to @5 turns 2
    straight @6
    taper @7 to @2x@1
  c-scroll
    bar square @2
    waste 5% + @1
    spiral archimedean from @3 to @8 turns 1
    spiral log from @2 to @9 turns 1
    straight @4
    taper @5 to @1
    taper @6 to @1
  s-scroll
    spiral log from @1 to @3 turns 1
    fit length @9
    fit height @5
  collar
    bar round @1
    around @8x@6 corner @2
    gap @1
  collar
    around round @7
  """

test "a job in inches has the same pieces as its translation into millimetres" {
  var inches = copy every_length, millimetres = copy every_length
  for length in 1..=9 {
    inches = inches.replace("@{length}", "{length}")
    millimetres = millimetres.replace("@{length}", "{254 * length}/10")
  }

  expect parse("units in\n" + inches).items == parse("units mm\n" + millimetres).items
}

// ---- Lines that are missing or out of place ----

test "what's missing is named" {
  expect mistake_in("# nothing\n") == "1: the job has no pieces"
  expect mistake_in("collar\n  around 20x10") == "1: this collar has no `bar` line"
  expect mistake_in("bar round 6\ncollar") == "2: this collar has no `around` line"
  kind = each("scroll", "c-scroll", "s-scroll")
  expect mistake_in("bar round 6\n{kind}") == "2: this {kind} has no `spiral` line"
  expect mistake_in(band + "  gap") == "4: expected `gap LENGTH`"
}

test "no line is ignored" {
  unused = "no piece below uses this `waste`; indent it if it's for the one above"
  expect mistake_in(band + "waste 3") == "4: {unused}"
  expect mistake_in("waste 3\nwaste 5%\n" + band) == "1: {unused}"
  expect mistake_in(band + "gap 1") == "4: `gap` has to be indented under its piece"
  expect mistake_in(band + "  around 9x9") == "4: this collar has too many `around` lines"
  expect mistake_in(band + "  taper none\n".repeat(3))
    == "6: this collar has too many `taper` lines"
  expect mistake_in(band + "  gpa 1")
    == "4: this collar can't have `gpa`, only around, gap, count, bar, neutral, waste, taper"
  expect mistake_in(band + "units in") == "4: `units` has to come first"
  expect mistake_in(" gap 1") == "1: this line is indented, but isn't under a piece"
  expect mistake_in("waste 1\n gap 1") == "2: this line is indented, but isn't under a piece"
  expect mistake_in("hook")
    == "1: `hook` isn't a setting (units, bar, neutral, waste) or a piece (scroll, c-scroll, s-scroll, collar)"
  expect mistake_in(hook + "  units in")
    == "4: this scroll can't have `units`, only spiral, straight, fit, count, bar, neutral, waste, taper"
}

// Lines that differ from the defaults. A piece can have each of them or be told that it can't.
const extra_lines = [
  "count 2",
  "bar round 6",
  "neutral 0.4",
  "waste 1",
  "taper 9 to 0",
  "spiral log from 8 to 30 turns 1",
  "straight 5",
  "fit length 200",
  "fit height 90",
  "around 9x9",
  "gap 1",
  "units in",
]

test "each keyword is among those lines" {
  keyword = each(Keyword.all)
  expect extra_lines.any(extra => extra.starts_with("{keyword.name} "))
}

test "at the margin, each of those lines is a setting that's used, or has to be indented" {
  extra = each(extra_lines)
  (before, after) = if extra.starts_with("units") {
    ("", band)
  } else {
    (band, "collar\n around 9x9")
  }

  changed = parse("{before}{extra}\n{after}") catch mistake {
    expect mistake.message == "`{extra.cut(' ').0}` has to be indented under its piece"
    return
  }

  expect changed != parse("{before}\n{after}")
}

test "one more line in a piece either changes it or is a mistake" {
  kind = each(Kind.all)
  text = "bar square 6\n{kind.word}\n  {kind.shape_line()}\n"
  extra = each(extra_lines)
  changed = parse("{text}  {extra}\n") catch mistake {
    expect mistake.line_number == 4
    return
  }

  expect changed != parse(text)
  expect parse(text + "  {extra}\n".repeat(3)) fails Mistake { .. }
}

// ---- Names ----

// The other forms of those lines, and words that only look like one.
const other_endings = [
  "bar square 10",
  "bar flat 20x6",
  "waste 5% + 3",
  "taper none",
  "taper 9 to 6x1",
  "spiral archimedean from 8 to 30 turns 1-1/2",
  "straight 0",
  "around 9x9 corner 2",
  "around round 9",
  "bar 2",
  "count",
  "count 0",
  "count 2 spare",
  "neutral 2",
  "waste bin",
  "taper 9",
  "spiral 2",
  "straight tail",
  "fit 300",
  "around 9",
  "gap filler",
]

test "a name is a mistake just if its ending would be accepted as a line of that piece" {
  kind = each(Kind.all)
  ending = each(extra_lines[..] + other_endings[..])
  start = kind.word + each("", " Band #2", " top bar")
  shape = "  {kind.shape_line()}\n"

  // The line is tried both beside the piece's shape, and in its place.
  alone = "bar square 6\n{start}\n  {ending}\n"
  is_good = [alone + shape, alone].any(text => mistake_in(text) == "no mistake")
  named = "bar square 6\n{start} {ending} # a note\n{shape}"
  if is_good {
    expect mistake_in(named).starts_with("2: the words `{ending}` need their own line")
  } else {
    expect parse(named).items[0].name == "{start} {ending}"
  }
}

test "a name's ending is judged by the kind of piece, whatever its bar and other lines are" {
  piece = each(
    "collar Band around 20x10",
    "collar Band count 2\n  count 2\n  around 20x10",
    "collar Band taper 9 to 0\n  around 20x10",
    "collar Band count 2 gap 1\n  around 20x10",
    "scroll Hook straight 5\n  spiral log from 8 to 45 turns 1\n  fit length 300",
  )
  mistake = mistake_in("bar flat 20x6\n" + piece)
  expect mistake.starts_with("2: ") and mistake.contains("own line")
}

// ---- Tapers and spirals ----

fn taper_lengths(text: Str) -> (Int, Int) {
  made = parse(text).items[0].piece
  ((made.first_taper?.length else 0) / mm, (made.second_taper?.length else 0) / mm)
}

test "a collar's lone taper is for both ends" {
  expect taper_lengths(band) == (0, 0)
  expect taper_lengths(band + "  taper 9 to 0") == (9, 9)
  expect taper_lengths(band + "  taper 9 to 0\n  taper 7 to 0") == (9, 7)
  expect taper_lengths(band + "  taper none\n  taper 7 to 0") == (0, 7)
}

test "a scroll's lone taper is for its tip" {
  curl = "bar square 6\nscroll\n  spiral log from 8 to 45 turns 1\n  taper 9 to 0\n"
  expect taper_lengths(curl) == (9, 0)
  expect taper_lengths(curl + "  taper 7 to 0") == (9, 7)
}

test "a double scroll's lone spiral and taper are for both ends" {
  repeated = Spiral { growth: :logarithmic, eye: 8 * mm, outer: 45 * mm, turns: 1_000_000 }
  spiral = Spiral { ..repeated, written_turns: "1" }
  lines = "  bar square 6\n  spiral log from 8 to 45 turns 1\n  taper 9 to 0\n"
  expect taper_lengths("c-scroll\n" + lines) == (9, 9)
  expect taper_lengths("s-scroll\n" + lines) == (9, 9)
  expect parse("c-scroll\n" + lines).items[0].piece.shape
    == :scroll(Scroll { spiral, far_end: :c_spiral(repeated) })

  two_spirals = lines + "  spiral log from 8 to 30 turns 1"
  expect parse("s-scroll\n" + two_spirals).items[0].piece.shape
    == :scroll(Scroll { spiral, far_end: :s_spiral(Spiral { ..spiral, outer: 30 * mm }) })
  expect mistake_in("scroll\n" + two_spirals) == "5: this scroll has too many `spiral` lines"
}

// ---- Openings ----

test "an opening has a length, a height or both, in either order" {
  expect parse(hook + "  fit length 300").items[0].opening == Opening { length: 300 * mm }
  expect parse(hook + "  fit height 90\n  straight 5").items[0].opening
    == Opening { height: 90 * mm }
  both = each("  fit length 300\n  fit height 90", "  fit height 90\n  fit length 300")
  expect parse(hook + both).items[0].opening == Opening { length: 300 * mm, height: 90 * mm }
}

test "each `fit` goes under a scroll, once, with a size above zero" {
  side = each("fit length", "fit height")
  expect mistake_in(band + "  {side} 300").starts_with("4: this collar can't have `fit`")
  expect mistake_in(hook + "{side} 300") == "4: `fit` has to be indented under its piece"
  expect mistake_in(hook + "  {side} 0") == "4: expected a length above zero, not `0`"
  expect mistake_in(hook + "  {side} 300\n".repeat(2))
    == "5: this scroll has too many `{side}` lines"
  expect mistake_in(hook + each("  fit", "  fit 300", "  fit width 300", "  {side} 300 90"))
    == "4: expected `fit length SIZE` or `fit height SIZE`"
}

test "a straight is either written or fitted" {
  both = "`fit length` works out the straight, so it can't go with `straight`"
  expect mistake_in(hook + "  fit length 300\n  straight 0") == "4: {both}"
  expect mistake_in(hook + "  straight 110\n  fit length 300") == "5: {both}"
}
