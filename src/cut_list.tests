// Compares the whole list with one that's worked out by hand, for generated jobs. Their pieces are
// all collars around 24x12, whose lengths have a short formula.
import math { tau }
import ./line

table Stock | written: Str | heading: Str  | width: Int | thickness: Int {
  flat      | "flat 12x4"  | "Flat 12 x 4" | 12         | 4
  on_edge   | "flat 4x12"  | "Flat 12 x 4" | 4          | 12
  narrow    | "flat 6x4"   | "Flat 6 x 4"  | 6          | 4
  square    | "square 6"   | "Square 6"    | 6          | 6
  even_flat | "flat 6x6"   | "Square 6"    | 6          | 6
  round     | "round 6"    | "Round 6"     | 6          | 6
}

table Allowance | written: Str | percent: Int | length: Int {
  nothing       | "0"          | 0            | 0
  fixed         | "3"          | 0            | 3
  share         | "10%"        | 10           | 0
  both          | "5% + 2"     | 5            | 2
}

type Tenths = Int where 2 <= it <= 6

data Choices { stock: Stock?, neutral: Tenths?, waste: Allowance? }

// A wedge keeps the bar's width, and so takes half its length in stock.
table Wedge | length: Int {
  plain     | 0
  short     | 8
  long      | 10
}

// `above` is written at the margin before the piece, and `own` is indented under it.
data Entry { above: Choices, own: Choices, count: line.Count?, first: Wedge, second: Wedge }

type Entries = List<Entry> where 1 <= it.size <= 12

fn Choices.text(self, indent: Str) -> Text {
  var text = ""
  if @stock is some(stock) { text.add("{indent}bar {stock.written}\n") }
  if @neutral is some(tenths) { text.add("{indent}neutral 0.{tenths}\n") }
  if @waste is some(waste) { text.add("{indent}waste {waste.written}\n") }
  text
}

fn Choices.over(self, earlier: Choices) -> Choices {
  Choices {
    stock: @stock else earlier.stock,
    neutral: @neutral else earlier.neutral,
    waste: @waste else earlier.waste,
  }
}

// Leaves out the first entry's settings that no piece would use, since those are mistakes.
fn used_settings(entries: [Entry]) -> Choices {
  above = entries[0].above
  Choices {
    stock: if is_used(entries, given => given.stock is not none) { above.stock } else { none },
    neutral: if is_used(entries, given => given.neutral is not none) {
      above.neutral
    } else {
      none
    },
    waste: if is_used(entries, given => given.waste is not none) { above.waste } else { none },
  }
}

fn is_used(entries: [Entry], has_setting: fn(Choices) -> Bool) -> Bool {
  for index, entry in entries {
    if index > 0 and has_setting(entry.above) { return false }
    if not has_setting(entry.own) { return true }
  }

  false
}

fn Wedge.line(self, stock: Stock) -> Text {
  if self is :plain { "  taper none\n" } else { "  taper {@length} to {stock.width}x0\n" }
}

fn Wedge.note(self, end: Str, stock: Stock, unit: Unit, shown: Unit) -> List<Text> {
  if self is :plain { return [] }
  drawn = nearest_text(F64(@length / 2), unit, shown)
  length = nearest_text(F64(@length), unit, shown)
  width = nearest_text(F64(stock.width), unit, shown)
  ["{end} end: draw {drawn} out to {length}, ending at {width}x0"]
}

// The length of the axis through the wedge, in which it moves out by `offset`.
fn Wedge.slant(self, offset: F64) -> F64 {
  if self is :plain { 0.0 } else { (F64(@length * @length) + offset * offset).sqrt() }
}

// Writes a number of tenths of a millimetre, or of 32nds of an inch.
fn marks_text(marks: Int, unit: Unit) -> Text {
  if unit is :millimetre { return "{marks / 10}.{marks % 10}".trim_suffix(".0") }
  var above = marks % 32, below = 32
  if above == 0 { return "{marks / 32}" }
  while above % 2 == 0 { (above, below) = (above / 2, below / 2) }
  "{marks / 32}-{above}/{below}".trim_prefix("0-")
}

// How many of the marks that are shown make up one of the job's units.
table marks_per_unit(unit: Unit, shown: Unit) -> F64 {
  :millimetre | :millimetre => 10.0
  :inch       | :millimetre => 254.0
  :millimetre | :inch       => 32.0 / 25.4
  :inch       | :inch       => 32.0
}

fn nearest_text(length: F64, unit: Unit, shown: Unit) -> Text {
  marks_text(whole((length * marks_per_unit(unit, shown)).round()), shown)
}

// `cut` is in the marks that `marks_text` writes.
data Expected { heading: Text, count: Int, cut: Int, lines: List<Text> }

fn Entry.expected(
  self,
  name: Str,
  chosen: Choices,
  stock: Stock,
  unit: Unit,
  shown: Unit,
) -> Expected {
  offset = F64((chosen.neutral else 5) * stock.thickness) / 10.0
  tapered = F64(@first.length + @second.length)
  plain = 72.0 + tau * offset - tapered
  axis = plain + @first.slant(offset) + @second.slant(offset)
  waste = chosen.waste else :nothing
  needed = (plain + tapered / 2.0) * F64(100 + waste.percent) / 100.0 + F64(waste.length)
  needed_marks = needed * marks_per_unit(unit, shown)
  cut = match shown {
    :millimetre => 5.0 * (needed_marks / 5.0).ceil()
    :inch => needed_marks.ceil()
  }

  count = @count else 1
  row = "{count} {marks_text(whole(cut), shown)} {nearest_text(axis, unit, shown)} {name}"
  notes = if @first == @second {
    @first.note("each", stock, unit, shown)
  } else {
    @first.note("first", stock, unit, shown) + @second.note("second", stock, unit, shown)
  }

  Expected { heading: stock.heading, count, cut: whole(cut), lines: [row] + notes }
}

fn whole(number: F64) -> Int { number.to_int() else panic("a collar is small") }

fn expected_lines(pieces: [Expected], unit: Unit, shown: Unit) -> List<Text> {
  var headings = List<Text>(), lines = List<Text>()
  for piece in pieces { headings.push_unique(piece.heading) }
  for heading in headings {
    listed = pieces.filter(piece => piece.heading == heading)
    blanks = listed.sum(piece => piece.count)
    noun = if blanks == 1 { "blank" } else { "blanks" }
    total = marks_text(listed.sum(piece => piece.count * piece.cut), shown)
    if not lines.is_empty() { lines.push("") }
    lines.push(
      "{heading} {unit.symbol}: {blanks.with_commas()} {noun}, {total} {shown.symbol} total"
    )
    lines.push("Qty Cut Finished Piece")
    lines += listed.flat_map(piece => piece.lines)
  }

  lines
}

test "a job's list is the one that's worked out by hand" (
  unit: Unit,
  shown: Unit,
  first_stock: Stock,
  entries: Entries,
) {
  var text = "units {unit.symbol}\n", pieces = List<Expected>()
  var settings = Choices { stock: none, neutral: none, waste: none }
  for index, entry in entries {
    above = if index == 0 {
      Choices { ..entry.above, stock: first_stock }
    } else {
      used_settings(entries[index..])
    }

    settings = above.over(settings)
    chosen = entry.own.over(settings)
    stock = chosen.stock else panic("the first setting has a bar")

    // Names repeat, since two pieces that look alike are still two.
    name = "collar #{index % 3}"
    text.add("{above.text("")}{name}\n  around 24x12\n{entry.own.text("  ")}")
    text.add(entry.first.line(stock) + entry.second.line(stock))
    if entry.count is some(count) { text.add("  count {count}\n") }
    pieces.push(entry.expected(name, chosen, stock, unit, shown))
  }

  printed =
    write(job.parse(text), shown).lines().map(printed_line => printed_line.words().list().join(" "))
  expect printed == expected_lines(pieces, unit, shown)
}

test "a total may be too large for 64 bits of nanometres" {
  // The axis is a circle of diameter 300,010, which is 942,509.2 round.
  huge = "collar\n  count 1000000\n  around round 300000\n"
  list = write(job.parse("bar square 10\n" + huge.repeat(11)), :millimetre)
  expect list.lines()[0] == "Square 10 mm: 11,000,000 blanks, 10367604500000 mm total"
}
