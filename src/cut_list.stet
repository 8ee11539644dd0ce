// The cut list: a table for each size of bar, in the order that the job first uses them.
import unicode
import ./bar { Bar, Taper }
import ./blank { is_enough, marks_tapers }
import ./drawing { Extent }
import ./fit { Opening }
import ./item { Item }
import ./job { Job }
import ./piece { Plan }
import ./scroll { Scroll }
import ./units { Length, Unit, Units, is_close_to, is_exactly }

// A message for each piece that can't be made.
pub data Refused { messages: List<Text> }

data Row { item: Item, plan: Plan }

// The pieces that are cut from one size of bar, how many blanks they take, and how much bar.
data Table { stock: Bar, rows: List<Row>, blanks: Int, total: i128 }

pub fn write(work: Job, shown: Unit) -> Text {
  // There's a list just if every piece can be made.
  claim fails == (count_refused(work.items, Units { job: work.unit, shown }) > 0)

  units = Units { job: work.unit, shown }
  tabulate(plan_all(work.items, units)).map(table => table.text(units)).join("\n")
}

spec fn count_refused(items: [Item], units: Units) -> Int {
  items.count(item => not item.plan(units) succeeds)
}

// A list with a piece left out could be taken for the whole job, so one refusal stops it all.
fn plan_all(items: [Item], units: Units) -> List<Row> {
  claim if succeeds { result.map(row => row.item) == items }
  claim if succeeds {
    every row in result { row.plan == row.item.plan(units) }
  }

  // The list is refused just if some piece is, with a message for each such piece.
  claim fails == (count_refused(items, units) > 0)
  claim if fails Refused { messages } { messages.size == count_refused(items, units) }

  var rows = List<Row>(), messages = List<Text>()
  for index, item in items {
    // Until a piece is refused, each one so far has its row.
    invariant if messages.is_empty() { rows.map(row => row.item) == items[..index] }
    invariant every row in rows { row.item.plan(units) returns plan and plan == row.plan }

    invariant messages.size == count_refused(items[..index], units)

    plan = item.plan(units) catch refusal {
      reason = refusal.reason(units.job, is_straight_fitted: item.opening.length is not none)
      messages.push("line {item.line_number}: {item.name} can't be made: {reason}")
      continue
    }

    rows.push(Row { item, plan })
  }

  if not messages.is_empty() { fail Refused { messages } }
  rows
}

// A flat bar is the same stock whether it's bent on the flat or on edge.
spec fn is_cut_from(row: Row, stock: Bar) -> Bool {
  own = row.item.piece.bar
  own.outline == stock.outline
    and ((own.width == stock.width and own.thickness == stock.thickness)
      or (own.width == stock.thickness and own.thickness == stock.width))
}

fn tabulate(rows: [Row]) -> List<Table> {
  // Each piece has one table for its bar, which lists that bar's pieces in order, and no others.
  claim every row in rows { result.count(table => is_cut_from(row, table.stock)) == 1 }
  claim every table in result {
    table.rows.size > 0 and table.rows == rows.filter(row => is_cut_from(row, table.stock))
  }

  // The totals add up, in each table and over the whole job.
  claim every table in result {
    table.blanks == blanks_in(table.rows) and table.total == bar_in(table.rows)
  }

  claim result.sum(table => table.blanks) == blanks_in(rows)
  claim result.sum(table => table.total) == bar_in(rows)

  groups = rows.group_by(row => on_the_rack(row.item.piece.bar))
  proof sum_by_groups(rows, row => on_the_rack(row.item.piece.bar), groups, row => row.item.count)
  proof sum_by_groups(
    rows,
    row => on_the_rack(row.item.piece.bar),
    groups,
    row => row.item.count * row.plan.blank.cut,
  )
  prove every stock, listed in groups { listed == rows.filter(row => is_cut_from(row, stock)) } by {
    prove listed.size > 0 and on_the_rack(listed[0].item.piece.bar) == stock
    same_rack(rows, stock)
  }

  prove every row in rows {
    groups.entry_list().count(group => is_cut_from(row, group.key)) == 1
  }

  // The rows are moved, since a copy would add a fifth to a long job's memory.
  var tables = List<Table>()
  spec entries = groups.entry_list()
  for stock, listed in take groups {
    invariant tables.size <= entries.size
    invariant tables == entries[..tables.size].map(group => Table.new(group.key, group.value))

    tables.push(Table.new(stock, listed))
  }

  prove tables == entries.map(group => Table.new(group.key, group.value))
  prove every row in rows {
    tables.count(table => is_cut_from(row, table.stock))
      == entries.count(group => is_cut_from(row, group.key))
  }

  tables
}

proof fn same_rack(rows: [Row], stock: Bar) {
  require stock.width >= stock.thickness
  claim rows.filter(row => on_the_rack(row.item.piece.bar) == stock)
    == rows.filter(row => is_cut_from(row, stock))
}

spec fn blanks_in(rows: [Row]) -> Int { rows.sum(row => row.item.count) }
spec fn bar_in(rows: [Row]) -> Int { rows.sum(row => row.item.count * row.plan.blank.cut) }

fn Table.new(stock: Bar, take rows: List<Row>) -> Table {
  claim result.stock == stock and result.rows == rows
  claim result.blanks == blanks_in(rows) and result.total == bar_in(rows)

  var blanks = 0, total = i128(0)
  for row in rows {
    blanks += row.item.count
    total += i128(row.plan.blank.cut) * row.item.count
  }

  Table { stock, rows, blanks, total }
}

fn on_the_rack(stock: Bar) -> Bar {
  Bar {
    ..stock,
    width: max(stock.width, stock.thickness),
    thickness: min(stock.width, stock.thickness),
  }
}

fn bar_name(stock: Bar, unit: Unit) -> Text {
  width = unit.show(stock.width)
  match stock.outline {
    :round => "Round {width} {unit.symbol}"
    :rectangular if stock.width == stock.thickness => "Square {width} {unit.symbol}"
    :rectangular => "Flat {width} x {unit.show(stock.thickness)} {unit.symbol}"
  }
}

const alignments: [unicode.Align] = [:right, :right, :right]

fn Table.text(self, units: Units) -> Text {
  // The heading has the table's own bar and totals, and all of its cells follow.
  claim result
    == "{bar_name(@stock, units.job)}: {@blanks.with_noun("blank", "blanks")}, "
      + "{units.shown.show(@total)} {units.shown.symbol} total\n"
      + unicode.format_table(@cells(units), alignments)

  summary =
    "{@blanks.with_noun("blank", "blanks")}, {units.shown.show(@total)} {units.shown.symbol} total"
  "{bar_name(@stock, units.job)}: {summary}\n" + unicode.format_table(@cells(units), alignments)
}

fn Table.cells(self, units: Units) -> List<List<Text>> {
  // Below the titles, each piece has one line, and then its own notes.
  claim result.size > 0 and result[1..] == @rows.flat_map(row => row.cells(units))

  var cells: List<List<Text>> = [["Qty", "Cut", "Finished", "Piece"]]
  for row in @rows { cells += row.cells(units) }
  cells
}

fn Row.cells(self, units: Units) -> List<List<Text>> {
  // The cut that's printed is exactly the one that was planned, if that's a whole number of steps.
  claim result.first() is some([count, cut, finished, name])
    and count == "{@item.count}"
    and (@plan.blank.cut % units.shown.cut_step != 0
      or is_exactly(cut, units.shown.size, @plan.blank.cut))
    and is_close_to(finished, units.shown.size, @plan.finished, units.shown.shown_step)
    and name == @item.name
  claim result[1..] == @notes(units).map(note => note_cells(note))

  finished = units.shown.show_rounded(@plan.finished)
  var cells: List<List<Text>> = [
    ["{@item.count}", units.shown.show(@plan.blank.cut), finished, @item.name],
  ]
  cells + @notes(units).map(note => note_cells(note))
}

fn Row.notes(self, units: Units) -> List<Text> {
  // The taper notes come first, and a scroll's size comes last.
  spec tapers = taper_notes(self, units)
  claim result.size >= tapers.size and result[..tapers.size] == tapers
  claim if @plan.overall is some(size) { result.last() == overall_note(size, units.shown) }

  var notes = taper_notes(self, units)
  if @plan.shape is :scroll(fitted) { notes += fit_notes(@item.opening, fitted, units) }
  if @plan.overall is some(size) { notes.push(overall_note(size, units.shown)) }
  notes
}

// Gives what was worked out, as lines that can be pasted into the job. So they stay in its unit,
// and a comment gives their lengths in the other.
fn fit_notes(opening: Opening, fitted: Scroll, units: Units) -> List<Text> {
  var notes = List<Text>()
  if opening.height is not none {
    for spiral in fitted.spirals() {
      // A spiral that had no line of its own gets none here.
      turns = spiral.written_turns else continue
      radii = "from {units.job.show(spiral.eye)} to {units.job.show(spiral.outer)}"
      converted =
        "from {units.shown.show_finely(spiral.eye)} to {units.shown.show_finely(spiral.outer)}"
      notes.push(
        with_comment("spiral {spiral.growth.word} {radii} turns {turns}", converted, units)
      )
    }
  }

  if opening.length is not none {
    converted = units.shown.show_finely(fitted.straight)
    notes.push(with_comment("straight {units.job.show(fitted.straight)}", converted, units))
  }

  notes
}

fn with_comment(job_line: Str, converted: Str, units: Units) -> Text {
  if units.shown == units.job { job_line } else { "{job_line}  # {converted} {units.shown.symbol}" }
}

fn overall_note(size: Extent, shown: Unit) -> Text {
  "overall {shown.show_rounded_up(size.length)}x{shown.show_rounded_up(size.height)}"
}

// The number that the smith cuts to is never short of the piece's metal and its own waste.
pub proof fn printed_cut_is_enough(item: Item, units: Units) {
  claim if item.plan(units) returns plan and (Row { item, plan }).cells(units) returns cells {
    is_exactly(cells[0][1], units.shown.size, plan.blank.cut)
      and is_enough(plan.blank.cut, plan.forging, item.piece.waste)
  }
}

fn note_cells(note: Str) -> List<Text> { ["", "", "", "  {note}"] }

// Tells the smith how much of each end of the blank to draw out.
fn taper_notes(row: Row, units: Units) -> List<Text> {
  // Each taper has a note, with the stock for that end.
  claim if row.plan.forging.first_taper is some(taper) {
    notes_end(result, "first end", taper, row.plan.blank.first_stock, units)
  }

  claim if row.plan.forging.second_taper is some(taper)
      and marks_tapers(row.plan.blank, row.plan.forging) {
    notes_end(result, "second end", taper, row.plan.blank.second_stock, units)
  }

  forging = row.plan.forging
  blank = row.plan.blank
  if forging.first_taper is some(taper) and forging.second_taper == taper {
    return [taper_note("each end", taper, blank.first_stock, units)]
  }

  var notes = List<Text>()
  if forging.first_taper is some(taper) {
    notes.push(taper_note("first end", taper, blank.first_stock, units))
  }

  if forging.second_taper is some(taper) {
    notes.push(taper_note("second end", taper, blank.second_stock, units))
  }

  notes
}

fn notes_end(notes: [Text], end: Str, taper: Taper, stock: Length, units: Units) -> Bool {
  notes.has(taper_note(end, taper, stock, units))
    or notes.has(taper_note("each end", taper, stock, units))
}

fn taper_note(end: Str, taper: Taper, stock: Length, units: Units) -> Text {
  length = units.show_given(taper.length)
  tip = "{units.show_given(taper.tip_width)}x{units.show_given(taper.tip_thickness)}"
  "{end}: draw {units.shown.show_rounded(stock)} out to {length}, ending at {tip}"
}
