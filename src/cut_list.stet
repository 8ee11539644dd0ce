// The cut list: a table for each size of bar, in the order that the job first uses them.
import unicode
import ./bar { Bar, Taper }
import ./job { Item, Job }
import ./piece { Plan }
import ./units { Length, Unit }

// A message for each piece that can't be made.
pub data Refused { messages: List<Text> }

data Row { item: Item, plan: Plan }

pub fn write(work: Job) -> Text {
  var tables = List<Text>()
  for stock, rows in plan_all(work).group_by(row => on_the_rack(row.item.piece.bar)) {
    tables.push(bar_table(stock, rows, work.unit))
  }

  tables.join("\n")
}

// A list with a piece left out could be taken for the whole job, so one refusal stops it all.
fn plan_all(work: Job) -> List<Row> {
  claim if succeeds { result.map(row => row.item) == work.items }

  var rows = List<Row>(), messages = List<Text>()
  for index, item in work.items {
    invariant if messages.is_empty() { rows.map(row => row.item) == work.items[..index] }

    plan = item.piece.plan(work.unit) catch refusal {
      reason = refusal.reason(work.unit)
      messages.push("line {item.line_number}: {item.name} can't be made: {reason}")
      continue
    }

    rows.push(Row { item, plan })
  }

  if not messages.is_empty() { fail Refused { messages } }
  rows
}

// A flat bar is the same stock whether it's bent on the flat or on edge.
fn on_the_rack(stock: Bar) -> Bar {
  Bar {
    ..stock,
    width: max(stock.width, stock.thickness),
    thickness: min(stock.width, stock.thickness),
  }
}

fn bar_name(stock: Bar, unit: Unit) -> Text {
  width = unit.show(stock.width)
  match stock.outline {
    :round => "Round {width} {unit.symbol}"
    :rectangular if stock.width == stock.thickness => "Square {width} {unit.symbol}"
    :rectangular => "Flat {width} x {unit.show(stock.thickness)} {unit.symbol}"
  }
}

fn bar_table(stock: Bar, rows: [Row], unit: Unit) -> Text {
  var cells: List<List<Text>> = [["Qty", "Cut", "Finished", "Piece"]]
  var blanks = 0, total = i128(0)
  for row in rows {
    cut = row.plan.blank.cut
    finished = unit.show_rounded(row.plan.forging.length())
    cells.push(["{row.item.count}", unit.show(cut), finished, row.item.name])
    for note in taper_notes(row, unit) { cells.push(["", "", "", "  {note}"]) }
    blanks += row.item.count
    total += i128(cut) * row.item.count
  }

  summary = "{blanks.with_noun("blank", "blanks")}, {unit.show(total)} {unit.symbol} total"
  "{bar_name(stock, unit)}: {summary}\n" + unicode.format_table(cells, [:right, :right, :right])
}

// Tells the smith how much of each end of the blank to draw out.
fn taper_notes(row: Row, unit: Unit) -> List<Text> {
  forging = row.plan.forging
  blank = row.plan.blank
  if forging.first_taper is some(taper) and forging.second_taper == taper {
    return [taper_note("each end", taper, blank.first_stock, unit)]
  }

  var notes = List<Text>()
  if forging.first_taper is some(taper) {
    notes.push(taper_note("first end", taper, blank.first_stock, unit))
  }

  if forging.second_taper is some(taper) {
    notes.push(taper_note("second end", taper, blank.second_stock, unit))
  }

  notes
}

fn taper_note(end: Str, taper: Taper, stock: Length, unit: Unit) -> Text {
  tip = "{unit.show(taper.tip_width)}x{unit.show(taper.tip_thickness)}"
  "{end}: draw {unit.show_rounded(stock)} out to {unit.show(taper.length)}, ending at {tip}"
}
