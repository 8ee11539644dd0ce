// Writes the cut list, and lays out its tables.
import unicode
import ./bar { Bar }
import ./blank { is_enough }
import ./item { Item }
import ./job { Job }
import ./notes { notes_for }
import ./row { Row, count_refused, plan_all }
import ./tables { Table, tabulate }
import ./units { Unit, Units, is_close_to, is_exactly }

pub fn write(work: Job, shown: Unit) -> Text {
  // There's a list just if every piece can be made.
  claim fails == (count_refused(work.items, Units { job: work.unit, shown }) > 0)

  units = Units { job: work.unit, shown }
  tabulate(plan_all(work.items, units)).map(table => table_text(table, units)).join("\n")
}

// The number that the smith cuts to is never short of the piece's metal and its own waste.
pub proof fn printed_cut_is_enough(item: Item, units: Units) {
  claim if item.plan(units) returns plan and row_cells(Row { item, plan }, units) returns cells {
    is_exactly(cells[0][1], units.shown.size, plan.blank.cut)
      and is_enough(plan.blank.cut, plan.forging, item.piece.waste)
  }
}

const alignments: [unicode.Align] = [:right, :right, :right]

fn table_text(table: Table, units: Units) -> Text {
  // The heading has the table's own bar and totals, and all of its cells follow.
  claim result
    == "{bar_name(table.bar, units.job)}: {table.blanks.with_noun("blank", "blanks")}, "
      + "{units.shown.show(table.total)} {units.shown.symbol} total\n"
      + unicode.format_table(table_cells(table, units), alignments)

  blanks = table.blanks.with_noun("blank", "blanks")
  summary = "{blanks}, {units.shown.show(table.total)} {units.shown.symbol} total"
  "{bar_name(table.bar, units.job)}: {summary}\n"
    + unicode.format_table(table_cells(table, units), alignments)
}

fn bar_name(bar: Bar, unit: Unit) -> Text {
  width = unit.show(bar.width)
  match bar.outline {
    :round => "Round {width} {unit.symbol}"
    :rectangular if bar.width == bar.thickness => "Square {width} {unit.symbol}"
    :rectangular => "Flat {width} x {unit.show(bar.thickness)} {unit.symbol}"
  }
}

fn table_cells(table: Table, units: Units) -> List<List<Text>> {
  // Below the titles, each piece has one line, and then its own notes.
  claim result.size > 0 and result[1..] == table.rows.flat_map(row => row_cells(row, units))

  var cells: List<List<Text>> = [["Qty", "Cut", "Finished", "Piece"]]
  for row in table.rows { cells += row_cells(row, units) }
  cells
}

fn row_cells(row: Row, units: Units) -> List<List<Text>> {
  // The cut that's printed is exactly the one that was planned, if that's a whole number of steps.
  claim result.first() is some([count, cut, finished, name])
    and count == "{row.item.count}"
    and (row.plan.blank.cut % units.shown.cut_step != 0
      or is_exactly(cut, units.shown.size, row.plan.blank.cut))
    and is_close_to(finished, units.shown.size, row.plan.finished, units.shown.mark)
    and name == row.item.name
  claim result[1..] == notes_for(row, units).map(note => note_cells(note))

  finished = units.shown.show_rounded(row.plan.finished)
  var cells: List<List<Text>> = [
    ["{row.item.count}", units.shown.show(row.plan.blank.cut), finished, row.item.name],
  ]
  cells + notes_for(row, units).map(note => note_cells(note))
}

fn note_cells(note: Str) -> List<Text> { ["", "", "", "  {note}"] }
