// Groups the rows into a table for each size of bar, in the order that the job first uses them.
import ./bar { Bar }
import ./row { Row }

// The pieces that are cut from one size of bar, how many blanks they take, and how much bar.
pub data Table { bar: Bar, rows: List<Row>, blanks: Int, total: i128 }

pub fn tabulate(rows: [Row]) -> List<Table> {
  // Each piece has one table for its bar, which lists that bar's pieces in order, and no others.
  claim every row in rows { result.count(table => is_cut_from(row, table.bar)) == 1 }
  claim every table in result {
    table.rows.size > 0 and table.rows == rows.filter(row => is_cut_from(row, table.bar))
  }

  // The totals add up, in each table and over the whole job.
  claim every table in result {
    table.blanks == blanks_in(table.rows) and table.total == bar_in(table.rows)
  }

  claim result.sum(table => table.blanks) == blanks_in(rows)
  claim result.sum(table => table.total) == bar_in(rows)

  groups = rows.group_by(row => on_the_rack(row.item.piece.bar))
  proof sum_by_groups(rows, row => on_the_rack(row.item.piece.bar), groups, row => row.item.count)
  proof sum_by_groups(
    rows,
    row => on_the_rack(row.item.piece.bar),
    groups,
    row => row.item.count * row.plan.blank.cut,
  )
  prove every bar, listed in groups { listed == rows.filter(row => is_cut_from(row, bar)) } by {
    prove listed.size > 0 and on_the_rack(listed[0].item.piece.bar) == bar
    same_rack(rows, bar)
  }

  prove every row in rows {
    groups.entry_list().count(group => is_cut_from(row, group.key)) == 1
  }

  // The rows are moved, since a copy would add a fifth to a long job's memory.
  var tables = List<Table>()
  spec entries = groups.entry_list()
  for bar, listed in take groups {
    invariant tables.size <= entries.size
    invariant tables == entries[..tables.size].map(group => Table.new(group.key, group.value))

    tables.push(Table.new(bar, listed))
  }

  prove tables == entries.map(group => Table.new(group.key, group.value))
  prove every row in rows {
    tables.count(table => is_cut_from(row, table.bar))
      == entries.count(group => is_cut_from(row, group.key))
  }

  tables
}

fn Table.new(bar: Bar, take rows: List<Row>) -> Table {
  claim result.bar == bar and result.rows == rows
  claim result.blanks == blanks_in(rows) and result.total == bar_in(rows)

  var blanks = 0, total = i128(0)
  for row in rows {
    blanks += row.item.count
    total += i128(row.plan.blank.cut) * row.item.count
  }

  Table { bar, rows, blanks, total }
}

fn on_the_rack(bar: Bar) -> Bar {
  Bar { ..bar, width: max(bar.width, bar.thickness), thickness: min(bar.width, bar.thickness) }
}

// A flat bar is the same bar whether it's bent on the flat or on edge.
spec fn is_cut_from(row: Row, bar: Bar) -> Bool {
  own = row.item.piece.bar
  own.outline == bar.outline
    and ((own.width == bar.width and own.thickness == bar.thickness)
      or (own.width == bar.thickness and own.thickness == bar.width))
}

spec fn blanks_in(rows: [Row]) -> Int { rows.sum(row => row.item.count) }
spec fn bar_in(rows: [Row]) -> Int { rows.sum(row => row.item.count * row.plan.blank.cut) }

proof fn same_rack(rows: [Row], bar: Bar) {
  require bar.width >= bar.thickness
  claim rows.filter(row => on_the_rack(row.item.piece.bar) == bar)
    == rows.filter(row => is_cut_from(row, bar))
}
