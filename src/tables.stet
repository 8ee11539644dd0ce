// Groups the rows into a table for each size of bar, in the order that the job first uses them.
import ./bar { Bar }
import ./row { Row }

// The pieces that are cut from one size of bar, how many blanks they take, and how much bar.
pub data Table { stock: Bar, rows: List<Row>, blanks: Int, total: i128 }

pub fn tabulate(rows: [Row]) -> List<Table> {
  // Each piece has one table for its bar, which lists that bar's pieces in order, and no others.
  claim every row in rows { result.count(table => is_cut_from(row, table.stock)) == 1 }
  claim every table in result {
    table.rows.size > 0 and table.rows == rows.filter(row => is_cut_from(row, table.stock))
  }

  // The totals add up, in each table and over the whole job.
  claim every table in result {
    table.blanks == blanks_in(table.rows) and table.total == bar_in(table.rows)
  }

  claim result.sum(table => table.blanks) == blanks_in(rows)
  claim result.sum(table => table.total) == bar_in(rows)

  groups = rows.group_by(row => on_the_rack(row.item.piece.bar))
  proof sum_by_groups(rows, row => on_the_rack(row.item.piece.bar), groups, row => row.item.count)
  proof sum_by_groups(
    rows,
    row => on_the_rack(row.item.piece.bar),
    groups,
    row => row.item.count * row.plan.blank.cut,
  )
  prove every stock, listed in groups { listed == rows.filter(row => is_cut_from(row, stock)) } by {
    prove listed.size > 0 and on_the_rack(listed[0].item.piece.bar) == stock
    same_rack(rows, stock)
  }

  prove every row in rows {
    groups.entry_list().count(group => is_cut_from(row, group.key)) == 1
  }

  // The rows are moved, since a copy would add a fifth to a long job's memory.
  var tables = List<Table>()
  spec entries = groups.entry_list()
  for stock, listed in take groups {
    invariant tables.size <= entries.size
    invariant tables == entries[..tables.size].map(group => Table.new(group.key, group.value))

    tables.push(Table.new(stock, listed))
  }

  prove tables == entries.map(group => Table.new(group.key, group.value))
  prove every row in rows {
    tables.count(table => is_cut_from(row, table.stock))
      == entries.count(group => is_cut_from(row, group.key))
  }

  tables
}

fn Table.new(stock: Bar, take rows: List<Row>) -> Table {
  claim result.stock == stock and result.rows == rows
  claim result.blanks == blanks_in(rows) and result.total == bar_in(rows)

  var blanks = 0, total = i128(0)
  for row in rows {
    blanks += row.item.count
    total += i128(row.plan.blank.cut) * row.item.count
  }

  Table { stock, rows, blanks, total }
}

fn on_the_rack(stock: Bar) -> Bar {
  Bar {
    ..stock,
    width: max(stock.width, stock.thickness),
    thickness: min(stock.width, stock.thickness),
  }
}

// A flat bar is the same stock whether it's bent on the flat or on edge.
spec fn is_cut_from(row: Row, stock: Bar) -> Bool {
  own = row.item.piece.bar
  own.outline == stock.outline
    and ((own.width == stock.width and own.thickness == stock.thickness)
      or (own.width == stock.thickness and own.thickness == stock.width))
}

spec fn blanks_in(rows: [Row]) -> Int { rows.sum(row => row.item.count) }
spec fn bar_in(rows: [Row]) -> Int { rows.sum(row => row.item.count * row.plan.blank.cut) }

proof fn same_rack(rows: [Row], stock: Bar) {
  require stock.width >= stock.thickness
  claim rows.filter(row => on_the_rack(row.item.piece.bar) == stock)
    == rows.filter(row => is_cut_from(row, stock))
}
