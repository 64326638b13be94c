// Says what a pairing costs in terms of the records and the user's functions, with no table
// (proofs/IMPORTERS.md). This module is only for proofs, and none of it is built.

import ./costs { Cost, Costs, Link, Pairing, is_taken }
import ./shortlists { Length, has_place, is_cheaper }

// The table has what the user's functions say of each record and each pair.
pub spec fn has_answers<T: Exact>(
  table: Costs,
  rows: [T],
  columns: [T],
  add_cost: fn(T) -> Cost,
  remove_cost: fn(T) -> Cost,
  link_of: fn(T, T) -> Link,
) -> Bool {
  has_unpaired_costs(table, rows, columns, add_cost, remove_cost) and every row, from in rows {
    every column, to in columns { table.links[row][column] == link_of(from, to) }
  }
}

pub spec fn has_unpaired_costs<T: Exact>(
  table: Costs,
  rows: [T],
  columns: [T],
  add_cost: fn(T) -> Cost,
  remove_cost: fn(T) -> Cost,
) -> Bool {
  table.removals.size == rows.size
    and table.additions.size == columns.size
    and (every row, record in rows { table.removals[row] == remove_cost(record) })
    and every column, record in columns { table.additions[column] == add_cost(record) }
}

// No permitted pairing costs less than this.
pub spec fn is_unbeaten<T: Exact>(
  total: Int,
  rows: [T],
  columns: [T],
  add_cost: fn(T) -> Cost,
  remove_cost: fn(T) -> Cost,
  link_of: fn(T, T) -> Link,
) -> Bool {
  every other: Pairing {
    if is_permitted(other, rows, columns, link_of) {
      total
        <= range_list(0, rows.size)
            .sum(row => row_cost(other, row, rows, columns, remove_cost, link_of))
          + range_list(0, columns.size).sum(column => column_cost(other, column, columns, add_cost))
    }
  }
}

// Fewer than `length` of this record's possible partners cost less than this.
pub spec fn is_shortlisted<T: Exact>(
  from: T,
  cost: Cost,
  columns: [T],
  link_of: fn(T, T) -> Link,
  length: Length?,
) -> Bool {
  places = length else return true
  columns.count(to => is_cheaper(link_of(from, to), :changed(cost))) < places
}

spec fn is_permitted<T: Exact>(
  pairing: [Size?],
  rows: [T],
  columns: [T],
  link_of: fn(T, T) -> Link,
) -> Bool {
  pairing.size == rows.size and every row, partner in pairing {
    if partner is some(column) {
      column < columns.size
        and link_of(rows[row], columns[column]) is not :forbidden
        and every other in 0..row { pairing[other] != partner }
    }
  }
}

spec fn row_cost<T: Exact>(
  pairing: [Size?],
  row: Int,
  rows: [T],
  columns: [T],
  remove_cost: fn(T) -> Cost,
  link_of: fn(T, T) -> Link,
) -> Int {
  from = rows.get(row) else return 0
  some(some(column)) = pairing.get(row) else return remove_cost(from)
  if columns.get(column) is some(to) and link_of(from, to) is :changed(cost) { cost } else { 0 }
}

spec fn column_cost<T: Exact>(
  pairing: [Size?],
  column: Int,
  columns: [T],
  add_cost: fn(T) -> Cost,
) -> Int {
  if columns.get(column) is some(to) and not is_taken(pairing, column) { add_cost(to) } else { 0 }
}

// If a table has what the functions say, then what's least or on a shortlist there is so here too.
pub proof fn table_agrees<T: Exact>(
  table: Costs,
  rows: [T],
  columns: [T],
  add_cost: fn(T) -> Cost,
  remove_cost: fn(T) -> Cost,
  link_of: fn(T, T) -> Link,
  total: Int,
  length: Length?,
) {
  require has_answers(table, rows, columns, add_cost, remove_cost, link_of)

  claim if table.is_least_total(total) {
    is_unbeaten(total, rows, columns, add_cost, remove_cost, link_of)
  }

  claim every row, from in rows {
    every cost: Cost {
      has_place(:changed(cost), table.links[row], length)
        == is_shortlisted(from, cost, columns, link_of, length)
    }
  }

  // The two totals agree.
  prove every other: Pairing {
    if is_permitted(other, rows, columns, link_of) {
      table.permits(other)
        and table.total(other)
          == range_list(0, rows.size)
              .sum(row => row_cost(other, row, rows, columns, remove_cost, link_of))
            + range_list(0, columns.size)
              .sum(column => column_cost(other, column, columns, add_cost))
    }
  } by {
    // They agree row by row.
    sum_same(
      range_list(0, rows.size),
      row => table.row_edit(other, row) else 0,
      row => row_cost(other, row, rows, columns, remove_cost, link_of),
    )

    // They agree column by column.
    sum_same(
      range_list(0, columns.size),
      column => table.column_edit(other, column) else 0,
      column => column_cost(other, column, columns, add_cost),
    )
  }
}
