// Why the order of the records doesn't matter: any pairing can be carried over to a table whose
// rows and columns are shuffled, at the same cost. None of this is built.

import ../costs { Costs, Pairing, is_taken }

// For each position after a shuffle, where its item came from, and for each one before, where its
// item went.
pub spec data Order { sources: List<Size>, targets: List<Size> }

pub spec fn Order.is_one_to_one(self, size: Int) -> Bool {
  @sources.size == size
    and @targets.size == size
    and (every at, source in @sources { source < size and @targets[source] == at })
    and every at, target in @targets { target < size and @sources[target] == at }
}

pub spec fn unshuffled(size: Size) -> Order {
  claim result.is_one_to_one(size)
  claim every at, source in result.sources { source == at }

  Order { sources: range_list(0, size), targets: range_list(0, size) }
}

// Finds where the last item came from, and then does the same for the rest.
pub spec fn order_of<T: Exact>(items: [T], shuffled: [T]) -> Order {
  require is_permutation(shuffled, items), items.size <= Size.max_items()
  decreases shuffled.size
  claim result.is_one_to_one(items.size)
  claim every at, source in result.sources { identical(shuffled[at], items[source]) }

  if shuffled.size == 0 { return Order { sources: [], targets: [] } }
  last = shuffled.size - 1
  source = items.find_where(item => identical(item, shuffled[last])) else 0
  prove source < items.size and identical(items[source], shuffled[last])
  prove is_permutation(shuffled[..last], items.without(source))
  rest = order_of(items.without(source), shuffled[..last])
  Order {
    sources: rest.sources.map(at => if at < source { at } else { at + 1 }) + [source],
    targets: rest.targets[..source] + [last] + rest.targets[source..],
  }
}

// The second table is the first, with its rows and its columns in these orders.
pub spec fn is_reordered(costs: Costs, shuffled: Costs, rows: Order, columns: Order) -> Bool {
  shuffled.removals.size == costs.removals.size
    and shuffled.additions.size == costs.additions.size
    and rows.is_one_to_one(costs.removals.size)
    and columns.is_one_to_one(costs.additions.size)
    and (every at, row in rows.sources { shuffled.removals[at] == costs.removals[row] })
    and (every at, column in columns.sources { shuffled.additions[at] == costs.additions[column] })
    and every row_at, row in rows.sources {
      every column_at, column in columns.sources {
        shuffled.links[row_at][column_at] == costs.links[row][column]
      }
    }
}

pub proof fn is_no_dearer(
  costs: Costs,
  shuffled: Costs,
  rows: Order,
  columns: Order,
  total: Int,
  shuffled_total: Int,
) {
  require is_reordered(costs, shuffled, rows, columns)
  require costs.is_least_total(total), shuffled.is_least_total(shuffled_total)
  claim shuffled_total <= total

  prove every pairing: Pairing {
    if costs.permits(pairing) { shuffled_total <= costs.total(pairing) }
  } by {
    carrying_keeps_total(costs, shuffled, rows, columns, pairing)
  }
}

// Pairs the same records, at their new positions.
spec fn carried(pairing: [Size?], rows: Order, columns: Order) -> [Size?] {
  rows.sources.map(row => if pairing.get(row) is some(some(column)) {
    columns.targets.get(column)
  } else {
    none
  })
}

proof fn carrying_keeps_total(
  costs: Costs,
  shuffled: Costs,
  rows: Order,
  columns: Order,
  pairing: [Size?],
) {
  require is_reordered(costs, shuffled, rows, columns), costs.permits(pairing)

  spec moved = carried(pairing, rows, columns)
  claim shuffled.permits(moved) and shuffled.total(moved) == costs.total(pairing)

  prove every at, column in columns.sources { is_taken(moved, at) == is_taken(pairing, column) }
  order_keeps_sum(
    rows,
    row => costs.row_edit(pairing, row) else 0,
    row => shuffled.row_edit(moved, row) else 0,
  )
  order_keeps_sum(
    columns,
    column => costs.column_edit(pairing, column) else 0,
    column => shuffled.column_edit(moved, column) else 0,
  )
}

pub proof fn order_keeps_sum(order: Order, before: fn(Int) -> Int, after: fn(Int) -> Int) {
  spec size = order.sources.size

  require order.is_one_to_one(size)
  require every at, source in order.sources { after(at) == before(source) }

  claim range_list(0, size).sum(after) == range_list(0, size).sum(before)

  sources = order.sources.map(source => Int(source))
  prove every at in 0..size { sources.count_of(at) == 1 }
  prove every at in 0..size { range_list(0, size).count_of(at) == 1 }

  // Both sums have the same terms, in different orders.
  permutation_sum(sources, range_list(0, size), before)
  prove sources.sum(before) == range_list(0, size).sum(after)
}
