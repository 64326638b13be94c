// Why the Hungarian method works: a pairing whose every edit weighs exactly its prices is the best.
// This module is only for proofs, and none of it is built.

import ../costs { Cost, Costs, is_pairing, is_taken, scale, weight_of_edit, weight_of_link }

// No price is more than leaving its record unpaired weighs, and no link weighs less than its
// prices.
pub spec fn are_fair(costs: Costs, row_prices: [i128], column_prices: [i128]) -> Bool {
  row_prices.size == costs.removals.size
    and column_prices.size == costs.additions.size
    and (every row, price in row_prices { price <= weight_of_edit(costs.removals[row]) })
    and (every column, price in column_prices { price <= weight_of_edit(costs.additions[column]) })
    and every row in 0..row_prices.size {
      every column in 0..column_prices.size {
        row_prices[row] + column_prices[column] <= weight_of_link(costs.links[row][column])
      }
    }
}

// Everything that the pairing chooses weighs exactly its prices.
pub spec fn is_tight(
  costs: Costs,
  pairing: [Size?],
  row_prices: [i128],
  column_prices: [i128],
) -> Bool {
  is_pairing(pairing, costs.removals.size, costs.additions.size)
    and are_fair(costs, row_prices, column_prices)
    and (every row, partner in pairing {
      match partner {
        some(column) =>
          row_prices[row] + column_prices[column] == weight_of_link(costs.links[row][column])
        none => row_prices[row] == weight_of_edit(costs.removals[row])
      }
    })
    and every column, price in column_prices {
      is_taken(pairing, column) or price == weight_of_edit(costs.additions[column])
    }
}

pub proof fn tight_is_best(
  costs: Costs,
  pairing: [Size?],
  row_prices: [i128],
  column_prices: [i128],
  other: [Size?],
) {
  require is_tight(costs, pairing, row_prices, column_prices), costs.permits(other)
  claim costs.is_as_good(pairing, other)

  prices_bound_weight(costs, pairing, row_prices, column_prices)
  prices_bound_weight(costs, other, row_prices, column_prices)
  weight_orders_by_cost(costs, pairing)
  weight_orders_by_cost(costs, other)
}

spec fn weight_if_any(edit_cost: Cost?) -> Int {
  if edit_cost is some(cost) { weight_of_edit(cost) } else { 0 }
}

spec fn weight(costs: Costs, pairing: [Size?]) -> Int {
  range_list(0, costs.removals.size).sum(row => weight_if_any(costs.row_edit(pairing, row)))
    + range_list(0, costs.additions.size)
      .sum(column => weight_if_any(costs.column_edit(pairing, column)))
}

proof fn weight_orders_by_cost(costs: Costs, pairing: [Size?]) {
  claim weight(costs, pairing) == costs.total(pairing) * scale + costs.edit_count(pairing)
  claim 0 <= costs.edit_count(pairing) < scale

  weights_split(range_list(0, costs.removals.size), row => costs.row_edit(pairing, row))
  weights_split(range_list(0, costs.additions.size), column => costs.column_edit(pairing, column))
}

proof fn weights_split(indexes: [Int], edit_at: fn(Int) -> Cost?) {
  claim indexes.sum(at => weight_if_any(edit_at(at)))
    == indexes.sum(at => edit_at(at) else 0) * scale + indexes.count(at => edit_at(at) is not none)

  if indexes.size > 0 { weights_split(indexes[..indexes.size - 1], edit_at) }
}

spec fn price_at(prices: [i128], at: Int) -> Int { prices.get(at) else 0 }

spec fn partner_price(pairing: [Size?], column_prices: [i128], row: Int) -> Int {
  if pairing.get(row) is some(some(column)) { price_at(column_prices, column) } else { 0 }
}

spec fn leftover_price(pairing: [Size?], column_prices: [i128], column: Int) -> Int {
  if is_taken(pairing, column) { 0 } else { price_at(column_prices, column) }
}

spec fn price_sum(prices: [i128]) -> Int {
  range_list(0, prices.size).sum(at => price_at(prices, at))
}

proof fn prices_bound_weight(
  costs: Costs,
  pairing: [Size?],
  row_prices: [i128],
  column_prices: [i128],
) {
  require costs.permits(pairing), are_fair(costs, row_prices, column_prices)
  claim price_sum(row_prices) + price_sum(column_prices) <= weight(costs, pairing)
  claim if is_tight(costs, pairing, row_prices, column_prices) {
    price_sum(row_prices) + price_sum(column_prices) == weight(costs, pairing)
  }

  each_column_counts_once(pairing, column_prices)
  rows = range_list(0, row_prices.size)
  columns = range_list(0, column_prices.size)
  sum_le(
    rows,
    row => price_at(row_prices, row) + partner_price(pairing, column_prices, row),
    row => weight_if_any(costs.row_edit(pairing, row)),
  )
  sum_le(
    columns,
    column => leftover_price(pairing, column_prices, column),
    column => weight_if_any(costs.column_edit(pairing, column)),
  )
  if is_tight(costs, pairing, row_prices, column_prices) {
    sum_same(
      rows,
      row => price_at(row_prices, row) + partner_price(pairing, column_prices, row),
      row => weight_if_any(costs.row_edit(pairing, row)),
    )
    sum_same(
      columns,
      column => leftover_price(pairing, column_prices, column),
      column => weight_if_any(costs.column_edit(pairing, column)),
    )
  }
}

// A column is either one row's partner or left over.
proof fn each_column_counts_once(pairing: [Size?], prices: [i128]) {
  require every row, partner in pairing {
    if partner is some(column) {
      column < prices.size and every other in 0..row { pairing[other] != partner }
    }
  }

  decreases pairing.size
  claim price_sum(prices)
    == range_list(0, pairing.size).sum(row => partner_price(pairing, prices, row))
      + range_list(0, prices.size).sum(column => leftover_price(pairing, prices, column))

  if pairing.size > 0 {
    earlier = pairing[..pairing.size - 1]
    each_column_counts_once(earlier, prices)
    sum_same(
      range_list(0, earlier.size),
      row => partner_price(pairing, prices, row),
      row => partner_price(earlier, prices, row),
    )
    if pairing[earlier.size] is some(taken) {
      sum_differs_at(
        range_list(0, prices.size),
        taken,
        column => leftover_price(pairing, prices, column),
        column => leftover_price(earlier, prices, column),
      )
    } else {
      sum_same(
        range_list(0, prices.size),
        column => leftover_price(pairing, prices, column),
        column => leftover_price(earlier, prices, column),
      )
    }
  }
}
