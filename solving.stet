// What the dense solver in hungarian.stet and the sparse one in sparse_hungarian.stet both work
// on. They share none of their steps, so that each can check the other.

import ./costs { Pairing, weight_limit }

// Longer than any path.
pub const unreached: i128 = 16 * weight_limit

// The pairs so far, from each side, and the prices that hungarian.stet explains.
pub data Solver {
  column_of: Pairing,
  row_of: List<Size?>,
  row_prices: List<i128>,
  column_prices: List<i128>,
}

// How a search makes room for the row that it's placing.
pub type PathEnd = free_column(Size) | removed_row(Size)

// The same pairs and prices, for the transposed table.
pub fn Solver.transposed(take self) -> Solver {
  Solver {
    column_of: @row_of,
    row_of: @column_of,
    row_prices: @column_prices,
    column_prices: @row_prices,
  }
}

// The rest of this file is for the claims, and is never built.

// A search reaches a row when it settles that row's column, and the row then has that column's rank
// and distance. The root has no column, and is reached from the start.
pub spec fn is_reached(row: Size, root: Size, ranks: [Size], column_of: [Size?]) -> Bool {
  row < column_of.size and (row == root or rank_of(row, ranks, column_of) > 0)
}

pub spec fn rank_of(row: Size, ranks: [Size], column_of: [Size?]) -> Int {
  if column_of.get(row) is some(some(column)) and column < ranks.size { ranks[column] } else { 0 }
}

pub spec fn distance_of(row: Size, distances: [i128], column_of: [Size?]) -> Int {
  if column_of.get(row) is some(some(column)) and column < distances.size {
    distances[column]
  } else {
    0
  }
}
