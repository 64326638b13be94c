// What's true of the sparse solver between rows, and of a search between its steps.
//
// Nothing here calls code, such as `is_placed`, `is_open` or `is_nearer` (proofs/IMPORTERS.md).

part of sparse_hungarian

// No price is more than leaving its record unpaired weighs, and no link weighs less than its
// prices.
spec fn are_fair(solver: Solver, costs: SparseCosts) -> Bool {
  solver.row_prices.size == costs.removals.size
    and solver.column_prices.size == costs.additions.size
    and (every row, price in solver.row_prices { price <= weight_of_edit(costs.removals[row]) })
    and (every column, price in solver.column_prices {
      price <= weight_of_edit(costs.additions[column])
    })
    and every row in 0..solver.row_prices.size {
      every column in 0..solver.column_prices.size {
        solver.row_prices[row] + solver.column_prices[column]
          <= weight_of_link(costs.link_at(row, column))
      }
    }
}

// The lists have the table's sizes, and the prices are fair.
spec fn fits(solver: Solver, costs: SparseCosts) -> Bool {
  solver.column_of.size == costs.removals.size
    and solver.row_of.size == costs.additions.size
    and are_fair(solver, costs)
    and (every price in solver.row_prices { price >= -weight_limit })
    and every price in solver.column_prices { price >= -weight_limit }
}

// How much a link weighs over its prices.
spec fn slack(solver: Solver, costs: SparseCosts, row: Size, column: Size) -> Int {
  require row < solver.row_prices.size, column < solver.column_prices.size

  weight_of_link(costs.link_at(row, column)) - solver.row_prices[row] - solver.column_prices[column]
}

spec fn removal_slack(solver: Solver, costs: SparseCosts, row: Size) -> Int {
  require row < solver.row_prices.size, row < costs.removals.size

  weight_of_edit(costs.removals[row]) - solver.row_prices[row]
}

// The rows and columns agree on their pairs, which have no slack. While rows are being shifted, one
// column is vacant, and nothing is known about that.
spec fn is_sound(solver: Solver, costs: SparseCosts, vacant: Size?) -> Bool {
  fits(solver, costs)
    and (every row, partner in solver.column_of {
      if partner is some(column) {
        column < solver.row_of.size
          and partner != vacant
          and solver.row_of[column] == row
          and slack(solver, costs, row, column) == 0
      }
    })
    and every column, holder in solver.row_of {
      if vacant != column and holder is some(row) {
        row < solver.column_of.size and solver.column_of[row] == column
      }
    }
}

spec fn has_placed(solver: Solver, costs: SparseCosts, row: Int) -> Bool {
  require 0 <= row < solver.column_of.size, row < solver.row_prices.size, row < costs.removals.size

  solver.column_of[row] is not none or solver.row_prices[row] == weight_of_edit(costs.removals[row])
}

// Each row that was placed still is. So is each column, since one that's free was free before, at
// the same price.
spec fn keeps_placed(solver: Solver, costs: SparseCosts, before: Solver) -> Bool {
  require fits(solver, costs), fits(before, costs)

  (every row in 0..solver.column_of.size {
    if has_placed(before, costs, row) { has_placed(solver, costs, row) }
  })
    and every column, holder in solver.row_of {
      if holder is none {
        before.row_of[column] is none
          and solver.column_prices[column] == before.column_prices[column]
      }
    }
}

// Only the columns that are listed as reached have a distance or a rank.
spec fn Search.can_restart(self, column_count: Int) -> Bool {
  @distances.size == column_count
    and @via.size == column_count
    and @ranks.size == column_count
    and (every column in @reached { column < column_count })
    and every column, distance in @distances {
      (distance == unreached and @ranks[column] == 0) or any each in @reached { each == column }
    }
}

spec fn Search.is_fresh(self, column_count: Int) -> Bool {
  @distances.size == column_count
    and @via.size == column_count
    and @ranks.size == column_count
    and (every distance in @distances { distance == unreached })
    and (every rank in @ranks { rank == 0 })
    and @reached.size == 0
    and @settled.size == 0
    and @queue.items().size == 0
    and @length == unreached
}

// The settled columns are listed too, in order of rank.
spec fn Search.has_true_lists(self, column_count: Int) -> Bool {
  @can_restart(column_count)
    and (every at, column in @settled { column < column_count and @ranks[column] == at + 1 })
    and every column, rank in @ranks {
      if rank > 0 { rank <= @settled.size and @settled[rank - 1] == column }
    }
}

// The queue is a heap, and has no column nearer than it really is.
spec fn Search.has_true_queue(self) -> Bool {
  is_heap(@queue.items(), (a, b) => a.distance < b.distance) and every entry in @queue.items() {
    entry.column < @distances.size and @distances[entry.column] <= entry.distance
  }
}

spec fn Search.has_open(self, column: Int) -> Bool {
  require 0 <= column < @ranks.size, column < @distances.size

  @ranks[column] == 0 and @distances[column] < @length
}

spec fn Search.has_queued(self, column: Int) -> Bool {
  require 0 <= column < @distances.size

  any entry in @queue.items() {
    entry.column == column and entry.distance == @distances[column]
  }
}

// No path has grown longer, and those that are shorter end with one of this row's edges.
spec fn Search.has_only_shortened(self, before: Search, row: Size, edges: [Edge]) -> Bool {
  @length <= before.length
    and @distances.size == before.distances.size
    and @via.size == @distances.size
    and every column, distance in @distances {
      distance == before.distances[column]
        or (distance < before.distances[column]
          and @via[column] == row
          and any edge in edges { edge.column == column })
    }
}

// How far a column's price has moved, once this many of the settled ones have been repriced.
spec fn Search.shortfall(self, column: Int, done: Int) -> Int {
  require 0 <= column < @ranks.size, column < @distances.size

  if 0 < @ranks[column] <= done { @length - @distances[column] } else { 0 }
}

spec fn Search.fits(self, costs: SparseCosts, solver: Solver) -> Bool {
  is_sound(solver, costs, vacant: none)
    and @root < costs.removals.size
    and solver.column_of[@root] is none
    and @distances.size == costs.additions.size
    and @via.size == costs.additions.size
    and @ranks.size == costs.additions.size
}

// Each distance is the length of a real path, and the columns are settled up to this distance.
spec fn Search.has_real_paths(self, costs: SparseCosts, solver: Solver, level: Int) -> Bool {
  @fits(costs, solver)
    and 0 <= level <= @length <= unreached
    and (@length == unreached or match @end {
      :free_column(column) =>
        column < @distances.size and solver.row_of[column] is none and @distances[column] == @length
      :removed_row(row) => is_reached(row, @root, @ranks, solver.column_of)
        and @length
          == distance_of(row, @distances, solver.column_of) + removal_slack(solver, costs, row)
    })
    and every column in 0..@ranks.size {
      @distances[column] <= unreached
        and (@distances[column] == unreached
          or (is_reached(@via[column], @root, @ranks, solver.column_of)
            and @distances[column]
              == distance_of(@via[column], @distances, solver.column_of)
                + slack(solver, costs, @via[column], column)))
        and if @ranks[column] > 0 {
          solver.row_of[column] is not none
            and 0 <= @distances[column] <= level
            and @distances[column] < unreached
            and rank_of(@via[column], @ranks, solver.column_of) < @ranks[column]
        } else {
          @distances[column] >= if solver.row_of[column] is none { @length } else { level }
        }
    }
}

// No path that goes on from a row that has been reached is shorter than those that are known,
// unless it's from the row that's pending.
spec fn Search.has_tried_all(self, costs: SparseCosts, solver: Solver, pending: Size?) -> Bool {
  @fits(costs, solver) and every row in 0..costs.removals.size {
    if is_reached(row, @root, @ranks, solver.column_of) and pending != row {
      @length <= distance_of(row, @distances, solver.column_of) + removal_slack(solver, costs, row)
        and every column in 0..@distances.size {
          min(@length, @distances[column])
            <= distance_of(row, @distances, solver.column_of) + slack(solver, costs, row, column)
        }
    }
  }
}

// The path to the end is a shortest one.
spec fn Search.is_over(self, costs: SparseCosts, solver: Solver) -> Bool {
  @has_tried_all(costs, solver, pending: none)
    and @has_real_paths(costs, solver, @length)
    and @has_true_lists(costs.additions.size)
    and @length <= 2 * weight_limit
}

// The path's last link into this column has no slack.
spec fn Search.enters_tightly(self, costs: SparseCosts, solver: Solver, column: Size) -> Bool {
  @fits(costs, solver)
    and column < @via.size
    and is_reached(@via[column], @root, @ranks, solver.column_of)
    and slack(solver, costs, @via[column], column) == 0
}

// The path back from the end has no slack, and its ranks fall until it comes to the root.
spec fn Search.has_tight_path(self, costs: SparseCosts, solver: Solver) -> Bool {
  @fits(costs, solver)
    and (every column, rank in @ranks {
      if rank > 0 {
        @enters_tightly(costs, solver, column)
          and rank_of(@via[column], @ranks, solver.column_of) < rank
      }
    })
    and match @end {
      :free_column(column) =>
        @enters_tightly(costs, solver, column) and solver.row_of[column] is none
      :removed_row(row) =>
        is_reached(row, @root, @ranks, solver.column_of) and removal_slack(solver, costs, row) == 0
    }
}
