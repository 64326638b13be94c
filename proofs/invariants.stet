// What's true of the solver between rows, and of a search between its steps.

part of hungarian

// The lists have the table's sizes, and the prices are fair.
spec fn fits(solver: Solver, costs: Costs) -> Bool {
  solver.column_of.size == costs.removals.size
    and solver.row_of.size == costs.additions.size
    and duality.are_fair(costs, solver.row_prices, solver.column_prices)
    and (every price in solver.row_prices { price >= -weight_limit })
    and every price in solver.column_prices { price >= -weight_limit }
}

// How much a link weighs over its prices.
spec fn slack(solver: Solver, costs: Costs, row: Size, column: Size) -> Int {
  require fits(solver, costs), row < solver.column_of.size, column < solver.row_of.size

  weight_of_link(costs.links[row][column]) - solver.row_prices[row] - solver.column_prices[column]
}

spec fn removal_slack(solver: Solver, costs: Costs, row: Size) -> Int {
  require fits(solver, costs), row < solver.column_of.size

  weight_of_edit(costs.removals[row]) - solver.row_prices[row]
}

// The first `count` rows are placed, and all that's been chosen for them has no slack. While rows
// are being shifted, one column is vacant, and nothing is known about that.
spec fn is_tight_up_to(solver: Solver, costs: Costs, count: Int, vacant: Size?) -> Bool {
  fits(solver, costs)
    and (every row, partner in solver.column_of {
      match partner {
        some(column) => row < count
          and column < solver.row_of.size
          and partner != vacant
          and solver.row_of[column] == row
          and slack(solver, costs, row, column) == 0
        none => row >= count or removal_slack(solver, costs, row) == 0
      }
    })
    and every column, holder in solver.row_of {
      vacant == column or match holder {
        some(row) => row < solver.column_of.size and solver.column_of[row] == column
        none => solver.column_prices[column] == weight_of_edit(costs.additions[column])
      }
    }
}

spec fn Search.fits(self, costs: Costs, solver: Solver) -> Bool {
  is_tight_up_to(solver, costs, @root, vacant: none)
    and @root < costs.removals.size
    and @distances.size == costs.additions.size
    and @via.size == costs.additions.size
    and @ranks.size == costs.additions.size
}

// Each distance is the length of a real path, and the columns are settled up to this distance.
spec fn Search.has_real_paths(self, costs: Costs, solver: Solver, level: Int) -> Bool {
  @fits(costs, solver)
    and 0 <= level <= @removal_distance <= unreached
    and is_reached(@removed_row, @root, @ranks, solver.column_of)
    and (@removal_distance == unreached
      or @removal_distance
        == distance_of(@removed_row, @distances, solver.column_of)
          + removal_slack(solver, costs, @removed_row))
    and every column in 0..@ranks.size {
      is_reached(@via[column], @root, @ranks, solver.column_of)
        and @distances[column] <= unreached
        and (@distances[column] == unreached
          or @distances[column]
            == distance_of(@via[column], @distances, solver.column_of)
              + slack(solver, costs, @via[column], column))
        and if @ranks[column] > 0 {
          solver.row_of[column] is not none
            and 0 <= @distances[column] <= level
            and rank_of(@via[column], @ranks, solver.column_of) < @ranks[column] <= @settled_count
        } else {
          @distances[column] >= level
        }
    }
}

// No path that goes on from a row that has been reached is shorter than those that are known,
// unless it's from the row that's pending.
spec fn Search.has_tried_all(self, costs: Costs, solver: Solver, pending: Size?) -> Bool {
  @fits(costs, solver) and every row in 0..costs.removals.size {
    if is_reached(row, @root, @ranks, solver.column_of) and pending != row {
      @removal_distance
          <= distance_of(row, @distances, solver.column_of) + removal_slack(solver, costs, row)
        and every column in 0..@distances.size {
          @distances[column]
            <= distance_of(row, @distances, solver.column_of) + slack(solver, costs, row, column)
        }
    }
  }
}

// The path to this end is a shortest one.
spec fn Search.is_over(self, costs: Costs, solver: Solver, end: PathEnd) -> Bool {
  @has_tried_all(costs, solver, pending: none)
    and @removal_distance <= 2 * weight_limit
    and match end {
      :free_column(column) => column < @distances.size
        and solver.row_of[column] is none
        and @has_real_paths(costs, solver, @distances[column])
      :removed_row(row) => row == @removed_row and @has_real_paths(costs, solver, @removal_distance)
    }
}

// The path's last link into this column has no slack.
spec fn Search.enters_tightly(self, costs: Costs, solver: Solver, column: Size) -> Bool {
  @fits(costs, solver)
    and column < @via.size
    and is_reached(@via[column], @root, @ranks, solver.column_of)
    and slack(solver, costs, @via[column], column) == 0
}

// The path back from this end has no slack, and its ranks fall until it comes to the root.
spec fn Search.has_tight_path(self, costs: Costs, solver: Solver, end: PathEnd) -> Bool {
  @fits(costs, solver)
    and (every column, rank in @ranks {
      if rank > 0 {
        @enters_tightly(costs, solver, column)
          and rank_of(@via[column], @ranks, solver.column_of) < rank
      }
    })
    and match end {
      :free_column(column) =>
        @enters_tightly(costs, solver, column) and solver.row_of[column] is none
      :removed_row(row) =>
        is_reached(row, @root, @ranks, solver.column_of) and removal_slack(solver, costs, row) == 0
    }
}

// Each settled column is held by a row of its own.
proof fn settled_columns_are_few(ranks: [Size], row_of: [Size?], column_of: [Size?]) {
  require ranks.size <= row_of.size,
    every column, rank in ranks {
      if rank > 0 {
        row_of[column] is some(row) and row < column_of.size and column_of[row] == column
      }
    }

  decreases ranks.size
  claim ranks.count(rank => rank > 0)
    <= column_of.count(partner => partner is some(column) and column < ranks.size)

  if ranks.size > 0 {
    last = ranks.size - 1
    settled_columns_are_few(ranks[..last], row_of, column_of)
  }
}
