// Finds the lightest pairing by the Hungarian method, in its shortest path form.
//
// Every row and column has a price. No price is more than the weight of leaving its record
// unpaired, and no link weighs less than the prices at its two ends. So no pairing weighs less than
// all the prices together. The solver places one row at a time, and moves the prices so that each
// edit that it has chosen weighs exactly its prices. When every row is placed, nothing can be
// lighter.
//
// A row can end its search by being removed, and a column that no row takes is added, so the table
// needs no padding to make it square.

part proofs/invariants

import ./costs { Costs, Pairing, edit_weight, weight_limit, weight_of_edit, weight_of_link }
import ./proofs/duality
import ./solving { PathEnd, Solver, distance_of, is_reached, rank_of, unreached }

// Dijkstra's search for the lightest way to make room for the root, which is the row being placed.
// A path goes from a row to a column, on to the row that holds that column, and so on. Its length
// is how much its links weigh over their prices.
type Search {
  root: Size,
  // For each column, the length of the shortest path so far, and the last row on that path.
  distances: List<i128>,
  via: List<Size>,
  // Columns are numbered from 1 as their distances become final. The rest have 0.
  ranks: List<Size>,
  settled_count: Size,
  // The best path so far that ends by removing a row.
  removed_row: Size,
  removal_distance: i128,
}

// Takes O(rows × columns × min(rows, columns)) time, and O(rows + columns) memory. There's a search
// for each row, and each pass of it reads one row's links and settles a column that's taken.
pub fn lightest_pairing(costs: Costs) -> Pairing {
  claim never panics
  claim terminates
  claim costs.permits(result)
  claim every other: Pairing {
    if costs.permits(other) { costs.is_as_good(result, other) }
  }

  claim every row, partner in result {
    if partner is some(column) and costs.links[row][column] is :changed(cost) {
      cost <= costs.removals[row] + costs.additions[column]
    }
  }

  var solver = new_solver(costs)
  for row in 0..costs.removals.size {
    // The prices are fair, and the rows so far meet theirs exactly.
    invariant is_tight_up_to(solver, costs, row, vacant: none)

    place(edit solver, costs, row)
  }

  prove duality.is_tight(costs, solver.column_of, solver.row_prices, solver.column_prices)
  prove every other: Pairing {
    if costs.permits(other) { costs.is_as_good(solver.column_of, other) }
  } by {
    duality.tight_is_best(costs, solver.column_of, solver.row_prices, solver.column_prices, other)
  }

  solver.column_of
}

fn new_solver(costs: Costs) -> Solver {
  claim is_tight_up_to(result, costs, 0, vacant: none)

  Solver {
    column_of: List.filled(costs.removals.size, none),
    row_of: List.filled(costs.additions.size, none),
    row_prices: List.filled(costs.removals.size, -weight_limit),
    column_prices: costs.additions.map(edit_weight),
  }
}

fn place(edit solver: Solver, costs: Costs, root: Size) {
  proved require root < costs.removals.size, is_tight_up_to(solver, costs, root, vacant: none)
  claim is_tight_up_to(solver, costs, root + 1, vacant: none)

  var search = Search.new(root, costs.additions.size)
  end = search.run(costs, solver)
  reprice(edit solver, costs, search, end)
  shift_along(edit solver, costs, search, end)
}

// Moves the prices so that every link on the shortest path weighs exactly its prices.
fn reprice(edit solver: Solver, costs: Costs, search: Search, end: PathEnd) {
  proved require search.is_over(costs, solver, end)
  claim search.has_tight_path(costs, solver, end)

  length = search.length_to(end)
  solver.row_prices[search.root] += length
  for column, holder in solver.row_of {
    invariant every each, price in solver.column_prices {
      price
        == (old solver.column_prices)[each]
          - if each < column and search.ranks[each] > 0 {
            length - search.distances[each]
          } else {
            0
          }
    }

    invariant every row, price in solver.row_prices {
      price
        == (old solver.row_prices)[row] + match solver.column_of[row] {
          some(held) => if held < column and search.ranks[held] > 0 {
            length - search.distances[held]
          } else {
            0
          }
          none => if row == search.root { length } else { 0 }
        }
    }

    if search.ranks[column] > 0 and holder is some(row) {
      shortfall = length - search.distances[column]
      solver.row_prices[row] += shortfall
      solver.column_prices[column] -= shortfall
    }
  }

  prove duality.are_fair(costs, solver.row_prices, solver.column_prices)
  prove fits(solver, costs)
}

// Walks the path backward. Each row on it moves to the column that has just become vacant, until
// the root, which had none to leave.
fn shift_along(edit solver: Solver, costs: Costs, search: Search, end: PathEnd) {
  proved require search.has_tight_path(costs, solver, end)
  claim is_tight_up_to(solver, costs, search.root + 1, vacant: none)

  var vacant: Size? = match end {
    :free_column(column) => column
    :removed_row(row) => solver.column_of[row].take()
  }

  while vacant is some(column) {
    invariant is_tight_up_to(solver, costs, search.root + Int(vacant is none), vacant)
    invariant if vacant is some(next) {
      search.enters_tightly(costs, old solver, next) and every row in 0..solver.column_of.size {
        if rank_of(row, search.ranks, old solver.column_of)
            <= rank_of(search.via[next], search.ranks, old solver.column_of) {
          solver.column_of[row] == (old solver.column_of)[row]
        }
      }
    }

    decreases if vacant is some(next) {
      1 + rank_of(search.via[next], search.ranks, old solver.column_of)
    } else {
      0
    }

    row = search.via[column]
    solver.row_of[column] = row
    vacant = replace(edit solver.column_of[row], column)
  }
}

fn Search.new(root: Size, column_count: Size) -> Search {
  Search {
    root,
    distances: List.filled(column_count, unreached),
    via: List.filled(column_count, root),
    ranks: List.filled(column_count, 0),
    settled_count: 0,
    removed_row: root,
    removal_distance: unreached,
  }
}

fn Search.run(edit self, costs: Costs, solver: Solver) -> PathEnd {
  proved require @has_real_paths(costs, solver, 0), @has_tried_all(costs, solver, pending: @root)
  proved require @settled_count == 0
  claim @is_over(costs, solver, result) and @root == old @root

  // Every pass but the last settles a column, so this limits the passes.
  claim @settled_count <= min(costs.removals.size, costs.additions.size)

  var row = @root, distance: i128 = 0
  loop {
    // This is Dijkstra's invariant, with one row reached but not yet extended.
    invariant @has_real_paths(costs, solver, distance)
      and @has_tried_all(costs, solver, pending: row)
    invariant @settled_count == @ranks.count(rank => rank > 0)
    decreases @ranks.size - @settled_count

    prove @settled_count <= costs.removals.size by {
      settled_columns_are_few(@ranks, solver.row_of, solver.column_of)
    }

    @extend_from(costs, solver, row, distance)
    prove is_reached(@root, @root, @ranks, solver.column_of)
      and distance_of(@root, @distances, solver.column_of) == 0
    column = @nearest_column(solver) else return :removed_row(@removed_row)
    row = solver.row_of[column] else return :free_column(column)
    distance = @distances[column]
    @settled_count += 1
    @ranks[column] = @settled_count
  }
}

// Tries each way to go on from a row that has been reached at this distance.
fn Search.extend_from(edit self, costs: Costs, solver: Solver, row: Size, distance: i128) {
  proved require @has_real_paths(costs, solver, distance),
    @has_tried_all(costs, solver, pending: row)
  proved require is_reached(row, @root, @ranks, solver.column_of),
    distance == distance_of(row, @distances, solver.column_of)
  claim @has_real_paths(costs, solver, distance)
  claim @has_tried_all(costs, solver, pending: none)
  claim @ranks == old @ranks and @root == old @root and @settled_count == old @settled_count

  start = distance - solver.row_prices[row]
  by_removal = start + edit_weight(costs.removals[row])
  if by_removal < @removal_distance {
    @removal_distance = by_removal
    @removed_row = row
  }

  for column, link in costs.links[row] {
    by_link = start + link.weight() - solver.column_prices[column]
    if by_link < @distances[column] {
      @distances[column] = by_link
      @via[column] = row
    }
  }
}

// The nearest column that isn't settled, or none if a removal is as near. A free column wins a tie,
// since it ends the search. Without that, many equal records would take the full cubic time.
fn Search.nearest_column(self, solver: Solver) -> Size? {
  proved require @ranks.size == @distances.size, solver.row_of.size == @distances.size
  claim if result is some(column) {
    column < @ranks.size and @ranks[column] == 0 and @distances[column] < @removal_distance
  }

  claim every other, distance in @distances {
    @ranks[other] > 0
      or distance >= if result is some(column) { @distances[column] } else { @removal_distance }
  }

  var nearest: Size? = none, least = @removal_distance, can_end = true
  for column, distance in @distances {
    invariant match nearest {
      some(best) => best < column
        and @ranks[best] == 0
        and least == @distances[best]
        and least < @removal_distance
      none => least == @removal_distance and can_end
    }

    if distance > least or @ranks[column] > 0 { continue }
    is_free = solver.row_of[column] is none
    if distance < least or (is_free and not can_end) {
      nearest = column
      least = distance
      can_end = is_free
    }
  }

  nearest
}

fn Search.length_to(self, end: PathEnd) -> i128 {
  match end {
    :free_column(column) => @distances[column]
    :removed_row(_) => @removal_distance
  }
}
