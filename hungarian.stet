// Finds the lightest pairing by the Hungarian method, in its shortest path form.
//
// Every row and column has a price. No price is more than the weight of leaving its record
// unpaired, and no link weighs less than the prices at its two ends. So no pairing weighs less than
// all the prices together. The solver places one row at a time, and moves the prices so that each
// edit that it has chosen weighs exactly its prices. When every row is placed, nothing can be
// lighter.
//
// A row can end its search by being removed, and a column that no row takes is added, so the table
// needs no padding to make it square.

import ./costs { Costs, Pairing, edit_weight, weight_limit }

// Longer than any path.
const unreached: i128 = 16 * weight_limit

type Solver {
  column_of: Pairing,
  row_of: List<Size?>,
  row_prices: List<i128>,
  column_prices: List<i128>,
}

// Dijkstra's search for the lightest way to make room for the root, which is the row being placed.
// A path goes from a row to a column, on to the row that holds that column, and so on. Its length
// is how much its links weigh over their prices.
type Search {
  root: Size,
  // For each column, the length of the shortest path so far, and the last row on that path.
  distances: List<i128>,
  via: List<Size>,
  // Columns are numbered from 1 as their distances become final. The rest have 0.
  ranks: List<Size>,
  settled_count: Size,
  // The best path so far that ends by removing a row.
  removed_row: Size,
  removal_distance: i128,
}

type PathEnd = free_column(Size) | removed_row(Size)

// Takes O(rows × columns × min(rows, columns)) time, and O(rows + columns) memory.
pub fn lightest_pairing(costs: Costs) -> Pairing {
  var solver = Solver.new(costs)
  for row in 0..costs.removals.size { solver.place(costs, row) }

  solver.column_of
}

fn Solver.new(costs: Costs) -> Solver {
  Solver {
    column_of: List.filled(costs.removals.size, none),
    row_of: List.filled(costs.additions.size, none),
    row_prices: List.filled(costs.removals.size, -weight_limit),
    column_prices: costs.additions.map(edit_weight),
  }
}

fn Solver.place(edit self, costs: Costs, root: Size) {
  var search = Search.new(root, costs.additions.size)
  end = search.run(costs, self)
  @reprice(search, search.length_to(end))
  @shift_along(search, end)
}

// Moves the prices so that every link on the shortest path weighs exactly its prices.
fn Solver.reprice(edit self, search: Search, length: i128) {
  @row_prices[search.root] += length
  for column, holder in @row_of {
    if search.ranks[column] > 0 and holder is some(row) {
      shortfall = length - search.distances[column]
      @row_prices[row] += shortfall
      @column_prices[column] -= shortfall
    }
  }
}

// Walks the path backward. Each row on it moves to the column that has just become vacant, until
// the root, which had none to leave.
fn Solver.shift_along(edit self, search: Search, end: PathEnd) {
  var vacant: Size? = match end {
    :free_column(column) => column
    :removed_row(row) => @column_of[row].take()
  }

  while vacant is some(column) {
    row = search.via[column]
    @row_of[column] = row
    vacant = replace(edit @column_of[row], column)
  }
}

fn Search.new(root: Size, column_count: Size) -> Search {
  Search {
    root,
    distances: List.filled(column_count, unreached),
    via: List.filled(column_count, root),
    ranks: List.filled(column_count, 0),
    settled_count: 0,
    removed_row: root,
    removal_distance: unreached,
  }
}

fn Search.run(edit self, costs: Costs, solver: Solver) -> PathEnd {
  var row = @root, distance: i128 = 0
  loop {
    @extend_from(costs, solver, row, distance)
    column = @nearest_column(solver) else return :removed_row(@removed_row)
    row = solver.row_of[column] else return :free_column(column)
    distance = @distances[column]
    @settled_count += 1
    @ranks[column] = @settled_count
  }
}

// Tries each way to go on from a row that has been reached at this distance.
fn Search.extend_from(edit self, costs: Costs, solver: Solver, row: Size, distance: i128) {
  start = distance - solver.row_prices[row]
  by_removal = start + edit_weight(costs.removals[row])
  if by_removal < @removal_distance {
    @removal_distance = by_removal
    @removed_row = row
  }

  for column, link in costs.links[row] {
    by_link = start + link.weight() - solver.column_prices[column]
    if by_link < @distances[column] {
      @distances[column] = by_link
      @via[column] = row
    }
  }
}

// The nearest column that isn't settled, or none if a removal is as near. A free column wins a tie,
// since it ends the search. Without that, many equal records would take the full cubic time.
fn Search.nearest_column(self, solver: Solver) -> Size? {
  var nearest: Size? = none, least = @removal_distance, can_end = true
  for column, distance in @distances {
    if distance > least or @ranks[column] > 0 { continue }
    is_free = solver.row_of[column] is none
    if distance < least or (is_free and not can_end) {
      nearest = column
      least = distance
      can_end = is_free
    }
  }

  nearest
}

fn Search.length_to(self, end: PathEnd) -> i128 {
  match end {
    :free_column(column) => @distances[column]
    :removed_row(_) => @removal_distance
  }
}
