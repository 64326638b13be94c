// The Hungarian method for a table that lists only some links. hungarian.stet explains the prices
// and the search. Here a search has to cost only as much as the links that it follows, so it keeps
// its columns in a heap, and clears only those that it came to.
//
// Here the prices also start at 0, so that a row looks first at its lightest link. If a column
// started at the weight of adding it, the rows would all chase the dearest ones. A column that no
// row takes is then too cheap to be added, so once the rows are placed, the columns that are left
// are placed in the same way, with the table turned over.

import random
import ./costs { Pairing, edit_weight, weight_limit }
import ./sparse_costs { SparseCosts }

// Longer than any path.
const unreached: i128 = 16 * weight_limit

type Solver {
  column_of: Pairing,
  row_of: List<Size?>,
  row_prices: List<i128>,
  column_prices: List<i128>,
}

// Dijkstra's search for the lightest way to make room for the root. Each search reuses this.
type Search {
  root: Size,
  // For each column, the length of the shortest path so far, and the last row on that path.
  distances: List<i128>,
  via: List<Size>,
  // Columns are numbered from 1 as their distances become final. The rest have 0.
  ranks: List<Size>,
  // The columns that have a distance, and those that have a rank, in order of rank.
  reached: List<Size>,
  settled: List<Size>,
  // The taken columns that are still to be settled. One is queued again if it gets nearer.
  queue: Heap<Queued>,
  // The best way so far to end the path, and that path's length.
  end: PathEnd,
  length: i128,
}

type Queued { distance: i128, column: Size }
type PathEnd = free_column(Size) | removed_row(Size)

fn is_nearer(a: Queued, b: Queued) -> Bool { a.distance < b.distance }

pub fn lightest_pairing(costs: SparseCosts) -> Pairing {
  var solver = Solver.new(costs)
  solver.place_all(costs)

  var turned = solver.transposed()
  turned.place_all(costs.transposed())
  turned.row_of
}

fn Solver.new(costs: SparseCosts) -> Solver {
  Solver {
    column_of: List.filled(costs.removals.size, none),
    row_of: List.filled(costs.additions.size, none),
    row_prices: List.filled(costs.removals.size, 0),
    column_prices: List.filled(costs.additions.size, 0),
  }
}

fn Solver.transposed(take self) -> Solver {
  Solver {
    column_of: @row_of,
    row_of: @column_of,
    row_prices: @column_prices,
    column_prices: @row_prices,
  }
}

// A row is placed once it has a column, or its price has risen to the weight of removing it.
fn Solver.is_placed(self, costs: SparseCosts, row: Size) -> Bool {
  @column_of[row] is not none or @row_prices[row] == edit_weight(costs.removals[row])
}

// Any order of the rows gives a lightest pairing, but the order decides how long the searches are.
fn Solver.place_all(edit self, costs: SparseCosts) {
  var search = Search.new(costs.additions.size)

  // The rows that are in nobody's way go first, so that a row with no partner can't start a chain
  // of rows that each take the next one's.
  for root in 0..costs.removals.size { @place(costs, edit search, root, may_move_others: false) }

  // In sorted order, each search could go over all that the last one did. In a scrambled order,
  // they soon hem each other in.
  for root in scrambled(costs.removals.size) {
    @place(costs, edit search, root, may_move_others: true)
  }
}

// The seed is fixed, so that the same input always gives the same pairing.
fn scrambled(count: Size) -> List<Size> {
  var rows: List<Size> = List.filled_by(count, row => row), rng = random.new(0)
  rng.shuffle(edit rows)
  rows
}

fn Solver.place(
  edit self,
  costs: SparseCosts,
  edit search: Search,
  root: Size,
  may_move_others: Bool,
) {
  if @is_placed(costs, root) { return }
  search.restart(root)
  if not search.run(costs, self, may_move_others) { return }
  @reprice(search)
  @shift_along(search)
}

// Moves the prices so that every link on the shortest path weighs exactly its prices.
fn Solver.reprice(edit self, search: Search) {
  @row_prices[search.root] += search.length
  for column in search.settled {
    row = @row_of[column] else panic("only a taken column is settled")
    shortfall = search.length - search.distances[column]
    @row_prices[row] += shortfall
    @column_prices[column] -= shortfall
  }
}

// Walks the path backward. Each row on it moves to the column that has just become vacant, until
// the root, which had none to leave.
fn Solver.shift_along(edit self, search: Search) {
  var vacant: Size? = match search.end {
    :free_column(column) => column
    :removed_row(row) => @column_of[row].take()
  }

  while vacant is some(column) {
    row = search.via[column]
    @row_of[column] = row
    vacant = replace(edit @column_of[row], column)
  }
}

fn Search.new(column_count: Size) -> Search {
  Search {
    root: 0,
    distances: List.filled(column_count, unreached),
    via: List.filled(column_count, 0),
    ranks: List.filled(column_count, 0),
    reached: [],
    settled: [],
    queue: Heap(),
    end: :removed_row(0),
    length: unreached,
  }
}

fn Search.restart(edit self, root: Size) {
  for column in @reached {
    @distances[column] = unreached
    @ranks[column] = 0
  }

  @root = root
  @reached.clear()
  @settled.clear()
  @queue.clear()
  @length = unreached
}

// Returns false if it gave up, because the path might go through another row.
fn Search.run(edit self, costs: SparseCosts, solver: Solver, may_move_others: Bool) -> Bool {
  var row = @root, distance: i128 = 0
  loop {
    @extend_from(costs, solver, row, distance)
    @enqueue_from(costs, row)
    column = @nearest_column() else return true
    if not may_move_others { return false }
    row = solver.row_of[column] else panic("only a taken column is nearer than the end")
    distance = @distances[column]
    @settled.push(column)
    @ranks[column] = @settled.size
  }
}

// Tries each way to go on from a row that has been reached at this distance.
fn Search.extend_from(edit self, costs: SparseCosts, solver: Solver, row: Size, distance: i128) {
  start = distance - solver.row_prices[row]
  by_removal = start + edit_weight(costs.removals[row])
  if by_removal < @length {
    @end = :removed_row(row)
    @length = by_removal
  }

  for edge in costs.edges[row] {
    column = edge.column
    by_link = start + edge.link.weight() - solver.column_prices[column]
    if by_link < @length and by_link < @distances[column] {
      if @distances[column] == unreached { @reached.push(column) }
      @distances[column] = by_link
      @via[column] = row
      if solver.row_of[column] is none {
        @end = :free_column(column)
        @length = by_link
      }
    }
  }
}

// Queues the columns that this row has brought nearer. If it has many links, it's quicker to build
// the heap again, in linear time. So the heap never adds a logarithm to the cubic worst case.
fn Search.enqueue_from(edit self, costs: SparseCosts, row: Size) {
  if costs.edges[row].size * @reached.size.bit_width() > 4 * @reached.size {
    open = @reached.filter(column => @is_open(column))
    @queue = Heap.of(open.map(column => Queued { distance: @distances[column], column }), is_nearer)
    return
  }

  for edge in costs.edges[row] {
    if @via[edge.column] == row and @is_open(edge.column) {
      @queue.push(Queued { distance: @distances[edge.column], column: edge.column }, is_nearer)
    }
  }
}

// Whether a path through this column could still be the shortest. The end wins a tie. Without that,
// many equal records would take the full cubic time.
fn Search.is_open(self, column: Size) -> Bool {
  @ranks[column] == 0 and @distances[column] < @length
}

// The nearest column that's open, or none if the search is over.
fn Search.nearest_column(edit self) -> Size? {
  while @queue.pop(is_nearer) is some(next) {
    if next.distance >= @length { return none }
    if @ranks[next.column] == 0 { return next.column }
  }

  none
}
