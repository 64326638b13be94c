// The Hungarian method for a table that lists only some links. hungarian.stet explains the prices
// and the search. Here a search has to cost only as much as the links that it follows, so it keeps
// its columns in a heap, and clears only those that it came to.
//
// Here the prices also start at 0, so that a row looks first at its lightest link. If a column
// started at the weight of adding it, the rows would all chase the dearest ones. A column that no
// row takes is then too cheap to be added, so once the rows are placed, the columns that are left
// are placed in the same way, with the table transposed.
//
// Where the searches would be long, sweep.stet guesses how they'd come out.

part sweep, proofs/sparse_invariants, proofs/sweep_invariants

import random
import ./costs { Pairing, edit_weight, weight_limit, weight_of_edit, weight_of_link }
import ./proofs/duality
import ./solving { PathEnd, Solver, distance_of, is_reached, rank_of, unreached }
import ./sparse_costs { Edge, SparseCosts }

// Dijkstra's search for the lightest way to make room for the root. Each search reuses this.
type Search {
  root: Size,
  // For each column, the length of the shortest path so far, and the last row on that path.
  distances: List<i128>,
  via: List<Size>,
  // Columns are numbered from 1 as their distances become final. The rest have 0.
  ranks: List<Size>,
  // The columns that have a distance, and those that have a rank, in order of rank.
  reached: List<Size>,
  settled: List<Size>,
  // The taken columns that are still to be settled. One is queued again if it gets nearer.
  queue: Heap<Queued>,
  // The best way so far to end the path, and that path's length.
  end: PathEnd,
  length: i128,
}

type Queued { distance: i128, column: Size }

// How far a search may go before it gives up.
type Reach = first_step | nearby | anywhere

// Nothing is assumed of these but their sizes.
type Guess { column_of: Pairing, column_prices: List<i128> }

// A search is nearby until it has settled eight times as many columns as its rows have links, on
// average. So it may go all through a group whose records are all linked, where a sweep is slower.
fn Reach.allows(self, settled: Size, links: i128) -> Bool {
  match self {
    :first_step => false
    :nearby => i128(settled) * settled < 8 * links
    :anywhere => true
  }
}

fn is_nearer(a: Queued, b: Queued) -> Bool { a.distance < b.distance }

// Takes O(rows + columns + links) memory, and at most cubic time. Each row and column has at most
// three searches, and each pass of one takes linear time at most, and settles a column that's
// taken. There are also at most two sweeps, which give up after a number of steps that's in
// proportion to the table's size. They do the work of the long searches, which is what keeps the
// time close to linear when the rows have clear best partners.
internal fn lightest_pairing(costs: SparseCosts) -> Pairing {
  spec full = costs.in_full()

  proved require costs.is_valid()
  claim never panics
  claim terminates
  claim full.permits(result)
  claim every other: Pairing {
    if full.permits(other) { full.is_as_good(result, other) }
  }

  claim every row, partner in result {
    if partner is some(column) and full.links[row][column] is :changed(cost) {
      cost <= costs.removals[row] + costs.additions[column]
    }
  }

  transposed = costs.transposed()
  var by_rows = new_solver(costs)
  head_start(edit by_rows, costs, transposed)
  var by_columns = by_rows.transposed()
  head_start(edit by_columns, transposed, costs)

  // A guess isn't trusted to have placed anything, or to have left it placed.
  by_rows = by_columns.transposed()
  _ = place_all(edit by_rows, costs, :anywhere)
  by_columns = by_rows.transposed()
  _ = place_all(edit by_columns, transposed, :anywhere)

  prove duality.is_tight(full, by_columns.row_of, by_columns.column_prices, by_columns.row_prices)
  prove every other: Pairing {
    if full.permits(other) { full.is_as_good(by_columns.row_of, other) }
  } by {
    duality.tight_is_best(
      full, by_columns.row_of, by_columns.column_prices, by_columns.row_prices, other,
    )
  }

  by_columns.row_of
}

fn new_solver(costs: SparseCosts) -> Solver {
  claim is_sound(result, costs, vacant: none)

  Solver {
    column_of: List.filled(costs.removals.size, none),
    row_of: List.filled(costs.additions.size, none),
    row_prices: List.filled(costs.removals.size, 0),
    column_prices: List.filled(costs.additions.size, 0),
  }
}

// A row is placed once it has a column, or its price has risen to the weight of removing it.
fn is_placed(solver: Solver, costs: SparseCosts, row: Size) -> Bool {
  solver.column_of[row] is not none or solver.row_prices[row] == edit_weight(costs.removals[row])
}

// Places rows one at a time while their searches are short, and leaves the rest to a sweep. That
// places them all, unless it gives up.
fn head_start(edit solver: Solver, costs: SparseCosts, transposed: SparseCosts) {
  proved require are_transposed(costs, transposed), is_sound(solver, costs, vacant: none)
  claim is_sound(solver, costs, vacant: none)

  // The rows that are in nobody's way go first, so that a row with no partner can't start a chain
  // of rows that each take the next one's.
  var search = Search.new(costs.additions.size)
  for root in 0..costs.removals.size {
    _ = place(edit solver, costs, edit search, root, :first_step)
  }

  if not place_all(edit solver, costs, :nearby) {
    solver = solver_from_guess(costs, guess_by_sweep(solver, costs, transposed))
  }
}

// Makes any prices fair, and keeps just the pairs that then have no slack.
fn solver_from_guess(costs: SparseCosts, guess: Guess) -> Solver {
  proved require costs.is_valid()
  proved require guess.column_of.size == costs.removals.size
  proved require guess.column_prices.size == costs.additions.size
  claim is_sound(result, costs, vacant: none)

  column_prices = List.filled_by(
    costs.additions.size,
    column => guess.column_prices[column].clamp(
      -weight_limit,
      edit_weight(costs.additions[column]),
    ),
  )
  row_prices =
    List.filled_by(costs.removals.size, row => highest_fair_price(costs, column_prices, row))
  var solver = Solver { ..new_solver(costs), row_prices, column_prices }
  for row, edges in costs.edges {
    // The prices are fair from the start, and each pair that's kept has no slack.
    invariant is_sound(solver, costs, vacant: none)
    invariant every later in row..costs.removals.size { solver.column_of[later] is none }

    edge = edges.first_where(edge => guess.column_of[row] == edge.column) else continue
    prices = solver.row_prices[row] + solver.column_prices[edge.column]
    if edge.link.weight() == prices and solver.row_of[edge.column] is none {
      solver.column_of[row] = edge.column
      solver.row_of[edge.column] = row
    }
  }

  solver
}

fn highest_fair_price(costs: SparseCosts, column_prices: [i128], row: Size) -> i128 {
  proved require costs.is_valid(), row < costs.removals.size
  proved require column_prices.size == costs.additions.size
  proved require every price in column_prices { -weight_limit <= price <= weight_limit }
  claim -weight_limit <= result <= weight_of_edit(costs.removals[row])
  claim every column, price in column_prices {
    result + price <= weight_of_link(costs.link_at(row, column))
  }

  var highest = edit_weight(costs.removals[row])
  for edge in costs.edges[row] {
    highest = min(highest, edge.link.weight() - column_prices[edge.column])
  }

  highest
}

// Returns false as soon as a search goes beyond this reach. Any order of the rows gives a lightest
// pairing, but the order decides how long the searches are.
fn place_all(edit solver: Solver, costs: SparseCosts, reach: Reach) -> Bool {
  proved require costs.is_valid(), is_sound(solver, costs, vacant: none)
  claim is_sound(solver, costs, vacant: none) and keeps_placed(solver, costs, old solver)
  claim if reach == :anywhere {
    every row in 0..costs.removals.size { has_placed(solver, costs, row) }
  }

  var search = Search.new(costs.additions.size)

  // In sorted order, each search could go over all that the last one did. In a scrambled order,
  // they soon hem each other in.
  roots = scrambled(costs.removals.size)
  for done, root in roots {
    // The prices stay fair, and whatever has been placed stays placed.
    invariant is_sound(solver, costs, vacant: none) and keeps_placed(solver, costs, old solver)
    invariant every earlier in 0..done { has_placed(solver, costs, roots[earlier]) }

    if not place(edit solver, costs, edit search, root, reach) { return false }
  }

  true
}

// The seed is fixed, so that the same input always gives the same pairing.
fn scrambled(count: Size) -> List<Size> {
  claim every row in result { row < count }
  claim every row in 0..count {
    any each in result { each == row }
  }

  var rows: List<Size> = List.filled_by(count, row => row), rng = random.new(0)
  rng.shuffle(edit rows)
  rows
}

fn place(
  edit solver: Solver,
  costs: SparseCosts,
  edit search: Search,
  root: Size,
  reach: Reach,
) -> Bool {
  proved require costs.is_valid(), is_sound(solver, costs, vacant: none), root < costs.removals.size
  proved require search.can_restart(costs.additions.size)
  claim is_sound(solver, costs, vacant: none) and keeps_placed(solver, costs, old solver)
  claim search.can_restart(costs.additions.size)
  claim if result { has_placed(solver, costs, root) } else { reach != :anywhere }

  if is_placed(solver, costs, root) { return true }
  search.restart(root)
  if not search.run(costs, solver, reach) { return false }
  reprice(edit solver, costs, search)
  shift_along(edit solver, costs, search)
  true
}

// Moves the prices so that every link on the shortest path weighs exactly its prices.
fn reprice(edit solver: Solver, costs: SparseCosts, search: Search) {
  proved require search.is_over(costs, solver)
  claim search.has_tight_path(costs, solver) and keeps_placed(solver, costs, old solver)

  solver.row_prices[search.root] += search.length
  for done, column in search.settled {
    invariant every each, price in solver.column_prices {
      price == (old solver.column_prices)[each] - search.shortfall(each, done)
    }

    invariant every row, price in solver.row_prices {
      price
        == (old solver.row_prices)[row] + match solver.column_of[row] {
          some(held) => search.shortfall(held, done)
          none => if row == search.root { search.length } else { 0 }
        }
    }

    row = solver.row_of[column] else panic("only a taken column is settled")
    shortfall = search.length - search.distances[column]
    solver.row_prices[row] += shortfall
    solver.column_prices[column] -= shortfall
  }

  prove are_fair(solver, costs)
  prove fits(solver, costs)
  prove is_sound(solver, costs, vacant: none)
}

// Walks the path backward. Each row on it moves to the column that has just become vacant, until
// the root, which had none to leave.
fn shift_along(edit solver: Solver, costs: SparseCosts, search: Search) {
  proved require search.has_tight_path(costs, solver)
  claim is_sound(solver, costs, vacant: none) and keeps_placed(solver, costs, old solver)
  claim has_placed(solver, costs, search.root)

  var vacant: Size? = match search.end {
    :free_column(column) => column
    :removed_row(row) => solver.column_of[row].take()
  }

  while vacant is some(column) {
    invariant is_sound(solver, costs, vacant) and keeps_placed(solver, costs, old solver)
    invariant match vacant {
      some(next) => search.enters_tightly(costs, old solver, next)
        and every row in 0..solver.column_of.size {
          if rank_of(row, search.ranks, old solver.column_of)
              <= rank_of(search.via[next], search.ranks, old solver.column_of) {
            solver.column_of[row] == (old solver.column_of)[row]
          }
        }
      none => has_placed(solver, costs, search.root)
    }

    decreases if vacant is some(next) {
      1 + rank_of(search.via[next], search.ranks, old solver.column_of)
    } else {
      0
    }

    row = search.via[column]
    solver.row_of[column] = row
    vacant = replace(edit solver.column_of[row], column)
  }
}

fn Search.new(column_count: Size) -> Search {
  claim result.can_restart(column_count)

  Search {
    root: 0,
    distances: List.filled(column_count, unreached),
    via: List.filled(column_count, 0),
    ranks: List.filled(column_count, 0),
    reached: [],
    settled: [],
    queue: Heap(),
    end: :removed_row(0),
    length: unreached,
  }
}

fn Search.restart(edit self, root: Size) {
  proved require @can_restart(@distances.size)
  claim @is_fresh(old @distances.size) and @root == root

  for column in @reached {
    @distances[column] = unreached
    @ranks[column] = 0
  }

  @root = root
  @reached.clear()
  @settled.clear()
  @queue.clear()
  @length = unreached
}

// Returns false if it gave up, because the path might go beyond this reach.
fn Search.run(edit self, costs: SparseCosts, solver: Solver, reach: Reach) -> Bool {
  proved require costs.is_valid(), @fits(costs, solver), @is_fresh(costs.additions.size)
  claim @can_restart(costs.additions.size) and @root == old @root
  claim if result { @is_over(costs, solver) } else { reach != :anywhere }

  var row = @root, distance: i128 = 0, links: i128 = 0
  loop {
    // This is Dijkstra's invariant, with one row reached but not yet extended.
    invariant @has_real_paths(costs, solver, distance)
      and @has_tried_all(costs, solver, pending: row)
    invariant @has_true_queue() and every column in 0..@ranks.size {
      if @is_open(column) { @has_queued(column) }
    }

    decreases @ranks.count(rank => rank == 0)

    @extend_from(costs, solver, row, distance)
    @enqueue_from(costs, row)
    column = @nearest_column() else return true
    links += costs.edges[row].size
    if not reach.allows(@settled.size, links) { return false }
    row = solver.row_of[column] else panic("only a taken column is nearer than the end")
    distance = @distances[column]
    @settled.push(column)
    @ranks[column] = @settled.size
  }
}

// Tries each way to go on from a row that has been reached at this distance.
fn Search.extend_from(edit self, costs: SparseCosts, solver: Solver, row: Size, distance: i128) {
  proved require costs.is_valid(), @has_true_lists(costs.additions.size)
  proved require @has_real_paths(costs, solver, distance),
    @has_tried_all(costs, solver, pending: row)
  proved require is_reached(row, @root, @ranks, solver.column_of),
    distance == distance_of(row, @distances, solver.column_of)
  claim @has_real_paths(costs, solver, distance)
  claim @has_tried_all(costs, solver, pending: none)
  claim @has_true_lists(costs.additions.size)
  claim @ranks == old @ranks and @root == old @root and identical(@queue, old @queue)
  claim @has_only_shortened(old self, row, costs.edges[row])

  start = distance - solver.row_prices[row]
  by_removal = start + edit_weight(costs.removals[row])
  if by_removal < @length {
    @end = :removed_row(row)
    @length = by_removal
  }

  for done, edge in costs.edges[row] {
    invariant @has_real_paths(costs, solver, distance)
    invariant @has_only_shortened(old self, row, costs.edges[row]) and @length <= by_removal

    // A link is only passed over if its column or the end is already as near.
    invariant every tried in costs.edges[row][..done] {
      min(@length, @distances[tried.column]) <= distance + slack(solver, costs, row, tried.column)
    }

    column = edge.column
    by_link = start + edge.link.weight() - solver.column_prices[column]
    if by_link < @length and by_link < @distances[column] {
      if @distances[column] == unreached { @reached.push(column) }
      @distances[column] = by_link
      @via[column] = row
      if solver.row_of[column] is none {
        @end = :free_column(column)
        @length = by_link
      }
    }
  }

  // Removing the row is better than any link that isn't listed.
  prove every column in 0..@distances.size {
    min(@length, @distances[column]) <= distance + slack(solver, costs, row, column)
  }
}

// Queues the columns that this row has brought nearer. If it has many links, it's quicker to build
// the heap again, in linear time. So the heap never adds a logarithm to the cubic worst case.
fn Search.enqueue_from(edit self, costs: SparseCosts, row: Size) {
  proved require costs.is_valid(), row < costs.edges.size
  proved require @has_true_lists(costs.additions.size), @has_true_queue(), @length <= unreached
  proved require every column in 0..@ranks.size {
    if @has_open(column) {
      @has_queued(column)
        or (@via[column] == row and any edge in costs.edges[row] { edge.column == column })
    }
  }

  claim @has_true_queue() and every column in 0..@ranks.size {
    if @is_open(column) { @has_queued(column) }
  }

  if costs.edges[row].size * @reached.size.bit_width() > 4 * @reached.size {
    open = @reached.filter(column => @is_open(column))
    @queue = Heap.of(open.map(column => Queued { distance: @distances[column], column }), is_nearer)
    return
  }

  for done, edge in costs.edges[row] {
    invariant every column in 0..@ranks.size {
      if @is_open(column) {
        @has_queued(column)
          or (@via[column] == row
            and any at in done..costs.edges[row].size { costs.edges[row][at].column == column })
      }
    }

    if @via[edge.column] == row and @is_open(edge.column) {
      @queue.push(Queued { distance: @distances[edge.column], column: edge.column }, is_nearer)
    }
  }
}

// Whether a path through this column could still be the shortest. The end wins a tie. Without that,
// many equal records would take the full cubic time.
fn Search.is_open(self, column: Size) -> Bool {
  @ranks[column] == 0 and @distances[column] < @length
}

// The nearest column that's open, or none if the search is over.
fn Search.nearest_column(edit self) -> Size? {
  proved require @ranks.size == @distances.size, @has_true_queue()
  proved require every column in 0..@ranks.size {
    if @has_open(column) { @has_queued(column) }
  }

  claim @has_true_queue()
  claim if result is some(column) { column < @ranks.size and @is_open(column) }
  claim every other in 0..@ranks.size {
    if @is_open(other) {
      result is some(column)
        and @distances[column] <= @distances[other]
        and (other == column or @has_queued(other))
    }
  }

  while @queue.pop(is_nearer) is some(next) {
    invariant every column in 0..@ranks.size {
      if @is_open(column) { @has_queued(column) }
    }

    decreases @queue.size

    if next.distance >= @length { return none }
    if @ranks[next.column] == 0 { return next.column }
  }

  none
}
