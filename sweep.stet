// Guesses how to place the rows that are left, by searching from all of them at once.
//
// A row that's dear to remove has to raise the prices of all the rows that it can reach. So one
// search after another may go over the whole table each time. Here a clock runs instead, and each
// root's price rises with it. When a rising row's link loses its slack, that column starts to fall,
// and the row that holds it starts to rise, so each root grows a tree. The root is placed when its
// tree comes to an end, which is a free column, or a row whose price is the weight of removing it.
//
// The tree then carries on, since otherwise the next root would have to go over it again. But it
// has no use for another end. If it comes to one, its rows stop as they have to, and wait until a
// root has used that end.
//
// The solver checks the guess and finishes it, so a slip here can only cost time. All that's proved
// is that this ends and doesn't panic.

part of sparse_hungarian

// A sweep gives up after this many steps for each row, column and link. That keeps the worst case
// cubic. With no long chains to move, it takes just a few.
const sweep_patience = 256

type Sweep {
  rows: List<SweptRow>,
  columns: List<SweptColumn>,
  events: Heap<Event>,
  now: i128,
  // Every root is placed before this time.
  horizon: i128,
  steps_left: i128,
}

// A row has a root while it's rising. A price that's moving is kept as it would have been at
// time 0.
type SweptRow { price: i128, column: Size?, root: Size? = none, has_event: Bool = false }

// No rising row comes to a column before it's due.
type SweptColumn { price: i128, row: Size?, motion: Motion = :still, due: i128 }
type Motion = still | falling_after(Size) | stopped_for(PathEnd)

// When to look at a row or a column again. It may be too early, if a row has stopped since.
type Event { time: i128, kind: EventKind, index: Size }

// Of events at the same time, the lowest here goes first. So an end wins a tie, as in a search.
table EventKind | tie_order: Int {
  removal       | 0
  free_column   | 1
  taken_column  | 2
}

fn is_sooner(a: Event, b: Event) -> Bool {
  a.time < b.time or (a.time == b.time and a.kind.tie_order < b.kind.tie_order)
}

fn SweptRow.price_at(self, now: i128) -> i128 {
  if @root is none { @price } else { @price + now }
}

fn SweptColumn.price_at(self, now: i128) -> i128 {
  if @motion is :falling_after(_) { @price - now } else { @price }
}

fn guess_by_sweep(solver: Solver, costs: SparseCosts, transposed: SparseCosts) -> Guess {
  proved require are_transposed(costs, transposed), is_sound(solver, costs, vacant: none)
  claim result.column_of.size == costs.removals.size
  claim result.column_prices.size == costs.additions.size

  var sweep = Sweep.new(costs, solver), waiting: Size = 0
  for row in 0..costs.removals.size {
    invariant sweep.fits(costs) and waiting <= row

    if not is_placed(solver, costs, row) {
      sweep.start(costs, row, root: row)
      waiting += 1
    }
  }

  while waiting > 0 and sweep.steps_left > 0 {
    invariant sweep.fits(costs)
    decreases sweep.steps_left

    event = sweep.events.pop(is_sooner) else break
    sweep.spend(1)
    sweep.now = max(sweep.now, event.time)
    was_root_placed = match event.kind {
      :removal => sweep.meet_removal(costs, transposed, event.index)
      :free_column | :taken_column => sweep.meet_column(costs, transposed, event.index)
    }

    if was_root_placed { waiting -= 1 }
  }

  Guess {
    column_of: sweep.rows.map(row => row.column),
    column_prices: sweep.columns.map(column => column.price_at(sweep.now)),
  }
}

fn Sweep.new(costs: SparseCosts, solver: Solver) -> Sweep {
  proved require is_sound(solver, costs, vacant: none)
  claim result.fits(costs)

  var horizon: i128 = 0, size: i128 = costs.additions.size
  for row, edges in costs.edges {
    invariant 0 <= horizon <= 2 * weight_limit

    size += 1 + edges.size
    if not is_placed(solver, costs, row) {
      horizon = max(horizon, edit_weight(costs.removals[row]) - solver.row_prices[row] + 1)
    }
  }

  Sweep {
    rows: List.filled_by(costs.removals.size, row => SweptRow {
      price: solver.row_prices[row],
      column: solver.column_of[row],
    }),
    columns: List.filled_by(costs.additions.size, column => SweptColumn {
      price: solver.column_prices[column],
      row: solver.row_of[column],
      due: horizon,
    }),
    events: Heap(),
    now: 0,
    horizon,
    steps_left: sweep_patience * size,
  }
}

fn Sweep.spend(edit self, steps: Size) { @steps_left = max(@steps_left - steps, 0) }

// Whether this row is in the tree of a root that's still to be placed.
fn Sweep.is_searching(self, row: Size) -> Bool {
  @rows[row].root is some(root) and @rows[root].root == root and @rows[root].column is none
}

// The row joins this root's tree, and its price starts to rise.
fn Sweep.start(edit self, costs: SparseCosts, row: Size, root: Size) {
  proved require costs.is_valid(), @fits(costs), row < @rows.size, root < @rows.size
  claim @goes_on_from(old self)

  price = @rows[row].price_at(@now) - @now
  @rows[row].price = price
  @rows[row].root = root
  @expect_removal(costs, row)
  @spend(costs.edges[row].size)
  for edge in costs.edges[row] {
    if @columns[edge.column].motion is not :falling_after(_) {
      @expect_column(edge.column, edge.link.weight() - price - @columns[edge.column].price)
    }
  }
}

// The row and its column stop moving, because they'd go past this end.
fn Sweep.stop(edit self, transposed: SparseCosts, row: Size, end: PathEnd) {
  proved require transposed.is_valid(),
    @fits_transposed(transposed),
    row < @rows.size,
    @has_end(end)
  claim @goes_on_from(old self)

  @rows[row].price = @rows[row].price_at(@now)
  @rows[row].root = none
  column = @rows[row].column else return
  @columns[column].price = @columns[column].price_at(@now)
  @columns[column].motion = :stopped_for(end)
  @expect_next_arrival(transposed, column)
}

// Stopping a row only puts this off, so an event that it already has is soon enough.
fn Sweep.expect_removal(edit self, costs: SparseCosts, row: Size) {
  proved require @fits(costs), row < @rows.size
  claim @goes_on_from(old self)

  time = edit_weight(costs.removals[row]) - @rows[row].price
  if time >= @horizon or @rows[row].has_event { return }
  @rows[row].has_event = true
  @events.push(Event { time, kind: :removal, index: row }, is_sooner)
}

fn Sweep.expect_column(edit self, column: Size, time: i128) {
  proved require @is_in_range(), column < @columns.size
  claim @goes_on_from(old self)

  if time >= @columns[column].due { return }
  @columns[column].due = time
  kind: EventKind = if @columns[column].row is none { :free_column } else { :taken_column }
  @events.push(Event { time, kind, index: column }, is_sooner)
}

fn Sweep.expect_next_arrival(edit self, transposed: SparseCosts, column: Size) {
  proved require transposed.is_valid(), @fits_transposed(transposed), column < @columns.size
  claim @goes_on_from(old self)

  @columns[column].due = @horizon
  @spend(transposed.edges[column].size)
  if @next_arrival(transposed, column) is some((_, time)) { @expect_column(column, time) }
}

// The rising row whose link to this column loses its slack first, and when. Of those that have
// none left, one that's searching wins.
fn Sweep.next_arrival(self, transposed: SparseCosts, column: Size) -> (Size, i128)? {
  proved require transposed.is_valid(), @fits_transposed(transposed), column < @columns.size
  claim if result is some((row, _)) { row < @rows.size and @rows[row].root is not none }

  var first: Size? = none, soonest = @horizon
  for edge in transposed.edges[column] {
    row = edge.column
    if @rows[row].root is none { continue }
    time = edge.link.weight() - @rows[row].price - @columns[column].price
    if time <= @now and @is_searching(row) { return (row, time) }
    if time < soonest {
      first = row
      soonest = time
    }
  }

  (try first, soonest)
}

// Returns whether this placed a root.
fn Sweep.meet_removal(edit self, costs: SparseCosts, transposed: SparseCosts, row: Size) -> Bool {
  proved require are_transposed(costs, transposed), @fits(costs), row < @rows.size
  claim @goes_on_from(old self)

  @rows[row].has_event = false
  if @rows[row].root is none { return false }
  if @rows[row].price_at(@now) < edit_weight(costs.removals[row]) {
    @expect_removal(costs, row)
    return false
  }

  is_removed = @is_searching(row)
  if is_removed { @shift_from(@rows[row].column.take()) }
  @stop(transposed, row, :removed_row(row))
  is_removed
}

// Returns whether this placed a root.
fn Sweep.meet_column(edit self, costs: SparseCosts, transposed: SparseCosts, column: Size) -> Bool {
  proved require are_transposed(costs, transposed), @fits(costs), column < @columns.size
  claim @goes_on_from(old self)

  if @columns[column].motion is :falling_after(_) or @columns[column].due > @now { return false }
  @columns[column].due = @horizon
  @spend(transposed.edges[column].size)
  (row, time) = @next_arrival(transposed, column) else return false
  if time > @now {
    @expect_column(column, time)
    return false
  }

  if not @is_searching(row) and @end_behind(column) is some(end) {
    @stop(transposed, row, end)
    @expect_next_arrival(transposed, column)
    return false
  }

  @columns[column].price += @now
  @columns[column].motion = :falling_after(row)
  holder = @columns[column].row else {
    @shift_from(column)
    return true
  }

  @start(costs, holder, root: @rows[row].root else panic("only a rising row arrives"))
  false
}

// The end that this column is or has stopped for, unless a root has used it.
fn Sweep.end_behind(self, column: Size) -> PathEnd? {
  proved require @is_in_range(), column < @columns.size
  claim if result is some(end) { @has_end(end) }

  if @columns[column].row is none { return :free_column(column) }
  :stopped_for(end) = @columns[column].motion else return none
  is_used = match end {
    :free_column(free) => @columns[free].row is not none
    :removed_row(row) => @rows[row].column is none
  }

  if is_used { none } else { end }
}

// As `shift_along`. A path has each row at most once.
fn Sweep.shift_from(edit self, end: Size?) {
  proved require @is_in_range(), if end is some(last) { last < @columns.size }
  claim @goes_on_from(old self)

  var vacant = end
  for _ in 0..@rows.size {
    column = vacant else return
    :falling_after(row) = @columns[column].motion else return
    @columns[column].row = row
    vacant = replace(edit @rows[row].column, column)
  }
}
