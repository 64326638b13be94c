// Checks how time and memory grow. The test runner counts a call's steps and the bytes that it asks
// for, and both are the same on every run, however busy the machine is.

import random
import runtime
import sim
import ./recorddiff {
  Cost, RecordNotFound, Report, ShortlistLength, TooManyCandidates, diff, diff_by_keys,
}
import ./test/support/lists { positions, shuffled }

data Usage { steps: Int, bytes: Int }

fn steps_so_far() -> Int {
  runtime.read(:test_steps) else panic("a test counts its steps")
}

fn usage_of<E>(work: fn() fails E) -> Usage fails E {
  start = steps_so_far()
  bytes = sim.bytes_allocated(work)
  Usage { steps: steps_so_far() - start, bytes }
}

// The larger input has four times the records. A quarter is allowed on top, for lists that grow in
// jumps and for luck, while the next power up would be four times as much.
fn expect_growth(small: Int, large: Int, power: Size) {
  expect 0 < small < large
  expect large <= small * 4.pow(power) * 5 / 4
}

fn expect_linear(small: Usage, large: Usage) {
  expect_growth(small.steps, large.steps, power: 1)
  expect_growth(small.bytes, large.bytes, power: 1)
}

// In `rising` and `falling`, which are Machol and Wien's table either way up, a new row moves all
// the others. The first takes the full time on a wide table, and the second on a tall one.
type Pattern = rising | falling | scattered | tied | forbidden | equal | moved_a_little

const edit_cost = 1_000_000_000

fn Pattern.change_cost(self, row: Size, column: Size, rows: Size) -> Cost? {
  match self {
    :rising => (row + 1) * (column + 1)
    :falling => (rows - row) * (column + 1)
    :scattered => {
      var rng = random.new(row << 32 | column)
      rng.below(1000)
    }
    :tied | :equal => 1
    :forbidden => none
    :moved_a_little => (10 * row - 10 * column - 1).abs()
  }
}

fn diff_usage(pattern: Pattern, rows: Size, columns: Size) -> Usage {
  old_records = positions(rows)
  new_records = positions(columns)
  usage_of(() => {
    _ = diff(
      old_records,
      new_records,
      is_equal: (_, _) => pattern == :equal,
      add_cost: _ => edit_cost,
      remove_cost: _ => edit_cost,
      change_cost: (row, column) => pattern.change_cost(row, column, rows),
    )
  })
}

test "diff's time is at most cubic, and its memory at most quadratic" {
  pattern = each(Pattern.all)
  small = diff_usage(pattern, 25, 25)
  large = diff_usage(pattern, 100, 100)
  expect_growth(small.steps, large.steps, power: 3)
  expect_growth(small.bytes, large.bytes, power: 2)
}

test "where one collection is small, diff is linear in the other" {
  pattern = each(Pattern.all)
  few = each(0, 1, 8)
  (small, large) = if each(true, false) {
    (diff_usage(pattern, 100, few), diff_usage(pattern, 400, few))
  } else {
    (diff_usage(pattern, few, 100), diff_usage(pattern, few, 400))
  }

  expect_linear(small, large)
}

test "duplicates, ties and small moves take only quadratic time" {
  pattern = each(Pattern.equal, :tied, :forbidden, :moved_a_little)
  expect_growth(diff_usage(pattern, 25, 25).steps, diff_usage(pattern, 100, 100).steps, power: 2)
}

// A quarter of the old records are unchanged, a quarter are modified and half are removed. As many
// are added as are removed.
fn mixed_report(count: Size) -> Report<Size> {
  diff(
    positions(count),
    positions(count),
    is_equal: (from, to) => from == to and from % 4 == 0,
    add_cost: _ => 1,
    remove_cost: _ => 1,
    change_cost: (from, to) => if from == to and from % 4 == 1 { 1 } else { none },
  )
}

// Tests for `apply`. The first four are symmetric and transitive.
type Likeness = exact | few_kinds | always | not_at_all | within_one | at_least

fn Likeness.is_equal(self, given: Size, wanted: Size) -> Bool {
  match self {
    :exact => given == wanted
    :few_kinds => given % 3 == wanted % 3
    :always => true
    :not_at_all => false
    :within_one => (given - wanted).abs() <= 1
    :at_least => given >= wanted
  }
}

fn apply_usage(records: [Size], likeness: Likeness) -> Usage {
  report = mixed_report(records.size)
  expect report.modified.size == records.size / 4 and report.removed.size == records.size / 2
  usage_of(() => { _ = report.apply(records, (a, b) => likeness.is_equal(a, b)) })
}

test "apply is linear in the order that diff saw" {
  likeness = each(Likeness.all)
  small = apply_usage(positions(100), likeness)
  large = apply_usage(positions(400), likeness)
  expect_linear(small, large)
}

test "in another order than diff saw, apply's time is at most quadratic, and its memory linear" {
  likeness = each(Likeness.exact, :few_kinds, :always, :not_at_all)
  small = apply_usage(positions(100).reversed(), likeness)
  large = apply_usage(positions(400).reversed(), likeness)
  expect_growth(small.steps, large.steps, power: 2)
  expect_growth(small.bytes, large.bytes, power: 1)
}

// The old records are all of one kind, and this many of those that `apply` is given are of another.
fn failure_usage(count: Size, strangers: Size) -> Usage {
  report = mixed_report(count)
  records = positions(count).map(index => Size(index + strangers))
  usage_of(() => {
    expect report.apply(records, (a, b) => (a < count) == (b < count)) fails RecordNotFound { .. }
  })
}

test "when apply fails among many duplicates, its time is at most quadratic and its memory linear" {
  (few, many) = each((1, 1), (50, 200))
  small = failure_usage(100, few)
  large = failure_usage(400, many)
  expect_growth(small.steps, large.steps, power: 2)
  expect_growth(small.bytes, large.bytes, power: 1)
}

// With `at_least`, the early records take just what the later ones need, which takes the full time.
test "under a tolerance or an ordering, apply's time is at most cubic, and its memory linear" {
  likeness = each(Likeness.within_one, :at_least)
  small = apply_usage(positions(48).reversed(), likeness)
  large = apply_usage(positions(192).reversed(), likeness)
  expect_growth(small.steps, large.steps, power: 3)
  expect_growth(small.bytes, large.bytes, power: 1)
}

// What it costs to add or remove a record.
type Price = free | cheap | dear | rising | falling | dear_and_falling | scattered

fn Price.of(self, cell: Int) -> Cost {
  match self {
    :free => 0
    :cheap => 10
    :dear => edit_cost
    :rising => 15 + 1000 * cell
    :falling => 10_000_000 - 1000 * cell
    :dear_and_falling => edit_cost - 100 * cell
    :scattered => {
      var rng = random.new(cell)
      100 + rng.below(100_000)
    }
  }
}

data Object { cell: Int, offset: Int = 0, price: Cost, is_spare: Bool = false }

// The objects are in the cells of a grid, which is a chain if it's 1 wide. Each is a candidate for
// those in its own cell and the four around it.
fn grid_usage(
  before: [Object],
  after: [Object],
  width: Int,
  change_cost: fn(Object, Object) -> Cost?,
  shortlist: ShortlistLength? = none,
) -> Usage {
  usage_of(() => {
    _ = diff_by_keys(
      before,
      after,
      is_equal: (_, _) => false,
      add_cost: object => object.price,
      remove_cost: object => object.price,
      change_cost: change_cost,
      old_keys: object => [-width, -1, 0, 1, width].map(step => object.cell + step),
      new_keys: object => [object.cell],
      limit: 10 * before.size,
      shortlist: shortlist,
    )
  })
}

// Each object is nearest to the one in its own cell. Every 20th may be missing from either side.
fn expect_linear_with_gaps(
  width: Int,
  price: Price,
  gaps: (Bool, Bool),
  shortlist: ShortlistLength? = none,
) {
  usages = [1000, 4000].map(count => {
    objects = positions(count).map(cell => Object { cell, price: price.of(cell) })
    grid_usage(
      objects.filter(object => not gaps.0 or object.cell % 20 != 3),
      objects.filter(object => not gaps.1 or object.cell % 20 != 12),
      width,
      (from, to) => if from.cell == to.cell { 1 } else if from.cell > to.cell { 9 } else { 11 },
      shortlist,
    )
  })

  expect_linear(usages[0], usages[1])
}

test "by keys, clear best partners take linear time and memory, whatever adding costs" {
  expect_linear_with_gaps(width: each(1, 31), each(Price.all), gaps: (false, false))
}

test "by keys, time and memory are linear if some records have no partner, even where that's dear" {
  gaps = each((true, false), (false, true), (true, true))
  expect_linear_with_gaps(width: each(1, 31), each(Price.cheap, :dear), gaps)
}

test "by keys, time and memory are linear with a shortlist, however long it is" {
  expect_linear_with_gaps(
    width: 31,
    :dear,
    gaps: (true, true),
    shortlist: each(1, 2, 1_000_000_000),
  )
}

// In a frame, each object has moved by 1, but about one in twenty has a spare record at its place.
// A double is nearer to the object's partner than the object is, or farther. A thief has no partner
// of its own, and takes that of the next object, which is then the spare one.
type Spare = near_double | far_double | thief

// `unshuffled` is the order that the solver's own shuffle turns back into the sorted one.
type Order = sorted | spares_first | spares_last | shuffled | unshuffled

fn Order.of(self, objects: [Object]) -> List<Object> {
  places = shuffled(positions(objects.size), seed: 0)
  match self {
    :sorted => objects
    :spares_first => objects.sorted_by(object => not object.is_spare)
    :spares_last => objects.sorted_by(object => object.is_spare)
    :shuffled => places.map(place => objects[place])
    :unshuffled =>
      positions(objects.size).sorted_by(rank => places[rank]).map(rank => objects[rank])
  }
}

// `price` is what a spare record costs. Every other record is dear.
data Frames { width: Int, spare: Spare, price: Price, order: Order, is_swapped: Bool }

fn Frames.usage(self, count: Size) -> Usage {
  var before = List<Object>(), after = List<Object>()
  for cell in 0..count {
    object = Object { cell, price: edit_cost }
    spare = Object { ..object, price: @price.of(cell), is_spare: true }
    if cell % 20 == 4 and @spare != :thief {
      before.push(Object { ..spare, offset: if @spare == :near_double { 1 } else { 3 } })
    }

    before.push(if cell % 20 == 4 and @spare == :thief { spare } else { object })

    // Some objects just leave.
    if cell % 20 != 3 { after.push(Object { ..object, offset: 1 }) }
  }

  before = @order.of(before)
  if @is_swapped { swap(edit before, edit after) }
  grid_usage(
    before,
    after,
    @width,
    (from, to) => (from.offset - to.offset).abs() + if from.cell == to.cell { 0 } else { 10 },
  )
}

test "by keys, spare records keep time and memory linear, in any order, at any price, on either side" {
  set_time_limit(120s)
  frames = Frames {
    width: each(1, 31),
    spare: each(Spare.all),
    price: each(Price.free, :dear, :rising, :falling, :scattered),
    order: each(Order.all),
    is_swapped: each(false, true),
  }

  small = frames.usage(500)
  large = frames.usage(2000)
  expect_linear(small, large)
}

fn refusal_usage(count: Size, limit: Int) -> Usage {
  records = positions(count)
  usage_of(() => {
    expect diff_by_keys(
      records,
      records,
      is_equal: (a, b) => a == b,
      add_cost: _ => 1,
      remove_cost: _ => 1,
      change_cost: (_, _) => 1,
      old_keys: record => [Int(record), -1],
      new_keys: record => [Int(record), -1],
      limit: limit,
    ) fails TooManyCandidates { .. }
  })
}

test "a careless key is refused in linear time and memory, even by a limit that it only just passes" {
  (small_limit, large_limit) = each((1000, 1000), (200 * 200 - 1, 800 * 800 - 1))
  small = refusal_usage(200, small_limit)
  large = refusal_usage(800, large_limit)
  expect_linear(small, large)
}

// Each record has its own number as a key. So each has one candidate, whatever else it lists.
type MoreKeys = no_more | shared_with_partner | shared_with_nobody

fn MoreKeys.of(self, record: Size, is_old: Bool) -> List<Int> {
  more = match self {
    :no_more => List<Int>()
    :shared_with_partner => List.filled_by(30, at => -1 - 30 * record - at)
    :shared_with_nobody =>
      List.filled_by(30, at => (30 * record + at + 1) << if is_old { 20 } else { 40 })
  }

  more + [Int(record)]
}

const keyed_count = 500

fn bytes_with(old_keys: MoreKeys, new_keys: MoreKeys, limit: Int) -> Int {
  records = positions(keyed_count)
  sim.bytes_allocated(() => {
    _ = diff_by_keys(
      records,
      records,
      is_equal: (a, b) => a == b,
      add_cost: _ => 1,
      remove_cost: _ => 1,
      change_cost: (_, _) => 1,
      old_keys: record => old_keys.of(record, is_old: true),
      new_keys: record => new_keys.of(record, is_old: false),
      limit: limit,
    ) catch TooManyCandidates(_) {
      expect limit < keyed_count
      return
    }

    expect limit >= keyed_count
  })
}

test "however the keys are spread, a refusal takes no more memory than the comparison" {
  (old_keys, new_keys) = (each(MoreKeys.all), each(MoreKeys.all))
  expect bytes_with(old_keys, new_keys, keyed_count - 1)
    <= bytes_with(old_keys, new_keys, keyed_count)
}

test "keys take the same memory, to within a tenth, whichever side lists them" {
  (first, second) = (each(MoreKeys.all), each(MoreKeys.all))
  expect bytes_with(first, second, keyed_count) <= bytes_with(second, first, keyed_count) * 11 / 10
}

// One key makes every pair a candidate.
fn one_key_usage(pattern: Pattern, count: Size) -> Usage {
  records = positions(count)
  usage_of(() => {
    _ = diff_by_keys(
      records,
      records,
      is_equal: (_, _) => pattern == :equal,
      add_cost: _ => edit_cost,
      remove_cost: _ => edit_cost,
      change_cost: (row, column) => pattern.change_cost(row, column, count),
      old_keys: _ => [0],
      new_keys: _ => [0],
      limit: count * count,
    )
  })
}

test "by keys, time is at most cubic" {
  pattern = each(Pattern.all)
  expect_growth(one_key_usage(pattern, 25).steps, one_key_usage(pattern, 100).steps, power: 3)
}

test "by keys, duplicates, ties and small moves take time and memory in step with the candidates" {
  pattern = each(Pattern.equal, :tied, :forbidden, :moved_a_little)
  small = one_key_usage(pattern, 25)
  large = one_key_usage(pattern, 100)
  expect_growth(small.steps, large.steps, power: 2)
  expect_growth(small.bytes, large.bytes, power: 2)
}
