import random
import ./model { Score, best_score, most_pairs, with_shortlists }

// Adding and removing each cost `price`, and a change costs the square of the difference.
fn diff_numbers(old_numbers: [Int], new_numbers: [Int], price: Cost) -> Report<Int> {
  diff(old_numbers, new_numbers, (a, b) => a == b, _ => price, _ => price, (a, b) => (a - b).pow(2))
}

test "a report names each record, its position and its cost" {
  expect diff_numbers([10, 50, 20], [21, 90, 10], 5) == Report {
    added: [Addition { new_index: 1, record: 90, cost: 5 }],
    removed: [Removal { old_index: 1, record: 50, cost: 5 }],
    modified: [
      Modification { old_index: 2, new_index: 0, old_record: 20, new_record: 21, cost: 1 },
    ],
    unchanged: [Unchanged { old_index: 0, new_index: 2, old_record: 10, new_record: 10 }],
    total_cost: 11,
  }
}

test "either collection may be empty" {
  expect diff_numbers([], [], 5).is_empty()
  expect diff_numbers([], [1, 1], 5).added.size == 2
  expect diff_numbers([1, 1], [], 5).removed.size == 2
}

test "duplicates are counted" {
  report = diff_numbers([7, 7, 7], [7], 5)
  expect report.unchanged.size == 1 and report.removed.size == 2 and report.total_cost == 10
}

test "equal records aren't paired when two modifications are cheaper" {
  report = diff_numbers([1, 2], [2, 3], 100)
  expect report.modified.size == 2 and report.total_cost == 2
}

test "a modification wins a tie with removing and adding, and loses if it's dearer" {
  expect diff_numbers([0], [4], 8).modified.size == 1
  expect diff_numbers([0], [4], 7).modified.is_empty()
}

test "a free edit is still an edit" {
  expect not diff_numbers([1], [], 0).is_empty()
  expect not diff_numbers([], [1], 0).is_empty()
  expect not diff([1], [2], (a, b) => a == b, _ => 0, _ => 0, (_, _) => 0).is_empty()
}

test "a forbidden pairing isn't used, however dear the alternative" {
  report = diff([1], [2], (a, b) => a == b, _ => 1 << 61, _ => 1 << 61, (_, _) => none)
  expect report.modified.is_empty() and report.total_cost == 1 << 62
}

test "only a least total that doesn't fit is refused" {
  most = Int.max_value()
  expect diff_numbers([1], [], most).total_cost == most
  expect diff_numbers([1, 2, 3], [2, 3, 4], most).total_cost == 3
  expect diff_numbers([1], [1, 1], most).total_cost == most
  expect diff_numbers([1], [2, 2], most) fails TotalTooLarge { least_total: 9223372036854775808 }
  expect "{TotalTooLarge { least_total: 1 << 63 }}"
    == "the least total cost is 9223372036854775808, which doesn't fit in an Int"
}

test "no question is asked twice, and nobody asks the cost of changing an equal record" {
  var compared = List<(Int, Int)>(), changed = List<(Int, Int)>()
  var added = List<Int>(), removed = List<Int>()
  _ = diff(
    [1, 2],
    [2, 3],
    (a, b) => {
      compared.push((a, b))
      a == b
    },
    number => {
      added.push(number)
      1
    },
    number => {
      removed.push(number)
      1
    },
    (a, b) => {
      changed.push((a, b))
      1
    },
  )

  expect compared == [(1, 2), (1, 3), (2, 2), (2, 3)] and changed == [(1, 2), (1, 3), (2, 3)]
  expect added == [2, 3] and removed == [1, 2]
}

test "a record may borrow, and equality may be loose" {
  text = "Ann bob"
  report = diff(
    text.words().list(),
    ["BOB", "ann"],
    (a, b) => a.equals_no_case_ascii(b),
    _ => 1,
    _ => 1,
    (_, _) => 1,
  )

  expect report.is_empty()
}

// With only four kinds of record, duplicates and ties are common. The prices follow no pattern, so
// they needn't be symmetric or obey the triangle inequality.
type Kind = Int where 0 <= it < 4
type Records = List<Kind> where it.size <= 5
type Prices { add: [Cost; 4], remove: [Cost; 4], change: [[Cost?; 4]; 4] }

// Which kinds count as equal. This needn't be reflexive, symmetric or transitive.
type Likeness = [[Bool; 4]; 4]

const same_kind: Likeness = [
  [true, false, false, false],
  [false, true, false, false],
  [false, false, true, false],
  [false, false, false, true],
]

const within_one: Likeness = [
  [true, true, false, false],
  [true, true, true, false],
  [false, true, true, true],
  [false, false, true, true],
]

fn Prices.diff(
  self,
  old_records: [Kind],
  new_records: [Kind],
  likeness: Likeness = same_kind,
) -> Report<Kind> {
  diff(
    old_records,
    new_records,
    is_equal: (a, b) => likeness[a][b],
    add_cost: kind => @add[kind],
    remove_cost: kind => @remove[kind],
    change_cost: (from, to) => @change[from][to],
  )
}

fn Prices.best_score(
  self,
  old_records: [Kind],
  new_records: [Kind],
  likeness: Likeness = same_kind,
) -> Score {
  best_score(@table(old_records, new_records, likeness))
}

fn Prices.table(self, old_records: [Kind], new_records: [Kind], likeness: Likeness) -> Costs {
  links = old_records.map(from => new_records.map(to => match @change[from][to] {
    _ if likeness[from][to] => Link.equal
    some(cost) => Link.changed(cost)
    none => Link.forbidden
  }))

  removals = old_records.map(kind => @remove[kind])
  Costs { removals, additions: new_records.map(kind => @add[kind]), links }
}

fn small_prices(seed: Int) -> Prices {
  var rng = random.new(seed)
  var prices = Prices { add: [0; 4], remove: [0; 4], change: [[none; 4]; 4] }
  for from in 0..4 {
    prices.add[from] = rng.below(5)
    prices.remove[from] = rng.below(5)
    for to in 0..4 {
      if rng.below(4) > 0 { prices.change[from][to] = rng.below(8) }
    }
  }

  prices
}

fn shuffled<T: Copy>(records: [T], seed: Int) -> List<T> {
  var rng = random.new(seed), result = copy records
  rng.shuffle(edit result)
  result
}

fn expect_sound(report: Report<Kind>, prices: Prices, old_records: [Kind], new_records: [Kind]) {
  var old_indexes = List<Int>(), new_indexes = List<Int>(), total = 0
  for Addition { new_index, record, cost } in report.added {
    expect record == new_records[new_index] and cost == prices.add[record]
    new_indexes.push(new_index)
    total += cost
  }

  for Removal { old_index, record, cost } in report.removed {
    expect record == old_records[old_index] and cost == prices.remove[record]
    old_indexes.push(old_index)
    total += cost
  }

  for Modification { old_index, new_index, old_record, new_record, cost } in report.modified {
    expect old_record == old_records[old_index] and new_record == new_records[new_index]
    expect old_record != new_record and prices.change[old_record][new_record] == cost
    expect cost - prices.remove[old_record] <= prices.add[new_record]
    old_indexes.push(old_index)
    new_indexes.push(new_index)
    total += cost
  }

  for Unchanged { old_index, new_index, old_record, new_record } in report.unchanged {
    expect old_record == old_records[old_index] and new_record == new_records[new_index]
    expect old_record == new_record
    old_indexes.push(old_index)
    new_indexes.push(new_index)
  }

  expect report.total_cost == total
  expect old_indexes.sorted() == List.filled_by(old_records.size, index => index)
  expect new_indexes.sorted() == List.filled_by(new_records.size, index => index)
  expect report.added.map(entry => entry.new_index).is_sorted()
  expect report.removed.map(entry => entry.old_index).is_sorted()
  expect report.modified.map(entry => entry.old_index).is_sorted()
  expect report.unchanged.map(entry => entry.old_index).is_sorted()
}

test "a report is as good as the best of every permitted pairing" (
  any_prices: Prices,
  seed: Int,
  old_records: Records,
  new_records: Records,
) {
  for prices in [any_prices, small_prices(seed)] {
    best = prices.best_score(old_records, new_records)
    report = prices.diff(old_records, new_records) catch refusal {
      expect best.cost > Int.max_value() and refusal.least_total == best.cost
      continue
    }

    expect report.total_cost == best.cost
    expect report.added.size + report.removed.size + report.modified.size == best.edits
    expect_sound(report, prices, old_records, new_records)
  }
}

test "shuffling either collection leaves the total unchanged" (
  seed: Int,
  old_records: List<Kind>,
  new_records: List<Kind>,
) {
  prices = small_prices(seed)
  total = prices.diff(old_records, new_records).total_cost
  expect prices.diff(shuffled(old_records, seed), new_records).total_cost == total
  expect prices.diff(old_records, shuffled(new_records, seed)).total_cost == total
}

test "shuffling keeps the total or the refusal, for distinct records and costs of any size" (
  seed: Int,
) {
  var rng = random.new(seed)
  old_records = List.filled_by(rng.below(25), index => index)
  new_records = List.filled_by(rng.below(25), index => 25 + index)
  for most in [3, 1000, 1 << 60, Int.max_value()] {
    prices = List.filled_by(50, _ => List.filled_by(50, _ => rng.below(most)))
    expect outcome(shuffled(old_records, seed), shuffled(new_records, ~seed), prices)
      == outcome(old_records, new_records, prices)
  }
}

// Whether diff succeeds, and the total that it reports or refuses.
fn outcome(old_records: [Int], new_records: [Int], prices: [List<Int>]) -> (Bool, i128) {
  report = diff(
    old_records,
    new_records,
    is_equal: (a, b) => a == b,
    add_cost: to => prices[to][to],
    remove_cost: from => prices[from][from],
    change_cost: (from, to) => if prices[from][to] % 3 == 0 { none } else { prices[from][to] },
  ) catch refusal {
    return (false, refusal.least_total)
  }

  (true, report.total_cost)
}

test "a shuffled copy needs no edits, even where they're free" (seed: Int, records: List<Kind>) {
  expect small_prices(seed).diff(records, shuffled(records, seed)).is_empty()
}

test "applying a report to the old collection, in any order, gives the new one" (
  seed: Int,
  old_records: List<Kind>,
  new_records: List<Kind>,
) {
  report = small_prices(seed).diff(old_records, new_records)
  for records in [old_records, shuffled(old_records, seed)] {
    expect report.apply(records, (a, b) => a == b) == new_records
  }
}

test "apply lists the records in the new collection's order" {
  expect diff_numbers([20, 50, 10], [90, 21, 10], 5).apply([20, 50, 10], (a, b) => a == b)
    == [90, 21, 10]
}

test "apply refuses a collection that lacks a record, or has too few of it" {
  report = diff_numbers([7, 7, 20], [21], 5)
  expect report.apply([7, 20, 20], (a, b) => a == b) fails RecordNotFound { old_index: 1 }
  expect report.apply([7, 7, 21], (a, b) => a == b) fails RecordNotFound { old_index: 2 }
  expect report.apply([1, 2, 3], (a, b) => a == b) fails RecordNotFound { old_index: 0 }
  expect report.apply([7, 20], (a, b) => a == b) fails WrongSize { expected: 3, found: 2 }
  expect report.apply([], (a, b) => a == b) fails WrongSize { expected: 3, found: 0 }
  expect "{RecordNotFound { old_index: 2 }}" == "the collection has no match left for old record 2"
  expect "{WrongSize { expected: 3, found: 2 }}"
    == "the collection's size is 2, but the old one's was 3"
}

fn is_near(a: Int, b: Int) -> Bool { (a - b).abs() <= 1 }

// Under `==`, a reading whose value is NaN isn't equal to anything, not even itself.
data Reading { sensor: Kind, value: F64 }

const nan = 0.0 / 0.0

// Unlike the readings themselves, these can be compared.
fn texts(readings: [Reading]) -> List<Text> {
  readings.map(reading => "{reading.sensor}: {reading.value}")
}

fn has_same_bits(a: Reading, b: Reading) -> Bool {
  a.sensor == b.sensor and a.value.bits() == b.value.bits()
}

// Half of these hold a NaN.
fn readings_of(draws: [(Kind, Kind)]) -> List<Reading> {
  values = [1.0, 2.0, nan, nan]
  draws.map(((sensor, at)) => Reading { sensor, value: values[at] })
}

fn Prices.diff_readings(self, old_readings: [Reading], new_readings: [Reading]) -> Report<Reading> {
  diff(
    old_readings,
    new_readings,
    is_equal: (a, b) => a == b,
    add_cost: reading => @add[reading.sensor],
    remove_cost: reading => @remove[reading.sensor],
    change_cost: (from, to) => @change[from.sensor][to.sensor],
  )
}

test "a record that holds a NaN can be removed or modified" {
  removal = diff([nan, 1.0], [1.0], (a, b) => a == b, _ => 1, _ => 1, (_, _) => none)
  expect removal.apply([nan, 1.0], (a, b) => a == b) == [1.0]
  expect removal.apply([1.0, nan], (a, b) => a == b) == [1.0]

  change = diff([nan], [2.0], (a, b) => a == b, _ => 1, _ => 1, (_, _) => 1)
  expect change.modified.size == 1 and change.apply([nan], (a, b) => a == b) == [2.0]
}

test "apply never takes an ordinary record for one that holds a NaN, or the other way round" {
  report = diff([nan, 1.0], [], (a, b) => a == b, _ => 1, _ => 1, (_, _) => none)
  expect report.apply([1.0, 1.0], (a, b) => a == b) fails RecordNotFound { old_index: 0 }
  expect report.apply([nan, nan], (a, b) => a == b) fails RecordNotFound { old_index: 1 }
}

test "apply doesn't take a newer record that holds a NaN for the one that it should remove" {
  gone = Reading { sensor: 0, value: nan }
  newer = Reading { sensor: 1, value: nan }
  report = diff([gone], [], (a, b) => a == b, _ => 1, _ => 1, (_, _) => none)
  expect report.apply([newer, gone], (a, b) => a == b) fails WrongSize { expected: 1, found: 2 }
}

test "nor does it take one for a record that it should modify" {
  report = diff([1.0, nan], [1.0, 2.0], (a, b) => a == b, _ => 1, _ => 1, (_, _) => 1)
  expect report.apply([nan, 1.0, nan], (a, b) => a == b) fails WrongSize { expected: 2, found: 3 }
}

test "in the original order, == can apply a report that left a NaN unchanged" {
  readings = [Reading { sensor: 0, value: nan }, Reading { sensor: 1, value: nan }]
  report = diff(readings, readings[..1], has_same_bits, _ => 1, _ => 1, (_, _) => none)
  expect texts(report.apply(readings, (a, b) => a == b)) == texts(readings[..1])
}

test "a report on records that may hold a NaN gives the new collection, from any order" (
  seed: Int,
  old_draws: List<(Kind, Kind)>,
  new_draws: List<(Kind, Kind)>,
) {
  old_readings = readings_of(old_draws)
  new_readings = readings_of(new_draws)
  report = small_prices(seed).diff_readings(old_readings, new_readings)
  for readings in [old_readings, shuffled(old_readings, seed)] {
    expect texts(report.apply(readings, (a, b) => a == b)) == texts(new_readings)
  }
}

test "with a tolerance or any other test, a report is the best, and gives the new collection" (
  any_likeness: Likeness,
  seed: Int,
  old_records: Records,
  new_records: Records,
) {
  prices = small_prices(seed)
  for likeness in [within_one, any_likeness] {
    report = prices.diff(old_records, new_records, likeness)
    expect report.total_cost == prices.best_score(old_records, new_records, likeness).cost

    for records in [old_records, shuffled(old_records, seed)] {
      expect report.apply(records, (a, b) => likeness[a][b]) == new_records
      expect report.apply(records, (a, b) => a == b) == new_records
    }
  }
}

// Adding or removing costs 2, and a change costs the distance.
fn diff_near(old_numbers: [Int], new_numbers: [Int]) -> Report<Int> {
  diff(old_numbers, new_numbers, is_near, _ => 2, _ => 2, (a, b) => (a - b).abs())
}

test "an unchanged entry holds both versions of its record" {
  expect diff_near([11, 10], [12]) == Report {
    added: [],
    removed: [Removal { old_index: 1, record: 10, cost: 2 }],
    modified: [],
    unchanged: [Unchanged { old_index: 0, new_index: 0, old_record: 11, new_record: 12 }],
    total_cost: 2,
  }
}

test "with a tolerance, apply doesn't take a record's near neighbor for it" {
  report = diff_near([11, 10], [12])
  numbers: List<Int> = each([11, 10], [10, 11])
  expect report.apply(numbers, is_near) == [12]
  expect report.apply(numbers, (a, b) => a == b) == [12]
}

test "with a tolerance, apply takes the old collection in every order" {
  numbers: List<Int> =
    each([10, 11, 12], [10, 12, 11], [11, 10, 12], [11, 12, 10], [12, 10, 11], [12, 11, 10])
  expect diff_near([10, 11, 12], []).apply(numbers, is_near) == []
}

test "apply refuses a collection that isn't the old one" {
  report = diff_numbers([1, 2], [1, 2, 3], 2)
  expect report.apply([2, 1], (a, b) => a == b) == [1, 2, 3]
  expect report.apply([], (a, b) => a == b) fails WrongSize { expected: 2, found: 0 }
  expect report.apply([1, 7], (a, b) => a == b) fails RecordNotFound { old_index: 1 }

  // This is what a retry would be given.
  expect report.apply([1, 2, 3], (a, b) => a == b) fails WrongSize { expected: 2, found: 3 }
}

test "replaying each frame's report gives the real frames" {
  second = diff_near([10, 20], [21, 11]).apply([10, 20], is_near)
  third = diff_near([21, 11], [12, 22, 30]).apply(second, is_near)
  expect (second, third) == ([21, 11], [12, 22, 30])
}

test "a record gives up its first match if another record needs it" {
  report = diff_near([10, 12], [])
  expect report.apply([11, 9], is_near) == []
  expect report.apply([9, 10], is_near) fails RecordNotFound { old_index: 1 }
}

test "each duplicate needs a partner of its own, even if it's unchanged" {
  report = diff_numbers([5, 5, 6], [6, 5], 2)
  expect report.apply([5, 6, 5], (a, b) => a == b) == [6, 5]
  expect report.apply([5, 6, 6], (a, b) => a == b) fails RecordNotFound { old_index: 1 }
}

test "apply's test is asked with the given record first" {
  report = diff_numbers([5], [7], 2)
  expect report.apply([4], (given, wanted) => given <= wanted) == [7]
  expect report.apply([6], (given, wanted) => given <= wanted) fails RecordNotFound { old_index: 0 }
}

test "only a test that tells NaN records apart notices that one has replaced another" {
  gone = Reading { sensor: 0, value: nan }
  other = Reading { sensor: 1, value: nan }
  kept = Reading { sensor: 2, value: 1.0 }
  new_readings = [kept, Reading { sensor: 3, value: nan }]
  report = diff([gone, kept], new_readings, (a, b) => a == b, _ => 2, _ => 2, (_, _) => none)

  expect texts(report.apply([kept, gone], (a, b) => a == b)) == texts(new_readings)
  expect report.apply([other, gone, kept], (a, b) => a == b) fails WrongSize {
    expected: 2,
    found: 3,
  }

  expect texts(report.apply([other, kept], (a, b) => a == b)) == texts(new_readings)
  expect report.apply([other, kept], has_same_bits) fails RecordNotFound { old_index: 0 }
}

test "apply takes records that are optional, or that borrow" {
  old_numbers: List<Int?> = [none, 1]
  new_numbers: List<Int?> = [2, none, none]
  numbers = diff(old_numbers, new_numbers, (a, b) => a == b, _ => 1, _ => 1, (_, _) => 1)
  expect numbers.apply(old_numbers.reversed(), (a, b) => a == b) == new_numbers

  text = "Ann bob"
  names = diff(
    text.words().list(),
    ["BOB", "ann"],
    (a, b) => a.equals_no_case_ascii(b),
    _ => 1,
    _ => 1,
    (_, _) => 1,
  )
  expect names.apply(["bob", "Ann"], (a, b) => a == b) == ["BOB", "ann"]
}

test "a report that was edited by hand loses no record to a bad index" {
  var report = diff_numbers([], [1, 2, 3], 2)
  report.added[0].new_index = each(2, 9)
  expect report.apply([], (a, b) => a == b).sorted() == [1, 2, 3]
}

fn expect_apply_as_model(
  report: Report<Kind>,
  old_records: [Kind],
  new_records: [Kind],
  records: [Kind],
  likeness: Likeness,
) {
  links = old_records.map(wanted => records.map(given => {
    likeness[given][wanted] or not (likeness[given][given] or likeness[wanted][wanted])
  }))

  applied = report.apply(records, (a, b) => likeness[a][b]) catch failure {
    match failure {
      WrongSize { expected, found } => {
        expect expected == old_records.size and found == records.size and expected != found
      }
      RecordNotFound { old_index } => {
        // As many pairs can be made without the record that's named.
        var others = copy links
        _ = others.remove(old_index)
        expect records.size == old_records.size and most_pairs(others) == most_pairs(links)
      }
    }

    return
  }

  expect records.size == old_records.size and most_pairs(links) == records.size
  expect applied == new_records
}

test "on any collection, apply succeeds just when trying every pairing finds a way" (
  diff_likeness: Likeness,
  any_likeness: Likeness,
  seed: Int,
  old_records: Records,
  new_records: Records,
  other_records: Records,
) {
  report = small_prices(seed).diff(old_records, new_records, diff_likeness)
  var rng = random.new(seed)
  same_size: List<Kind> = old_records.map(_ => rng.below(4))
  for likeness in [same_kind, within_one, any_likeness] {
    expect_apply_as_model(report, old_records, new_records, same_size, likeness)
    expect_apply_as_model(report, old_records, new_records, other_records, likeness)
  }
}

// Which of three keys each kind of record has.
type Tag = Int where 0 <= it < 3
type Tags = [List<Tag>; 4]
type Keys { of_old: Tags, of_new: Tags }

fn Keys.are_shared(self, from: Kind, to: Kind) -> Bool {
  @of_old[from].any(key => @of_new[to].has(key))
}

fn Keys.shuffled(self, seed: Int) -> Keys {
  var keys = copy self
  for edit tags in keys.of_old { tags = shuffled(tags, seed) }
  for edit tags in keys.of_new { tags = shuffled(tags, ~seed) }
  keys
}

fn small_keys(seed: Int) -> Keys {
  var rng = random.new(seed), keys = Keys { of_old: [[], [], [], []], of_new: [[], [], [], []] }
  for kind in 0..4 {
    keys.of_old[kind] = List.filled_by(rng.below(4), _ => rng.below(3))
    keys.of_new[kind] = List.filled_by(rng.below(4), _ => rng.below(3))
  }

  keys
}

fn Prices.diff_by_keys(
  self,
  old_records: [Kind],
  new_records: [Kind],
  keys: Keys,
  limit: Limit = Int.max_value(),
  likeness: Likeness = same_kind,
  shortlist: ShortlistLength? = none,
) -> Report<Kind> {
  diff_by_keys(
    old_records,
    new_records,
    is_equal: (a, b) => {
      if not keys.are_shared(a, b) { panic("equality was asked of a pair that shares no key") }
      likeness[a][b]
    },
    add_cost: kind => @add[kind],
    remove_cost: kind => @remove[kind],
    change_cost: (from, to) => {
      if not keys.are_shared(from, to) { panic("a cost was asked of a pair that shares no key") }
      @change[from][to]
    },
    old_keys: kind => keys.of_old[kind],
    new_keys: kind => keys.of_new[kind],
    limit: limit,
    shortlist: shortlist,
  )
}

// To the model, a pair that isn't a candidate is unequal and forbidden.
fn Prices.table_by_keys(
  self,
  old_records: [Kind],
  new_records: [Kind],
  keys: Keys,
  likeness: Likeness,
) -> Costs {
  var prices = copy self, among_candidates = copy likeness
  for from in 0..4 {
    for to in 0..4 {
      if not keys.are_shared(from, to) {
        prices.change[from][to] = none
        among_candidates[from][to] = false
      }
    }
  }

  prices.table(old_records, new_records, among_candidates)
}

test "a report by keys is as good as the best of every permitted pairing of candidates" (
  any_prices: Prices,
  any_likeness: Likeness,
  seed: Int,
  old_records: Records,
  new_records: Records,
) {
  keys = small_keys(~seed)
  for prices in [any_prices, small_prices(seed)] {
    for likeness in [same_kind, any_likeness] {
      best = best_score(prices.table_by_keys(old_records, new_records, keys, likeness))
      report = prices.diff_by_keys(
        old_records,
        new_records,
        keys,
        likeness: likeness,
      ) catch TotalTooLarge { least_total } {
        expect best.cost > Int.max_value() and least_total == best.cost
        continue
      }

      expect report.total_cost == best.cost
      expect report.added.size + report.removed.size + report.modified.size == best.edits
      expect report.modified.all(entry => keys.are_shared(entry.old_record, entry.new_record))
      expect report.unchanged.all(entry => keys.are_shared(entry.old_record, entry.new_record))
      expect report.apply(shuffled(old_records, seed), (a, b) => likeness[a][b]) == new_records
      if likeness == same_kind { expect_sound(report, prices, old_records, new_records) }
    }
  }
}

test "keys that catch every pair that's equal or permitted give the same total as no keys" (
  seed: Int,
  old_records: List<Kind>,
  new_records: List<Kind>,
) {
  prices = small_prices(seed)
  kinds: List<Kind> = [0, 1, 2, 3]
  report = diff_by_keys(
    old_records,
    new_records,
    is_equal: (a, b) => a == b,
    add_cost: kind => prices.add[kind],
    remove_cost: kind => prices.remove[kind],
    change_cost: (from, to) => prices.change[from][to],
    old_keys: from => kinds.filter(to => to == from or prices.change[from][to] is not none),
    new_keys: to => [to],
    limit: Int.max_value(),
  )

  expect report.total_cost == prices.diff(old_records, new_records).total_cost
}

test "shuffling the records or their keys changes neither the total nor the limit that's needed" (
  seed: Int,
  old_records: List<Kind>,
  new_records: List<Kind>,
) {
  prices = small_prices(seed)
  keys = small_keys(~seed)
  count = old_records.sum(from => new_records.count(to => keys.are_shared(from, to)))
  report = prices.diff_by_keys(old_records, new_records, keys, count)
  expect prices.diff_by_keys(old_records, new_records, keys, count) == report

  other_keys = keys.shuffled(seed)
  other_old = shuffled(old_records, seed)
  other_new = shuffled(new_records, ~seed)
  expect prices.diff_by_keys(other_old, other_new, other_keys, count).total_cost
    == report.total_cost
  if count > 0 {
    expect prices.diff_by_keys(
      other_old,
      other_new,
      other_keys,
      count - 1,
    ) fails TooManyCandidates { .. }
  }
}

test "a report keeps to the shortlists, and is as good as the best of every pairing that does" (
  any_prices: Prices,
  any_likeness: Likeness,
  seed: Int,
  old_records: Records,
  new_records: Records,
) {
  keys = small_keys(~seed)
  for prices in [any_prices, small_prices(seed)] {
    for likeness in [same_kind, any_likeness] {
      for length in 1..=3 {
        table =
          with_shortlists(prices.table_by_keys(old_records, new_records, keys, likeness), length)
        best = best_score(table)
        report = prices.diff_by_keys(
          old_records,
          new_records,
          keys,
          likeness: likeness,
          shortlist: length,
        ) catch TotalTooLarge { least_total } {
          expect best.cost > Int.max_value() and least_total == best.cost
          continue
        }

        expect report.total_cost == best.cost
        expect report.added.size + report.removed.size + report.modified.size == best.edits
        for entry in report.modified {
          expect table.links[entry.old_index][entry.new_index] == :changed(entry.cost)
        }

        expect report.unchanged.all(
          entry => table.links[entry.old_index][entry.new_index] == :equal
        )
        expect report.apply(shuffled(old_records, seed), (a, b) => likeness[a][b]) == new_records
      }
    }
  }
}

test "with a shortlist, shuffling the records or their keys doesn't change the total" (
  seed: Int,
  old_records: List<Kind>,
  new_records: List<Kind>,
) {
  prices = small_prices(seed)
  keys = small_keys(~seed)
  other_old = shuffled(old_records, seed)
  other_new = shuffled(new_records, ~seed)
  for length in 1..=3 {
    expect prices.diff_by_keys(
      other_old,
      other_new,
      keys.shuffled(seed),
      shortlist: length,
    ).total_cost
      == prices.diff_by_keys(old_records, new_records, keys, shortlist: length).total_cost
  }
}

test "a shortlist with room for every possible partner doesn't change the total" (
  seed: Int,
  old_records: List<Kind>,
  new_records: List<Kind>,
) {
  prices = small_prices(seed)
  keys = small_keys(~seed)
  table = prices.table_by_keys(old_records, new_records, keys, same_kind)
  var length = 1
  for row in table.links { length = max(length, row.count(link => link != :forbidden)) }
  expect prices.diff_by_keys(old_records, new_records, keys, shortlist: length).total_cost
    == prices.diff_by_keys(old_records, new_records, keys).total_cost
}
