// Tests `Report.apply` as a user sees it.

import random
import ./kinds { Kind, Likeness, Prices, Records, same_kind, small_prices, within_one }
import ./model { most_pairs }
import ./numbers { diff_near, diff_numbers, is_near }
import ./recorddiff { RecordNotFound, Report, WrongSize, diff }
import ./test/support/lists { shuffled }

test "apply lists the records in the new collection's order" {
  expect diff_numbers([20, 50, 10], [90, 21, 10], 5).apply([20, 50, 10], (a, b) => a == b)
    == [90, 21, 10]
}

test "apply refuses a collection that lacks a record, or has too few of it" {
  report = diff_numbers([7, 7, 20], [21], 5)
  expect report.apply([7, 20, 20], (a, b) => a == b) fails RecordNotFound { old_index: 1 }
  expect report.apply([7, 7, 21], (a, b) => a == b) fails RecordNotFound { old_index: 2 }
  expect report.apply([1, 2, 3], (a, b) => a == b) fails RecordNotFound { old_index: 0 }
  expect report.apply([7, 20], (a, b) => a == b) fails WrongSize { expected: 3, found: 2 }
  expect report.apply([], (a, b) => a == b) fails WrongSize { expected: 3, found: 0 }
  expect "{RecordNotFound { old_index: 2 }}" == "the collection has no match left for old record 2"
  expect "{WrongSize { expected: 3, found: 2 }}"
    == "the collection's size is 2, but the old one's was 3"
}

test "apply refuses a collection that isn't the old one" {
  report = diff_numbers([1, 2], [1, 2, 3], 2)
  expect report.apply([2, 1], (a, b) => a == b) == [1, 2, 3]
  expect report.apply([], (a, b) => a == b) fails WrongSize { expected: 2, found: 0 }
  expect report.apply([1, 7], (a, b) => a == b) fails RecordNotFound { old_index: 1 }

  // This is what a retry would be given.
  expect report.apply([1, 2, 3], (a, b) => a == b) fails WrongSize { expected: 2, found: 3 }
}

test "in apply, each duplicate needs a partner of its own, even if it's unchanged" {
  report = diff_numbers([5, 5, 6], [6, 5], 2)
  expect report.apply([5, 6, 5], (a, b) => a == b) == [6, 5]
  expect report.apply([5, 6, 6], (a, b) => a == b) fails RecordNotFound { old_index: 1 }
}

test "apply's test is asked with the given record first" {
  report = diff_numbers([5], [7], 2)
  expect report.apply([4], (given, wanted) => given <= wanted) == [7]
  expect report.apply([6], (given, wanted) => given <= wanted) fails RecordNotFound { old_index: 0 }
}

test "apply takes records that are optional, or that borrow" {
  old_numbers: List<Int?> = [none, 1]
  new_numbers: List<Int?> = [2, none, none]
  numbers = diff(old_numbers, new_numbers, (a, b) => a == b, _ => 1, _ => 1, (_, _) => 1)
  expect numbers.apply(old_numbers.reversed(), (a, b) => a == b) == new_numbers

  text = "Ann bob"
  names = diff(
    text.words().list(),
    ["BOB", "ann"],
    (a, b) => a.equals_no_case_ascii(b),
    _ => 1,
    _ => 1,
    (_, _) => 1,
  )
  expect names.apply(["bob", "Ann"], (a, b) => a == b) == ["BOB", "ann"]
}

test "a report that was edited by hand loses no record to a bad index" {
  var report = diff_numbers([], [1, 2, 3], 2)
  report.added[0].new_index = each(2, 9)
  expect report.apply([], (a, b) => a == b).sorted() == [1, 2, 3]
}

test "dropping entries from a report can reorder what apply gives, or make it fail" {
  (before, after) = ([10, 20, 30], [100, 200, 10, 20, 31])
  report = diff(before, after, (a, b) => a == b, _ => 3, _ => 3, (a, b) => (a - b).abs())
  expect report.total_cost == 7
  expect Report { ..report, added: [] }.apply(before, (a, b) => a == b) == [10, 31, 20]
  expect Report { ..report, modified: [] }.apply(before, (a, b) => a == b) fails WrongSize {
    expected: 2,
    found: 3,
  }
}

test "with a tolerance, apply doesn't take a record's near neighbor for it" {
  report = diff_near([11, 10], [12])
  numbers: List<Int> = each([11, 10], [10, 11])
  expect report.apply(numbers, is_near) == [12]
  expect report.apply(numbers, (a, b) => a == b) == [12]
}

test "with a tolerance, apply takes the old collection in every order" {
  numbers: List<Int> =
    each([10, 11, 12], [10, 12, 11], [11, 10, 12], [11, 12, 10], [12, 10, 11], [12, 11, 10])
  expect diff_near([10, 11, 12], []).apply(numbers, is_near) == []
}

test "replaying each frame's report gives the real frames" {
  second = diff_near([10, 20], [21, 11]).apply([10, 20], is_near)
  third = diff_near([21, 11], [12, 22, 30]).apply(second, is_near)
  expect (second, third) == ([21, 11], [12, 22, 30])
}

test "in apply, a record gives up its first match if another record needs it" {
  report = diff_near([10, 12], [])
  expect report.apply([11, 9], is_near) == []
  expect report.apply([9, 10], is_near) fails RecordNotFound { old_index: 1 }
}

test "applying a report to the old collection, in any order, gives the new one" (
  seed: Int,
  old_records: List<Kind>,
  new_records: List<Kind>,
) {
  report = small_prices(seed).diff(old_records, new_records)
  for records in [old_records, shuffled(old_records, seed)] {
    expect report.apply(records, (a, b) => a == b) == new_records
  }
}

test "with a tolerance or any other test, a report is the best, and gives the new collection" (
  any_likeness: Likeness,
  seed: Int,
  old_records: Records,
  new_records: Records,
) {
  prices = small_prices(seed)
  for likeness in [within_one, any_likeness] {
    report = prices.diff(old_records, new_records, likeness)
    expect report.total_cost == prices.best_score(old_records, new_records, likeness).cost

    for records in [old_records, shuffled(old_records, seed)] {
      expect report.apply(records, (a, b) => likeness[a][b]) == new_records
      expect report.apply(records, (a, b) => a == b) == new_records
    }
  }
}

fn expect_apply_as_model(
  report: Report<Kind>,
  old_records: [Kind],
  new_records: [Kind],
  records: [Kind],
  likeness: Likeness,
) {
  links = old_records.map(wanted => records.map(given => {
    likeness[given][wanted] or not (likeness[given][given] or likeness[wanted][wanted])
  }))

  applied = report.apply(records, (a, b) => likeness[a][b]) catch failure {
    match failure {
      WrongSize { expected, found } => {
        expect expected == old_records.size and found == records.size and expected != found
      }
      RecordNotFound { old_index } => {
        // As many pairs can be made without the record that's named.
        var others = copy links
        _ = others.remove(old_index)
        expect records.size == old_records.size and most_pairs(others) == most_pairs(links)
      }
    }

    return
  }

  expect records.size == old_records.size and most_pairs(links) == records.size
  expect applied == new_records
}

test "on any collection, apply succeeds just when trying every pairing finds a way" (
  diff_likeness: Likeness,
  any_likeness: Likeness,
  seed: Int,
  old_records: Records,
  new_records: Records,
  other_records: Records,
) {
  report = small_prices(seed).diff(old_records, new_records, diff_likeness)
  var rng = random.new(seed)
  same_size: List<Kind> = old_records.map(_ => rng.below(4))
  for likeness in [same_kind, within_one, any_likeness] {
    expect_apply_as_model(report, old_records, new_records, same_size, likeness)
    expect_apply_as_model(report, old_records, new_records, other_records, likeness)
  }
}

// Under `==`, a reading whose value is NaN isn't equal to anything, not even itself.
data Reading { sensor: Kind, value: F64 }

const nan = 0.0 / 0.0

// Unlike the readings themselves, these can be compared.
fn texts(readings: [Reading]) -> List<Text> {
  readings.map(reading => "{reading.sensor}: {reading.value}")
}

fn has_same_bits(a: Reading, b: Reading) -> Bool {
  a.sensor == b.sensor and a.value.bits() == b.value.bits()
}

// Half of these hold a NaN.
fn readings_of(draws: [(Kind, Kind)]) -> List<Reading> {
  values = [1.0, 2.0, nan, nan]
  draws.map(((sensor, at)) => Reading { sensor, value: values[at] })
}

fn diff_readings(
  prices: Prices,
  old_readings: [Reading],
  new_readings: [Reading],
) -> Report<Reading> {
  diff(
    old_readings,
    new_readings,
    is_equal: (a, b) => a == b,
    add_cost: reading => prices.add[reading.sensor],
    remove_cost: reading => prices.remove[reading.sensor],
    change_cost: (from, to) => prices.change[from.sensor][to.sensor],
  )
}

test "a record that holds a NaN can be removed or modified" {
  removal = diff([nan, 1.0], [1.0], (a, b) => a == b, _ => 1, _ => 1, (_, _) => none)
  expect removal.apply([nan, 1.0], (a, b) => a == b) == [1.0]
  expect removal.apply([1.0, nan], (a, b) => a == b) == [1.0]

  change = diff([nan], [2.0], (a, b) => a == b, _ => 1, _ => 1, (_, _) => 1)
  expect change.modified.size == 1 and change.apply([nan], (a, b) => a == b) == [2.0]
}

test "apply never takes an ordinary record for one that holds a NaN, or the other way round" {
  report = diff([nan, 1.0], [], (a, b) => a == b, _ => 1, _ => 1, (_, _) => none)
  expect report.apply([1.0, 1.0], (a, b) => a == b) fails RecordNotFound { old_index: 0 }
  expect report.apply([nan, nan], (a, b) => a == b) fails RecordNotFound { old_index: 1 }
}

test "an extra record that holds a NaN makes the size wrong, where the report removes a NaN" {
  gone = Reading { sensor: 0, value: nan }
  newer = Reading { sensor: 1, value: nan }
  report = diff([gone], [], (a, b) => a == b, _ => 1, _ => 1, (_, _) => none)
  expect report.apply([newer, gone], (a, b) => a == b) fails WrongSize { expected: 1, found: 2 }
}

test "an extra NaN makes the size wrong, where the report modifies a NaN" {
  report = diff([1.0, nan], [1.0, 2.0], (a, b) => a == b, _ => 1, _ => 1, (_, _) => 1)
  expect report.apply([nan, 1.0, nan], (a, b) => a == b) fails WrongSize { expected: 2, found: 3 }
}

test "in the original order, == can apply a report that left a NaN unchanged" {
  readings = [Reading { sensor: 0, value: nan }, Reading { sensor: 1, value: nan }]
  report = diff(readings, readings[..1], has_same_bits, _ => 1, _ => 1, (_, _) => none)
  expect texts(report.apply(readings, (a, b) => a == b)) == texts(readings[..1])
}

test "a report on records that may hold a NaN gives the new collection, from any order" (
  seed: Int,
  old_draws: List<(Kind, Kind)>,
  new_draws: List<(Kind, Kind)>,
) {
  old_readings = readings_of(old_draws)
  new_readings = readings_of(new_draws)
  report = diff_readings(small_prices(seed), old_readings, new_readings)
  for readings in [old_readings, shuffled(old_readings, seed)] {
    expect texts(report.apply(readings, (a, b) => a == b)) == texts(new_readings)
  }
}

test "only a test that tells NaN records apart notices that one has replaced another" {
  gone = Reading { sensor: 0, value: nan }
  other = Reading { sensor: 1, value: nan }
  kept = Reading { sensor: 2, value: 1.0 }
  new_readings = [kept, Reading { sensor: 3, value: nan }]
  report = diff([gone, kept], new_readings, (a, b) => a == b, _ => 2, _ => 2, (_, _) => none)

  expect texts(report.apply([kept, gone], (a, b) => a == b)) == texts(new_readings)
  expect report.apply([other, gone, kept], (a, b) => a == b) fails WrongSize {
    expected: 2,
    found: 3,
  }

  expect texts(report.apply([other, kept], (a, b) => a == b)) == texts(new_readings)
  expect report.apply([other, kept], has_same_bits) fails RecordNotFound { old_index: 0 }
}
