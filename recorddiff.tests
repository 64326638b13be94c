// Tests `diff` as a user sees it. apply.tests and by_keys.tests have the other two functions.

import random
import ./kinds { Kind, Prices, Records, expect_sound, small_prices }
import ./numbers { diff_near, diff_numbers }
import ./test/support/lists { shuffled }

test "a report names each record, its position and its cost" {
  expect diff_numbers([10, 50, 20], [21, 90, 10], 5) == Report {
    added: [Addition { new_index: 1, record: 90, cost: 5 }],
    removed: [Removal { old_index: 1, record: 50, cost: 5 }],
    modified: [
      Modification { old_index: 2, new_index: 0, old_record: 20, new_record: 21, cost: 1 },
    ],
    unchanged: [Unchanged { old_index: 0, new_index: 2, old_record: 10, new_record: 10 }],
    total_cost: 11,
  }
}

test "an unchanged entry holds both versions of its record" {
  expect diff_near([11, 10], [12]) == Report {
    added: [],
    removed: [Removal { old_index: 1, record: 10, cost: 2 }],
    modified: [],
    unchanged: [Unchanged { old_index: 0, new_index: 0, old_record: 11, new_record: 12 }],
    total_cost: 2,
  }
}

test "either collection may be empty" {
  expect diff_numbers([], [], 5).is_empty()
  expect diff_numbers([], [1, 1], 5).added.size == 2
  expect diff_numbers([1, 1], [], 5).removed.size == 2
}

test "duplicates are counted" {
  report = diff_numbers([7, 7, 7], [7], 5)
  expect report.unchanged.size == 1 and report.removed.size == 2 and report.total_cost == 10
}

test "equal records aren't paired when two modifications are cheaper" {
  report = diff_numbers([1, 2], [2, 3], 100)
  expect report.modified.size == 2 and report.total_cost == 2
}

test "a modification wins a tie with removing and adding, and loses if it's dearer" {
  expect diff_numbers([0], [4], 8).modified.size == 1
  expect diff_numbers([0], [4], 7).modified.is_empty()
}

test "a free edit is still an edit" {
  expect not diff_numbers([1], [], 0).is_empty()
  expect not diff_numbers([], [1], 0).is_empty()
  expect not diff([1], [2], (a, b) => a == b, _ => 0, _ => 0, (_, _) => 0).is_empty()
}

test "a forbidden pairing isn't used, however dear the alternative" {
  report = diff([1], [2], (a, b) => a == b, _ => 1 << 61, _ => 1 << 61, (_, _) => none)
  expect report.modified.is_empty() and report.total_cost == 1 << 62
}

test "only a least total that doesn't fit is refused" {
  most = Int.max_value()
  expect diff_numbers([1], [], most).total_cost == most
  expect diff_numbers([1, 2, 3], [2, 3, 4], most).total_cost == 3
  expect diff_numbers([1], [1, 1], most).total_cost == most
  expect diff_numbers([1], [2, 2], most) fails TotalTooLarge { least_total: 9223372036854775808 }
  expect "{TotalTooLarge { least_total: 1 << 63 }}"
    == "the least total cost is 9223372036854775808, which doesn't fit in an Int"
}

test "no question is asked twice, and nobody asks the cost of changing an equal record" {
  var compared = List<(Int, Int)>(), changed = List<(Int, Int)>()
  var added = List<Int>(), removed = List<Int>()
  _ = diff(
    [1, 2],
    [2, 3],
    (a, b) => {
      compared.push((a, b))
      a == b
    },
    number => {
      added.push(number)
      1
    },
    number => {
      removed.push(number)
      1
    },
    (a, b) => {
      changed.push((a, b))
      1
    },
  )

  expect compared == [(1, 2), (1, 3), (2, 2), (2, 3)] and changed == [(1, 2), (1, 3), (2, 3)]
  expect added == [2, 3] and removed == [1, 2]
}

test "a record may borrow, and equality may be loose" {
  text = "Ann bob"
  report = diff(
    text.words().list(),
    ["BOB", "ann"],
    (a, b) => a.equals_no_case_ascii(b),
    _ => 1,
    _ => 1,
    (_, _) => 1,
  )

  expect report.is_empty()
}

fn diff_lists(before: [Int], after: [Int]) -> Cost? {
  report = diff(before, after, (a, b) => a == b, _ => 1, _ => 1, (_, _) => none) catch _ {
    panic("a few numbers can't overflow")
  }

  report.total_cost
}

test "a change cost may itself call diff" {
  before: List<List<Int>> = [[1, 2], [7]]
  after: List<List<Int>> = [[7, 8], [2, 1]]
  report = diff(before, after, (a, b) => a == b, _ => 5, _ => 5, (a, b) => diff_lists(a, b))
  expect report.modified.map(entry => (entry.old_index, entry.new_index, entry.cost))
    == [(0, 1, 0), (1, 0, 1)]
  expect report.total_cost == 1
}

test "a cost, a limit or a shortlist's length that's out of range is none" {
  expect Cost.of(-1) is none and Limit.of(-1) is none and ShortlistLength.of(0) is none
  expect Cost.of(0) == 0 and Limit.of(0) == 0 and ShortlistLength.of(1) == 1
}

test "a report is as good as the best of every permitted pairing" (
  any_prices: Prices,
  seed: Int,
  old_records: Records,
  new_records: Records,
) {
  for prices in [any_prices, small_prices(seed)] {
    best = prices.best_score(old_records, new_records)
    report = prices.diff(old_records, new_records) catch refusal {
      expect best.cost > Int.max_value() and refusal.least_total == best.cost
      continue
    }

    expect report.total_cost == best.cost
    expect report.added.size + report.removed.size + report.modified.size == best.edits
    expect_sound(report, prices, old_records, new_records)
  }
}

test "shuffling either collection leaves the total unchanged" (
  seed: Int,
  old_records: List<Kind>,
  new_records: List<Kind>,
) {
  prices = small_prices(seed)
  total = prices.diff(old_records, new_records).total_cost
  expect prices.diff(shuffled(old_records, seed), new_records).total_cost == total
  expect prices.diff(old_records, shuffled(new_records, seed)).total_cost == total
}

test "shuffling keeps the total or the refusal, for distinct records and costs of any size" (
  seed: Int,
) {
  var rng = random.new(seed)
  old_records = List.filled_by(rng.below(25), index => index)
  new_records = List.filled_by(rng.below(25), index => 25 + index)
  for most in [3, 1000, 1 << 60, Int.max_value()] {
    prices = List.filled_by(50, _ => List.filled_by(50, _ => rng.below(most)))
    expect outcome(shuffled(old_records, seed), shuffled(new_records, ~seed), prices)
      == outcome(old_records, new_records, prices)
  }
}

// Whether diff succeeds, and the total that it reports or refuses.
fn outcome(old_records: [Int], new_records: [Int], prices: [List<Int>]) -> (Bool, i128) {
  report = diff(
    old_records,
    new_records,
    is_equal: (a, b) => a == b,
    add_cost: to => prices[to][to],
    remove_cost: from => prices[from][from],
    change_cost: (from, to) => if prices[from][to] % 3 == 0 { none } else { prices[from][to] },
  ) catch refusal {
    return (false, refusal.least_total)
  }

  (true, report.total_cost)
}

test "a shuffled copy needs no edits, even where they're free" (seed: Int, records: List<Kind>) {
  expect small_prices(seed).diff(records, shuffled(records, seed)).is_empty()
}
