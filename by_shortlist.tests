// Tests `diff_by_keys` with a shortlist, as a user sees it.

import ./kinds { Kind, Likeness, Prices, Records, same_kind, small_keys, small_prices }
import ./model { best_score, with_shortlists }
import ./numbers { ample, diff_numbers_by_keys, no_keys, one_key, summary }
import ./recorddiff {
  Cost, Limit, Report, ShortlistLength, TooManyCandidates, TotalTooLarge, diff_by_keys,
}
import ./test/support/lists { shuffled }

fn diff_shortlisted(
  old_numbers: [Int],
  new_numbers: [Int],
  shortlist: ShortlistLength?,
  price: Cost = 100,
  limit: Limit = ample,
) -> Report<Int> {
  diff_numbers_by_keys(
    old_numbers,
    new_numbers,
    one_key,
    one_key,
    limit,
    price,
    shortlist: shortlist,
  )
}

test "a shortlist stops a chain of moves, at the price of a removal and an addition" {
  expect summary(diff_shortlisted([0, 10, 20], [9, 19, 29], none)) == "0>9 10>19 20>29 for 27"
  expect summary(diff_shortlisted([0, 10, 20], [9, 19, 29], 2)) == "0>9 10>19 20>29 for 27"

  report = diff_shortlisted([0, 10, 20], [9, 19, 29], 1)
  expect summary(report) == "10>9 20>19 -0 +29 for 202"
  expect report.apply([20, 0, 10], (a, b) => a == b) == [9, 19, 29]
}

test "with a shortlist and a limit of 0, either collection may be empty" {
  expect diff_shortlisted([], [], 1, limit: 0)
    == Report { added: [], removed: [], modified: [], unchanged: [], total_cost: 0 }
  expect summary(diff_shortlisted([], [1, 1], 1, limit: 0)) == "+1 +1 for 200"
  expect summary(diff_shortlisted([1, 1], [], 1, limit: 0)) == "-1 -1 for 200"
}

test "ShortlistLength.of(0) means no shortlist, if it's passed straight in" {
  expect summary(diff_shortlisted([0, 10, 20], [9, 19, 29], ShortlistLength.of(0), limit: 9))
    == "0>9 10>19 20>29 for 27"
}

test "new records have no shortlists" {
  expect summary(diff_shortlisted([0, 10], [7, 11], 1)) == "0>7 10>11 for 8"
  expect summary(diff_shortlisted([7, 11], [0, 10], 1)) == "11>10 -7 +0 for 201"
}

test "an equal record takes a place on the shortlist" {
  expect summary(diff_shortlisted([5, 6], [8, 6], 1)) == "=6 -5 +8 for 200"
  expect summary(diff_shortlisted([5, 6], [8, 6], 2)) == "=6 5>8 for 3"
}

test "a record that's forbidden, or shares no key, takes no place on the shortlist" {
  report = diff_numbers_by_keys(
    [10],
    [11, 13, 17],
    old_keys: one_key,
    new_keys: number => if number == 11 { no_keys(number) } else { one_key(number) },
    price: 100,
    forbidden: (10, 13),
    shortlist: 1,
  )

  expect summary(report) == "10>17 +11 +13 for 207"
}

test "a shortlist goes by the change cost alone" {
  (length, expected) =
    each((1, "10>11 +15 for 1001"), (2, "10>15 +11 for 105"), (1_000_000_000, "10>15 +11 for 105"))
  report = diff_by_keys(
    [10],
    [15, 11],
    is_equal: (a, b) => a == b,
    add_cost: number => if number == 15 { 1000 } else { 100 },
    remove_cost: _ => 100,
    change_cost: (from, to) => (from - to).abs(),
    old_keys: one_key,
    new_keys: one_key,
    limit: ample,
    shortlist: length,
  )

  expect summary(report) == expected
}

test "the limit counts candidates that a shortlist would drop, before any equality or cost" {
  expect diff_shortlisted([0, 10, 20], [9, 19, 29], 1, limit: 9).total_cost == 202
  expect diff_by_keys(
    [0, 10, 20],
    [9, 19, 29],
    is_equal: (_, _) => panic("equality was asked"),
    add_cost: _ => panic("the cost of adding was asked"),
    remove_cost: _ => panic("the cost of removing was asked"),
    change_cost: (_, _) => panic("the cost of a change was asked"),
    old_keys: one_key,
    new_keys: one_key,
    limit: 8,
    shortlist: 1,
  ) fails TooManyCandidates { limit: 8, key: 0, old_count: 3, new_count: 3 }
}

test "a shortlist can raise the least total until it doesn't fit" {
  most = Int.max_value()
  expect diff_shortlisted([0, 10, 20], [9, 19, 29], 2, price: most).total_cost == 27
  expect diff_shortlisted([0, 10, 20], [9, 19, 29], 1, price: most) fails TotalTooLarge {
    least_total: 18446744073709551616,
  }
}

test "partners that tie for the last place all stay, so their order doesn't change the total" {
  new_numbers: List<Int> = each([9, 11], [11, 9])
  expect summary(diff_shortlisted([10, 8], new_numbers, 1)) == "10>11 8>9 for 2"
  expect summary(diff_shortlisted([10, 12], new_numbers, 1)) == "10>9 12>11 for 2"
}

test "ties let a whole chain move, in any order of either collection" {
  orders = [[0, 10, 20], [0, 20, 10], [10, 0, 20], [10, 20, 0], [20, 0, 10], [20, 10, 0]]
  old_numbers = orders[each(0..6)]
  new_numbers = orders[each(0..6)].map(number => number + 5)
  report = diff_shortlisted(old_numbers, new_numbers, 1)
  expect report.total_cost == 15 and report.modified.size == 3
  expect report.modified.all(change => change.new_record == change.old_record + 5)
}

test "partners that tie each take a place" {
  expect diff_shortlisted([10, 10, 10], [9, 11, 12], 2).total_cost == 202
  expect diff_shortlisted([10, 10, 10], [9, 11, 12], 3).total_cost == 4
}

test "duplicates stay unchanged, even if they outnumber the places on a shortlist" {
  expect diff_shortlisted([5, 5, 5], [5, 5, 5], 1).is_empty()
}

test "with a shortlist, one NaN can be modified into another" {
  nan = 0.0 / 0.0
  report = diff_by_keys(
    [nan, 1.0],
    [1.0, nan],
    is_equal: (a, b) => a == b,
    add_cost: _ => 3,
    remove_cost: _ => 3,
    change_cost: (_, _) => 1,
    old_keys: _ => [0],
    new_keys: _ => [0],
    limit: 4,
    shortlist: 1,
  )

  expect report.unchanged.map(entry => (entry.old_index, entry.new_index)) == [(1, 0)]
  expect report.modified.map(entry => (entry.old_index, entry.new_index)) == [(0, 1)]
  expect report.total_cost == 1
  expect report.apply([1.0, nan], (a, b) => a == b).map(number => "{number}") == ["1", "NaN"]
}

test "with a shortlist, no question is asked twice" {
  var compared = List<Int>(), changed = List<Int>()
  _ = diff_by_keys(
    [2],
    [1, 2, 4],
    is_equal: (from, to) => {
      compared.push(to)
      from == to
    },
    add_cost: _ => 100,
    remove_cost: _ => 100,
    change_cost: (from, to) => {
      changed.push(to)
      (from - to).abs()
    },
    old_keys: one_key,
    new_keys: one_key,
    limit: ample,
    shortlist: 1,
  )

  expect compared == [1, 2, 4] and changed == [1, 4]
}

test "a report keeps to the shortlists, and is as good as the best of every pairing that does" (
  any_prices: Prices,
  any_likeness: Likeness,
  seed: Int,
  old_records: Records,
  new_records: Records,
) {
  keys = small_keys(~seed)
  for prices in [any_prices, small_prices(seed)] {
    for likeness in [same_kind, any_likeness] {
      for length in 1..=3 {
        table =
          with_shortlists(prices.table_by_keys(old_records, new_records, keys, likeness), length)
        best = best_score(table)
        report = prices.diff_by_keys(
          old_records,
          new_records,
          keys,
          likeness: likeness,
          shortlist: length,
        ) catch TotalTooLarge { least_total } {
          expect best.cost > Int.max_value() and least_total == best.cost
          continue
        }

        expect report.total_cost == best.cost
        expect report.added.size + report.removed.size + report.modified.size == best.edits
        for entry in report.modified {
          expect table.links[entry.old_index][entry.new_index] == :changed(entry.cost)
        }

        expect report.unchanged.all(
          entry => table.links[entry.old_index][entry.new_index] == :equal
        )
        expect report.apply(shuffled(old_records, seed), (a, b) => likeness[a][b]) == new_records
      }
    }
  }
}

test "with a shortlist, shuffling the records or their keys doesn't change the total" (
  seed: Int,
  old_records: List<Kind>,
  new_records: List<Kind>,
) {
  prices = small_prices(seed)
  keys = small_keys(~seed)
  other_old = shuffled(old_records, seed)
  other_new = shuffled(new_records, ~seed)
  for length in 1..=3 {
    expect prices.diff_by_keys(
      other_old,
      other_new,
      keys.shuffled(seed),
      shortlist: length,
    ).total_cost
      == prices.diff_by_keys(old_records, new_records, keys, shortlist: length).total_cost
  }
}

test "a shortlist with room for every possible partner doesn't change the total" (
  seed: Int,
  old_records: List<Kind>,
  new_records: List<Kind>,
) {
  prices = small_prices(seed)
  keys = small_keys(~seed)
  table = prices.table_by_keys(old_records, new_records, keys, same_kind)
  var length = 1
  for row in table.links { length = max(length, row.count(link => link != :forbidden)) }
  expect prices.diff_by_keys(old_records, new_records, keys, shortlist: length).total_cost
    == prices.diff_by_keys(old_records, new_records, keys).total_cost
}
