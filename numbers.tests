// Helpers for the worked examples, whose records are plain numbers.

import ./recorddiff { Cost, Limit, Report, ShortlistLength, diff, diff_by_keys }

// Adding and removing each cost `price`, and a change costs the square of the difference.
pub fn diff_numbers(old_numbers: [Int], new_numbers: [Int], price: Cost) -> Report<Int> {
  diff(old_numbers, new_numbers, (a, b) => a == b, _ => price, _ => price, (a, b) => (a - b).pow(2))
}

pub fn is_near(a: Int, b: Int) -> Bool { (a - b).abs() <= 1 }

// Adding or removing costs 2, and a change costs the distance.
pub fn diff_near(old_numbers: [Int], new_numbers: [Int]) -> Report<Int> {
  diff(old_numbers, new_numbers, is_near, _ => 2, _ => 2, (a, b) => (a - b).abs())
}

pub const ample = Int.max_value()

// A change costs the distance, unless it's the one that's forbidden.
pub fn diff_numbers_by_keys<K: Key + Copy + Owned>(
  old_numbers: [Int],
  new_numbers: [Int],
  old_keys: fn(Int) -> List<K>,
  new_keys: fn(Int) -> List<K>,
  limit: Limit = ample,
  price: Cost = 10,
  forbidden: (Int, Int)? = none,
  shortlist: ShortlistLength? = none,
) -> Report<Int> {
  diff_by_keys(
    old_numbers,
    new_numbers,
    is_equal: (a, b) => a == b,
    add_cost: _ => price,
    remove_cost: _ => price,
    change_cost: (from, to) => if forbidden == (from, to) { none } else { (from - to).abs() },
    old_keys: old_keys,
    new_keys: new_keys,
    limit: limit,
    shortlist: shortlist,
  )
}

pub fn no_keys(_number: Int) -> List<Int> { [] }
pub fn one_key(_number: Int) -> List<Int> { [0] }

pub fn summary(report: Report<Int>) -> Text {
  entries = report.unchanged.map(entry => "={entry.old_record}")
    + report.modified.map(entry => "{entry.old_record}>{entry.new_record}")
    + report.removed.map(entry => "-{entry.record}")
    + report.added.map(entry => "+{entry.record}")
  "{entries.join(" ")} for {report.total_cost}"
}
