// Helpers for the generated tests, which compare a few kinds of record at any prices.

import random
import ./costs { Costs, Link }
import ./model { Score, best_score }
import ./recorddiff {
  Addition, Cost, Limit, Modification, Removal, Report, ShortlistLength, Unchanged, diff,
  diff_by_keys,
}
import ./test/support/lists { shuffled }

// With only four kinds of record, duplicates and ties are common. The prices follow no pattern, so
// they needn't be symmetric or obey the triangle inequality.
pub type Kind = Int where 0 <= it < 4
pub type Records = List<Kind> where it.size <= 5
pub data Prices { add: [Cost; 4], remove: [Cost; 4], change: [[Cost?; 4]; 4] }

// Which kinds count as equal. This needn't be reflexive, symmetric or transitive.
pub type Likeness = [[Bool; 4]; 4]

pub const same_kind: Likeness = [
  [true, false, false, false],
  [false, true, false, false],
  [false, false, true, false],
  [false, false, false, true],
]

pub const within_one: Likeness = [
  [true, true, false, false],
  [true, true, true, false],
  [false, true, true, true],
  [false, false, true, true],
]

pub fn Prices.diff(
  self,
  old_records: [Kind],
  new_records: [Kind],
  likeness: Likeness = same_kind,
) -> Report<Kind> {
  diff(
    old_records,
    new_records,
    is_equal: (a, b) => likeness[a][b],
    add_cost: kind => @add[kind],
    remove_cost: kind => @remove[kind],
    change_cost: (from, to) => @change[from][to],
  )
}

pub fn Prices.best_score(
  self,
  old_records: [Kind],
  new_records: [Kind],
  likeness: Likeness = same_kind,
) -> Score {
  best_score(@table(old_records, new_records, likeness))
}

fn Prices.table(self, old_records: [Kind], new_records: [Kind], likeness: Likeness) -> Costs {
  links = old_records.map(from => new_records.map(to => match @change[from][to] {
    _ if likeness[from][to] => Link.equal
    some(cost) => Link.changed(cost)
    none => Link.forbidden
  }))

  removals = old_records.map(kind => @remove[kind])
  Costs { removals, additions: new_records.map(kind => @add[kind]), links }
}

pub fn small_prices(seed: Int) -> Prices {
  var rng = random.new(seed)
  var prices = Prices { add: [0; 4], remove: [0; 4], change: [[none; 4]; 4] }
  for from in 0..4 {
    prices.add[from] = rng.below(5)
    prices.remove[from] = rng.below(5)
    for to in 0..4 {
      if rng.below(4) > 0 { prices.change[from][to] = rng.below(8) }
    }
  }

  prices
}

pub fn expect_sound(
  report: Report<Kind>,
  prices: Prices,
  old_records: [Kind],
  new_records: [Kind],
) {
  var old_indexes = List<Int>(), new_indexes = List<Int>(), total = 0
  for Addition { new_index, record, cost } in report.added {
    expect record == new_records[new_index] and cost == prices.add[record]
    new_indexes.push(new_index)
    total += cost
  }

  for Removal { old_index, record, cost } in report.removed {
    expect record == old_records[old_index] and cost == prices.remove[record]
    old_indexes.push(old_index)
    total += cost
  }

  for Modification { old_index, new_index, old_record, new_record, cost } in report.modified {
    expect old_record == old_records[old_index] and new_record == new_records[new_index]
    expect old_record != new_record and prices.change[old_record][new_record] == cost
    expect cost - prices.remove[old_record] <= prices.add[new_record]
    old_indexes.push(old_index)
    new_indexes.push(new_index)
    total += cost
  }

  for Unchanged { old_index, new_index, old_record, new_record } in report.unchanged {
    expect old_record == old_records[old_index] and new_record == new_records[new_index]
    expect old_record == new_record
    old_indexes.push(old_index)
    new_indexes.push(new_index)
  }

  expect report.total_cost == total
  expect old_indexes.sorted() == List.filled_by(old_records.size, index => index)
  expect new_indexes.sorted() == List.filled_by(new_records.size, index => index)
  expect report.added.map(entry => entry.new_index).is_sorted()
  expect report.removed.map(entry => entry.old_index).is_sorted()
  expect report.modified.map(entry => entry.old_index).is_sorted()
  expect report.unchanged.map(entry => entry.old_index).is_sorted()
}

// Which of three keys each kind of record has.
pub type Tag = Int where 0 <= it < 3
pub type Tags = [List<Tag>; 4]
pub data Keys { of_old: Tags, of_new: Tags }

pub fn Keys.are_shared(self, from: Kind, to: Kind) -> Bool {
  @of_old[from].any(key => @of_new[to].has(key))
}

pub fn Keys.shuffled(self, seed: Int) -> Keys {
  var keys = copy self
  for edit tags in keys.of_old { tags = shuffled(tags, seed) }
  for edit tags in keys.of_new { tags = shuffled(tags, ~seed) }
  keys
}

pub fn small_keys(seed: Int) -> Keys {
  var rng = random.new(seed), keys = Keys { of_old: [[], [], [], []], of_new: [[], [], [], []] }
  for kind in 0..4 {
    keys.of_old[kind] = List.filled_by(rng.below(4), _ => rng.below(3))
    keys.of_new[kind] = List.filled_by(rng.below(4), _ => rng.below(3))
  }

  keys
}

pub fn Prices.diff_by_keys(
  self,
  old_records: [Kind],
  new_records: [Kind],
  keys: Keys,
  limit: Limit = Int.max_value(),
  likeness: Likeness = same_kind,
  shortlist: ShortlistLength? = none,
) -> Report<Kind> {
  diff_by_keys(
    old_records,
    new_records,
    is_equal: (a, b) => {
      if not keys.are_shared(a, b) { panic("equality was asked of a pair that shares no key") }
      likeness[a][b]
    },
    add_cost: kind => @add[kind],
    remove_cost: kind => @remove[kind],
    change_cost: (from, to) => {
      if not keys.are_shared(from, to) { panic("a cost was asked of a pair that shares no key") }
      @change[from][to]
    },
    old_keys: kind => keys.of_old[kind],
    new_keys: kind => keys.of_new[kind],
    limit: limit,
    shortlist: shortlist,
  )
}

// To the model, a pair that isn't a candidate is unequal and forbidden.
pub fn Prices.table_by_keys(
  self,
  old_records: [Kind],
  new_records: [Kind],
  keys: Keys,
  likeness: Likeness,
) -> Costs {
  var prices = copy self, among_candidates = copy likeness
  for from in 0..4 {
    for to in 0..4 {
      if not keys.are_shared(from, to) {
        prices.change[from][to] = none
        among_candidates[from][to] = false
      }
    }
  }

  prices.table(old_records, new_records, among_candidates)
}
