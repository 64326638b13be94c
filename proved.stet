// This file is only here for its proofs, and the package's users can't import it.
//
// A generic function is proved for the types and functions that it's given. So these rules look
// their answers up in maps, which can hold any answers at all.

import ./costs { Costs, Link }
import ./proofs/reordering { is_no_dearer, order_of, unshuffled }
import ./proofs/shortlisting { ample_length_keeps_total, is_no_dearer_shortlisted }
import ./recorddiff {
  Cost, Limit, RecordNotFound, Report, ShortlistLength, TooManyCandidates, TotalTooLarge, WrongSize,
}
import ./shortlists

// What a record holds doesn't matter, since only the rules say what's equal to what.
pub data Record { id: Int }

pub data Rules {
  near_pairs: Set<(Record, Record)>,
  add_costs: Map<Record, Cost>,
  remove_costs: Map<Record, Cost>,
  change_costs: Map<(Record, Record), Cost>,
}

// This stands for any test at all, such as a tolerance, or `==` on records that may hold a NaN.
fn Rules.is_near(self, a: Record, b: Record) -> Bool { @near_pairs.has((a, b)) }

fn Rules.diff(self, old_records: [Record], new_records: [Record]) -> Report<Record> {
  claim never panics
  claim terminates

  recorddiff.diff(
    old_records,
    new_records,
    is_equal: (a, b) => @is_near(a, b),
    add_cost: record => @add_costs.get(record) else 0,
    remove_cost: record => @remove_costs.get(record) else 0,
    change_cost: (from, to) => try @change_costs.get((from, to)),
  )
}

// The report may be made by hand, and the collection may be one that `diff` never saw.
pub fn Rules.apply(self, report: Report<Record>, records: [Record]) -> List<Record> {
  claim never panics
  claim terminates

  report.apply(records, (a, b) => @is_near(a, b))
}

// Whatever the two tests are, applying the report to the old collection, in any order, gives the
// very records of the new one.
pub fn Rules.shuffled_round_trip(
  self,
  old_records: [Record],
  new_records: [Record],
  shuffled: [Record],
  applier: Rules,
) -> List<Record> {
  proved require is_permutation(shuffled, old_records)
  claim never panics
  claim terminates
  claim never fails WrongSize
  claim never fails RecordNotFound
  claim if succeeds { identical(result, new_records) }

  // Each old record can be its own partner, wherever it has gone.
  prove applier.pairs_off(shuffled, old_records, order_of(old_records, shuffled).targets)

  @diff_and_apply(old_records, new_records, shuffled, applier)
}

// On any collection at all, applying the report gives the very records of the new one, or fails. It
// fails just when the collection can't be paired off with the old one, by `apply`'s own test.
pub fn Rules.diff_and_apply(
  self,
  old_records: [Record],
  new_records: [Record],
  records: [Record],
  applier: Rules,
) -> List<Record> {
  claim if succeeds { identical(result, new_records) }
  claim if not (fails TotalTooLarge) { (fails WrongSize) == (records.size != old_records.size) }
  claim if not (fails TotalTooLarge) {
    succeeds == any partners: List<Size> { applier.pairs_off(records, old_records, partners) }
  }

  applier.apply(@diff(old_records, new_records), records)
}

// Each old record has a partner of its own, at this position in `records`, and none is left over.
spec fn Rules.pairs_off(self, records: [Record], old_records: [Record], partners: [Size]) -> Bool {
  records.size == old_records.size
    and partners.size == old_records.size
    and every index, at in partners {
      at < records.size
        and (every earlier in 0..index { partners[earlier] != at })
        and (@is_near(records[at], old_records[index])
          or not (@is_near(records[at], records[at])
            or @is_near(old_records[index], old_records[index])))
    }
}

// The total in a report, or the figure in a refusal.
pub type Outcome = reported(Cost) | refused(i128)

// Shuffling either collection, or both, changes neither the total nor whether it's refused.
pub proof fn shuffling_keeps_total(
  rules: Rules,
  old_records: [Record],
  new_records: [Record],
  old_shuffled: [Record],
  new_shuffled: [Record],
) {
  require is_permutation(old_shuffled, old_records), is_permutation(new_shuffled, new_records)

  spec before = rules.outcome(old_records, new_records)
  spec after = rules.outcome(old_shuffled, new_shuffled)
  claim before == after

  prove every costs: Costs {
    every shuffled: Costs {
      if rules.are_in(costs, old_records, new_records)
          and costs.is_least_total(before.total())
          and rules.are_in(shuffled, old_shuffled, new_shuffled)
          and shuffled.is_least_total(after.total()) {
        before.total() == after.total()
      }
    }
  } by {
    is_no_dearer(
      costs,
      shuffled,
      order_of(old_records, old_shuffled),
      order_of(new_records, new_shuffled),
      before.total(),
      after.total(),
    )
    is_no_dearer(
      shuffled,
      costs,
      order_of(old_shuffled, old_records),
      order_of(new_shuffled, new_records),
      after.total(),
      before.total(),
    )
  }
}

pub fn Rules.outcome(self, old_records: [Record], new_records: [Record]) -> Outcome {
  claim never panics
  claim terminates
  claim (result is :refused(_)) == (result.total() > Int.max_value())
  claim any costs: Costs {
    @are_in(costs, old_records, new_records) and costs.is_least_total(result.total())
  }

  report = @diff(old_records, new_records) catch refusal { return :refused(refusal.least_total) }

  :reported(report.total_cost)
}

spec fn Outcome.total(self) -> Int {
  match self {
    :reported(total) => total
    :refused(total) => total
  }
}

// The table holds what these rules say about these records.
spec fn Rules.are_in(self, costs: Costs, old_records: [Record], new_records: [Record]) -> Bool {
  @are_unpaired_costs_in(costs, old_records, new_records) and every row, from in old_records {
    every column, to in new_records { costs.links[row][column] == @link(from, to) }
  }
}

spec fn Rules.are_unpaired_costs_in(
  self,
  costs: Costs,
  old_records: [Record],
  new_records: [Record],
) -> Bool {
  costs.removals.size == old_records.size
    and costs.additions.size == new_records.size
    and (every row, record in old_records {
      costs.removals[row] == (@remove_costs.get(record) else 0)
    })
    and (every column, record in new_records {
      costs.additions[column] == (@add_costs.get(record) else 0)
    })
}

spec fn Rules.link(self, from: Record, to: Record) -> Link {
  if @is_near(from, to) { return :equal }
  if @change_costs.get((from, to)) is some(cost) { :changed(cost) } else { :forbidden }
}

// The rest of this file is about comparing by keys.

pub data Keys { of_old: Map<Record, List<Int>>, of_new: Map<Record, List<Int>> }

pub fn Rules.diff_by_keys(
  self,
  old_records: [Record],
  new_records: [Record],
  keys: Keys,
  limit: Limit,
  shortlist: ShortlistLength?,
) -> Report<Record> {
  claim never panics
  claim terminates
  claim (fails TooManyCandidates) == (keys.candidate_count(old_records, new_records) > limit)

  recorddiff.diff_by_keys(
    old_records,
    new_records,
    is_equal: (a, b) => @is_near(a, b),
    add_cost: record => @add_costs.get(record) else 0,
    remove_cost: record => @remove_costs.get(record) else 0,
    change_cost: (from, to) => try @change_costs.get((from, to)),
    old_keys: record => keys.of_old.get(record) else [],
    new_keys: record => keys.of_new.get(record) else [],
    limit: limit,
    shortlist: shortlist,
  )
}

// As `diff_and_apply`, for a report by keys.
pub fn Rules.diff_by_keys_and_apply(
  self,
  old_records: [Record],
  new_records: [Record],
  keys: Keys,
  limit: Limit,
  shortlist: ShortlistLength?,
  records: [Record],
  applier: Rules,
) -> List<Record> {
  claim if succeeds { identical(result, new_records) }
  claim if not (fails TooManyCandidates or fails TotalTooLarge) {
    succeeds == any partners: List<Size> { applier.pairs_off(records, old_records, partners) }
  }

  applier.apply(@diff_by_keys(old_records, new_records, keys, limit, shortlist), records)
}

// If the keys catch every pair that's equal or permitted, they don't change the total.
pub proof fn enough_keys_keep_total(
  rules: Rules,
  old_records: [Record],
  new_records: [Record],
  keys: Keys,
  limit: Limit,
) {
  require keys.candidate_count(old_records, new_records) <= limit
  require every from in old_records {
    every to in new_records {
      rules.link(from, to) == :forbidden or keys.are_shared(from, to)
    }
  }

  spec without = rules.outcome(old_records, new_records)
  spec by_keys = rules.outcome_by_keys(old_records, new_records, keys, limit, shortlist: none)
  claim by_keys == some(without)

  if by_keys is some(outcome) {
    prove every costs: Costs {
      every keyed: Costs {
        if rules.are_in(costs, old_records, new_records)
            and costs.is_least_total(without.total())
            and rules.are_in_by_keys(keyed, old_records, new_records, keys)
            and shortlists.is_least_total(keyed, none, outcome.total()) {
          without.total() == outcome.total()
        }
      }
    } by {
      ample_length_keeps_total(keyed, none, outcome.total())
      is_no_dearer(
        costs,
        keyed,
        unshuffled(old_records.size),
        unshuffled(new_records.size),
        without.total(),
        outcome.total(),
      )
      is_no_dearer(
        keyed,
        costs,
        unshuffled(old_records.size),
        unshuffled(new_records.size),
        outcome.total(),
        without.total(),
      )
    }
  }
}

// If no old record has more possible partners than a shortlist holds, it doesn't change the total.
pub proof fn ample_shortlist_keeps_total(
  rules: Rules,
  old_records: [Record],
  new_records: [Record],
  keys: Keys,
  limit: Limit,
  length: ShortlistLength,
) {
  require every from in old_records {
    new_records.count(to => keys.are_shared(from, to) and rules.link(from, to) != :forbidden)
      <= length
  }

  spec without = rules.outcome_by_keys(old_records, new_records, keys, limit, shortlist: none)
  spec shortlisted = rules.outcome_by_keys(old_records, new_records, keys, limit, length)
  claim shortlisted == without

  if without is some(first) and shortlisted is some(second) {
    prove every costs: Costs {
      every other: Costs {
        if rules.are_in_by_keys(costs, old_records, new_records, keys)
            and shortlists.is_least_total(costs, none, first.total())
            and rules.are_in_by_keys(other, old_records, new_records, keys)
            and shortlists.is_least_total(other, length, second.total()) {
          first.total() == second.total()
        }
      }
    } by {
      // Neither call drops a link, so both totals are the least of the same table.
      ample_length_keeps_total(costs, none, first.total())
      ample_length_keeps_total(other, length, second.total())
      is_no_dearer(
        costs,
        other,
        unshuffled(old_records.size),
        unshuffled(new_records.size),
        first.total(),
        second.total(),
      )
      is_no_dearer(
        other,
        costs,
        unshuffled(old_records.size),
        unshuffled(new_records.size),
        second.total(),
        first.total(),
      )
    }
  }
}

// Shuffling either collection, or each record's keys, changes neither the total nor whether it's
// refused, for its size or for overflow.
pub proof fn shuffling_keeps_total_by_keys(
  rules: Rules,
  old_records: [Record],
  new_records: [Record],
  keys: Keys,
  old_shuffled: [Record],
  new_shuffled: [Record],
  keys_shuffled: Keys,
  limit: Limit,
  shortlist: ShortlistLength?,
) {
  require is_permutation(old_shuffled, old_records), is_permutation(new_shuffled, new_records)
  require every record: Record {
    is_permutation(keys_shuffled.of_old.get(record) else [], keys.of_old.get(record) else [])
      and is_permutation(keys_shuffled.of_new.get(record) else [], keys.of_new.get(record) else [])
  }

  spec before = rules.outcome_by_keys(old_records, new_records, keys, limit, shortlist)
  spec after = rules.outcome_by_keys(old_shuffled, new_shuffled, keys_shuffled, limit, shortlist)
  claim before == after

  prove every from: Record {
    every to: Record {
      keys_shuffled.are_shared(from, to) == keys.are_shared(from, to)
    }
  }

  shuffling_keeps_count(old_records, new_records, keys, old_shuffled, new_shuffled, keys_shuffled)
  if before is some(first) and after is some(second) {
    prove every costs: Costs {
      every shuffled: Costs {
        if rules.are_in_by_keys(costs, old_records, new_records, keys)
            and shortlists.is_least_total(costs, shortlist, first.total())
            and rules.are_in_by_keys(shuffled, old_shuffled, new_shuffled, keys_shuffled)
            and shortlists.is_least_total(shuffled, shortlist, second.total()) {
          first.total() == second.total()
        }
      }
    } by {
      is_no_dearer_shortlisted(
        costs,
        shuffled,
        order_of(old_records, old_shuffled),
        order_of(new_records, new_shuffled),
        shortlist,
        first.total(),
        second.total(),
      )
      is_no_dearer_shortlisted(
        shuffled,
        costs,
        order_of(old_shuffled, old_records),
        order_of(new_shuffled, new_records),
        shortlist,
        second.total(),
        first.total(),
      )
    }
  }
}

proof fn shuffling_keeps_count(
  old_records: [Record],
  new_records: [Record],
  keys: Keys,
  old_shuffled: [Record],
  new_shuffled: [Record],
  keys_shuffled: Keys,
) {
  require is_permutation(old_shuffled, old_records), is_permutation(new_shuffled, new_records)
  require every from: Record {
    every to: Record {
      keys_shuffled.are_shared(from, to) == keys.are_shared(from, to)
    }
  }

  claim keys_shuffled.candidate_count(old_shuffled, new_shuffled)
    == keys.candidate_count(old_records, new_records)

  prove every from in old_shuffled {
    new_shuffled.count(to => keys_shuffled.are_shared(from, to))
      == new_records.count(to => keys.are_shared(from, to))
  }
}

// This is none if there are too many candidates.
pub fn Rules.outcome_by_keys(
  self,
  old_records: [Record],
  new_records: [Record],
  keys: Keys,
  limit: Limit,
  shortlist: ShortlistLength?,
) -> Outcome? {
  claim never panics
  claim terminates
  claim (result is none) == (keys.candidate_count(old_records, new_records) > limit)
  claim if result is some(outcome) {
    (outcome is :refused(_)) == (outcome.total() > Int.max_value())
  }

  claim if result is some(outcome) {
    any costs: Costs {
      @are_in_by_keys(costs, old_records, new_records, keys)
        and shortlists.is_least_total(costs, shortlist, outcome.total())
    }
  }

  report = @diff_by_keys(old_records, new_records, keys, limit, shortlist) catch refusal {
    match refusal {
      TooManyCandidates(_) => return none
      TotalTooLarge { least_total } => return :refused(least_total)
    }
  }

  :reported(report.total_cost)
}

// The table holds what these rules say about the candidates, and forbids every other pair.
spec fn Rules.are_in_by_keys(
  self,
  costs: Costs,
  old_records: [Record],
  new_records: [Record],
  keys: Keys,
) -> Bool {
  @are_unpaired_costs_in(costs, old_records, new_records) and every row, from in old_records {
    every column, to in new_records {
      costs.links[row][column]
        == if keys.are_shared(from, to) { @link(from, to) } else { :forbidden }
    }
  }
}

spec fn Keys.are_shared(self, from: Record, to: Record) -> Bool {
  any key in @of_old.get(from) else [] { (@of_new.get(to) else []).has(key) }
}

spec fn Keys.candidate_count(self, old_records: [Record], new_records: [Record]) -> Int {
  old_records.sum(from => new_records.count(to => @are_shared(from, to)))
}
