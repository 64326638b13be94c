// This file is only here for its proofs, and the package's users can't import it.
//
// A generic function is proved for the types and functions that it's given. So these rules look
// their answers up in maps, which can hold any answers at all.

import ./costs { Costs, Link }
import ./proofs/reordering { is_no_dearer, order_of }
import ./recorddiff { Cost, RecordNotFound, Report, TotalTooLarge, WrongSize }

// What a record holds doesn't matter, since only the rules say what's equal to what.
pub data Record { id: Int }

pub data Rules {
  near_pairs: Set<(Record, Record)>,
  add_costs: Map<Record, Cost>,
  remove_costs: Map<Record, Cost>,
  change_costs: Map<(Record, Record), Cost>,
}

// This stands for any test at all, such as a tolerance, or `==` on records that may hold a NaN.
fn Rules.is_near(self, a: Record, b: Record) -> Bool { @near_pairs.has((a, b)) }

fn Rules.diff(self, old_records: [Record], new_records: [Record]) -> Report<Record> {
  claim never panics
  claim terminates

  recorddiff.diff(
    old_records,
    new_records,
    is_equal: (a, b) => @is_near(a, b),
    add_cost: record => @add_costs.get(record) else 0,
    remove_cost: record => @remove_costs.get(record) else 0,
    change_cost: (from, to) => try @change_costs.get((from, to)),
  )
}

// The report may be made by hand, and the collection may be one that `diff` never saw.
pub fn Rules.apply(self, report: Report<Record>, records: [Record]) -> List<Record> {
  claim never panics
  claim terminates

  report.apply(records, (a, b) => @is_near(a, b))
}

// Whatever the two tests are, applying the report to the old collection, in any order, gives the
// very records of the new one.
pub fn Rules.shuffled_round_trip(
  self,
  old_records: [Record],
  new_records: [Record],
  shuffled: [Record],
  applier: Rules,
) -> List<Record> {
  proved require is_permutation(shuffled, old_records)
  claim never panics
  claim terminates
  claim never fails WrongSize
  claim never fails RecordNotFound
  claim if succeeds { identical(result, new_records) }

  // Each old record can be its own partner, wherever it has gone.
  prove applier.pairs_off(shuffled, old_records, order_of(old_records, shuffled).targets)

  @diff_and_apply(old_records, new_records, shuffled, applier)
}

// On any collection at all, applying the report gives the very records of the new one, or fails. It
// fails just when the collection can't be paired off with the old one, by `apply`'s own test.
pub fn Rules.diff_and_apply(
  self,
  old_records: [Record],
  new_records: [Record],
  records: [Record],
  applier: Rules,
) -> List<Record> {
  claim if succeeds { identical(result, new_records) }
  claim if not (fails TotalTooLarge) { (fails WrongSize) == (records.size != old_records.size) }
  claim if not (fails TotalTooLarge) {
    succeeds == any partners: List<Size> { applier.pairs_off(records, old_records, partners) }
  }

  applier.apply(@diff(old_records, new_records), records)
}

// Each old record has a partner of its own, at this position in `records`, and none is left over.
spec fn Rules.pairs_off(self, records: [Record], old_records: [Record], partners: [Size]) -> Bool {
  records.size == old_records.size
    and partners.size == old_records.size
    and every index, at in partners {
      at < records.size
        and (every earlier in 0..index { partners[earlier] != at })
        and (@is_near(records[at], old_records[index])
          or not (@is_near(records[at], records[at])
            or @is_near(old_records[index], old_records[index])))
    }
}

// The total in a report, or the figure in a refusal.
pub type Outcome = reported(Cost) | refused(i128)

// Shuffling either collection, or both, changes neither the total nor whether it's refused.
pub proof fn shuffling_keeps_total(
  rules: Rules,
  old_records: [Record],
  new_records: [Record],
  old_shuffled: [Record],
  new_shuffled: [Record],
) {
  require is_permutation(old_shuffled, old_records), is_permutation(new_shuffled, new_records)

  spec before = rules.outcome(old_records, new_records)
  spec after = rules.outcome(old_shuffled, new_shuffled)
  claim before == after

  prove every costs: Costs {
    every shuffled: Costs {
      if rules.are_in(costs, old_records, new_records)
          and costs.is_least_total(before.total())
          and rules.are_in(shuffled, old_shuffled, new_shuffled)
          and shuffled.is_least_total(after.total()) {
        before.total() == after.total()
      }
    }
  } by {
    is_no_dearer(
      costs,
      shuffled,
      order_of(old_records, old_shuffled),
      order_of(new_records, new_shuffled),
      before.total(),
      after.total(),
    )
    is_no_dearer(
      shuffled,
      costs,
      order_of(old_shuffled, old_records),
      order_of(new_shuffled, new_records),
      after.total(),
      before.total(),
    )
  }
}

pub fn Rules.outcome(self, old_records: [Record], new_records: [Record]) -> Outcome {
  claim never panics
  claim terminates
  claim (result is :refused(_)) == (result.total() > Int.max_value())
  claim any costs: Costs {
    @are_in(costs, old_records, new_records) and costs.is_least_total(result.total())
  }

  report = @diff(old_records, new_records) catch refusal { return :refused(refusal.least_total) }

  :reported(report.total_cost)
}

spec fn Outcome.total(self) -> Int {
  match self {
    :reported(total) => total
    :refused(total) => total
  }
}

// The table holds what these rules say about these records.
spec fn Rules.are_in(self, costs: Costs, old_records: [Record], new_records: [Record]) -> Bool {
  costs.removals.size == old_records.size
    and costs.additions.size == new_records.size
    and (every row, record in old_records {
      costs.removals[row] == (@remove_costs.get(record) else 0)
    })
    and (every column, record in new_records {
      costs.additions[column] == (@add_costs.get(record) else 0)
    })
    and every row, from in old_records {
      every column, to in new_records { costs.links[row][column] == @link(from, to) }
    }
}

spec fn Rules.link(self, from: Record, to: Record) -> Link {
  if @is_near(from, to) { return :equal }
  if @change_costs.get((from, to)) is some(cost) { :changed(cost) } else { :forbidden }
}
