// This file is only here for its proofs, and the package's users can't import it.
//
// A generic function is proved for the types and functions that it's given. So these rules look
// their answers up in maps, which can hold any answers at all.

import ./costs { Costs, Link }
import ./proofs/reordering { is_no_dearer, order_of }
import ./recorddiff {
  AmbiguousRecord, Cost, RecordNotFound, Report, TotalTooLarge, count_copies, count_kind,
}

// Records are equal if they have the same key, so equal records needn't be identical. One with no
// key is equal to nothing, like one that holds a NaN.
pub data Record { key: Int?, detail: Int }

pub data Rules {
  near_pairs: Set<(Record, Record)>,
  add_costs: Map<Record, Cost>,
  remove_costs: Map<Record, Cost>,
  change_costs: Map<(Record, Record), Cost>,
}

fn has_same_key(a: Record, b: Record) -> Bool { a.key is not none and a.key == b.key }

fn is_same(a: Record, b: Record) -> Bool { a == b }

// This stands for any test at all, such as a tolerance.
fn Rules.is_near(self, a: Record, b: Record) -> Bool { @near_pairs.has((a, b)) }

fn Rules.diff(
  self,
  old_records: [Record],
  new_records: [Record],
  is_equal: fn(Record, Record) -> Bool,
) -> Report<Record> {
  claim never panics
  claim terminates

  recorddiff.diff(
    old_records,
    new_records,
    is_equal,
    add_cost: record => @add_costs.get(record) else 0,
    remove_cost: record => @remove_costs.get(record) else 0,
    change_cost: (from, to) => try @change_costs.get((from, to)),
  )
}

// The report may be made by hand, and the collection may be one that `diff` never saw.
pub fn Rules.apply(self, report: Report<Record>, records: [Record]) -> List<Record> {
  claim never panics
  claim terminates

  report.apply(records, (a, b) => @is_near(a, b))
}

// Applying the report to the old collection, in any order, gives the new one.
pub fn Rules.round_trip(
  self,
  old_records: [Record],
  new_records: [Record],
  shuffled: [Record],
) -> List<Record> {
  proved require is_permutation(shuffled, old_records)
  claim never panics
  claim terminates
  claim never fails RecordNotFound
  claim never fails AmbiguousRecord
  claim if succeeds {
    every kind: Record {
      result.count(record => has_same_key(record, kind))
        == new_records.count(record => has_same_key(record, kind))
    }
  }

  // Records that are equal to nothing come out exactly as they are in the new collection.
  claim if succeeds {
    every kind: Record {
      if kind.key is none {
        result.count(record => identical(record, kind))
          == new_records.count(record => identical(record, kind))
      }
    }
  }

  @diff(old_records, new_records, has_same_key).apply(shuffled, has_same_key)
}

// Whatever the two tests are, applying the report to the old collection, in any order, gives the
// very records of the new one.
pub fn Rules.shuffled_round_trip(
  self,
  old_records: [Record],
  new_records: [Record],
  shuffled: [Record],
  applier: Rules,
) -> List<Record> {
  proved require is_permutation(shuffled, old_records)
  claim never panics
  claim terminates
  claim never fails RecordNotFound
  claim if succeeds { identical(result, new_records) }

  applier.apply(@diff(old_records, new_records, (a, b) => @is_near(a, b)), shuffled)
}

// On any collection at all, applying the report gives the very records of the new one, or fails. It
// fails just when the collection can't be paired off with the old one, by `apply`'s own test.
pub fn Rules.diff_and_apply(
  self,
  old_records: [Record],
  new_records: [Record],
  records: [Record],
  applier: Rules,
) -> List<Record> {
  claim if succeeds { identical(result, new_records) }
  claim if not (fails TotalTooLarge) {
    succeeds == any partners: List<Size> { applier.pairs_off(records, old_records, partners) }
  }

  applier.apply(@diff(old_records, new_records, (a, b) => @is_near(a, b)), records)
}

// Each old record has a partner of its own, at this position in `records`, and none is left over.
spec fn Rules.pairs_off(self, records: [Record], old_records: [Record], partners: [Size]) -> Bool {
  records.size == old_records.size
    and partners.size == old_records.size
    and every index, at in partners {
      at < records.size
        and (every earlier in 0..index { partners[earlier] != at })
        and (@is_near(records[at], old_records[index])
          or not (@is_near(records[at], records[at])
            or @is_near(old_records[index], old_records[index])))
    }
}

// Records that the old collection has gained since `diff` saw it come through, wherever they are.
pub fn Rules.round_trip_with_newer(
  self,
  old_records: [Record],
  new_records: [Record],
  newer: [Record],
  mixed: [Record],
) -> List<Record> {
  proved require is_permutation(mixed, old_records + newer)
  claim never fails RecordNotFound
  claim if fails AmbiguousRecord(_) {
    old_records.any(record => record.key is none) and newer.any(record => record.key is none)
  }

  claim if succeeds {
    every kind: Record {
      result.count(record => has_same_key(record, kind))
        == (new_records + newer).count(record => has_same_key(record, kind))
    }
  }

  // No record that's equal to nothing is lost in place of another.
  claim if succeeds {
    every kind: Record {
      if kind.key is none {
        result.count(record => identical(record, kind))
          == (new_records + newer).count(record => identical(record, kind))
      }
    }
  }

  report = @diff(old_records, new_records, has_same_key)

  // The report takes out every old record that has no key. So unless `apply` refuses, either it
  // takes out none of those, or none of them is newer.
  spec keyless = Record { key: none, detail: 0 }
  prove report.outgoing(keyless, has_same_key) == count_kind(old_records, keyless, has_same_key)
  prove every kind: Record {
    count_kind(mixed, kind, has_same_key)
      == count_kind(old_records, kind, has_same_key) + count_kind(newer, kind, has_same_key)
  }

  applied = report.apply(mixed, has_same_key)
  prove every kind: Record {
    if kind.key is none {
      count_copies(applied, kind) == count_copies(new_records, kind) + count_copies(newer, kind)
    }
  } by {
    prove count_kind(old_records, kind, has_same_key) == 0
      or count_kind(newer, kind, has_same_key) == 0
    prove count_copies(old_records, kind) <= count_kind(old_records, kind, has_same_key)
    prove count_copies(newer, kind) <= count_kind(newer, kind, has_same_key)
    prove count_copies(mixed, kind) == count_copies(old_records, kind) + count_copies(newer, kind)
  }

  applied
}

// What applying a report gave, and for each record of it, a position in the new collection.
pub data Applied { records: List<Record>, new_indexes: List<Size> }

// Whatever the test is, applying the report to the old collection gives one record for each new
// one, which is that very record or else passes the test against it.
pub fn Rules.loose_round_trip(self, old_records: [Record], new_records: [Record]) -> Applied {
  claim never panics
  claim terminates
  claim never fails RecordNotFound
  claim never fails AmbiguousRecord
  claim if succeeds {
    every index in 0..new_records.size { result.new_indexes.count(each => each == index) == 1 }
  }

  claim if succeeds {
    result.records.size == result.new_indexes.size and every at, index in result.new_indexes {
      index < new_records.size
        and (identical(result.records[at], new_records[index])
          or @is_near(result.records[at], new_records[index]))
    }
  }

  report = @diff(old_records, new_records, (a, b) => @is_near(a, b))
  new_indexes = report.unchanged.map(entry => entry.new_index)
    + report.modified.map(entry => entry.new_index)
    + report.added.map(entry => entry.new_index)
  prove every index in 0..new_records.size { new_indexes.count(each => each == index) == 1 }

  Applied { records: report.apply(old_records, (a, b) => @is_near(a, b)), new_indexes }
}

// Whatever test `diff` had, applying its report with `==` gives the same records from any order.
pub fn Rules.apply_both_ways(
  self,
  old_records: [Record],
  new_records: [Record],
  shuffled: [Record],
) -> (List<Record>, List<Record>) {
  proved require is_permutation(shuffled, old_records)
  claim never fails RecordNotFound
  claim never fails AmbiguousRecord
  claim if succeeds {
    every kind: Record {
      result.0.count(record => is_same(record, kind))
        == result.1.count(record => is_same(record, kind))
    }
  }

  report = @diff(old_records, new_records, (a, b) => @is_near(a, b))
  in_order = report.apply(old_records, (a, b) => @is_near(a, b))

  // In the original order the test makes no difference, and with `==` the order makes none.
  exactly = report.apply(old_records, is_same)
  prove identical(in_order, exactly)
  (in_order, report.apply(shuffled, is_same))
}

// The total in a report, or the figure in a refusal.
pub type Outcome = reported(Cost) | refused(i128)

// Shuffling either collection, or both, changes neither the total nor whether it's refused.
pub proof fn shuffling_keeps_total(
  rules: Rules,
  old_records: [Record],
  new_records: [Record],
  old_shuffled: [Record],
  new_shuffled: [Record],
) {
  require is_permutation(old_shuffled, old_records), is_permutation(new_shuffled, new_records)

  spec before = rules.outcome(old_records, new_records)
  spec after = rules.outcome(old_shuffled, new_shuffled)
  claim before == after

  prove every costs: Costs {
    every shuffled: Costs {
      if rules.are_in(costs, old_records, new_records)
          and costs.is_least_total(before.total())
          and rules.are_in(shuffled, old_shuffled, new_shuffled)
          and shuffled.is_least_total(after.total()) {
        before.total() == after.total()
      }
    }
  } by {
    is_no_dearer(
      costs,
      shuffled,
      order_of(old_records, old_shuffled),
      order_of(new_records, new_shuffled),
      before.total(),
      after.total(),
    )
    is_no_dearer(
      shuffled,
      costs,
      order_of(old_shuffled, old_records),
      order_of(new_shuffled, new_records),
      after.total(),
      before.total(),
    )
  }
}

pub fn Rules.outcome(self, old_records: [Record], new_records: [Record]) -> Outcome {
  claim never panics
  claim terminates
  claim (result is :refused(_)) == (result.total() > Int.max_value())
  claim any costs: Costs {
    @are_in(costs, old_records, new_records) and costs.is_least_total(result.total())
  }

  report = @diff(old_records, new_records, (a, b) => @is_near(a, b)) catch refusal {
    return :refused(refusal.least_total)
  }

  :reported(report.total_cost)
}

spec fn Outcome.total(self) -> Int {
  match self {
    :reported(total) => total
    :refused(total) => total
  }
}

// The table holds what these rules say about these records.
spec fn Rules.are_in(self, costs: Costs, old_records: [Record], new_records: [Record]) -> Bool {
  costs.removals.size == old_records.size
    and costs.additions.size == new_records.size
    and (every row, record in old_records {
      costs.removals[row] == (@remove_costs.get(record) else 0)
    })
    and (every column, record in new_records {
      costs.additions[column] == (@add_costs.get(record) else 0)
    })
    and every row, from in old_records {
      every column, to in new_records { costs.links[row][column] == @link(from, to) }
    }
}

spec fn Rules.link(self, from: Record, to: Record) -> Link {
  if @is_near(from, to) { return :equal }
  if @change_costs.get((from, to)) is some(cost) { :changed(cost) } else { :forbidden }
}
