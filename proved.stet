// This file is only here for its proofs, and the package's users can't import it.
//
// A generic function is proved for the types and functions that it's given. So these rules look
// their answers up in maps, which can hold any answers at all.

import ./recorddiff { Cost, RecordNotFound, Report }

// Records are equal if they have the same key, so equal records needn't be identical. One with no
// key is equal to nothing, like one that holds a NaN.
pub data Record { key: Int?, detail: Int }

pub data Rules {
  add_costs: Map<Record, Cost>,
  remove_costs: Map<Record, Cost>,
  change_costs: Map<(Record, Record), Cost>,
}

fn has_same_key(a: Record, b: Record) -> Bool { a.key is not none and a.key == b.key }

pub fn Rules.diff(self, old_records: [Record], new_records: [Record]) -> Report<Record> {
  claim never panics
  claim terminates

  recorddiff.diff(
    old_records,
    new_records,
    is_equal: has_same_key,
    add_cost: record => @add_costs.get(record) else 0,
    remove_cost: record => @remove_costs.get(record) else 0,
    change_cost: (from, to) => try @change_costs.get((from, to)),
  )
}

// Applying the report to the old collection, in any order, gives the new one.
pub fn Rules.round_trip(
  self,
  old_records: [Record],
  new_records: [Record],
  shuffled: [Record],
) -> List<Record> {
  proved require is_permutation(shuffled, old_records)
  claim never panics
  claim terminates
  claim never fails RecordNotFound
  claim if succeeds {
    every kind: Record {
      result.count(record => has_same_key(record, kind))
        == new_records.count(record => has_same_key(record, kind))
    }
  }

  // Records that are equal to nothing come out exactly as they are in the new collection.
  claim if succeeds {
    every kind: Record {
      if kind.key is none {
        result.count(record => identical(record, kind))
          == new_records.count(record => identical(record, kind))
      }
    }
  }

  @diff(old_records, new_records).apply(shuffled, has_same_key)
}
