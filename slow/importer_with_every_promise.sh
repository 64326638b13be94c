#!/bin/sh
# An importer proves each thing that README.md says it can, in its own words, for its own records
# and keys. It does so once without keys, and once with them.
set -eu

. test/support/new_importer.sh

cat > src/parts.stet <<'END'
import local/recorddiff { Cost, Report }

pub data Part { name: Text, number: u32 }

pub fn price(part: Part) -> Cost { part.name.size + 1 }
pub fn keys(part: Part) -> List<Text> { [part.name] }

pub fn change(from: Part, to: Part) -> Cost? {
  if from.name == to.name { (Int(from.number) - to.number).abs() } else { none }
}

pub spec fn has_each_once(report: Report<Part>, before: [Part], after: [Part]) -> Bool {
  (every at in 0..before.size {
    report.removed.count(entry => entry.old_index == at)
      + report.modified.count(entry => entry.old_index == at)
      + report.unchanged.count(entry => entry.old_index == at)
      == 1
  })
    and every at in 0..after.size {
      report.added.count(entry => entry.new_index == at)
        + report.modified.count(entry => entry.new_index == at)
        + report.unchanged.count(entry => entry.new_index == at)
        == 1
    }
}

pub spec fn has_true_entries(report: Report<Part>, before: [Part], after: [Part]) -> Bool {
  (every entry in report.removed {
    before.get(entry.old_index) == entry.record and entry.cost == price(entry.record)
  })
    and (every entry in report.added {
      after.get(entry.new_index) == entry.record and entry.cost == price(entry.record)
    })
    and (every entry in report.modified {
      before.get(entry.old_index) == entry.old_record
        and after.get(entry.new_index) == entry.new_record
        and change(entry.old_record, entry.new_record) == entry.cost
        and entry.cost <= price(entry.old_record) + price(entry.new_record)
    })
    and every entry in report.unchanged {
      before.get(entry.old_index) == entry.old_record
        and after.get(entry.new_index) == entry.new_record
        and entry.old_record == entry.new_record
    }
}

pub spec fn adds_up(report: Report<Part>) -> Bool {
  report.total_cost
    == report.added.sum(entry => entry.cost)
      + report.removed.sum(entry => entry.cost)
      + report.modified.sum(entry => entry.cost)
}

pub spec fn is_in_order(report: Report<Part>) -> Bool {
  is_rising(report.added, entry => entry.new_index)
    and is_rising(report.removed, entry => entry.old_index)
    and is_rising(report.modified, entry => entry.old_index)
    and is_rising(report.unchanged, entry => entry.old_index)
}

spec fn is_rising<E: Exact>(entries: [E], index_of: fn(E) -> Int) -> Bool {
  every at in 1..entries.size { index_of(entries[at - 1]) < index_of(entries[at]) }
}

pub spec fn is_least(total: Int, before: [Part], after: [Part]) -> Bool {
  every partners: List<Size?> {
    if is_permitted(partners, before, after) {
      total
        <= range_list(0, before.size).sum(row => old_cost(partners, before, after, row))
          + range_list(0, after.size).sum(at => new_cost(partners, after, at))
    }
  }
}

spec fn is_permitted(partners: [Size?], before: [Part], after: [Part]) -> Bool {
  partners.size == before.size and every row, partner in partners {
    if partner is some(at) {
      at < after.size
        and before[row].name == after[at].name
        and every earlier in 0..row { partners[earlier] != partner }
    }
  }
}

spec fn old_cost(partners: [Size?], before: [Part], after: [Part], row: Int) -> Int {
  from = before.get(row) else return 0
  if partners.get(row) is some(some(at)) and at < after.size {
    (Int(from.number) - after[at].number).abs()
  } else {
    from.name.size + 1
  }
}

spec fn new_cost(partners: [Size?], after: [Part], at: Int) -> Int {
  to = after.get(at) else return 0
  is_paired = any partner in partners { partner is some(taken) and taken == at }
  if is_paired { 0 } else { to.name.size + 1 }
}
END

# The arguments are the call that makes the report, and any more functions.
prove_with() {
  cat > src/main.stet <<END
must not panic

import local/recorddiff {
  Limit, RecordNotFound, Report, ShortlistLength, TooManyCandidates, TotalTooLarge, WrongSize,
}
import ./parts { Part, change, keys, price }

pub fn compare(before: [Part], after: [Part]) -> Report<Part> {
  claim terminates
  claim if succeeds { parts.has_each_once(result, before, after) }
  claim if succeeds { parts.has_true_entries(result, before, after) }
  claim if succeeds { parts.adds_up(result) and parts.is_in_order(result) }
  claim if fails TotalTooLarge { least_total } { least_total > Int.max_value() }

  $1
}

pub fn least_total(before: [Part], after: [Part]) -> Int {
  claim if succeeds { parts.is_least(result, before, after) }

  $1.total_cost
}

// An entry's position is known to be in range.
pub fn changed(before: [Part], after: [Part]) -> List<Part> {
  $1.modified.map(entry => after[entry.new_index])
}

$2

fn main() {}
END
  stet prove
}

plain='recorddiff.diff(before, after, (a, b) => a == b, price, price, change)'
keyed='recorddiff.diff_by_keys(before, after, (a, b) => a == b, price, price, change, keys, keys'

# The argument is the call that makes the report.
claims_of_apply() {
  cat <<END
spec fn pairs_off(records: [Part], before: [Part], partners: [Size]) -> Bool {
  records.size == before.size and partners.size == before.size and every index, at in partners {
    at < records.size
      and records[at] == before[index]
      and every earlier in 0..index { partners[earlier] != at }
  }
}

pub fn rebuild(before: [Part], after: [Part], records: [Part]) -> List<Part> {
  claim terminates
  claim if succeeds { result == after }
  claim if succeeds or (fails WrongSize) or (fails RecordNotFound) {
    (fails WrongSize) == (records.size != before.size)
      and succeeds == any partners: List<Size> { pairs_off(records, before, partners) }
  }

  $1.apply(records, (a, b) => a == b)
}

pub fn round_trip(before: [Part], after: [Part]) -> List<Part> {
  claim not (fails WrongSize or fails RecordNotFound)

  $1.apply(before, (a, b) => a == b)
}
END
}

prove_with "$plain" "$(claims_of_apply "$plain")"
prove_with "$keyed, 100)" "$(claims_of_apply "$keyed, 100)")

// No change is forbidden here, so only the keys keep parts apart.
pub fn unforbidden(before: [Part], after: [Part]) -> Report<Part> {
  claim if succeeds {
    every entry in result.modified { entry.old_record.name == entry.new_record.name }
  }

  recorddiff.diff_by_keys(before, after, (a, b) => a == b, price, price, (_, _) => 1, keys, keys, 9)
}

pub fn limited(before: [Part], after: [Part], limit: Limit) -> Report<Part> {
  claim (fails TooManyCandidates)
    == (before.sum(from => after.count(to => from.name == to.name)) > limit)

  $keyed, limit)
}

pub fn crowded(before: [Part], after: [Part], limit: Limit) -> Report<Part> {
  claim if fails TooManyCandidates(refusal) {
    refusal.limit == limit
      and refusal.old_count == before.count(part => part.name == refusal.key)
      and refusal.new_count == after.count(part => part.name == refusal.key)
  }

  $keyed, limit)
}

pub fn shortlisted(before: [Part], after: [Part], length: ShortlistLength) -> Report<Part> {
  claim if succeeds {
    every entry in result.modified {
      after.count(to => change(entry.old_record, to) is some(cost) and cost < entry.cost) < length
    }
  }

  $keyed, 100, length)
}"
