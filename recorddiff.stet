// Compares two unordered collections of records that have no identifiers, and reports the cheapest
// set of additions, removals and modifications that turns the old one into the new one.

pub module

import ./costs { Costs, Link, Pairing }
import ./hungarian

// A whole number that's 0 or more. `Cost.of(n)` returns none for a negative one.
pub type Cost = costs.Cost

// Each old record is in exactly one of `removed`, `modified` and `unchanged`, which are in order of
// `old_index`. Each new record is in exactly one of `added`, `modified` and `unchanged`, and
// `added` is in order of `new_index`. An index is a position in the collection that `diff` was
// given.
pub data Report<T> {
  added: List<Addition<T>>,
  removed: List<Removal<T>>,
  modified: List<Modification<T>>,
  unchanged: List<Unchanged>,
  total_cost: Cost,
}

pub data Addition<T> { new_index: Size, record: T, cost: Cost }
pub data Removal<T> { old_index: Size, record: T, cost: Cost }

pub data Modification<T> {
  old_index: Size,
  new_index: Size,
  old_record: T,
  new_record: T,
  cost: Cost,
}

pub data Unchanged { old_index: Size, new_index: Size }

// Even the cheapest report costs more than an Int can hold.
pub data TotalTooLarge { least_total: i128 }

TotalTooLarge is Shown {
  fn text(self) -> Text {
    "the least total cost is {@least_total}, which doesn't fit in an Int"
  }
}

// A report removes or modifies a record that the collection doesn't have, or has too few times.
pub data RecordNotFound { old_index: Size }

RecordNotFound is Shown {
  fn text(self) -> Text {
    "the collection has no match left for old record {@old_index}"
  }
}

// Returns the cheapest report, and of those that are equally cheap, one with the fewest edits.
//
// `is_equal` and `change_cost` take an old record and then a new one. Equal records may be left
// unchanged, which is free. `change_cost` is asked about the other pairs, and returns none to
// forbid one. No function is asked the same question twice.
//
// For n old records and m new ones, it takes O(n × m × min(n, m)) time and O(n × m) memory.
pub fn diff<T: Copy>(
  old_records: [T],
  new_records: [T],
  is_equal: fn(T, T) -> Bool,
  add_cost: fn(T) -> Cost,
  remove_cost: fn(T) -> Cost,
  change_cost: fn(T, T) -> Cost?,
) -> Report<T> fails TotalTooLarge {
  table = Costs {
    removals: old_records.map(remove_cost),
    additions: new_records.map(add_cost),
    links: old_records.map(from => new_records.map(to => link(from, to, is_equal, change_cost))),
  }

  report_of(old_records, new_records, table, hungarian.lightest_pairing(table))
}

// Whether there's nothing to add, remove or modify. A total of 0 doesn't say that, since an edit
// can be free.
pub fn Report.is_empty(self) -> Bool {
  @added.is_empty() and @removed.is_empty() and @modified.is_empty()
}

// Returns the new collection, given the old one in any order. The records that are left alone come
// first, then the modified ones, and then the added ones.
//
// It takes linear time if the order is the one that `diff` saw, and at most quadratic time if not.
pub fn Report.apply<T: Copy>(self, records: [T], is_equal: fn(T, T) -> Bool) -> List<T>
    fails RecordNotFound {
  var is_gone = List.filled(records.size, false)
  for removal in @removed {
    is_gone[locate(records, is_gone, removal.record, removal.old_index, is_equal)] = true
  }

  for change in @modified {
    is_gone[locate(records, is_gone, change.old_record, change.old_index, is_equal)] = true
  }

  var kept = List<T>()
  for index, record in records {
    if not is_gone[index] { kept.push(record) }
  }

  kept + @modified.map(change => change.new_record) + @added.map(addition => addition.record)
}

// Finds a record that's equal to the wanted one and isn't gone yet. Its old position is tried
// first, so that where equality is loose, the very record that `diff` chose is the one to go.
fn locate<T>(
  records: [T],
  is_gone: [Bool],
  wanted: T,
  old_index: Size,
  is_equal: fn(T, T) -> Bool,
) -> Size fails RecordNotFound {
  require is_gone.size == records.size

  if old_index < records.size and not is_gone[old_index] and is_equal(records[old_index], wanted) {
    return old_index
  }

  for index, record in records {
    if not is_gone[index] and is_equal(record, wanted) { return index }
  }

  fail RecordNotFound { old_index }
}

fn link<T>(from: T, to: T, is_equal: fn(T, T) -> Bool, change_cost: fn(T, T) -> Cost?) -> Link {
  if is_equal(from, to) { return :equal }
  if change_cost(from, to) is some(cost) { :changed(cost) } else { :forbidden }
}

fn report_of<T: Copy>(
  old_records: [T],
  new_records: [T],
  table: Costs,
  pairing: Pairing,
) -> Report<T> fails TotalTooLarge {
  var report = Report<T> { added: [], removed: [], modified: [], unchanged: [], total_cost: 0 }
  var is_paired = List.filled(new_records.size, false), total: i128 = 0
  for old_index, old_record in old_records {
    new_index = pairing[old_index] else {
      cost = table.removals[old_index]
      report.removed.push(Removal { old_index, record: old_record, cost })
      total += cost
      continue
    }

    is_paired[new_index] = true
    match table.links[old_index][new_index] {
      :equal => report.unchanged.push(Unchanged { old_index, new_index })
      :changed(cost) => {
        new_record = new_records[new_index]
        report.modified.push(Modification { old_index, new_index, old_record, new_record, cost })
        total += cost
      }
      :forbidden => panic("the lightest pairing has no forbidden link")
    }
  }

  for new_index, record in new_records {
    if is_paired[new_index] { continue }
    cost = table.additions[new_index]
    report.added.push(Addition { new_index, record, cost })
    total += cost
  }

  if total > Int.max_value() { fail TotalTooLarge { least_total: total } }
  report.total_cost = Int(total)
  report
}
