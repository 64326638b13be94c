// From a report that names each index once, to one that has the right number of each kind of
// record.

part of recorddiff

proof fn counts_balance<T: Copy>(
  report: Report<T>,
  old_records: [T],
  new_records: [T],
  table: Costs,
  kind: T,
  is_equal: fn(T, T) -> Bool,
) {
  require report.accounts_for(old_records, new_records, table), is_equivalence(is_equal)
  require every entry in report.unchanged {
    is_equal(old_records[entry.old_index], new_records[entry.new_index])
  }

  claim report.balances(old_records, new_records, kind, is_equal)

  old_records_are_counted(report, old_records, record => is_equal(record, kind))
  new_records_are_counted(report, new_records, record => is_equal(record, kind))
}

proof fn old_records_are_counted<T: Copy>(report: Report<T>, records: [T], is_kind: fn(T) -> Bool) {
  require every index in 0..records.size { report.uses_of_old(index) == 1 }
  require every entry in report.removed {
    is_kind(entry.record) == is_kind_at(records, entry.old_index, is_kind)
  }

  require every entry in report.modified {
    is_kind(entry.old_record) == is_kind_at(records, entry.old_index, is_kind)
  }

  claim records.count(is_kind)
    == report.removed.count(entry => is_kind(entry.record))
      + report.modified.count(entry => is_kind(entry.old_record))
      + report.unchanged.count(entry => is_kind_at(records, entry.old_index, is_kind))

  indexes = report.removed.map(entry => entry.old_index)
    + report.modified.map(entry => entry.old_index)
    + report.unchanged.map(entry => entry.old_index)
  count_by_index(records, indexes, is_kind)
}

proof fn new_records_are_counted<T: Copy>(report: Report<T>, records: [T], is_kind: fn(T) -> Bool) {
  require every index in 0..records.size { report.uses_of_new(index) == 1 }
  require every entry in report.added {
    is_kind(entry.record) == is_kind_at(records, entry.new_index, is_kind)
  }

  require every entry in report.modified {
    is_kind(entry.new_record) == is_kind_at(records, entry.new_index, is_kind)
  }

  claim records.count(is_kind)
    == report.added.count(entry => is_kind(entry.record))
      + report.modified.count(entry => is_kind(entry.new_record))
      + report.unchanged.count(entry => is_kind_at(records, entry.new_index, is_kind))

  indexes = report.added.map(entry => entry.new_index)
    + report.modified.map(entry => entry.new_index)
    + report.unchanged.map(entry => entry.new_index)
  count_by_index(records, indexes, is_kind)
}

spec fn is_kind_at<T: Exact>(records: [T], index: Int, is_kind: fn(T) -> Bool) -> Bool {
  0 <= index < records.size and is_kind(records[index])
}

proof fn count_by_index<T: Exact>(records: [T], indexes: [Size], is_kind: fn(T) -> Bool) {
  require every index in 0..records.size { indexes.count(each => each == index) == 1 }
  decreases records.size
  claim records.count(is_kind) == indexes.count(index => is_kind_at(records, index, is_kind))

  if records.size > 0 {
    last = records.size - 1
    count_by_index(records[..last], indexes, is_kind)
    last_index_counts(records, indexes, is_kind)
  }
}

proof fn last_index_counts<T: Exact>(records: [T], indexes: [Size], is_kind: fn(T) -> Bool) {
  require records.size > 0

  spec last = records.size - 1
  claim indexes.count(index => is_kind_at(records, index, is_kind))
    == indexes.count(index => is_kind_at(records[..last], index, is_kind))
      + if is_kind(records[last]) { indexes.count(each => each == last) } else { 0 }

  if indexes.size > 0 {
    last_index_counts(records, indexes[..indexes.size - 1], is_kind)
  }
}

proof fn filled_slots_count<T: Exact>(slots: [T?], kind: T, is_equal: fn(T, T) -> Bool) {
  claim count_kind(slots.filter_map(slot => slot), kind, is_equal)
    == count_left(slots, kind, is_equal)

  if slots.size > 0 { filled_slots_count(slots[..slots.size - 1], kind, is_equal) }
}
