// From a report that names each index once, to one that has the right number of each kind of
// record.

part of recorddiff

proof fn counts_balance<T: Copy>(
  report: Report<T>,
  old_records: [T],
  new_records: [T],
  table: Costs,
  kind: T,
  is_equal: fn(T, T) -> Bool,
) {
  require report.accounts_for(old_records, new_records, table), is_partial_equivalence(is_equal)
  require every entry in report.unchanged {
    is_equal(old_records[entry.old_index], new_records[entry.new_index])
  }

  claim report.balances(old_records, new_records, kind, is_equal)

  old_records_are_counted(report, old_records, record => is_kind(record, kind, is_equal))
  new_records_are_counted(report, new_records, record => is_kind(record, kind, is_equal))
  new_records_are_counted(report, new_records, record => identical(record, kind))
}

proof fn old_records_are_counted<T: Copy>(
  report: Report<T>,
  records: [T],
  is_counted: fn(T) -> Bool,
) {
  require every index in 0..records.size { report.uses_of_old(index) == 1 }
  require every entry in report.removed {
    is_counted(entry.record) == is_counted_at(records, entry.old_index, is_counted)
  }

  require every entry in report.modified {
    is_counted(entry.old_record) == is_counted_at(records, entry.old_index, is_counted)
  }

  claim records.count(is_counted)
    == report.removed.count(entry => is_counted(entry.record))
      + report.modified.count(entry => is_counted(entry.old_record))
      + report.unchanged.count(entry => is_counted_at(records, entry.old_index, is_counted))

  indexes = report.removed.map(entry => entry.old_index)
    + report.modified.map(entry => entry.old_index)
    + report.unchanged.map(entry => entry.old_index)
  count_by_index(records, indexes, is_counted)
}

proof fn new_records_are_counted<T: Copy>(
  report: Report<T>,
  records: [T],
  is_counted: fn(T) -> Bool,
) {
  require every index in 0..records.size { report.uses_of_new(index) == 1 }
  require every entry in report.added {
    is_counted(entry.record) == is_counted_at(records, entry.new_index, is_counted)
  }

  require every entry in report.modified {
    is_counted(entry.new_record) == is_counted_at(records, entry.new_index, is_counted)
  }

  claim records.count(is_counted)
    == report.added.count(entry => is_counted(entry.record))
      + report.modified.count(entry => is_counted(entry.new_record))
      + report.unchanged.count(entry => is_counted_at(records, entry.new_index, is_counted))

  indexes = report.added.map(entry => entry.new_index)
    + report.modified.map(entry => entry.new_index)
    + report.unchanged.map(entry => entry.new_index)
  count_by_index(records, indexes, is_counted)
}

spec fn is_counted_at<T: Exact>(records: [T], index: Int, is_counted: fn(T) -> Bool) -> Bool {
  0 <= index < records.size and is_counted(records[index])
}

proof fn count_by_index<T: Exact>(records: [T], indexes: [Size], is_counted: fn(T) -> Bool) {
  require every index in 0..records.size { indexes.count(each => each == index) == 1 }
  decreases records.size
  claim records.count(is_counted)
    == indexes.count(index => is_counted_at(records, index, is_counted))

  if records.size > 0 {
    last = records.size - 1
    count_by_index(records[..last], indexes, is_counted)
    last_index_counts(records, indexes, is_counted)
  }
}

proof fn last_index_counts<T: Exact>(records: [T], indexes: [Size], is_counted: fn(T) -> Bool) {
  require records.size > 0

  spec last = records.size - 1
  claim indexes.count(index => is_counted_at(records, index, is_counted))
    == indexes.count(index => is_counted_at(records[..last], index, is_counted))
      + if is_counted(records[last]) { indexes.count(each => each == last) } else { 0 }

  if indexes.size > 0 {
    last_index_counts(records, indexes[..indexes.size - 1], is_counted)
  }
}

proof fn filled_slots_count<T: Exact>(slots: [T?], kind: T, is_equal: fn(T, T) -> Bool) {
  claim count_kind(slots.filter_map(slot => slot), kind, is_equal)
    == count_left(slots, kind, is_equal)
  claim count_copies(slots.filter_map(slot => slot), kind) == copies_left(slots, kind)

  if slots.size > 0 { filled_slots_count(slots[..slots.size - 1], kind, is_equal) }
}
