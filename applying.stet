// The helpers of `Report.apply`, which read both collections back out of a report.

part of recorddiff

// Under any test, a record can be its own partner.
fn are_partners<T>(given: T, wanted: T, is_equal: fn(T, T) -> Bool) -> Bool {
  is_equal(given, wanted) or (not is_equal(wanted, wanted) and not is_equal(given, given))
}

// How many records the old collection had.
fn Report.old_size(self) -> Int { @removed.size + @modified.size + @unchanged.size }

fn Report.old_records<T: Copy>(self) -> List<T> {
  claim result.size == @old_size()
  claim every records: List<T> {
    if @holds_old(records) { identical(result, records) }
  }

  in_index_order(
    @removed.map(entry => (entry.old_index, entry.record))
      + @modified.map(entry => (entry.old_index, entry.old_record))
      + @unchanged.map(entry => (entry.old_index, entry.old_record))
  )
}

fn Report.new_records<T: Copy>(self) -> List<T> {
  claim every records: List<T> {
    if @holds_new(records) { identical(result, records) }
  }

  in_index_order(
    @added.map(entry => (entry.new_index, entry.record))
      + @modified.map(entry => (entry.new_index, entry.new_record))
      + @unchanged.map(entry => (entry.new_index, entry.new_record))
  )
}

// Puts each record at its index, without a sort, which wouldn't take linear time. In a report that
// was made by hand, an index may be too large or used twice, and then its record goes last.
fn in_index_order<T: Copy>(entries: [(Size, T)]) -> List<T> {
  claim result.size == entries.size
  claim every records: List<T> {
    if are_indexed(entries, records) { identical(result, records) }
  }

  var slots = List<T?>.filled(entries.size, none), strays = List<T>()
  for done, (index, record) in entries {
    invariant slots.count(slot => slot is not none) + strays.size == done
    invariant every at, slot in slots {
      (slot is none) == (entries[..done].count(entry => entry.0 == at) == 0)
    }

    invariant every records: List<T> {
      if are_indexed(entries, records) {
        strays.is_empty()
          and every at, slot in slots { slot is none or identical(slot, some(records[at])) }
      }
    }

    // An index that's only used once hasn't been used yet.
    prove entries.count(entry => entry.0 == index)
      > entries[..done].count(entry => entry.0 == index)

    if index < slots.size and slots[index] is none {
      slots[index] = some(record)
    } else {
      strays.push(record)
    }
  }

  slots.filter_map(slot => slot) + strays
}
