// What `apply` leaves in its slots, when the records are in the order that `diff` saw.

part of recorddiff

// Each slot still has its record, unless an entry has taken that out.
spec fn are_emptied<T: Exact>(slots: [T?], records: [T], times_taken: fn(Int) -> Int) -> Bool {
  slots.size == records.size and every index, slot in slots {
    if times_taken(index) > 0 { slot is none } else { identical(slot, some(records[index])) }
  }
}

proof fn filled_slots_are_unchanged<T>(slots: [T?], records: [T], unchanged: [Unchanged<T>]) {
  require slots.size <= records.size, is_rising(unchanged, entry => entry.old_index)
  require every entry in unchanged {
    entry.old_index < slots.size
      and identical(slots[entry.old_index], some(records[entry.old_index]))
  }

  require every index, slot in slots {
    slot is none or any entry in unchanged { entry.old_index == index }
  }

  decreases slots.size
  claim are_left_alone(slots.filter_map(slot => slot), records, unchanged)

  if slots.size > 0 {
    last = slots.size - 1
    if slots[last] is none {
      filled_slots_are_unchanged(slots[..last], records, unchanged)
    } else {
      // The entries are in order, so the last slot's entry is the last one.
      prove unchanged.size > 0 and unchanged[unchanged.size - 1].old_index == last
      filled_slots_are_unchanged(slots[..last], records, unchanged[..unchanged.size - 1])
    }
  }
}
