// Defines the terms that the claims in recorddiff.stet use. None of this is built.

part of recorddiff

spec fn is_candidate<T, K: Key>(
  from: T,
  to: T,
  old_keys: fn(T) -> List<K>,
  new_keys: fn(T) -> List<K>,
) -> Bool {
  any key in old_keys(from) { new_keys(to).has(key) }
}

spec fn link_by_keys<T, K: Key>(
  from: T,
  to: T,
  is_equal: fn(T, T) -> Bool,
  change_cost: fn(T, T) -> Cost?,
  old_keys: fn(T) -> List<K>,
  new_keys: fn(T) -> List<K>,
) -> Link {
  if not is_candidate(from, to, old_keys, new_keys) { return :forbidden }
  if is_equal(from, to) { return :equal }
  if change_cost(from, to) is some(cost) { :changed(cost) } else { :forbidden }
}

// Whether this link is what the user's functions say of these two records.
spec fn is_link_of<T>(
  given: Link,
  from: T,
  to: T,
  is_equal: fn(T, T) -> Bool,
  change_cost: fn(T, T) -> Cost?,
) -> Bool {
  match given {
    :equal => is_equal(from, to)
    :changed(cost) => not is_equal(from, to) and change_cost(from, to) == cost
    :forbidden => not is_equal(from, to) and change_cost(from, to) is none
  }
}

// Every record is in the report exactly once, and the report says nothing false.
spec fn Report.accounts_for(self, old_records: [T], new_records: [T], table: Costs) -> Bool {
  @has_true_entries(old_records, new_records, table)
    and (every index in 0..old_records.size { @uses_of_old(index) == 1 })
    and (every index in 0..new_records.size { @uses_of_new(index) == 1 })
    and @old_size() == old_records.size
    and @new_size() == new_records.size
    and @total_cost == @sum_of_costs()
}

// Each entry has the records that are at its indexes, and the cost that the table gives for them.
spec fn Report.has_true_entries(self, old_records: [T], new_records: [T], table: Costs) -> Bool {
  table.removals.size == old_records.size
    and table.additions.size == new_records.size
    and (every entry in @added {
      entry.new_index < new_records.size
        and identical(entry.record, new_records[entry.new_index])
        and entry.cost == table.additions[entry.new_index]
    })
    and (every entry in @removed {
      entry.old_index < old_records.size
        and identical(entry.record, old_records[entry.old_index])
        and entry.cost == table.removals[entry.old_index]
    })
    and (every entry in @modified {
      entry.old_index < old_records.size
        and entry.new_index < new_records.size
        and identical(entry.old_record, old_records[entry.old_index])
        and identical(entry.new_record, new_records[entry.new_index])
        and table.links[entry.old_index][entry.new_index] == :changed(entry.cost)
    })
    and every entry in @unchanged {
      entry.old_index < old_records.size
        and entry.new_index < new_records.size
        and identical(entry.old_record, old_records[entry.old_index])
        and identical(entry.new_record, new_records[entry.new_index])
        and table.links[entry.old_index][entry.new_index] == :equal
    }
}

// The total is the one that trying every permitted pairing finds, and no pairing that's as cheap
// has fewer edits.
spec fn Report.is_best_in(self, table: Costs) -> Bool {
  table.is_least_total(@total_cost) and every other: Pairing {
    if table.permits(other) and table.total(other) == @total_cost {
      @edit_count() <= table.edit_count(other)
    }
  }
}

// This is the least total, and it doesn't fit. So no permitted pairing has one that does.
spec fn is_overflow_of(total: Int, table: Costs) -> Bool {
  table.is_least_total(total) and total > Int.max_value()
}

// No modification costs more than removing and adding.
spec fn Report.has_no_dear_change(
  self,
  add_cost: fn(T) -> Cost,
  remove_cost: fn(T) -> Cost,
) -> Bool {
  every change in @modified {
    change.cost <= remove_cost(change.old_record) + add_cost(change.new_record)
  }
}

spec fn Report.is_in_order(self) -> Bool {
  is_rising(@added, entry => entry.new_index)
    and is_rising(@removed, entry => entry.old_index)
    and is_rising(@modified, entry => entry.old_index)
    and is_rising(@unchanged, entry => entry.old_index)
}

spec fn is_rising<E: Exact>(entries: [E], index_of: fn(E) -> Int) -> Bool {
  every later in 0..entries.size {
    every earlier in 0..later { index_of(entries[earlier]) < index_of(entries[later]) }
  }
}

spec fn Report.uses_of_old(self, index: Int) -> Int {
  @removed.count(entry => entry.old_index == index)
    + @modified.count(entry => entry.old_index == index)
    + @unchanged.count(entry => entry.old_index == index)
}

spec fn Report.uses_of_new(self, index: Int) -> Int {
  @added.count(entry => entry.new_index == index)
    + @modified.count(entry => entry.new_index == index)
    + @unchanged.count(entry => entry.new_index == index)
}

spec fn Report.sum_of_costs(self) -> Int {
  @added.sum(entry => entry.cost)
    + @removed.sum(entry => entry.cost)
    + @modified.sum(entry => entry.cost)
}

spec fn Report.edit_count(self) -> Int { @added.size + @removed.size + @modified.size }

spec fn Report.new_size(self) -> Int { @added.size + @modified.size + @unchanged.size }

// The report has an entry for each of these old records, at the position that it has here. So
// `apply` can get them back from it.
spec fn Report.holds_old(self, records: [T]) -> Bool {
  @old_size() == records.size
    and (every index in 0..records.size { @uses_of_old(index) == 1 })
    and (every entry in @removed { is_at(records, entry.old_index, entry.record) })
    and (every entry in @modified { is_at(records, entry.old_index, entry.old_record) })
    and every entry in @unchanged { is_at(records, entry.old_index, entry.old_record) }
}

spec fn Report.holds_new(self, records: [T]) -> Bool {
  @new_size() == records.size
    and (every index in 0..records.size { @uses_of_new(index) == 1 })
    and (every entry in @added { is_at(records, entry.new_index, entry.record) })
    and (every entry in @modified { is_at(records, entry.new_index, entry.new_record) })
    and every entry in @unchanged { is_at(records, entry.new_index, entry.new_record) }
}

spec fn are_indexed<T: Exact>(entries: [(Size, T)], records: [T]) -> Bool {
  entries.size == records.size
    and (every index in 0..records.size { entries.count(entry => entry.0 == index) == 1 })
    and every entry in entries { is_at(records, entry.0, entry.1) }
}

spec fn is_at<T: Exact>(records: [T], index: Size, record: T) -> Bool {
  index < records.size and identical(record, records[index])
}

// Whether the first `count` old records can each have a partner of their own.
spec fn can_partner<T>(
  count: Int,
  old_records: [T],
  records: [T],
  is_equal: fn(T, T) -> Bool,
) -> Bool {
  any partners: List<Size> {
    partners.size == count
      and matching.is_matching(
        partners,
        old_records,
        records,
        (wanted, given) => are_partners(given, wanted, is_equal),
      )
  }
}
