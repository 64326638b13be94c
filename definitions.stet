// Defines the terms that the claims in recorddiff.stet use. None of this is built.

part of recorddiff

// What the user's functions say of a pair. This doesn't use `link`, so that a slip there can't
// change the claims too.
spec fn link_of<T>(
  from: T,
  to: T,
  is_equal: fn(T, T) -> Bool,
  change_cost: fn(T, T) -> Cost?,
) -> Link {
  if is_equal(from, to) { return :equal }
  match change_cost(from, to) {
    some(cost) => :changed(cost)
    none => :forbidden
  }
}

spec fn is_candidate<T, K: Key>(
  from: T,
  to: T,
  old_keys: fn(T) -> List<K>,
  new_keys: fn(T) -> List<K>,
) -> Bool {
  any key in old_keys(from) { new_keys(to).has(key) }
}

spec fn candidate_count<T, K: Key>(
  old_records: [T],
  new_records: [T],
  old_keys: fn(T) -> List<K>,
  new_keys: fn(T) -> List<K>,
) -> Int {
  old_records.sum(from => new_records.count(to => is_candidate(from, to, old_keys, new_keys)))
}

// It has its key's true counts, and no key of an old record is more crowded.
spec fn TooManyCandidates.names_most_crowded<K: Key + Owned, T: Exact>(
  self,
  old_records: [T],
  new_records: [T],
  old_keys: fn(T) -> List<K>,
  new_keys: fn(T) -> List<K>,
) -> Bool {
  @old_count == records_with(@key, old_records, old_keys)
    and @new_count == records_with(@key, new_records, new_keys)
    and every record in old_records {
      every other in old_keys(record) {
        records_with(other, old_records, old_keys) * records_with(other, new_records, new_keys)
          <= @old_count * @new_count
      }
    }
}

spec fn records_with<T: Exact, K: Key>(key: K, records: [T], keys_of: fn(T) -> List<K>) -> Int {
  records.count(record => keys_of(record).has(key))
}

spec fn link_by_keys<T, K: Key>(
  from: T,
  to: T,
  is_equal: fn(T, T) -> Bool,
  change_cost: fn(T, T) -> Cost?,
  old_keys: fn(T) -> List<K>,
  new_keys: fn(T) -> List<K>,
) -> Link {
  if is_candidate(from, to, old_keys, new_keys) {
    link_of(from, to, is_equal, change_cost)
  } else {
    :forbidden
  }
}

// Every record is in the report exactly once, and the report says nothing false.
spec fn Report.accounts_for(self, old_records: [T], new_records: [T], table: Costs) -> Bool {
  @has_true_entries(old_records, new_records, table)
    and (every index in 0..old_records.size { @uses_of_old(index) == 1 })
    and (every index in 0..new_records.size { @uses_of_new(index) == 1 })
    and @old_size() == old_records.size
    and @new_size() == new_records.size
    and @total_cost == @sum_of_costs()
}

// Each entry has the records that are at its indexes, and the cost that the table gives for them.
spec fn Report.has_true_entries(self, old_records: [T], new_records: [T], table: Costs) -> Bool {
  table.removals.size == old_records.size
    and table.additions.size == new_records.size
    and (every entry in @added {
      entry.new_index < new_records.size
        and identical(entry.record, new_records[entry.new_index])
        and entry.cost == table.additions[entry.new_index]
    })
    and (every entry in @removed {
      entry.old_index < old_records.size
        and identical(entry.record, old_records[entry.old_index])
        and entry.cost == table.removals[entry.old_index]
    })
    and (every entry in @modified {
      entry.old_index < old_records.size
        and entry.new_index < new_records.size
        and identical(entry.old_record, old_records[entry.old_index])
        and identical(entry.new_record, new_records[entry.new_index])
        and table.links[entry.old_index][entry.new_index] == :changed(entry.cost)
    })
    and every entry in @unchanged {
      entry.old_index < old_records.size
        and entry.new_index < new_records.size
        and identical(entry.old_record, old_records[entry.old_index])
        and identical(entry.new_record, new_records[entry.new_index])
        and table.links[entry.old_index][entry.new_index] == :equal
    }
}

// The total is the one that trying every permitted pairing finds, and no pairing that's as cheap
// has fewer edits.
spec fn Report.is_best_in(self, table: Costs) -> Bool {
  table.is_least_total(@total_cost) and every other: Pairing {
    if table.permits(other) and table.total(other) == @total_cost {
      @edit_count() <= table.edit_count(other)
    }
  }
}

// This is the least total, and it doesn't fit. So no permitted pairing has one that does.
spec fn is_overflow_of(total: Int, table: Costs) -> Bool {
  table.is_least_total(total) and total > Int.max_value()
}

// No modification costs more than removing and adding.
spec fn Report.has_no_dear_change(
  self,
  add_cost: fn(T) -> Cost,
  remove_cost: fn(T) -> Cost,
) -> Bool {
  every change in @modified {
    change.cost <= remove_cost(change.old_record) + add_cost(change.new_record)
  }
}

spec fn Report.pairs_only_candidates<T, K: Key>(
  self,
  old_keys: fn(T) -> List<K>,
  new_keys: fn(T) -> List<K>,
) -> Bool {
  (every entry in @modified {
    is_candidate(entry.old_record, entry.new_record, old_keys, new_keys)
  })
    and every entry in @unchanged {
      is_candidate(entry.old_record, entry.new_record, old_keys, new_keys)
    }
}

// Each old record that's modified has a partner on its shortlist, as an equal one always is.
spec fn Report.keeps_to_shortlists(self, table: Costs, length: ShortlistLength?) -> Bool {
  every entry in @modified {
    entry.old_index < table.removals.size
      and entry.new_index < table.additions.size
      and shortlists.has_place(
        table.links[entry.old_index][entry.new_index],
        table.links[entry.old_index],
        length,
      )
  }
}

// With no shortlist, no permitted pairing is cheaper. With one, each modification keeps to it.
spec fn Report.is_best_by_keys(
  self,
  old_records: [T],
  new_records: [T],
  add_cost: fn(T) -> Cost,
  remove_cost: fn(T) -> Cost,
  link_between: fn(T, T) -> Link,
  length: ShortlistLength?,
) -> Bool {
  (if length is none {
    untabulated.is_unbeaten(
      @total_cost, old_records, new_records, add_cost, remove_cost, link_between,
    )
  })
    and every entry in @modified {
      untabulated.is_shortlisted(entry.old_record, entry.cost, new_records, link_between, length)
    }
}

spec fn Report.is_in_order(self) -> Bool {
  is_rising(@added, entry => entry.new_index)
    and is_rising(@removed, entry => entry.old_index)
    and is_rising(@modified, entry => entry.old_index)
    and is_rising(@unchanged, entry => entry.old_index)
}

spec fn is_rising<E: Exact>(entries: [E], index_of: fn(E) -> Int) -> Bool {
  every later in 0..entries.size {
    every earlier in 0..later { index_of(entries[earlier]) < index_of(entries[later]) }
  }
}

spec fn Report.uses_of_old(self, index: Int) -> Int {
  @removed.count(entry => entry.old_index == index)
    + @modified.count(entry => entry.old_index == index)
    + @unchanged.count(entry => entry.old_index == index)
}

spec fn Report.uses_of_new(self, index: Int) -> Int {
  @added.count(entry => entry.new_index == index)
    + @modified.count(entry => entry.new_index == index)
    + @unchanged.count(entry => entry.new_index == index)
}

spec fn Report.sum_of_costs(self) -> Int {
  @added.sum(entry => entry.cost)
    + @removed.sum(entry => entry.cost)
    + @modified.sum(entry => entry.cost)
}

spec fn Report.edit_count(self) -> Int { @added.size + @removed.size + @modified.size }

spec fn Report.new_size(self) -> Int { @added.size + @modified.size + @unchanged.size }

// The report has an entry for each of these old records, at the position that it has here. So
// `apply` can get them back from it.
spec fn Report.holds_old(self, records: [T]) -> Bool {
  @old_size() == records.size
    and (every index in 0..records.size { @uses_of_old(index) == 1 })
    and (every entry in @removed { is_at(records, entry.old_index, entry.record) })
    and (every entry in @modified { is_at(records, entry.old_index, entry.old_record) })
    and every entry in @unchanged { is_at(records, entry.old_index, entry.old_record) }
}

spec fn Report.holds_new(self, records: [T]) -> Bool {
  @new_size() == records.size
    and (every index in 0..records.size { @uses_of_new(index) == 1 })
    and (every entry in @added { is_at(records, entry.new_index, entry.record) })
    and (every entry in @modified { is_at(records, entry.new_index, entry.new_record) })
    and every entry in @unchanged { is_at(records, entry.new_index, entry.new_record) }
}

spec fn are_indexed<T: Exact>(entries: [(Size, T)], records: [T]) -> Bool {
  entries.size == records.size
    and (every index in 0..records.size { entries.count(entry => entry.0 == index) == 1 })
    and every entry in entries { is_at(records, entry.0, entry.1) }
}

spec fn is_at<T: Exact>(records: [T], index: Size, record: T) -> Bool {
  index < records.size and identical(record, records[index])
}

// Whether the first `count` old records can each have a partner of their own.
spec fn can_partner<T>(
  count: Int,
  old_records: [T],
  records: [T],
  is_equal: fn(T, T) -> Bool,
) -> Bool {
  any partners: List<Size> {
    partners.size == count
      and matching.is_matching(
        partners,
        old_records,
        records,
        (wanted, given) => are_partners(given, wanted, is_equal),
      )
  }
}
