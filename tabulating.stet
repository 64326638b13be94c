// Puts the questions to the user's functions, and keeps their answers in a table.

part of recorddiff

// Puts every question to the user's functions.
fn tabulate<T>(
  old_records: [T],
  new_records: [T],
  is_equal: fn(T, T) -> Bool,
  add_cost: fn(T) -> Cost,
  remove_cost: fn(T) -> Cost,
  change_cost: fn(T, T) -> Cost?,
) -> Costs {
  claim has_answers(
    result,
    old_records,
    new_records,
    add_cost,
    remove_cost,
    (from, to) => link_of(from, to, is_equal, change_cost),
  )

  Costs {
    removals: old_records.map(remove_cost),
    additions: new_records.map(add_cost),
    links: old_records.map(from => new_records.map(to => link(from, to, is_equal, change_cost))),
  }
}

// Like `tabulate`, but it only asks about the candidates, and forbids every other pair.
fn tabulate_by_keys<T, K: Key + Copy + Owned>(
  old_records: [T],
  new_records: [T],
  is_equal: fn(T, T) -> Bool,
  add_cost: fn(T) -> Cost,
  remove_cost: fn(T) -> Cost,
  change_cost: fn(T, T) -> Cost?,
  old_keys: fn(T) -> List<K>,
  new_keys: fn(T) -> List<K>,
  limit: Limit,
) -> SparseCosts fails TooManyCandidates<K> {
  claim fails == (candidate_count(old_records, new_records, old_keys, new_keys) > limit)
  claim if fails TooManyCandidates(refusal) {
    refusal.limit == limit
      and refusal.names_most_crowded(old_records, new_records, old_keys, new_keys)
  }

  claim if succeeds { result.is_valid() and result.has_no_repeats() }
  claim if succeeds {
    has_answers(
      result.in_full(),
      old_records,
      new_records,
      add_cost,
      remove_cost,
      (from, to) => link_by_keys(from, to, is_equal, change_cost, old_keys, new_keys),
    )
  }

  row_keys = key_sets(old_records, old_keys)
  column_keys = key_sets(new_records, new_keys)
  prove every row, from in old_records {
    every column, to in new_records {
      is_candidate(from, to, old_keys, new_keys) == share_a_key(row_keys[row], column_keys[column])
    }
  }

  proof candidates.records_count_as_keys(
    old_records,
    new_records,
    row_keys,
    column_keys,
    (from, to) => is_candidate(from, to, old_keys, new_keys),
  )

  found = candidates.find(row_keys, column_keys, limit) catch crowd {
    refusal = TooManyCandidates {
      limit,
      key: crowd.key,
      old_count: crowd.row_count,
      new_count: crowd.column_count,
    }

    proof crowd_is_of_records(
      refusal, old_records, new_records, old_keys, new_keys, row_keys, column_keys,
    )
    fail refusal
  }

  tabulate_candidates(old_records, new_records, found, is_equal, add_cost, remove_cost, change_cost)
}

fn key_sets<T, K: Key + Copy + Owned>(records: [T], keys_of: fn(T) -> List<K>) -> List<Set<K>> {
  claim are_key_sets(result, records, keys_of)

  records.map(record => Set.of(keys_of(record)))
}

// Asks about each old record with just the new ones that were found for it.
fn tabulate_candidates<T>(
  old_records: [T],
  new_records: [T],
  found: [List<Size>],
  is_equal: fn(T, T) -> Bool,
  add_cost: fn(T) -> Cost,
  remove_cost: fn(T) -> Cost,
  change_cost: fn(T, T) -> Cost?,
) -> SparseCosts {
  proved require found.size == old_records.size
  proved require every columns in found {
    columns.all_distinct(column => column) and every column in columns { column < new_records.size }
  }

  claim result.is_valid() and result.has_no_repeats()
  claim has_unpaired_costs(result.in_full(), old_records, new_records, add_cost, remove_cost)
  claim every row, from in old_records {
    every column, to in new_records {
      result.link_at(row, column)
        == if found[row].has(column) {
          link_of(from, to, is_equal, change_cost)
        } else {
          :forbidden
        }
    }
  }

  SparseCosts {
    removals: old_records.map(remove_cost),
    additions: new_records.map(add_cost),
    edges: List.filled_by(old_records.size, row => found[row].map(column => Edge {
      column,
      link: link(old_records[row], new_records[column], is_equal, change_cost),
    })),
  }
}

fn link<T>(from: T, to: T, is_equal: fn(T, T) -> Bool, change_cost: fn(T, T) -> Cost?) -> Link {
  if is_equal(from, to) { return :equal }
  if change_cost(from, to) is some(cost) { :changed(cost) } else { :forbidden }
}

// The rest of this file is for the claims, and is never built.

spec fn are_key_sets<T: Exact, K: Key>(
  sets: [Set<K>],
  records: [T],
  keys_of: fn(T) -> List<K>,
) -> Bool {
  sets.size == records.size and every index, record in records {
    every key: K { sets[index].has(key) == keys_of(record).has(key) }
  }
}

// The most crowded key among the records' sets of keys is also the most crowded among the records.
proof fn crowd_is_of_records<T: Exact, K: Key + Owned>(
  refusal: TooManyCandidates<K>,
  old_records: [T],
  new_records: [T],
  old_keys: fn(T) -> List<K>,
  new_keys: fn(T) -> List<K>,
  row_keys: [Set<K>],
  column_keys: [Set<K>],
) {
  require are_key_sets(row_keys, old_records, old_keys),
    are_key_sets(column_keys, new_records, new_keys)
  require candidates.is_most_crowded(
    refusal.key, refusal.old_count, refusal.new_count, row_keys, column_keys,
  )
  claim refusal.names_most_crowded(old_records, new_records, old_keys, new_keys)

  prove every key: K {
    candidates.count_with_key(key, row_keys) == records_with(key, old_records, old_keys)
  }

  prove every key: K {
    candidates.count_with_key(key, column_keys) == records_with(key, new_records, new_keys)
  }

  prove every row, record in old_records {
    every key in old_keys(record) { row_keys[row].has(key) }
  }
}
