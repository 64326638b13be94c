// Puts the questions to the user's functions, and keeps their answers in a table.

part of recorddiff

// Puts every question to the user's functions.
fn tabulate<T>(
  old_records: [T],
  new_records: [T],
  is_equal: fn(T, T) -> Bool,
  add_cost: fn(T) -> Cost,
  remove_cost: fn(T) -> Cost,
  change_cost: fn(T, T) -> Cost?,
) -> Costs {
  claim result.removals.size == old_records.size and result.additions.size == new_records.size
  claim every row, record in old_records { result.removals[row] == remove_cost(record) }
  claim every column, record in new_records { result.additions[column] == add_cost(record) }
  claim every row, from in old_records {
    every column, to in new_records {
      is_link_of(result.links[row][column], from, to, is_equal, change_cost)
    }
  }

  Costs {
    removals: old_records.map(remove_cost),
    additions: new_records.map(add_cost),
    links: old_records.map(from => new_records.map(to => link(from, to, is_equal, change_cost))),
  }
}

fn key_sets<T, K: Key + Copy + Owned>(records: [T], keys_of: fn(T) -> List<K>) -> List<Set<K>> {
  claim result.size == records.size
  claim every index, record in records {
    every key: K { result[index].has(key) == keys_of(record).has(key) }
  }

  records.map(record => Set.of(keys_of(record)))
}

// Like `tabulate`, but it only asks about each old record with the new ones that were found for it.
fn tabulate_candidates<T>(
  old_records: [T],
  new_records: [T],
  found: [List<Size>],
  is_equal: fn(T, T) -> Bool,
  add_cost: fn(T) -> Cost,
  remove_cost: fn(T) -> Cost,
  change_cost: fn(T, T) -> Cost?,
) -> SparseCosts {
  proved require found.size == old_records.size
  proved require every columns in found {
    columns.all_distinct(column => column) and every column in columns { column < new_records.size }
  }

  claim result.is_valid() and result.has_no_repeats()
  claim result.removals.size == old_records.size and result.additions.size == new_records.size
  claim every row, record in old_records { result.removals[row] == remove_cost(record) }
  claim every column, record in new_records { result.additions[column] == add_cost(record) }
  claim every row, from in old_records {
    every column, to in new_records {
      if found[row].has(column) {
        is_link_of(result.link_at(row, column), from, to, is_equal, change_cost)
      } else {
        result.link_at(row, column) == :forbidden
      }
    }
  }

  SparseCosts {
    removals: old_records.map(remove_cost),
    additions: new_records.map(add_cost),
    edges: List.filled_by(old_records.size, row => found[row].map(column => Edge {
      column,
      link: link(old_records[row], new_records[column], is_equal, change_cost),
    })),
  }
}

fn link<T>(from: T, to: T, is_equal: fn(T, T) -> Bool, change_cost: fn(T, T) -> Cost?) -> Link {
  if is_equal(from, to) { return :equal }
  if change_cost(from, to) is some(cost) { :changed(cost) } else { :forbidden }
}
