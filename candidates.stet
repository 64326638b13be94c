// Finds the pairs of an old record and a new one that share a key, without trying every pair. As in
// a table of costs, the old records are rows and the new ones are columns.

// The rows and columns that have each key that both sides have. It may list other keys too.
type KeyIndex<K: Key> {
  groups: Map<K, Group>,
  // There are at least this many candidates, since a row has as many as any one of its keys gives
  // it.
  fewest_pairs: i128,
  column_keys: ProofOnly<List<Set<K>>>,
}

// The count is kept with the columns so that a refusal needs no memory of its own.
type Group { columns: List<Size> = [], row_count: Size = 0 }

// A key, and how many rows and columns have it.
pub data Crowd<K: Owned> { key: K, row_count: Size, column_count: Size }

// Lists the columns that each row shares a key with, once each. If there are more than `limit`
// in all, it fails with the most crowded key. It counts first, so that a refusal stores none.
internal fn find<K: Key + Copy + Owned>(
  row_keys: [Set<K>],
  column_keys: [Set<K>],
  limit: Int,
) -> List<List<Size>> fails Crowd<K> {
  proved require limit >= 0
  claim fails == (pair_count(row_keys, column_keys) > limit)
  claim if fails Crowd(crowd) {
    is_most_crowded(crowd.key, crowd.row_count, crowd.column_count, row_keys, column_keys)
  }

  claim if succeeds {
    result.size == row_keys.size
      and every row, columns in result { are_candidates(columns, row_keys[row], column_keys) }
  }

  index = KeyIndex(row_keys, column_keys)
  var is_found = List.filled(column_keys.size, false)
  if are_too_many(row_keys, index, limit, edit is_found) { fail most_crowded(row_keys, index) }

  var result = List<List<Size>>()
  for done, keys in row_keys {
    invariant is_found.size == column_keys.size and every mark in is_found { not mark }
    invariant result.size == done
    invariant every row, columns in result { are_candidates(columns, row_keys[row], column_keys) }

    result.push(columns_with(keys, index, edit is_found))
  }

  result
}

// Only a key that both sides have makes a candidate, so this lists the keys of the side with fewer.
fn KeyIndex.new<K: Key + Copy>(row_keys: [Set<K>], column_keys: [Set<K>]) -> KeyIndex<K> {
  claim identical(result.column_keys, column_keys) and result.is_valid(row_keys)

  var groups = if key_count(row_keys) < key_count(column_keys) {
    columns_by_row_key(row_keys, column_keys)
  } else {
    columns_by_column_key(column_keys)
  }

  spec listed = groups
  var fewest_pairs: i128 = 0
  for done, keys in row_keys {
    invariant every key: K {
      is_counted(groups, listed, key, count_with_key(key, row_keys[..done]))
    }

    invariant 0 <= fewest_pairs <= pair_count(row_keys[..done], column_keys)
    invariant fewest_pairs <= done * Size.largest()

    most_columns = count_row(keys, edit groups)
    prove every key in keys {
      count_with_key(key, column_keys) <= partner_count(keys, column_keys)
    }

    prove every key: K {
      count_with_key(key, row_keys[..done + 1])
        == count_with_key(key, row_keys[..done]) + Int(keys.has(key))
    }

    fewest_pairs += most_columns
  }

  KeyIndex { groups, fewest_pairs, column_keys: proof_only(column_keys) }
}

fn key_count<K: Key>(key_sets: [Set<K>]) -> i128 { key_sets.sum(keys => i128(keys.size)) }

// Has a group for each key that a column has.
fn columns_by_column_key<K: Key + Copy>(column_keys: [Set<K>]) -> Map<K, Group> {
  claim every _, group in result { group.row_count == 0 }
  claim every key: K { are_positions_of(columns_at(result, key), key, column_keys) }

  var groups = Map<K, Group>()
  for column, keys in column_keys {
    invariant every _, group in groups { group.row_count == 0 }
    invariant every each: K {
      are_positions_of(columns_at(groups, each), each, column_keys[..column])
    }

    for key in keys {
      invariant every _, group in groups { group.row_count == 0 }
      invariant every each: K {
        are_positions_of(
          columns_at(groups, each),
          each,
          column_keys[..if _rest.has(each) { column } else { column + 1 }],
        )
      }

      groups.get_or_insert(key, Group {}).columns.push(column)
    }
  }

  groups
}

// Has a group for each key that a row has.
fn columns_by_row_key<K: Key + Copy>(row_keys: [Set<K>], column_keys: [Set<K>]) -> Map<K, Group> {
  claim every _, group in result { group.row_count == 0 }
  claim every keys in row_keys {
    every key in keys { are_positions_of(columns_at(result, key), key, column_keys) }
  }

  var groups = empty_groups(row_keys)
  spec listed = groups
  for column, keys in column_keys {
    invariant every _, group in groups { group.row_count == 0 }
    invariant every each, _ in listed {
      groups.has(each) and are_positions_of(columns_at(groups, each), each, column_keys[..column])
    }

    for key in keys {
      invariant every _, group in groups { group.row_count == 0 }
      invariant every each, _ in listed {
        groups.has(each)
          and are_positions_of(
            columns_at(groups, each),
            each,
            column_keys[..if _rest.has(each) { column } else { column + 1 }],
          )
      }

      if edit groups.get(key) is some(group) { group.columns.push(column) }
    }
  }

  groups
}

fn empty_groups<K: Key + Copy>(key_sets: [Set<K>]) -> Map<K, Group> {
  claim every _, group in result { group.row_count == 0 and group.columns.is_empty() }
  claim every keys in key_sets {
    every key in keys { result.has(key) }
  }

  var groups = Map<K, Group>()
  for done, keys in key_sets {
    invariant every _, group in groups { group.row_count == 0 and group.columns.is_empty() }
    invariant every at in 0..done {
      every each in key_sets[at] { groups.has(each) }
    }

    spec before = groups
    for key in keys {
      invariant every _, group in groups { group.row_count == 0 and group.columns.is_empty() }
      invariant every each, _ in before { groups.has(each) }
      invariant every each in keys { _rest.has(each) or groups.has(each) }

      groups[key] = Group {}
    }
  }

  groups
}

// Counts a row in the group of each of its keys, and returns the most columns that one of those
// has. One pass does both, so that counting the rows takes no lookups of its own.
fn count_row<K: Key>(keys: Set<K>, edit groups: Map<K, Group>) -> Size {
  proved require every _, group in groups { group.row_count < size_limit }
  claim every key: K {
    is_counted(groups, old groups, key, rows_at(old groups, key) + Int(keys.has(key)))
  }

  claim result == 0 or any key in keys { result == columns_at(old groups, key).size }

  var most_columns: Size = 0
  for key in keys {
    invariant every each: K {
      is_counted(
        groups,
        old groups,
        each,
        rows_at(old groups, each) + Int(keys.has(each) and not _rest.has(each)),
      )
    }

    invariant most_columns == 0
      or any each in keys { most_columns == columns_at(old groups, each).size }

    edit group = groups.get(key) else continue
    group.row_count += 1
    most_columns = max(most_columns, group.columns.size)
  }

  most_columns
}

fn are_too_many<K: Key>(
  row_keys: [Set<K>],
  index: KeyIndex<K>,
  limit: Int,
  edit is_found: [Bool],
) -> Bool {
  proved require limit >= 0, index.is_valid(row_keys)
  proved require is_found.size == index.column_keys.size, every mark in is_found { not mark }
  claim every mark in is_found { not mark }
  claim result == (pair_count(row_keys, index.column_keys) > limit)

  // This refuses a careless key in linear time, even under a limit that would take minutes to count
  // up to.
  if index.fewest_pairs > limit { return true }

  var room = limit
  for done, keys in row_keys {
    invariant every mark in is_found { not mark }
    invariant 0 <= room and room == limit - pair_count(row_keys[..done], index.column_keys)

    count = columns_with(keys, index, edit is_found).size
    prove pair_count(row_keys[..done + 1], index.column_keys)
      <= pair_count(row_keys, index.column_keys)
    if count > room { return true }
    room -= count
  }

  false
}

// The key with the largest product of its counts. Of several, it's the first that the rows have.
fn most_crowded<K: Key + Copy + Owned>(row_keys: [Set<K>], index: KeyIndex<K>) -> Crowd<K> {
  proved require index.is_valid(row_keys), pair_count(row_keys, index.column_keys) > 0
  claim is_most_crowded(
    result.key, result.row_count, result.column_count, row_keys, index.column_keys,
  )

  var worst: Crowd<K>? = none, most: i128 = 0
  for done, keys in row_keys {
    invariant is_crowd_of(worst, most, row_keys, index.column_keys)
    invariant every row in 0..done {
      every each in row_keys[row] { crowding(each, row_keys, index.column_keys) <= most }
    }

    spec before = most
    for key in keys {
      invariant is_crowd_of(worst, most, row_keys, index.column_keys) and most >= before
      invariant every each in keys {
        _rest.has(each) or crowding(each, row_keys, index.column_keys) <= most
      }

      group = index.groups.get(key) else continue
      pairs = i128(group.row_count) * group.columns.size
      prove pairs == crowding(key, row_keys, index.column_keys)
      if pairs > most {
        worst = Crowd { key, row_count: group.row_count, column_count: group.columns.size }
        most = pairs
      }
    }
  }

  proof some_key_is_shared(row_keys, index.column_keys)
  worst else panic("a candidate shares a key")
}

// The columns that have any of these keys. `is_found` is all false before and after, and is only
// passed in so that a row needn't pay for a mark on every column.
fn columns_with<K: Key>(keys: Set<K>, index: KeyIndex<K>, edit is_found: [Bool]) -> List<Size> {
  proved require every key in keys { index.knows(key) }
  proved require is_found.size == index.column_keys.size, every mark in is_found { not mark }
  claim every mark in is_found { not mark }
  claim are_candidates(result, keys, index.column_keys)
  claim result.size == partner_count(keys, index.column_keys)

  var columns = List<Size>()
  for key in keys {
    invariant are_marked(columns, is_found)
    invariant every column in columns { share_a_key(keys, index.column_keys[column]) }
    invariant every each in keys {
      _rest.has(each) or every column, others in index.column_keys {
        if others.has(each) { is_found[column] }
      }
    }

    sharing = index.groups.get(key)?.columns else continue
    spec before = is_found
    for done, column in sharing {
      invariant are_marked(columns, is_found)
      invariant every each in columns { share_a_key(keys, index.column_keys[each]) }
      invariant every each, mark in before {
        if mark { is_found[each] }
      }

      invariant every at in 0..done { is_found[sharing[at]] }

      if not is_found[column] {
        is_found[column] = true
        columns.push(column)
      }
    }
  }

  prove every column, mark in is_found { mark == share_a_key(keys, index.column_keys[column]) }
  prove is_found.count(mark => mark) == partner_count(keys, index.column_keys)
  for done, column in columns {
    invariant every each, mark in is_found {
      if mark {
        any at in done..columns.size { columns[at] == each }
      }
    }

    is_found[column] = false
  }

  columns
}

// The rest of this file is for the claims, and is never built.

// A `proved require` can't call `Size.largest` itself (proofs/IMPORTERS.md).
const size_limit = Size.largest()

pub spec fn share_a_key<K: Key>(keys: Set<K>, others: Set<K>) -> Bool {
  any key in keys { others.has(key) }
}

spec fn partner_count<K: Key>(keys: Set<K>, column_keys: [Set<K>]) -> Int {
  column_keys.count(others => share_a_key(keys, others))
}

spec fn pair_count<K: Key>(row_keys: [Set<K>], column_keys: [Set<K>]) -> Int {
  row_keys.sum(keys => partner_count(keys, column_keys))
}

pub spec fn count_with_key<K: Key>(key: K, key_sets: [Set<K>]) -> Int {
  key_sets.count(keys => keys.has(key))
}

spec fn crowding<K: Key>(key: K, row_keys: [Set<K>], column_keys: [Set<K>]) -> Int {
  count_with_key(key, row_keys) * count_with_key(key, column_keys)
}

spec fn are_counts_of<K: Key>(
  key: K,
  row_count: Int,
  column_count: Int,
  row_keys: [Set<K>],
  column_keys: [Set<K>],
) -> Bool {
  row_count == count_with_key(key, row_keys) and column_count == count_with_key(key, column_keys)
}

// The crowd is a true one that makes this many pairs. With no crowd, there are no pairs.
spec fn is_crowd_of<K: Key + Owned>(
  crowd: Crowd<K>?,
  pairs: Int,
  row_keys: [Set<K>],
  column_keys: [Set<K>],
) -> Bool {
  found = crowd else return pairs == 0
  are_counts_of(found.key, found.row_count, found.column_count, row_keys, column_keys)
    and pairs == crowding(found.key, row_keys, column_keys)
}

// The counts are true, and no row has a key that's more crowded.
pub spec fn is_most_crowded<K: Key>(
  key: K,
  row_count: Int,
  column_count: Int,
  row_keys: [Set<K>],
  column_keys: [Set<K>],
) -> Bool {
  are_counts_of(key, row_count, column_count, row_keys, column_keys) and every keys in row_keys {
    every other in keys {
      crowding(other, row_keys, column_keys) <= crowding(key, row_keys, column_keys)
    }
  }
}

// These are the columns that share one of these keys, once each.
spec fn are_candidates<K: Key>(columns: [Size], keys: Set<K>, column_keys: [Set<K>]) -> Bool {
  columns.all_distinct(column => column)
    and (every column in columns {
      column < column_keys.size and share_a_key(keys, column_keys[column])
    })
    and every column, others in column_keys {
      if share_a_key(keys, others) {
        any each in columns { each == column }
      }
    }
}

// These are the positions of the sets that have this key.
spec fn are_positions_of<K: Key>(positions: [Size], key: K, key_sets: [Set<K>]) -> Bool {
  positions.size == count_with_key(key, key_sets)
    and (every at in positions { at < key_sets.size and key_sets[at].has(key) })
    and every at, keys in key_sets {
      if keys.has(key) {
        any each in positions { each == at }
      }
    }
}

spec fn columns_at<K: Key>(groups: Map<K, Group>, key: K) -> [Size] {
  if groups.get(key) is some(group) { group.columns } else { [] }
}

spec fn rows_at<K: Key>(groups: Map<K, Group>, key: K) -> Int {
  if groups.get(key) is some(group) { group.row_count } else { 0 }
}

// The key has the columns that it had before, and if it's listed, this many rows.
spec fn is_counted<K: Key>(
  groups: Map<K, Group>,
  before: Map<K, Group>,
  key: K,
  row_count: Int,
) -> Bool {
  group = groups.get(key) else return not before.has(key)
  group.row_count == row_count and group.columns == columns_at(before, key)
}

spec fn KeyIndex.knows(self, key: K) -> Bool {
  are_positions_of(columns_at(@groups, key), key, @column_keys)
}

spec fn KeyIndex.is_valid(self, row_keys: [Set<K>]) -> Bool {
  @fewest_pairs <= pair_count(row_keys, @column_keys)
    and (every key, group in @groups { group.row_count == count_with_key(key, row_keys) })
    and every keys in row_keys {
      every key in keys { @knows(key) }
    }
}

// These are the columns that are marked, once each.
spec fn are_marked(columns: [Size], is_found: [Bool]) -> Bool {
  columns.all_distinct(column => column)
    and columns.size == is_found.count(mark => mark)
    and (every column in columns { column < is_found.size and is_found[column] })
    and every column, mark in is_found {
      if mark {
        any each in columns { each == column }
      }
    }
}

proof fn some_key_is_shared<K: Key>(row_keys: [Set<K>], column_keys: [Set<K>]) {
  require pair_count(row_keys, column_keys) > 0
  claim any keys in row_keys {
    any key in keys { crowding(key, row_keys, column_keys) > 0 }
  }

  prove any keys in row_keys { partner_count(keys, column_keys) > 0 }
  prove every keys in row_keys {
    every key in keys { count_with_key(key, row_keys) > 0 }
  }
}

// Counting pairs of records comes to the same as counting pairs of their sets of keys.
pub proof fn records_count_as_keys<T: Exact, K: Key>(
  rows: [T],
  columns: [T],
  row_keys: [Set<K>],
  column_keys: [Set<K>],
  is_candidate: fn(T, T) -> Bool,
) {
  require row_keys.size == rows.size, column_keys.size == columns.size
  require every row, from in rows {
    every column, to in columns {
      is_candidate(from, to) == share_a_key(row_keys[row], column_keys[column])
    }
  }

  claim pair_count(row_keys, column_keys)
    == rows.sum(from => columns.count(to => is_candidate(from, to)))
}
