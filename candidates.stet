// Finds the pairs of an old record and a new one that share a key, without trying every pair. As in
// a table of costs, the old records are rows and the new ones are columns.

// For each key, the positions of the records that have it.
type Holders<K: Key> = Map<K, List<Size>>

// A key, and how many rows and columns have it.
pub data Crowd<K: Owned> { key: K, row_count: Size, column_count: Size }

// Lists the columns that each row shares a key with, once each. If there are more than `limit`
// in all, it fails with the most crowded key. It counts first, so that a refusal stores none.
pub fn find<K: Key + Copy + Owned>(
  row_keys: [Set<K>],
  column_keys: [Set<K>],
  limit: Int,
) -> List<List<Size>> fails Crowd<K> {
  holders = holders_of(column_keys)
  var is_found = List.filled(column_keys.size, false)
  if are_too_many(row_keys, holders, limit, edit is_found) { fail most_crowded(row_keys, holders) }

  var result = List<List<Size>>()
  for keys in row_keys { result.push(columns_with(keys, holders, edit is_found)) }
  result
}

fn holders_of<K: Key + Copy>(key_sets: [Set<K>]) -> Holders<K> {
  var holders = Map<K, List<Size>>()
  for index, keys in key_sets {
    for key in keys { holders.get_or_insert(key, []).push(index) }
  }

  holders
}

fn count_with<K: Key>(key: K, holders: Holders<K>) -> Size { holders.get(key)?.size else 0 }

fn are_too_many<K: Key>(
  row_keys: [Set<K>],
  holders: Holders<K>,
  limit: Int,
  edit is_found: [Bool],
) -> Bool {
  // A row has at least as many candidates as any one of its keys gives it. That refuses a careless
  // key in linear time, even under a limit that would take minutes to count up to.
  var at_least: i128 = 0
  for keys in row_keys {
    var most: Size = 0
    for key in keys { most = max(most, count_with(key, holders)) }
    at_least += most
  }

  if at_least > limit { return true }

  var room = limit
  for keys in row_keys {
    count = columns_with(keys, holders, edit is_found).size
    if count > room { return true }
    room -= count
  }

  false
}

// The key with the largest product of its counts. Of several, it's the first that the rows have.
fn most_crowded<K: Key + Copy + Owned>(row_keys: [Set<K>], holders: Holders<K>) -> Crowd<K> {
  row_holders = holders_of(row_keys)
  var worst: Crowd<K>? = none, most: i128 = 0
  for keys in row_keys {
    for key in keys {
      row_count = count_with(key, row_holders)
      column_count = count_with(key, holders)
      pairs = i128(row_count) * column_count
      if pairs > most {
        worst = Crowd { key, row_count, column_count }
        most = pairs
      }
    }
  }

  worst else panic("a candidate shares a key")
}

// The columns that have any of these keys. `is_found` is all false before and after, and is only
// passed in so that a row needn't pay for a mark on every column.
fn columns_with<K: Key>(keys: Set<K>, holders: Holders<K>, edit is_found: [Bool]) -> List<Size> {
  var columns = List<Size>()
  for key in keys {
    sharing = holders.get(key) else continue
    for column in sharing {
      if not is_found[column] {
        is_found[column] = true
        columns.push(column)
      }
    }
  }

  for column in columns { is_found[column] = false }
  columns
}
