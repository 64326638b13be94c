// Finds the pairs of an old record and a new one that share a key, without trying every pair. As in
// a table of costs, the old records are rows and the new ones are columns.

// For each key, the positions of the records that have it.
type Holders<K: Key> = Map<K, List<Size>>

// Lists the columns that each row shares a key with, once each.
pub fn find<K: Key + Copy>(row_keys: [Set<K>], column_keys: [Set<K>]) -> List<List<Size>> {
  holders = holders_of(column_keys)
  var is_found = List.filled(column_keys.size, false), result = List<List<Size>>()
  for keys in row_keys { result.push(columns_with(keys, holders, edit is_found)) }
  result
}

fn holders_of<K: Key + Copy>(key_sets: [Set<K>]) -> Holders<K> {
  var holders = Map<K, List<Size>>()
  for index, keys in key_sets {
    for key in keys { holders.get_or_insert(key, []).push(index) }
  }

  holders
}

// The columns that have any of these keys. `is_found` is all false before and after, and is only
// passed in so that a row needn't pay for a mark on every column.
fn columns_with<K: Key>(keys: Set<K>, holders: Holders<K>, edit is_found: [Bool]) -> List<Size> {
  var columns = List<Size>()
  for key in keys {
    sharing = holders.get(key) else continue
    for column in sharing {
      if not is_found[column] {
        is_found[column] = true
        columns.push(column)
      }
    }
  }

  for column in columns { is_found[column] = false }
  columns
}
