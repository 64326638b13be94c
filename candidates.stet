// Finds the pairs of an old record and a new one that share a key, without trying every pair. As in
// a table of costs, the old records are rows and the new ones are columns.

// For each key, the positions of the records that have it.
type Holders<K: Key> = Map<K, List<Size>>

pub type Limit = Int where 0 <= it

// There are more candidates than the limit. This key has the largest product of its two counts.
pub data TooManyCandidates<K: Owned> { limit: Limit, key: K, old_count: Size, new_count: Size }

pub TooManyCandidates<K: Shown + Owned> is Shown {
  fn text(self) -> Text {
    "there are more candidates than the limit of {@limit}, and the most crowded key is "
      + "\"{@key}\", in {@old_count} of the old records and {@new_count} of the new"
  }
}

// Lists the columns that each row shares a key with, once each. It counts them first, so a refusal
// takes only the memory for the keys.
pub fn find<K: Key + Copy + Owned>(
  row_keys: [Set<K>],
  column_keys: [Set<K>],
  limit: Limit,
) -> List<List<Size>> fails TooManyCandidates<K> {
  holders = holders_of(column_keys)
  var is_found = List.filled(column_keys.size, false)
  if are_too_many(row_keys, holders, limit, edit is_found) {
    fail refusal(row_keys, holders, limit)
  }

  var result = List<List<Size>>()
  for keys in row_keys { result.push(columns_with(keys, holders, edit is_found)) }
  result
}

fn holders_of<K: Key + Copy>(key_sets: [Set<K>]) -> Holders<K> {
  var holders = Map<K, List<Size>>()
  for index, keys in key_sets {
    for key in keys { holders.get_or_insert(key, []).push(index) }
  }

  holders
}

fn count_with<K: Key>(key: K, holders: Holders<K>) -> Size { holders.get(key)?.size else 0 }

fn are_too_many<K: Key>(
  row_keys: [Set<K>],
  holders: Holders<K>,
  limit: Limit,
  edit is_found: [Bool],
) -> Bool {
  // A row has at least as many candidates as any one of its keys gives it. That refuses a careless
  // key in linear time, even under a limit that would take minutes to count up to.
  var at_least: i128 = 0
  for keys in row_keys {
    var most: Size = 0
    for key in keys { most = max(most, count_with(key, holders)) }
    at_least += most
  }

  if at_least > limit { return true }

  var room = limit
  for keys in row_keys {
    count = columns_with(keys, holders, edit is_found).size
    if count > room { return true }
    room -= count
  }

  false
}

// Of the keys that are most crowded, this names the first that the rows have.
fn refusal<K: Key + Copy + Owned>(
  row_keys: [Set<K>],
  holders: Holders<K>,
  limit: Limit,
) -> TooManyCandidates<K> {
  row_holders = holders_of(row_keys)
  var worst: TooManyCandidates<K>? = none, most: i128 = 0
  for keys in row_keys {
    for key in keys {
      old_count = count_with(key, row_holders)
      new_count = count_with(key, holders)
      crowding = i128(old_count) * new_count
      if crowding > most {
        worst = TooManyCandidates { limit, key, old_count, new_count }
        most = crowding
      }
    }
  }

  worst else panic("a candidate shares a key")
}

// The columns that have any of these keys. `is_found` is all false before and after, and is only
// passed in so that a row needn't pay for a mark on every column.
fn columns_with<K: Key>(keys: Set<K>, holders: Holders<K>, edit is_found: [Bool]) -> List<Size> {
  var columns = List<Size>()
  for key in keys {
    sharing = holders.get(key) else continue
    for column in sharing {
      if not is_found[column] {
        is_found[column] = true
        columns.push(column)
      }
    }
  }

  for column in columns { is_found[column] = false }
  columns
}
