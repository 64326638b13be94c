// Finds the pairs of an old record and a new one that share a key, without trying every pair. As in
// a table of costs, the old records are rows and the new ones are columns.

// Who has each key that both sides have. It may list other keys too. `key_sets` is the columns'.
type Holders<K: Key> { by_key: Map<K, Group>, key_sets: ProofOnly<List<Set<K>>> }

// Only a refusal counts the rows. It does that here, so that it needs no memory of its own.
type Group { columns: List<Size> = [], row_count: Size = 0 }

// A key, and how many rows and columns have it.
pub data Crowd<K: Owned> { key: K, row_count: Size, column_count: Size }

// Lists the columns that each row shares a key with, once each. If there are more than `limit`
// in all, it fails with the most crowded key. It counts first, so that a refusal stores none.
internal fn find<K: Key + Copy + Owned>(
  row_keys: [Set<K>],
  column_keys: [Set<K>],
  limit: Int,
) -> List<List<Size>> fails Crowd<K> {
  proved require limit >= 0
  claim fails == (pair_count(row_keys, column_keys) > limit)
  claim if fails Crowd(crowd) {
    is_most_crowded(crowd.key, crowd.row_count, crowd.column_count, row_keys, column_keys)
  }

  claim if succeeds {
    result.size == row_keys.size
      and every row, columns in result { are_candidates(columns, row_keys[row], column_keys) }
  }

  holders = holders_of(row_keys, column_keys)
  var is_found = List.filled(column_keys.size, false)
  if are_too_many(row_keys, holders, limit, edit is_found) { fail most_crowded(row_keys, holders) }

  var result = List<List<Size>>()
  for done, keys in row_keys {
    invariant is_found.size == column_keys.size and every mark in is_found { not mark }
    invariant result.size == done
    invariant every row, columns in result { are_candidates(columns, row_keys[row], column_keys) }

    result.push(columns_with(keys, holders, edit is_found))
  }

  result
}

// Only a key that both sides have makes a candidate, so this lists the keys of the side with fewer.
fn holders_of<K: Key + Copy>(row_keys: [Set<K>], column_keys: [Set<K>]) -> Holders<K> {
  claim identical(result.key_sets, column_keys) and result.is_valid(row_keys)
  claim every _, group in result.by_key { group.row_count == 0 }

  var by_key = Map<K, Group>()
  is_by_rows = key_count(row_keys) < key_count(column_keys)
  if is_by_rows {
    for done, keys in row_keys {
      invariant every _, group in by_key { group.row_count == 0 and group.columns.is_empty() }
      invariant every row in 0..done {
        every each in row_keys[row] { by_key.has(each) }
      }

      spec before = by_key
      for key in keys {
        invariant every _, group in by_key { group.row_count == 0 and group.columns.is_empty() }
        invariant every each, _ in before { by_key.has(each) }
        invariant every each in keys { _rest.has(each) or by_key.has(each) }

        by_key[key] = Group {}
      }
    }
  }

  spec listed = by_key
  for index, keys in column_keys {
    invariant every _, group in by_key { group.row_count == 0 }
    invariant every each: K {
      if listed.has(each) or not is_by_rows {
        are_holders(columns_at(by_key, each), each, column_keys[..index])
      }
    }

    invariant every each, _ in listed { by_key.has(each) }

    for key in keys {
      invariant every _, group in by_key { group.row_count == 0 }
      invariant every each: K {
        if listed.has(each) or not is_by_rows {
          are_holders(
            columns_at(by_key, each),
            each,
            column_keys[..if _rest.has(each) { index } else { index + 1 }],
          )
        }
      }

      invariant every each, _ in listed { by_key.has(each) }

      if is_by_rows and not by_key.has(key) { continue }
      by_key.get_or_insert(key, Group {}).columns.push(index)
    }
  }

  Holders { by_key, key_sets: proof_only(column_keys) }
}

fn key_count<K: Key>(key_sets: [Set<K>]) -> i128 { key_sets.sum(keys => i128(keys.size)) }

fn count_with<K: Key>(key: K, holders: Holders<K>) -> Size {
  proved require holders.knows(key)
  claim result == holder_count(key, holders.key_sets)

  holders.by_key.get(key)?.columns.size else 0
}

fn are_too_many<K: Key>(
  row_keys: [Set<K>],
  holders: Holders<K>,
  limit: Int,
  edit is_found: [Bool],
) -> Bool {
  proved require limit >= 0, holders.is_valid(row_keys)
  proved require is_found.size == holders.key_sets.size, every mark in is_found { not mark }
  claim every mark in is_found { not mark }
  claim result == (pair_count(row_keys, holders.key_sets) > limit)

  // A row has at least as many candidates as any one of its keys gives it. That refuses a careless
  // key in linear time, even under a limit that would take minutes to count up to.
  var at_least: i128 = 0
  for done, keys in row_keys {
    invariant 0 <= at_least <= pair_count(row_keys[..done], holders.key_sets)
    invariant at_least <= done * Size.largest()

    var most: Size = 0
    for key in keys {
      invariant most <= partner_count(keys, holders.key_sets)

      prove holder_count(key, holders.key_sets) <= partner_count(keys, holders.key_sets)
      most = max(most, count_with(key, holders))
    }

    at_least += most
  }

  if at_least > limit { return true }

  var room = limit
  for done, keys in row_keys {
    invariant every mark in is_found { not mark }
    invariant 0 <= room and room == limit - pair_count(row_keys[..done], holders.key_sets)

    count = columns_with(keys, holders, edit is_found).size
    prove pair_count(row_keys[..done + 1], holders.key_sets)
      <= pair_count(row_keys, holders.key_sets)
    if count > room { return true }
    room -= count
  }

  false
}

// Fills in each group's `row_count`.
fn count_rows<K: Key>(row_keys: [Set<K>], edit by_key: Map<K, Group>) {
  proved require every _, group in by_key { group.row_count == 0 }
  claim every key: K {
    is_counted(by_key, old by_key, key, holder_count(key, row_keys))
  }

  for done, keys in row_keys {
    invariant every each: K {
      is_counted(by_key, old by_key, each, holder_count(each, row_keys[..done]))
    }

    for key in keys {
      invariant every each: K {
        is_counted(
          by_key,
          old by_key,
          each,
          holder_count(each, row_keys[..done]) + Int(keys.has(each) and not _rest.has(each)),
        )
      }

      if edit by_key.get(key) is some(group) { group.row_count += 1 }
    }

    prove every each: K {
      holder_count(each, row_keys[..done + 1])
        == holder_count(each, row_keys[..done]) + Int(keys.has(each))
    }
  }
}

// The key with the largest product of its counts. Of several, it's the first that the rows have.
fn most_crowded<K: Key + Copy + Owned>(row_keys: [Set<K>], take holders: Holders<K>) -> Crowd<K> {
  proved require holders.is_valid(row_keys), pair_count(row_keys, holders.key_sets) > 0
  proved require every _, group in holders.by_key { group.row_count == 0 }
  claim is_most_crowded(
    result.key,
    result.row_count,
    result.column_count,
    row_keys,
    (old holders).key_sets,
  )

  count_rows(row_keys, edit holders.by_key)
  prove holders.is_valid(row_keys)
  var worst: Crowd<K>? = none, most: i128 = 0
  for done, keys in row_keys {
    invariant match worst {
      some(crowd) => crowd.is_true(row_keys, holders.key_sets)
        and most == crowding(crowd.key, row_keys, holders.key_sets)
      none => most == 0
    }

    invariant every row in 0..done {
      every each in row_keys[row] { crowding(each, row_keys, holders.key_sets) <= most }
    }

    spec before = most
    for key in keys {
      invariant match worst {
        some(crowd) => crowd.is_true(row_keys, holders.key_sets)
          and most == crowding(crowd.key, row_keys, holders.key_sets)
        none => most == 0
      }

      invariant most >= before
      invariant every each in keys {
        _rest.has(each) or crowding(each, row_keys, holders.key_sets) <= most
      }

      row_count = holders.by_key.get(key)?.row_count else 0
      column_count = count_with(key, holders)
      pairs = i128(row_count) * column_count
      prove pairs == crowding(key, row_keys, holders.key_sets)
      if pairs > most {
        worst = Crowd { key, row_count, column_count }
        most = pairs
      }
    }
  }

  proof some_key_is_shared(row_keys, holders.key_sets)
  worst else panic("a candidate shares a key")
}

// The columns that have any of these keys. `is_found` is all false before and after, and is only
// passed in so that a row needn't pay for a mark on every column.
fn columns_with<K: Key>(keys: Set<K>, holders: Holders<K>, edit is_found: [Bool]) -> List<Size> {
  proved require every key in keys { holders.knows(key) }
  proved require is_found.size == holders.key_sets.size, every mark in is_found { not mark }
  claim every mark in is_found { not mark }
  claim are_candidates(result, keys, holders.key_sets)
  claim result.size == partner_count(keys, holders.key_sets)

  var columns = List<Size>()
  for key in keys {
    invariant are_marked(columns, is_found)
    invariant every column in columns { share_a_key(keys, holders.key_sets[column]) }
    invariant every each in keys {
      _rest.has(each) or every column, others in holders.key_sets {
        if others.has(each) { is_found[column] }
      }
    }

    sharing = holders.by_key.get(key)?.columns else continue
    spec before = is_found
    for done, column in sharing {
      invariant are_marked(columns, is_found)
      invariant every each in columns { share_a_key(keys, holders.key_sets[each]) }
      invariant every each, mark in before {
        if mark { is_found[each] }
      }

      invariant every at in 0..done { is_found[sharing[at]] }

      if not is_found[column] {
        is_found[column] = true
        columns.push(column)
      }
    }
  }

  prove every column, mark in is_found { mark == share_a_key(keys, holders.key_sets[column]) }
  prove is_found.count(mark => mark) == partner_count(keys, holders.key_sets)
  for done, column in columns {
    invariant every each, mark in is_found {
      if mark {
        any at in done..columns.size { columns[at] == each }
      }
    }

    is_found[column] = false
  }

  columns
}

// The rest of this file is for the claims, and is never built.

pub spec fn share_a_key<K: Key>(keys: Set<K>, others: Set<K>) -> Bool {
  any key in keys { others.has(key) }
}

spec fn partner_count<K: Key>(keys: Set<K>, column_keys: [Set<K>]) -> Int {
  column_keys.count(others => share_a_key(keys, others))
}

spec fn pair_count<K: Key>(row_keys: [Set<K>], column_keys: [Set<K>]) -> Int {
  row_keys.sum(keys => partner_count(keys, column_keys))
}

spec fn holder_count<K: Key>(key: K, key_sets: [Set<K>]) -> Int {
  key_sets.count(keys => keys.has(key))
}

spec fn crowding<K: Key>(key: K, row_keys: [Set<K>], column_keys: [Set<K>]) -> Int {
  holder_count(key, row_keys) * holder_count(key, column_keys)
}

spec fn Crowd.is_true<K: Key + Owned>(self, row_keys: [Set<K>], column_keys: [Set<K>]) -> Bool {
  @row_count == holder_count(@key, row_keys) and @column_count == holder_count(@key, column_keys)
}

// The counts are true, and no row has a key that's more crowded.
pub spec fn is_most_crowded<K: Key>(
  key: K,
  row_count: Int,
  column_count: Int,
  row_keys: [Set<K>],
  column_keys: [Set<K>],
) -> Bool {
  row_count == holder_count(key, row_keys)
    and column_count == holder_count(key, column_keys)
    and every keys in row_keys {
      every other in keys {
        crowding(other, row_keys, column_keys) <= crowding(key, row_keys, column_keys)
      }
    }
}

// These are the columns that share one of these keys, once each.
spec fn are_candidates<K: Key>(columns: [Size], keys: Set<K>, column_keys: [Set<K>]) -> Bool {
  columns.all_distinct(column => column)
    and (every column in columns {
      column < column_keys.size and share_a_key(keys, column_keys[column])
    })
    and every column, others in column_keys {
      if share_a_key(keys, others) {
        any each in columns { each == column }
      }
    }
}

// These are the positions of the sets that have this key.
spec fn are_holders<K: Key>(indexes: [Size], key: K, key_sets: [Set<K>]) -> Bool {
  indexes.size == holder_count(key, key_sets)
    and (every index in indexes { index < key_sets.size and key_sets[index].has(key) })
    and every index, keys in key_sets {
      if keys.has(key) {
        any each in indexes { each == index }
      }
    }
}

spec fn columns_at<K: Key>(by_key: Map<K, Group>, key: K) -> [Size] {
  if by_key.get(key) is some(group) { group.columns } else { [] }
}

// The key has the columns that it had before, and if it's listed, this many rows.
spec fn is_counted<K: Key>(
  by_key: Map<K, Group>,
  before: Map<K, Group>,
  key: K,
  row_count: Int,
) -> Bool {
  group = by_key.get(key) else return not before.has(key)
  group.row_count == row_count and group.columns == columns_at(before, key)
}

spec fn Holders.knows(self, key: K) -> Bool {
  are_holders(columns_at(@by_key, key), key, @key_sets)
}

spec fn Holders.is_valid(self, row_keys: [Set<K>]) -> Bool {
  every keys in row_keys {
    every key in keys { @knows(key) }
  }
}

// These are the columns that are marked, once each.
spec fn are_marked(columns: [Size], is_found: [Bool]) -> Bool {
  columns.all_distinct(column => column)
    and columns.size == is_found.count(mark => mark)
    and (every column in columns { column < is_found.size and is_found[column] })
    and every column, mark in is_found {
      if mark {
        any each in columns { each == column }
      }
    }
}

proof fn some_key_is_shared<K: Key>(row_keys: [Set<K>], column_keys: [Set<K>]) {
  require pair_count(row_keys, column_keys) > 0
  claim any keys in row_keys {
    any key in keys { crowding(key, row_keys, column_keys) > 0 }
  }

  prove any keys in row_keys { partner_count(keys, column_keys) > 0 }
  prove every keys in row_keys {
    every key in keys { holder_count(key, row_keys) > 0 }
  }
}

// Counting pairs of records comes to the same as counting pairs of their sets of keys.
pub proof fn records_count_as_keys<T: Exact, K: Key>(
  rows: [T],
  columns: [T],
  row_keys: [Set<K>],
  column_keys: [Set<K>],
  is_candidate: fn(T, T) -> Bool,
) {
  require row_keys.size == rows.size, column_keys.size == columns.size
  require every row, from in rows {
    every column, to in columns {
      is_candidate(from, to) == share_a_key(row_keys[row], column_keys[column])
    }
  }

  claim pair_count(row_keys, column_keys)
    == rows.sum(from => columns.count(to => is_candidate(from, to)))
}
