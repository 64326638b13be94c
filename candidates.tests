// With only a few keys, records often share several.
type Tag = Int where 0 <= it < 5

fn sets_of(key_lists: [List<Tag>]) -> List<Set<Tag>> { key_lists.map(keys => Set.of(keys)) }

// Tries every pair.
fn plain_candidates(row_keys: [List<Tag>], column_keys: [List<Tag>]) -> List<List<Size>> {
  columns: List<Size> = List.filled_by(column_keys.size, column => column)
  row_keys.map(keys => columns.filter(column => keys.any(key => column_keys[column].has(key))))
}

test "sharing several keys makes one candidate, and having no keys makes none" {
  expect find(sets_of([[1, 2], [], [2, 3], [4]]), sets_of([[2, 1], [3], []]), limit: 3)
    == [[0], [], [0, 1], []]
}

test "the candidates are those that trying every pair finds, unless they're over the limit" (
  row_keys: List<List<Tag>>,
  column_keys: List<List<Tag>>,
) {
  expected = plain_candidates(row_keys, column_keys)
  count = expected.sum(columns => columns.size)
  for limit in [0, count / 2, max(count - 1, 0), count, Int.max_value()] {
    found = find(sets_of(row_keys), sets_of(column_keys), limit) catch failure {
      expect count > limit and failure == plain_crowd(row_keys, column_keys)
      continue
    }

    expect count <= limit and found.map(columns => columns.sorted()) == expected
  }
}

fn plain_crowd(row_keys: [List<Tag>], column_keys: [List<Tag>]) -> Crowd<Tag> {
  choices = row_keys.flat_map(keys => keys).map(key => Crowd<Tag> {
    key,
    row_count: row_keys.count(keys => keys.has(key)),
    column_count: column_keys.count(keys => keys.has(key)),
  })

  choices.sorted_by(choice => -choice.row_count * choice.column_count)[0]
}

test "the most crowded key goes by the product of its counts, and not their sum" {
  rows = sets_of([[0], [0], [0], [0], [0, 1], [1, 2]])
  expect find(rows, sets_of([[0, 1], [1], [1]]), limit: 0) fails Crowd {
    key: 1,
    row_count: 2,
    column_count: 3,
  }
}

test "of keys that are as crowded, a refusal names the first that the old records list" {
  expect find(sets_of([[4], [3, 1, 3], [2]]), sets_of([[1, 2], [3]]), limit: 2) fails Crowd {
    key: 3,
    row_count: 1,
    column_count: 1,
  }
}
