// With only a few keys, records often share several.
type Tag = Int where 0 <= it < 5

fn sets_of(key_lists: [List<Tag>]) -> List<Set<Tag>> { key_lists.map(keys => Set.of(keys)) }

// Tries every pair.
fn plain_candidates(row_keys: [List<Tag>], column_keys: [List<Tag>]) -> List<List<Size>> {
  columns: List<Size> = List.filled_by(column_keys.size, column => column)
  row_keys.map(keys => columns.filter(column => keys.any(key => column_keys[column].has(key))))
}

test "sharing several keys makes one candidate, and having no keys makes none" {
  expect find(sets_of([[1, 2], [], [2, 3], [4]]), sets_of([[2, 1], [3], []]))
    == [[0], [], [0, 1], []]
}

test "it finds what trying every pair finds" (
  row_keys: List<List<Tag>>,
  column_keys: List<List<Tag>>,
) {
  expect find(sets_of(row_keys), sets_of(column_keys)).map(columns => columns.sorted())
    == plain_candidates(row_keys, column_keys)
}
