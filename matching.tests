import random
import ./model { most_pairs }
import ./test/support/lists { positions }

// Each row lists the columns that it can have.
fn unmatched(choices: [List<Size>], column_count: Size) -> Size? {
  first_unmatched(
    positions(choices.size),
    positions(column_count),
    (row, column) => choices[row].has(column),
  )
}

test "earlier rows move to make room" {
  expect unmatched([[0, 1], [0]], 2) is none
  expect unmatched([[0, 1], [1, 2], [2, 3], [0]], 4) is none
}

test "the first row that there's no room for is named" {
  expect unmatched([], 0) is none
  expect unmatched([[]], 0) == 0
  expect unmatched([[0, 1], [0], [1], []], 4) == 2
}

// What `first_unmatched` should say, found by trying every pairing.
fn expect_as_model(choices: [List<Size>], column_count: Size) {
  links = choices.map(row => positions(column_count).map(column => row.has(column)))
  expected = positions(choices.size).find_where(row => most_pairs(links[..row + 1]) <= row)
  expect unmatched(choices, column_count) == expected
}

test "every table of three rows and three columns agrees with trying every pairing" {
  for bits in 0..1 << 9 {
    choices =
      positions(3).map(row => positions(3).filter(column => (bits >> (3 * row + column)) & 1 == 1))
    expect_as_model(choices, 3)
  }
}

test "larger tables agree with trying every pairing, whether they're sparse or dense" (seed: Int) {
  var rng = random.new(seed)
  column_count = rng.below(8)
  row_count = rng.below(8)
  for percent in [25, 40, 60] {
    choices =
      List.filled_by(row_count, _ => positions(column_count).filter(_ => rng.below(100) < percent))
    expect_as_model(choices, column_count)
  }
}
