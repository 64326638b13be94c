// Gives each row a column of its own, by augmenting paths. It places one row at a time, and where
// all the columns that the row can have are taken, it moves earlier rows to make room.
//
// The Hungarian solver could do this too, but it needs a table of every pair, and this keeps none.

part proofs/augmenting

// The rows that are placed so far, and the search for the next one, which is called the root.
type Matcher {
  column_of: List<Size>,
  is_taken: List<Bool>,
  // A breadth-first search from the root. Each search reuses these, to keep memory linear.
  visits: List<Visit>,
  is_visited: List<Bool>,
}

// A row that has to move if the row at this earlier position in the search is to have its column.
// The root comes first, and has no column to give up.
type Visit { row: Size, wanted_by: Size }

// Returns the first row that can't have a column as well as all those before it, or none if every
// row can.
//
// It takes linear time if each row can have the column at its own position, and at most cubic time
// otherwise. Where `can_pair` sorts rows and columns into kinds, moving a row never helps. So only
// a search that fails goes beyond its root, and the time is at most quadratic.
pub fn first_unmatched<T>(rows: [T], columns: [T], can_pair: fn(T, T) -> Bool) -> Size? {
  claim any column_of: List<Size> {
    is_matching(column_of, rows, columns, can_pair) and column_of.size == (result else rows.size)
  }

  claim if result is some(row) {
    row < rows.size and every other: List<Size> {
      if is_matching(other, rows, columns, can_pair) { other.size <= row }
    }
  }

  var matcher = Matcher {
    column_of: [],
    is_taken: List.filled(columns.size, false),
    visits: [],
    is_visited: List.filled(rows.size, false),
  }

  for root in 0..rows.size {
    // The rows so far each have a column of their own.
    invariant matcher.fits(rows.size, columns.size)
      and matcher.column_of.size == root
      and is_matching(matcher.column_of, rows, columns, can_pair)

    if not matcher.place_next(rows, columns, can_pair) { return root }
  }

  none
}

// Returns false if there's no way to make room for the next row.
fn Matcher.place_next<T>(edit self, rows: [T], columns: [T], can_pair: fn(T, T) -> Bool) -> Bool {
  // This is a condition, since a `proved require` can't call `can_pair` (proofs/IMPORTERS.md).
  spec was_matching = is_matching(old @column_of, rows, columns, can_pair)

  proved require @fits(rows.size, columns.size), @column_of.size < rows.size
  claim @fits(rows.size, columns.size)
  claim if was_matching { is_matching(@column_of, rows, columns, can_pair) }
  claim @column_of.size == (old @column_of).size + Int(result)
  claim result or every other: List<Size> {
    if is_matching(other, rows, columns, can_pair) { other.size <= @column_of.size }
  }

  @start_search()
  var at: Size = 0
  while at < @visits.size {
    // The rows before this position can only have columns that rows in the search hold.
    invariant @has_real_paths(rows, columns, can_pair) and @column_of == old @column_of
    invariant at <= @visits.size
    invariant every done in 0..at { @is_dead_end(@visits[done].row, rows, columns, can_pair) }
    decreases rows.size - at

    proof visits_are_few(self, rows.size, columns.size)
    if @free_column(@visits[at].row, rows, columns, can_pair) is some(column) {
      @shift_along(at, column, rows, columns, can_pair)
      return true
    }

    @extend_from(at, rows, columns, can_pair)
    at += 1
  }

  prove every other: List<Size> {
    if is_matching(other, rows, columns, can_pair) { other.size <= @column_of.size }
  } by {
    has_no_room(self, other, rows, columns, can_pair)
  }

  false
}

// Only the last search's marks are cleared, since clearing them all would take quadratic time.
fn Matcher.start_search(edit self) {
  proved require every visit in @visits { visit.row < @is_visited.size }
  claim @is_visited.size == (old @is_visited).size
  claim every row, is_visited in @is_visited {
    if is_visited {
      (old @is_visited)[row] and every visit in old @visits { visit.row != row }
    }
  }

  claim @visits.size == 1 and @visits[0].row == @column_of.size

  for visit in @visits { @is_visited[visit.row] = false }
  @visits.clear()
  @visits.push(Visit { row: @column_of.size, wanted_by: 0 })
}

// A column that isn't taken, and that this row can have. Its own position is tried first.
fn Matcher.free_column<T>(
  self,
  row: Size,
  rows: [T],
  columns: [T],
  can_pair: fn(T, T) -> Bool,
) -> Size? {
  proved require row < rows.size, @is_taken.size == columns.size
  claim match result {
    some(column) =>
      column < columns.size and not @is_taken[column] and can_pair(rows[row], columns[column])
    none => every column, is_taken in @is_taken {
      is_taken or not can_pair(rows[row], columns[column])
    }
  }

  if row < columns.size and not @is_taken[row] and can_pair(rows[row], columns[row]) { return row }
  for column, is_taken in @is_taken {
    if not is_taken and can_pair(rows[row], columns[column]) { return column }
  }

  none
}

// Visits each row that holds a column which the row at this position could have.
fn Matcher.extend_from<T>(
  edit self,
  at: Size,
  rows: [T],
  columns: [T],
  can_pair: fn(T, T) -> Bool,
) {
  proved require @has_tree(rows.size, columns.size), at < @visits.size
  claim @has_tree(rows.size, columns.size)
  claim if (old self).has_real_paths(rows, columns, can_pair) {
    @has_real_paths(rows, columns, can_pair)
  }

  claim @column_of == old @column_of and @is_taken == old @is_taken
  claim (old @visits).is_prefix_of(@visits)
  claim every holder, column in @column_of {
    @is_visited[holder]
      == ((old @is_visited)[holder] or can_pair(rows[@visits[at].row], columns[column]))
  }

  row = @visits[at].row
  for holder, column in @column_of {
    if not @is_visited[holder] and can_pair(rows[row], columns[column]) {
      @is_visited[holder] = true
      @visits.push(Visit { row: holder, wanted_by: at })
    }
  }
}

// Walks the path backward from this position. Each row on it moves to the column that has just
// become vacant, until the root.
fn Matcher.shift_along<T>(
  edit self,
  end: Size,
  free: Size,
  rows: [T],
  columns: [T],
  can_pair: fn(T, T) -> Bool,
) {
  // This is a condition, since a `proved require` can't call `can_pair` (proofs/IMPORTERS.md).
  spec is_permitted = is_matching(old @column_of, rows, columns, can_pair)
    and (old self).has_real_paths(rows, columns, can_pair)
    and can_pair(rows[(old @visits)[end].row], columns[free])

  proved require @has_tree(rows.size, columns.size), end < @visits.size
  proved require free < columns.size, not @is_taken[free]
  claim @fits(rows.size, columns.size) and @column_of.size == (old @column_of).size + 1
  claim if is_permitted { is_matching(@column_of, rows, columns, can_pair) }

  @is_taken[free] = true
  var at = end, vacant = free
  while at > 0 {
    // One column is vacant, the row here can have it, and the rows before it haven't moved yet.
    invariant at <= end and @column_of.size == (old @column_of).size
    invariant are_distinct_columns(@column_of, columns.size)
    invariant vacant < columns.size and not @column_of.has(vacant)
    invariant if is_permitted {
      is_matching(@column_of, rows, columns, can_pair)
        and can_pair(rows[@visits[at].row], columns[vacant])
    }

    invariant every column, is_taken in @is_taken {
      is_taken == (column == vacant or @column_of.has(column))
    }

    invariant every earlier in 1..at + 1 {
      @column_of[@visits[earlier].row] == (old @column_of)[@visits[earlier].row]
    }

    decreases at

    visit = @visits[at]
    vacant = replace(edit @column_of[visit.row], vacant)
    at = visit.wanted_by
  }

  @column_of.push(vacant)
}

// Whether this gives each of the first few rows a column of its own, which it can have.
pub spec fn is_matching<T: Exact>(
  column_of: [Size],
  rows: [T],
  columns: [T],
  can_pair: fn(T, T) -> Bool,
) -> Bool {
  column_of.size <= rows.size and every row, column in column_of {
    column < columns.size
      and can_pair(rows[row], columns[column])
      and every earlier in 0..row { column_of[earlier] != column }
  }
}
