// Gives each row a column of its own, by augmenting paths. It places one row at a time, and where
// all the columns that the row can have are taken, it moves earlier rows to make room.
//
// The Hungarian solver could do this too, but it needs a table of every pair, and this keeps none.

// The rows that are placed so far, and the search for the next one, which is called the root.
type Matcher {
  column_of: List<Size>,
  is_taken: List<Bool>,
  // A breadth-first search from the root. Each search reuses these, to keep memory linear.
  visits: List<Visit>,
  is_visited: List<Bool>,
}

// A row that has to move if the row at this earlier position in the search is to have its column.
// The root comes first, and has no column to give up.
type Visit { row: Size, wanted_by: Size }

// Returns the first row that can't have a column as well as all those before it, or none if every
// row can.
//
// It takes linear time if each row can have the column at its own position, and at most cubic time
// otherwise. Where `can_pair` sorts rows and columns into kinds, moving a row never helps. So only
// a search that fails goes beyond its root, and the time is at most quadratic.
pub fn first_unmatched<T>(rows: [T], columns: [T], can_pair: fn(T, T) -> Bool) -> Size? {
  var matcher = Matcher {
    column_of: [],
    is_taken: List.filled(columns.size, false),
    visits: [],
    is_visited: List.filled(rows.size, false),
  }

  for root in 0..rows.size {
    if not matcher.place_next(rows, columns, can_pair) { return root }
  }

  none
}

// Returns false if there's no way to make room for the next row.
fn Matcher.place_next<T>(edit self, rows: [T], columns: [T], can_pair: fn(T, T) -> Bool) -> Bool {
  @start_search()
  var at: Size = 0
  while at < @visits.size {
    if @free_column(@visits[at].row, rows, columns, can_pair) is some(column) {
      @shift_along(at, column)
      return true
    }

    @extend_from(at, rows, columns, can_pair)
    at += 1
  }

  false
}

// Only the last search's marks are cleared, since clearing them all would take quadratic time.
fn Matcher.start_search(edit self) {
  for visit in @visits { @is_visited[visit.row] = false }
  @visits.clear()
  @visits.push(Visit { row: @column_of.size, wanted_by: 0 })
}

// A column that isn't taken, and that this row can have. Its own position is tried first.
fn Matcher.free_column<T>(
  self,
  row: Size,
  rows: [T],
  columns: [T],
  can_pair: fn(T, T) -> Bool,
) -> Size? {
  if row < columns.size and not @is_taken[row] and can_pair(rows[row], columns[row]) { return row }
  for column, is_taken in @is_taken {
    if not is_taken and can_pair(rows[row], columns[column]) { return column }
  }

  none
}

// Visits each row that holds a column which the row at this position could have.
fn Matcher.extend_from<T>(
  edit self,
  at: Size,
  rows: [T],
  columns: [T],
  can_pair: fn(T, T) -> Bool,
) {
  row = @visits[at].row
  for holder, column in @column_of {
    if not @is_visited[holder] and can_pair(rows[row], columns[column]) {
      @is_visited[holder] = true
      @visits.push(Visit { row: holder, wanted_by: at })
    }
  }
}

// Walks the path backward from this position. Each row on it moves to the column that has just
// become vacant, until the root.
fn Matcher.shift_along(edit self, end: Size, free: Size) {
  @is_taken[free] = true
  var at = end, vacant = free
  while at > 0 {
    visit = @visits[at]
    vacant = replace(edit @column_of[visit.row], vacant)
    at = visit.wanted_by
  }

  @column_of.push(vacant)
}
