// What's true of the matcher between rows, and of a search between its steps.

part of matching

spec fn are_distinct_columns(column_of: [Size], column_count: Int) -> Bool {
  every row, column in column_of {
    column < column_count and every earlier in 0..row { column_of[earlier] != column }
  }
}

// The columns that are taken are just those that the placed rows have, and only the rows in the
// last search are marked.
spec fn Matcher.fits(self, row_count: Int, column_count: Int) -> Bool {
  @column_of.size <= row_count
    and are_distinct_columns(@column_of, column_count)
    and @is_taken.size == column_count
    and (every column, is_taken in @is_taken { is_taken == @column_of.has(column) })
    and @is_visited.size == row_count
    and (every visit in @visits { visit.row < row_count })
    and every row, is_visited in @is_visited {
      if is_visited {
        any visit in @visits { visit.row == row }
      }
    }
}

// The search starts at the root. It has each other row once, after the one that wants its column.
spec fn Matcher.has_tree(self, row_count: Int, column_count: Int) -> Bool {
  @fits(row_count, column_count)
    and @visits.size > 0
    and @visits[0].row == @column_of.size
    and every at in 1..@visits.size {
      @visits[at].row < @column_of.size
        and @is_visited[@visits[at].row]
        and @visits[at].wanted_by < at
        and every earlier in 0..at { @visits[earlier].row != @visits[at].row }
    }
}

// Each row in the search could have the columns that it wants.
spec fn Matcher.has_real_paths<T: Exact>(
  self,
  rows: [T],
  columns: [T],
  can_pair: fn(T, T) -> Bool,
) -> Bool {
  @has_tree(rows.size, columns.size) and every at in 1..@visits.size {
    can_pair(rows[@visits[@visits[at].wanted_by].row], columns[@column_of[@visits[at].row]])
  }
}

// Each column that this row can have is held by a row in the search.
spec fn Matcher.is_dead_end<T: Exact>(
  self,
  row: Size,
  rows: [T],
  columns: [T],
  can_pair: fn(T, T) -> Bool,
) -> Bool {
  @fits(rows.size, columns.size)
    and row < rows.size
    and (every column, is_taken in @is_taken {
      is_taken or not can_pair(rows[row], columns[column])
    })
    and every holder, column in @column_of {
      @is_visited[holder] or not can_pair(rows[row], columns[column])
    }
}

// The root holds no column, so a search has no more rows than the root and those that are placed.
proof fn visits_are_few(matcher: Matcher, row_count: Int, column_count: Int) {
  require matcher.has_tree(row_count, column_count)
  claim matcher.visits.size <= matcher.column_of.size + 1

  pigeonhole_in_range(matcher.visits, visit => visit.row, 0, matcher.column_of.size + 1)
}

// If a search finds only dead ends, its rows have one column too few between them. So no matching
// has them all.
proof fn has_no_room<T: Exact>(
  matcher: Matcher,
  other: [Size],
  rows: [T],
  columns: [T],
  can_pair: fn(T, T) -> Bool,
) {
  require matcher.has_real_paths(rows, columns, can_pair),
    is_matching(other, rows, columns, can_pair)
  require every visit in matcher.visits { matcher.is_dead_end(visit.row, rows, columns, can_pair) }
  claim other.size <= matcher.column_of.size

  if other.size > matcher.column_of.size {
    held = matcher.visits[1..].map(visit => matcher.column_of.get(visit.row) else 0)

    // The other matching would have to give each row in the search one of the columns they hold
    // now.
    prove every visit in matcher.visits { held.has(other.get(visit.row) else 0) }

    pigeonhole(matcher.visits, visit => other.get(visit.row) else 0, held)
  }
}
