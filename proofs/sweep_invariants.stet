// What keeps a sweep from panicking. None of this says that its guess is any good.

part of sparse_hungarian

spec fn are_transposed(costs: SparseCosts, transposed: SparseCosts) -> Bool {
  costs.is_valid()
    and transposed.is_valid()
    and transposed.removals.size == costs.additions.size
    and transposed.additions.size == costs.removals.size
}

spec fn Sweep.fits(self, costs: SparseCosts) -> Bool {
  @is_in_range() and @rows.size == costs.removals.size and @columns.size == costs.additions.size
}

spec fn Sweep.fits_transposed(self, transposed: SparseCosts) -> Bool {
  @is_in_range()
    and @rows.size == transposed.additions.size
    and @columns.size == transposed.removals.size
}

spec fn Sweep.goes_on_from(self, before: Sweep) -> Bool {
  @is_in_range()
    and @rows.size == before.rows.size
    and @columns.size == before.columns.size
    and @now == before.now
    and @steps_left <= before.steps_left
}

// Every row and column that's named exists, and no price has moved further than the clock has.
spec fn Sweep.is_in_range(self) -> Bool {
  0 <= @now <= @horizon <= 2 * weight_limit
    and @steps_left >= 0
    and (every row in @rows {
      -weight_limit <= row.price + (if row.root is none { 0 } else { @now }) <= weight_limit + @now
        and (if row.root is some(root) { root < @rows.size })
        and if row.column is some(column) { column < @columns.size }
    })
    and (every column in @columns {
      -weight_limit - @now
          <= column.price - (if column.motion is :falling_after(_) { @now } else { 0 })
          <= weight_limit
        and column.due <= @horizon
        and (if column.row is some(row) { row < @rows.size })
        and match column.motion {
          :still => true
          :falling_after(row) => row < @rows.size
          :stopped_for(end) => @has_end(end)
        }
    })
    and every event in @events.items() {
      event.time <= @horizon
        and event.index < if event.kind == :removal { @rows.size } else { @columns.size }
    }
}

spec fn Sweep.has_end(self, end: PathEnd) -> Bool {
  match end {
    :free_column(column) => column < @columns.size
    :removed_row(row) => row < @rows.size
  }
}
