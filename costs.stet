// What every possible edit costs, as plain numbers. The old records are the rows of the table, and
// the new ones are its columns.

pub type Cost = Int where 0 <= it

// How one old record could become one new record.
pub type Link = equal | changed(Cost) | forbidden

// What it costs to use this link, or none if it's forbidden.
pub fn Link.cost(self) -> Cost? {
  match self {
    :equal => 0
    :changed(cost) => cost
    :forbidden => none
  }
}

pub data Costs { removals: List<Cost>, additions: List<Cost>, links: List<List<Link>> }
  where links.size == removals.size and every row in links { row.size == additions.size }

// Gives each row its column, or none if its record is removed. Columns that are left over are
// added.
pub type Pairing = List<Size?>

// A weight orders pairings by their cost, and then by how many edits they make. An edit weighs its
// cost times this scale, plus 1. Two lists can't hold this many records, so the 1s never add up to
// a unit of cost.
pub const scale: i128 = 1 << 58

// More than any edit weighs.
pub const weight_limit: i128 = 1 << 121

// This outweighs a removal and an addition together, so the lightest pairing never has such a link.
const forbidden_weight: i128 = 2 * weight_limit

pub fn edit_weight(cost: Cost) -> i128 {
  claim result == weight_of_edit(cost)

  i128(cost) * scale + 1
}

pub fn Link.weight(self) -> i128 {
  claim result == weight_of_link(self)

  match self {
    :equal => 0
    :changed(cost) => edit_weight(cost)
    :forbidden => forbidden_weight
  }
}

// What a report needs to know of a table, whether it has every link or lists only some.
internal trait Table {
  removal(self, row: Size) -> Cost
    proved require row < @row_count()
    claim result == @in_full().removals[row]

  addition(self, column: Size) -> Cost
    proved require column < @column_count()
    claim result == @in_full().additions[column]

  link(self, row: Size, column: Size) -> Link
    proved require row < @row_count(), column < @column_count()
    claim result == @in_full().links[row][column]

  // The table with every link written out.
  spec in_full(self) -> Costs

  // A `proved require` has to use these in place of `in_full` (proofs/IMPORTERS.md).
  spec row_count(self) -> Int
  spec column_count(self) -> Int
  spec link_at(self, row: Int, column: Int) -> Link
}

pub Costs is Table {
  fn removal(self, row: Size) -> Cost { @removals[row] }
  fn addition(self, column: Size) -> Cost { @additions[column] }
  fn link(self, row: Size, column: Size) -> Link { @links[row][column] }

  spec fn in_full(self) -> Costs { self }
  spec fn row_count(self) -> Int { @removals.size }
  spec fn column_count(self) -> Int { @additions.size }
  spec fn link_at(self, row: Int, column: Int) -> Link {
    @links.get(row)?.get(column) else :forbidden
  }
}

// The rest of this file says what a pairing is and what it costs, for the claims. It's never built.

// The solvers' rules use these in place of `edit_weight` and `Link.weight` (proofs/IMPORTERS.md).
pub spec fn weight_of_edit(cost: Cost) -> Int { cost * scale + 1 }

pub spec fn weight_of_link(link: Link) -> Int {
  match link {
    :equal => 0
    :changed(cost) => weight_of_edit(cost)
    :forbidden => forbidden_weight
  }
}

// Whether every row has an entry, and each column that's named exists and is named only once.
pub spec fn is_pairing(pairing: [Size?], row_count: Int, column_count: Int) -> Bool {
  pairing.size == row_count and every row, partner in pairing {
    if partner is some(column) {
      column < column_count and every other in 0..row { pairing[other] != partner }
    }
  }
}

pub spec fn Costs.permits(self, pairing: [Size?]) -> Bool {
  is_pairing(pairing, @removals.size, @additions.size) and every row, partner in pairing {
    if partner is some(column) { @links[row][column] is not :forbidden }
  }
}

pub spec fn is_taken(pairing: [Size?], column: Int) -> Bool {
  any partner in pairing { partner is some(taken) and taken == column }
}

// The cost of the edit that a pairing makes to a row, or none if it makes no edit.
pub spec fn Costs.row_edit(self, pairing: [Size?], row: Int) -> Cost? {
  partner = try pairing.get(row)
  column = partner else return try @removals.get(row)
  if @links.get(row)?.get(column) is some(:changed(cost)) { cost } else { none }
}

pub spec fn Costs.column_edit(self, pairing: [Size?], column: Int) -> Cost? {
  if is_taken(pairing, column) { none } else { try @additions.get(column) }
}

pub spec fn Costs.total(self, pairing: [Size?]) -> Int {
  range_list(0, @removals.size).sum(row => @row_edit(pairing, row) else 0)
    + range_list(0, @additions.size).sum(column => @column_edit(pairing, column) else 0)
}

pub spec fn Costs.edit_count(self, pairing: [Size?]) -> Int {
  range_list(0, @removals.size).count(row => @row_edit(pairing, row) is not none)
    + range_list(0, @additions.size).count(column => @column_edit(pairing, column) is not none)
}

// Whether a pairing is cheaper than another, or as cheap with no more edits.
pub spec fn Costs.is_as_good(self, pairing: [Size?], other: [Size?]) -> Bool {
  @total(pairing) < @total(other)
    or (@total(pairing) == @total(other) and @edit_count(pairing) <= @edit_count(other))
}

// Whether some permitted pairing has this total, and none has a smaller one.
pub spec fn Costs.is_least_total(self, total: Int) -> Bool {
  (any pairing: Pairing { @permits(pairing) and @total(pairing) == total })
    and every other: Pairing {
      if @permits(other) { total <= @total(other) }
    }
}
