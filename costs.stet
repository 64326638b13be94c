// What every possible edit costs, as plain numbers. The old records are the rows of the table, and
// the new ones are its columns.

pub type Cost = Int where 0 <= it

// How one old record could become one new record.
pub type Link = equal | changed(Cost) | forbidden

pub data Costs { removals: List<Cost>, additions: List<Cost>, links: List<List<Link>> }
  where links.size == removals.size and every row in links { row.size == additions.size }

// Gives each row its column, or none if its record is removed. Columns that are left over are
// added.
pub type Pairing = List<Size?>

// A weight orders pairings by their cost, and then by how many edits they make. An edit weighs its
// cost times this scale, plus 1. Two lists can't hold this many records, so the 1s never add up to
// a unit of cost.
pub const scale: i128 = 1 << 58

// More than any edit weighs.
pub const weight_limit: i128 = 1 << 121

// This outweighs a removal and an addition together, so the lightest pairing never has such a link.
const forbidden_weight: i128 = 2 * weight_limit

pub fn edit_weight(cost: Cost) -> i128 { i128(cost) * scale + 1 }

pub fn Link.weight(self) -> i128 {
  match self {
    :equal => 0
    :changed(cost) => edit_weight(cost)
    :forbidden => forbidden_weight
  }
}
