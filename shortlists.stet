// Keeps each row of a table to a shortlist of its cheapest links.

import ./costs { Cost }
import ./sparse_costs { Edge, SparseCosts }

pub type Length = Int where 1 <= it

// Forbids each link that has `length` or more cheaper ones in its row.
internal fn restrict(take table: SparseCosts, length: Length?) -> SparseCosts {
  places = length else return table
  SparseCosts { ..table, edges: table.edges.map(edges => cheapest(edges, places)) }
}

// All the edges that tie for the last place stay. Only their order could choose among them, and
// then shuffling the records would change the total.
fn cheapest(edges: [Edge], length: Length) -> List<Edge> {
  var prices: List<Cost> = edges.filter_map(edge => edge.link.cost())
  if prices.size <= length { return edges }

  prices.sort()
  last_place = prices[length - 1]
  edges.filter(edge => edge.link.cost() is some(price) and price <= last_place)
}
