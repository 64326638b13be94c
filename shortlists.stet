// Keeps each row of a table to a shortlist of its cheapest links.

import ./costs { Cost, Costs, Link }
import ./sparse_costs { Edge, SparseCosts }

pub type Length = Int where 1 <= it

// Forbids each link that has `length` or more cheaper ones in its row.
internal fn restrict(take table: SparseCosts, length: Length?) -> SparseCosts {
  spec full = (old table).in_full()

  proved require table.is_valid(), table.has_no_repeats()
  claim result.is_valid()
  claim is_restriction(result.in_full(), full, length)

  places = length else return table
  prove every row, edges in table.edges {
    every edge in edges {
      edges.count(other => is_cheaper(other.link, edge.link))
        == full.links[row].count(other => is_cheaper(other, edge.link))
    }
  } by {
    edges_count_as_links(edges, full.links[row], edge.link)
  }

  SparseCosts { ..table, edges: table.edges.map(edges => cheapest(edges, places)) }
}

// All the edges that tie for the last place stay. Only their order could choose among them, and
// then shuffling the records would change the total.
fn cheapest(edges: [Edge], length: Length) -> List<Edge> {
  claim every edge in result { edges.has(edge) }
  claim every edge in edges {
    if edge.link != :forbidden {
      result.has(edge) == (edges.count(other => is_cheaper(other.link, edge.link)) < length)
    }
  }

  var prices: List<Cost> = edges.filter_map(edge => edge.link.cost())
  prove every edge in edges {
    if edge.link.cost() is some(price) {
      prices.has(price)
        and prices.count(other => other < price)
          == edges.count(other => is_cheaper(other.link, edge.link))
    }
  } by {
    if edge.link.cost() is some(price) { prices_count_as_edges(edges, edge.link, price) }
  }

  if prices.size <= length { return edges }

  prices.sort()
  last_place = prices[length - 1]
  prove every price: Cost {
    (price <= last_place) == (prices.count(other => other < price) < length)
  } by {
    sorted_rank(prices, length - 1, price)
  }

  edges.filter(edge => edge.link.cost() is some(price) and price <= last_place)
}

// The rest of this file is for the claims, and is never built.

// `kept` is the same table as `full`, but it forbids each link that's off its row's shortlist.
pub spec fn is_restriction(kept: Costs, full: Costs, length: Length?) -> Bool {
  kept.removals == full.removals
    and kept.additions == full.additions
    and every row, links in full.links {
      every column, link in links {
        kept.links[row][column] == if has_place(link, links, length) { link } else { :forbidden }
      }
    }
}

// Whether this is the least total of the pairings that keep to the shortlists.
pub spec fn is_least_total(full: Costs, length: Length?, total: Int) -> Bool {
  opaque

  any kept: Costs {
    is_restriction(kept, full, length) and kept.is_least_total(total)
  }
}

// Whether fewer than `length` of these links are cheaper. With no length, every link has a place.
pub spec fn has_place(link: Link, links: [Link], length: Length?) -> Bool {
  opaque

  // However many duplicates there are, a shortlist never keeps equal records apart.
  claim if link == :equal { result }

  places = length else return true
  links.count(other => is_cheaper(other, link)) < places
}

// This doesn't use `Link.cost`, so that a slip there can't change the claims too.
pub spec fn is_cheaper(link: Link, than: Link) -> Bool {
  :changed(price) = than else return false
  match link {
    :equal => 0 < price
    :changed(cost) => cost < price
    :forbidden => false
  }
}

// A price is no more than the one at this position just when no more than that many are cheaper.
proof fn sorted_rank(prices: [Cost], at: Int, price: Int) {
  require 0 <= at < prices.size
  require every later in 0..prices.size {
    every earlier in 0..later { prices[earlier] <= prices[later] }
  }

  claim (price <= prices[at]) == (prices.count(other => other < price) <= at)
}

proof fn prices_count_as_edges(edges: [Edge], than: Link, price: Cost) {
  require than.cost() == price
  decreases edges.size
  claim edges.filter_map(edge => edge.link.cost()).count(other => other < price)
    == edges.count(edge => is_cheaper(edge.link, than))

  if edges.size > 0 { prices_count_as_edges(edges[..edges.size - 1], than, price) }
}

// A row has as many cheaper edges as it has cheaper links when it's written out in full.
proof fn edges_count_as_links(edges: [Edge], links: [Link], than: Link) {
  require edges.all_distinct(edge => edge.column)
  require every edge in edges { edge.column < links.size and links[edge.column] == edge.link }
  require every column, link in links {
    link == :forbidden or any edge in edges { edge.column == column }
  }

  decreases edges.size
  claim edges.count(edge => is_cheaper(edge.link, than))
    == links.count(link => is_cheaper(link, than))

  if edges.last() is some(last) {
    edges_count_as_links(edges[..edges.size - 1], links.with_item_at(last.column, :forbidden), than)
  }
}
