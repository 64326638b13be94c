// A table of costs that lists only some of its links. The rest are forbidden.

import ./costs { Cost, Costs, Link }

// A row's link to one column.
pub data Edge { column: Size, link: Link }

// No row lists a column twice.
pub data SparseCosts { removals: List<Cost>, additions: List<Cost>, edges: List<List<Edge>> }

pub fn SparseCosts.link(self, row: Size, column: Size) -> Link {
  if @edges[row].first_where(edge => edge.column == column) is some(edge) {
    edge.link
  } else {
    :forbidden
  }
}

// The same table, with its rows as columns and its columns as rows.
pub fn SparseCosts.transposed(self) -> SparseCosts {
  var edges = List.filled(@additions.size, List<Edge>())
  for row, listed in @edges {
    for edge in listed {
      edges[edge.column].push(Edge { column: row, link: edge.link })
    }
  }

  SparseCosts { removals: @additions, additions: @removals, edges }
}

// The table with every link written out, for the claims. It's never built.
pub spec fn SparseCosts.in_full(self) -> Costs {
  Costs {
    removals: @removals,
    additions: @additions,
    links: range_list(0, @removals.size)
      .map(row => range_list(0, @additions.size).map(column => @link(row, column))),
  }
}
