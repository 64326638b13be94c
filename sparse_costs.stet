// A table of costs that lists only some of its links. The rest are forbidden.

import ./costs { Cost, Costs, Link, Table }

// A row's link to one column.
pub data Edge { column: Size, link: Link }

pub data SparseCosts { removals: List<Cost>, additions: List<Cost>, edges: List<List<Edge>> }
  where edges.size == removals.size

pub SparseCosts is Table {
  fn removal(self, row: Size) -> Cost { @removals[row] }
  fn addition(self, column: Size) -> Cost { @additions[column] }

  fn link(self, row: Size, column: Size) -> Link {
    at = @edges[row].find_where(edge => edge.column == column) else return :forbidden
    @edges[row][at].link
  }

  spec fn in_full(self) -> Costs {
    opaque

    claim result.removals == @removals and result.additions == @additions
    claim every row in 0..@removals.size {
      every column in 0..@additions.size { result.links[row][column] == @link_at(row, column) }
    }

    Costs {
      removals: @removals,
      additions: @additions,
      links: range_list(0, @removals.size)
        .map(row => range_list(0, @additions.size).map(column => @link_at(row, column))),
    }
  }

  spec fn row_count(self) -> Int { @removals.size }
  spec fn column_count(self) -> Int { @additions.size }

  spec fn link_at(self, row: Int, column: Int) -> Link {
    opaque

    claim if 0 <= row < @edges.size {
      (any edge in @edges[row] { edge.column == column and edge.link == result })
        or (result == :forbidden and every edge in @edges[row] { edge.column != column })
    }

    listed = @edges.get(row) else return :forbidden
    if listed.find_where(edge => edge.column == column) is some(at) {
      listed[at].link
    } else {
      :forbidden
    }
  }
}

// The same table, with its rows as columns and its columns as rows.
internal fn SparseCosts.transposed(self) -> SparseCosts {
  proved require @is_valid()
  claim result.is_valid() and result.removals == @additions and result.additions == @removals
  claim every row in 0..@removals.size {
    every column in 0..@additions.size { result.link_at(column, row) == @link_at(row, column) }
  }

  var edges = List.filled(@additions.size, List<Edge>())
  for row, listed in @edges {
    for done, edge in listed {
      invariant @is_mirrored_in(edges, rows: row)
      invariant every earlier in 0..done {
        any mirror in edges[listed[earlier].column] { mirror.column == row }
      }

      edges[edge.column].push(Edge { column: row, link: edge.link })
    }
  }

  SparseCosts { removals: @additions, additions: @removals, edges }
}

// The rest of this file is for the claims, and is never built.

// Each edge goes to a column that exists, and no row gives a column two different links.
pub spec fn SparseCosts.is_valid(self) -> Bool {
  every row, listed in @edges {
    every edge in listed {
      edge.column < @additions.size and @link_at(row, edge.column) == edge.link
    }
  }
}

// No row lists a column twice.
pub spec fn SparseCosts.has_no_repeats(self) -> Bool {
  every listed in @edges { listed.all_distinct(edge => edge.column) }
}

// Each column's list has only true links, and has all that it has with the first few rows.
spec fn SparseCosts.is_mirrored_in(self, mirrors: [List<Edge>], rows: Int) -> Bool {
  mirrors.size == @additions.size and every column, listed in mirrors {
    (every mirror in listed {
      mirror.column < @removals.size and mirror.link == @link_at(mirror.column, column)
    })
      and every row in 0..rows {
        @link_at(row, column) == :forbidden or any mirror in listed { mirror.column == row }
      }
  }
}
