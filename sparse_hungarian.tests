import random
import ./costs { Costs, Link }
import ./hungarian
import ./model { best_score, random_table, score_of }

// A forbidden link may be listed or not, so this lists a few.
fn listing(costs: Costs) -> SparseCosts {
  var edges = List.filled(costs.removals.size, List<Edge>())
  for row, links in costs.links {
    for column, link in links {
      if link != :forbidden or (row + column) % 16 == 0 { edges[row].push(Edge { column, link }) }
    }
  }

  SparseCosts { removals: costs.removals, additions: costs.additions, edges }
}

test "a later row can push an earlier one to another column" {
  costs = Costs {
    removals: [9, 9],
    additions: [9, 9],
    links: [[:changed(1), :changed(2)], [:changed(1), :forbidden]],
  }

  expect lightest_pairing(listing(costs)) == [1, 0]
}

test "a column that's dear to add takes a row from one that isn't, or from being removed" {
  costs = Costs {
    removals: [9, 0],
    additions: [1, 9, 9],
    links: [[:equal, :changed(2), :forbidden], [:forbidden, :forbidden, :changed(5)]],
  }

  expect lightest_pairing(listing(costs)) == [1, 2]
}

test "every 2 by 2 table of a few values gets the best score" {
  links: List<Link> = [:equal, :changed(0), :changed(1), :changed(3), :forbidden]
  for choice in 0..links.size.pow(4) {
    picked = List.filled_by(4, at => links[choice / links.size.pow(at) % links.size])
    for bits in 0..16 {
      costs = Costs {
        removals: [bits & 1, bits & 2],
        additions: [(bits >> 2) & 1, (bits >> 2) & 2],
        links: [[picked[0], picked[1]], [picked[2], picked[3]]],
      }

      expect score_of(costs, lightest_pairing(listing(costs))) == best_score(costs)
    }
  }
}

type Few = Int where 0 <= it <= 5

test "it scores as well as trying every pairing" (seed: Int, rows: Few, columns: Few) {
  most = Int.max_value()
  for (low, high) in [(0, 2), (0, 50), (1, most), (most - 3, most)] {
    costs = random_table(seed, rows, columns, low, high)
    expect score_of(costs, lightest_pairing(listing(costs))) == best_score(costs)
  }
}

test "it agrees with the other solver on tables that are too large to search" {
  links_per_row = each(2, 5, 100)
  for seed in 0..20 {
    columns = 100 - 3 * seed
    var costs = random_table(seed, 40 + 3 * seed, columns, 0, if seed % 2 == 0 { 1000 } else { 5 })
    var rng = random.new(seed)
    for edit row in costs.links {
      for edit link in row {
        if link == :equal or rng.below(columns) >= links_per_row { link = :forbidden }
      }
    }

    expect score_of(costs, lightest_pairing(listing(costs)))
      == score_of(costs, hungarian.lightest_pairing(costs))
  }
}
