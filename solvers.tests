// Holds both solvers to the slow model.

import ./costs { Costs, Link, Pairing }
import ./hungarian
import ./model { Few, best_score, listing, random_table, score_of }
import ./sparse_hungarian

type Solver = dense | sparse

fn Solver.lightest_pairing(self, costs: Costs) -> Pairing {
  match self {
    :dense => hungarian.lightest_pairing(costs)
    :sparse => sparse_hungarian.lightest_pairing(listing(costs))
  }
}

test "each solver gets the best score on every 2 by 2 table of a few values" {
  solver = each(Solver.all)
  links: List<Link> = [:equal, :changed(0), :changed(1), :changed(3), :forbidden]
  for choice in 0..links.size.pow(4) {
    picked = List.filled_by(4, at => links[choice / links.size.pow(at) % links.size])
    for bits in 0..16 {
      costs = Costs {
        removals: [bits & 1, bits & 2],
        additions: [(bits >> 2) & 1, (bits >> 2) & 2],
        links: [[picked[0], picked[1]], [picked[2], picked[3]]],
      }

      expect score_of(costs, solver.lightest_pairing(costs)) == best_score(costs)
    }
  }
}

test "each solver scores as well as trying every pairing" (seed: Int, rows: Few, columns: Few) {
  solver = each(Solver.all)
  most = Int.max_value()
  for (low, high) in [(0, 2), (0, 50), (1, most), (most - 3, most)] {
    costs = random_table(seed, rows, columns, low, high)
    expect score_of(costs, solver.lightest_pairing(costs)) == best_score(costs)
  }
}
