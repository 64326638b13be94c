import graph
import ./costs { Link }
import ./model { best_score, random_table, score_of }

test "a later row can push an earlier one to another column" {
  costs = Costs {
    removals: [9, 9],
    additions: [9, 9],
    links: [[:changed(1), :changed(2)], [:changed(1), :changed(8)]],
  }

  expect lightest_pairing(costs) == [1, 0]
}

test "a later row can push out one that's cheaper to remove" {
  costs = Costs { removals: [1, 9], additions: [9], links: [[:equal], [:changed(2)]] }
  expect lightest_pairing(costs) == [none, 0]
}

test "every 2 by 2 table of a few values gets the best score" {
  links: List<Link> = [:equal, :changed(0), :changed(1), :changed(3), :forbidden]
  for choice in 0..links.size.pow(4) {
    picked = List.filled_by(4, at => links[choice / links.size.pow(at) % links.size])
    for bits in 0..16 {
      costs = Costs {
        removals: [bits & 1, bits & 2],
        additions: [(bits >> 2) & 1, (bits >> 2) & 2],
        links: [[picked[0], picked[1]], [picked[2], picked[3]]],
      }

      expect score_of(costs, lightest_pairing(costs)) == best_score(costs)
    }
  }
}

type Few = Int where 0 <= it <= 5

test "it scores as well as trying every pairing" (seed: Int, rows: Few, columns: Few) {
  most = Int.max_value()
  for (low, high) in [(0, 2), (0, 50), (1, most), (most - 3, most)] {
    costs = random_table(seed, rows, columns, low, high)
    expect score_of(costs, lightest_pairing(costs)) == best_score(costs)
  }
}

// The textbook reduction, with a spare column for each row and a spare row for each column.
fn padded_cost(costs: Costs, row: Int, column: Int) -> u32 {
  is_spare_row = row >= costs.removals.size
  is_spare_column = column >= costs.additions.size
  if is_spare_row and is_spare_column { return 0 }
  if is_spare_row { return u32(costs.additions[column]) }
  if is_spare_column { return u32(costs.removals[row]) }
  match costs.links[row][column] {
    :equal => 0
    :changed(cost) => u32(cost)
    :forbidden => 1_000_000
  }
}

test "the dense solver agrees with the graph library on tables that are too large to search" {
  for seed in 0..30 {
    rows = 10 + seed
    columns = 40 - seed
    var costs = random_table(seed, rows, columns, 0, 1000)

    // With so many equal pairs, nearly every row would find one, and the paths would be short.
    for edit row in costs.links {
      for edit link in row {
        if link == :equal { link = :forbidden }
      }
    }

    side = rows + columns
    padded = List.filled_by(side * side, at => padded_cost(costs, at / side, at % side))
    var least = 0
    for row, column in graph.min_cost_assignment(side, side, padded) {
      least += padded_cost(costs, row, column else panic("a square table pairs every row"))
    }

    expect score_of(costs, lightest_pairing(costs)).cost == least
  }
}
