import graph
import ./model { random_table, score_of }

test "a later row can push an earlier one to another column" {
  costs = Costs {
    removals: [9, 9],
    additions: [9, 9],
    links: [[:changed(1), :changed(2)], [:changed(1), :changed(8)]],
  }

  expect lightest_pairing(costs) == [1, 0]
}

test "a later row can push out one that's cheaper to remove" {
  costs = Costs { removals: [1, 9], additions: [9], links: [[:equal], [:changed(2)]] }
  expect lightest_pairing(costs) == [none, 0]
}

// The textbook reduction, with a spare column for each row and a spare row for each column.
fn padded_cost(costs: Costs, row: Int, column: Int) -> u32 {
  is_spare_row = row >= costs.removals.size
  is_spare_column = column >= costs.additions.size
  if is_spare_row and is_spare_column { return 0 }
  if is_spare_row { return u32(costs.additions[column]) }
  if is_spare_column { return u32(costs.removals[row]) }
  match costs.links[row][column] {
    :equal => 0
    :changed(cost) => u32(cost)
    :forbidden => 1_000_000
  }
}

test "the dense solver agrees with the graph library on tables that are too large to search" {
  for seed in 0..30 {
    rows = 10 + seed
    columns = 40 - seed
    var costs = random_table(seed, rows, columns, 0, 1000)

    // With so many equal pairs, nearly every row would find one, and the paths would be short.
    for edit row in costs.links {
      for edit link in row {
        if link == :equal { link = :forbidden }
      }
    }

    side = rows + columns
    padded = List.filled_by(side * side, at => padded_cost(costs, at / side, at % side))
    var least = 0
    for row, column in graph.min_cost_assignment(side, side, padded) {
      least += padded_cost(costs, row, column else panic("a square table pairs every row"))
    }

    expect score_of(costs, lightest_pairing(costs)).cost == least
  }
}
