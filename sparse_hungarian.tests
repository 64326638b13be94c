import random
import ./costs { Costs }
import ./hungarian
import ./model { Few, best_score, listing, random_table, score_of }

test "a later row can push an earlier one to another column" {
  costs = Costs {
    removals: [9, 9],
    additions: [9, 9],
    links: [[:changed(1), :changed(2)], [:changed(1), :forbidden]],
  }

  expect lightest_pairing(listing(costs)) == [1, 0]
}

test "a column that's dear to add takes a row from one that isn't, or from being removed" {
  costs = Costs {
    removals: [9, 0],
    additions: [1, 9, 9],
    links: [[:equal, :changed(2), :forbidden], [:forbidden, :forbidden, :changed(5)]],
  }

  expect lightest_pairing(listing(costs)) == [1, 2]
}

test "the sparse solver agrees with the dense one on tables that are too large to search" {
  links_per_row = each(2, 5, 100)
  for seed in 0..20 {
    columns = 100 - 3 * seed
    var costs = random_table(seed, 40 + 3 * seed, columns, 0, if seed % 2 == 0 { 1000 } else { 5 })
    var rng = random.new(seed)
    for edit row in costs.links {
      for edit link in row {
        if link == :equal or rng.below(columns) >= links_per_row { link = :forbidden }
      }
    }

    expect score_of(costs, lightest_pairing(listing(costs)))
      == score_of(costs, hungarian.lightest_pairing(costs))
  }
}

fn finished(costs: SparseCosts, take start: Solver) -> Pairing {
  var solver = start
  _ = place_all(edit solver, costs, :anywhere)
  var by_columns = solver.transposed()
  _ = place_all(edit by_columns, costs.transposed(), :anywhere)
  by_columns.row_of
}

test "a wrong guess doesn't change the score" (seed: Int, rows: Few, columns: Few) {
  costs = random_table(seed, rows, columns, 0, 5)
  var rng = random.new(seed)
  prices = [0, edit_weight(2), -edit_weight(3), i128.min_value(), i128.max_value()]
  guess = Guess {
    column_of: List.filled_by(rows, _ => Size.of(rng.between(-1, columns + 1))),
    column_prices: List.filled_by(columns, _ => prices[rng.below(prices.size)]),
  }

  table = listing(costs)
  expect score_of(costs, finished(table, solver_from_guess(table, guess))) == best_score(costs)
}

// Each row is linked to the columns near its own position, so that searches are long.
fn banded_table(seed: Int, rows: Size, columns: Size, highest: Int) -> Costs {
  var costs = random_table(seed, rows, columns, 0, highest)
  for row, edit links in costs.links {
    for column, edit link in links {
      if (column - row * columns / rows).abs() > 2 {
        link = :forbidden
      } else if link is :changed(cost) {
        link = :changed(cost % 7)
      }
    }
  }

  costs
}

test "sweeps alone place every row and column, as well as the dense solver does" {
  highest = each(3, 100, 1_000_000, Int.max_value() - 1)
  for seed in 0..20 {
    costs = banded_table(seed, 50 + 2 * seed, 90 - 2 * seed, highest)
    (table, transposed) = (listing(costs), listing(costs).transposed())
    by_columns =
      solver_from_guess(table, guess_by_sweep(new_solver(table), table, transposed)).transposed()
    solver = solver_from_guess(transposed, guess_by_sweep(by_columns, transposed, table))
    expect every column in 0..costs.additions.size { is_placed(solver, transposed, column) }

    result = solver.transposed()
    expect every row in 0..costs.removals.size { is_placed(result, table, row) }
    expect score_of(costs, result.column_of) == score_of(costs, hungarian.lightest_pairing(costs))
  }
}

test "the sparse solver agrees with the dense one where long searches hand over to a sweep" {
  for seed in 0..10 {
    costs = banded_table(seed, 150 + 10 * seed, 240 - 10 * seed, highest: 1_000_000)
    expect score_of(costs, lightest_pairing(listing(costs)))
      == score_of(costs, hungarian.lightest_pairing(costs))
  }
}
