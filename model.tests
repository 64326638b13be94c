// A slow, plain version of the spec, which tries every permitted pairing, and the helpers that
// compare the solvers with it.

import random
import ./costs { Cost, Costs, Link, Pairing }
import ./sparse_costs { Edge, SparseCosts }

// Scores are compared by their cost, and then by their edits.
pub data Score { cost: i128 = 0, edits: Int = 0 }

Score is Ordered

pub fn Score.with_edit(self, cost: Int) -> Score { Score { cost: @cost + cost, edits: @edits + 1 } }

pub fn best_score(costs: Costs) -> Score {
  best_from(costs, 0, List.filled_by(costs.additions.size, column => column))
}

// The best score for this row and those after it, with these columns still to be had.
fn best_from(costs: Costs, row: Int, free: [Int]) -> Score {
  if row == costs.removals.size {
    return Score { cost: free.sum(column => i128(costs.additions[column])), edits: free.size }
  }

  var best = best_from(costs, row + 1, free).with_edit(costs.removals[row])
  for column in free {
    others = free.filter(other => other != column)
    score = match costs.links[row][column] {
      :equal => best_from(costs, row + 1, others)
      :changed(cost) => best_from(costs, row + 1, others).with_edit(cost)
      :forbidden => continue
    }

    if score < best { best = score }
  }

  best
}

// Each row takes its cheapest links, a price at a time, until it has `length` or none are left. The
// rest are forbidden.
pub fn with_shortlists(take costs: Costs, length: Int) -> Costs {
  links = costs.links.map(row => {
    var kept = List.filled(row.size, Link.forbidden), left = copy row
    while kept.count(link => link != :forbidden) < length {
      least = left.filter_map(price_of).min() else break
      for column, link in row {
        if price_of(link) == least { swap(edit kept[column], edit left[column]) }
      }
    }

    kept
  })

  Costs { ..costs, links }
}

fn price_of(link: Link) -> Int? {
  if link is :changed(cost) { cost } else if link is :equal { 0 } else { none }
}

// Also checks that the pairing is a permitted one.
pub fn score_of(costs: Costs, pairing: Pairing) -> Score {
  expect pairing.size == costs.removals.size
  var score = Score {}, taken = Set<Int>()
  for row, partner in pairing {
    column = partner else {
      score = score.with_edit(costs.removals[row])
      continue
    }

    expect not taken.has(column) and costs.links[row][column] != :forbidden
    taken.add(column)
    if costs.links[row][column] is :changed(cost) { score = score.with_edit(cost) }
  }

  for column, cost in costs.additions {
    if not taken.has(column) { score = score.with_edit(cost) }
  }

  score
}

// Few enough rows or columns to try every pairing.
pub type Few = Int where 0 <= it <= 5

pub fn random_table(seed: Int, rows: Size, columns: Size, low: Cost, high: Cost) -> Costs {
  var rng = random.new(seed)
  Costs {
    removals: List.filled_by(rows, _ => rng.between(low, high)),
    additions: List.filled_by(columns, _ => rng.between(low, high)),
    links: List.filled_by(rows, _ => List.filled_by(columns, _ => match rng.below(10) {
      0 => Link.equal
      1 | 2 => Link.forbidden
      else => Link.changed(rng.between(low, high))
    })),
  }
}

// The same table, as the sparse solver takes it. A forbidden link may be listed or not, so this
// lists a few.
pub fn listing(costs: Costs) -> SparseCosts {
  var edges = List.filled(costs.removals.size, List<Edge>())
  for row, links in costs.links {
    for column, link in links {
      if link != :forbidden or (row + column) % 16 == 0 { edges[row].push(Edge { column, link }) }
    }
  }

  SparseCosts { removals: costs.removals, additions: costs.additions, edges }
}

// The most rows that can each have a column of their own, given which columns each can have.
pub fn most_pairs(links: [List<Bool>], taken: [Int] = []) -> Int {
  row = links.first() else return 0
  var most = most_pairs(links[1..], taken)
  for column, is_linked in row {
    if is_linked and not taken.has(column) {
      most = max(most, 1 + most_pairs(links[1..], taken + [column]))
    }
  }

  most
}
