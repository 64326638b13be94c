// A slow, plain version of the spec, which tries every permitted pairing.

import ./costs { Costs }

// Scores are compared by their cost, and then by their edits.
pub data Score { cost: i128 = 0, edits: Int = 0 }

Score is Ordered

pub fn Score.with_edit(self, cost: Int) -> Score { Score { cost: @cost + cost, edits: @edits + 1 } }

pub fn best_score(costs: Costs) -> Score {
  best_from(costs, 0, List.filled_by(costs.additions.size, column => column))
}

// The best score for this row and those after it, with these columns still to be had.
fn best_from(costs: Costs, row: Int, free: [Int]) -> Score {
  if row == costs.removals.size {
    return Score { cost: free.sum(column => i128(costs.additions[column])), edits: free.size }
  }

  var best = best_from(costs, row + 1, free).with_edit(costs.removals[row])
  for column in free {
    others = free.filter(other => other != column)
    score = match costs.links[row][column] {
      :equal => best_from(costs, row + 1, others)
      :changed(cost) => best_from(costs, row + 1, others).with_edit(cost)
      :forbidden => continue
    }

    if score < best { best = score }
  }

  best
}

// The most rows that can each have a column of their own, given which columns each can have.
pub fn most_pairs(links: [List<Bool>], taken: [Int] = []) -> Int {
  row = links.first() else return 0
  var most = most_pairs(links[1..], taken)
  for column, is_linked in row {
    if is_linked and not taken.has(column) {
      most = max(most, 1 + most_pairs(links[1..], taken + [column]))
    }
  }

  most
}
