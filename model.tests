// A slow, plain version of the spec, which tries every permitted pairing.

import ./costs { Costs }

// Scores are compared by their cost, and then by their edits.
pub data Score { cost: i128 = 0, edits: Int = 0 }

Score is Ordered

pub fn Score.with_edit(self, cost: Int) -> Score { Score { cost: @cost + cost, edits: @edits + 1 } }

pub fn best_score(costs: Costs) -> Score {
  best_from(costs, 0, List.filled_by(costs.additions.size, column => column))
}

// The best score for this row and those after it, with these columns still to be had.
fn best_from(costs: Costs, row: Int, free: [Int]) -> Score {
  if row == costs.removals.size {
    return Score { cost: free.sum(column => i128(costs.additions[column])), edits: free.size }
  }

  var best = best_from(costs, row + 1, free).with_edit(costs.removals[row])
  for column in free {
    others = free.filter(other => other != column)
    score = match costs.links[row][column] {
      :equal => best_from(costs, row + 1, others)
      :changed(cost) => best_from(costs, row + 1, others).with_edit(cost)
      :forbidden => continue
    }

    if score < best { best = score }
  }

  best
}
