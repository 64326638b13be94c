// Runs large inputs whose least totals are known, and checks the time and memory that they really
// take. growth.tests checks how those grow, and large_optimized.sh runs this as it would ship.

import recorddiff { Cost }
import ./support/checks { check, check_peak_memory, is_development_build }
import ./support/lists { shuffled }

const edit_cost = 1_000_000_000

// Returns the CPU time that it took to diff and apply.
fn check_diff(
  name: Str,
  old_numbers: [Int],
  new_numbers: [Int],
  least: Int,
  limit: Duration,
  change_cost: fn(Int, Int) -> Cost?,
) -> Duration {
  check("{name}, {old_numbers.size} by {new_numbers.size}", limit, () => {
    report = recorddiff.diff(
      old_numbers,
      new_numbers,
      (a, b) => a == b,
      _ => edit_cost,
      _ => edit_cost,
      change_cost,
    )

    report.total_cost == least and report.apply(old_numbers, (a, b) => a == b) == new_numbers
  })
}

// Applies a report with a tolerance, to records that aren't the very ones that `diff` saw.
fn check_tolerance(name: Str, old_numbers: [Int], numbers: [Int], limit: Duration) {
  report = recorddiff.diff(old_numbers, [-5], is_near, _ => 1, _ => 1, (_, _) => none)
  _ = check("{name}, {numbers.size} records", limit, () => report.apply(numbers, is_near) == [-5])
}

fn is_near(a: Int, b: Int) -> Bool { (a - b).abs() <= 1 }

fn main() {
  // Machol and Wien's table takes the full cubic time, since each new row moves all the others.
  // Its best pairing matches the smallest factors with the largest.
  side = 500
  factors = List.filled_by(side, index => index + 1)
  negated = factors.map(factor => -factor)
  least = side * (side + 1) * (side + 2) / 6
  worst = check_diff("the worst case", factors, negated, least, 60s, (a, b) => a * -b)

  // That shows how fast this machine is. Each of the rest should take less, and would take tens of
  // times as long if it grew by one more power.
  limit = worst * 5

  size = 2000
  numbers = List.filled_by(size, index => 10 * index)
  moved = shuffled(numbers.map(number => number + 1), seed: 1)
  _ = check_diff("each record moves a little", numbers, moved, size, limit, (a, b) => (a - b).abs())

  copies = List.filled(size, 7)
  _ = check_diff("all are equal", copies, copies, 0, limit, (_, _) => 1)
  _ = check_diff("all are forbidden", numbers, moved, 2 * size * edit_cost, limit, (_, _) => none)

  // Memory goes by the product of the two sizes, and not by the square of their sum.
  many = List.filled_by(100_000, index => index)
  _ = check_diff("most are removed", many, [5, 6], 99_998 * edit_cost, limit, (_, _) => 1)
  _ = check_diff("most are added", [5, 6], many, 99_998 * edit_cost, limit, (_, _) => 1)

  // Each old record takes the one above it, until the last needs every one of them to move.
  evens = List.filled_by(5000, index => 2 * index)
  odds = evens[..evens.size - 1].map(number => number + 1) + [-1]
  check_tolerance("one long chain of moves", evens, odds, limit)

  scattered = shuffled(many[..5000], seed: 1)
  check_tolerance("a tolerance and a shuffle", many[..5000], scattered, limit)

  // A pair takes 8 bytes, or 16 in a development build, and the allocator rounds each row up.
  bytes_per_pair = if is_development_build() { 20 } else { 12 }
  check_peak_memory(limit: bytes_per_pair * size * size + (8 << 20))
}
