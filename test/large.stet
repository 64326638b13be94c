// Runs large inputs whose least totals are known, and checks the time and memory that they really
// take. growth.tests checks how those grow, and large_optimized.sh runs this as it would ship.

import recorddiff { Cost }
import runtime
import unix
import ./support/lists { shuffled }
import ./support/usage { cpu_time, peak_memory }

data WrongAnswer { name: Text }
data TooSlow { name: Text, limit: Duration }
data TooMuchMemory { peak_bytes: Int, limit: Int }

const edit_cost = 1_000_000_000

// Returns the CPU time that it took to diff and apply.
fn check(
  name: Str,
  old_numbers: [Int],
  new_numbers: [Int],
  least: Int,
  limit: Duration,
  change_cost: fn(Int, Int) -> Cost?,
) -> Duration {
  start = cpu_time()
  report = recorddiff.diff(
    old_numbers,
    new_numbers,
    (a, b) => a == b,
    _ => edit_cost,
    _ => edit_cost,
    change_cost,
  )

  applied = report.apply(old_numbers, (a, b) => a == b)
  taken = cpu_time() - start
  Console.print("{name}, {old_numbers.size} by {new_numbers.size}: {taken}")

  if report.total_cost != least or applied != new_numbers { fail WrongAnswer { name } }

  if taken > limit { fail TooSlow { name, limit } }
  taken
}

// Applies a report with a tolerance, to records that aren't the very ones that `diff` saw.
fn check_tolerance(name: Str, old_numbers: [Int], numbers: [Int], limit: Duration) {
  report = recorddiff.diff(old_numbers, [-5], is_near, _ => 1, _ => 1, (_, _) => none)
  start = cpu_time()
  applied = report.apply(numbers, is_near)
  taken = cpu_time() - start
  Console.print("{name}, {numbers.size} records: {taken}")

  if applied != [-5] { fail WrongAnswer { name } }
  if taken > limit { fail TooSlow { name, limit } }
}

fn is_near(a: Int, b: Int) -> Bool { (a - b).abs() <= 1 }

// A pair takes 8 bytes, or 16 in a development build, and the allocator rounds each row up.
fn check_memory(most_pairs: Int) {
  bytes_per_pair = if runtime.read(:development_build) == 1 { 20 } else { 12 }
  limit = bytes_per_pair * most_pairs + (8 << 20)
  peak_bytes = peak_memory()
  Console.print("at most {peak_bytes.with_commas()} bytes, for {most_pairs.with_commas()} pairs")
  if peak_bytes > limit { fail TooMuchMemory { peak_bytes, limit } }
}

fn main() {
  // Machol and Wien's table takes the full cubic time, since each new row moves all the others.
  // Its best pairing matches the smallest factors with the largest.
  side = 500
  factors = List.filled_by(side, index => index + 1)
  negated = factors.map(factor => -factor)
  least = side * (side + 1) * (side + 2) / 6
  worst = check("the worst case", factors, negated, least, 60s, (a, b) => a * -b)

  // That shows how fast this machine is. Each of the rest should take less, and would take tens of
  // times as long if it grew by one more power.
  limit = worst * 5

  size = 2000
  numbers = List.filled_by(size, index => 10 * index)
  moved = shuffled(numbers.map(number => number + 1), seed: 1)
  _ = check("each record moves a little", numbers, moved, size, limit, (a, b) => (a - b).abs())

  copies = List.filled(size, 7)
  _ = check("all are equal", copies, copies, 0, limit, (_, _) => 1)
  _ = check("all are forbidden", numbers, moved, 2 * size * edit_cost, limit, (_, _) => none)

  // Memory goes by the product of the two sizes, and not by the square of their sum.
  many = List.filled_by(100_000, index => index)
  _ = check("most are removed", many, [5, 6], 99_998 * edit_cost, limit, (_, _) => 1)
  _ = check("most are added", [5, 6], many, 99_998 * edit_cost, limit, (_, _) => 1)

  // Each old record takes the one above it, until the last needs every one of them to move.
  evens = List.filled_by(5000, index => 2 * index)
  odds = evens[..evens.size - 1].map(number => number + 1) + [-1]
  check_tolerance("one long chain of moves", evens, odds, limit)

  scattered = shuffled(many[..5000], seed: 1)
  check_tolerance("a tolerance and a shuffle", many[..5000], scattered, limit)

  if unix.Process.system() == :linux { check_memory(most_pairs: size * size) }
}
