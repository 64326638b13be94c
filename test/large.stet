// Runs large inputs whose least totals are known, and prints how long each takes.

import random
import recorddiff { Cost }

data WrongAnswer { name: Text }

const edit_cost = 1_000_000_000

fn check(
  name: Str,
  old_numbers: [Int],
  new_numbers: [Int],
  least: Int,
  change_cost: fn(Int, Int) -> Cost?,
) {
  start = Clock.monotonic()
  report = recorddiff.diff(
    old_numbers,
    new_numbers,
    (a, b) => a == b,
    _ => edit_cost,
    _ => edit_cost,
    change_cost,
  )
  Console.print("{name}, {old_numbers.size} by {new_numbers.size}: {Clock.monotonic() - start}")

  applied = report.apply(old_numbers, (a, b) => a == b)
  if report.total_cost != least or applied.sorted() != new_numbers.sorted() {
    fail WrongAnswer { name }
  }
}

fn main() {
  size = 2000
  numbers = List.filled_by(size, index => 10 * index)
  var moved = numbers.map(number => number + 1), rng = random.new(1)
  rng.shuffle(edit moved)
  check("each record moves a little", numbers, moved, size, (a, b) => (a - b).abs())

  copies = List.filled(size, 7)
  check("all are equal", copies, copies, 0, (_, _) => 1)
  check("all are forbidden", numbers, moved, 2 * size * edit_cost, (_, _) => none)

  // Memory goes by the product of the two sizes, and not by the square of their sum.
  many = List.filled_by(100_000, index => index)
  check("most are removed", many, [5, 6], 99_998 * edit_cost, (_, _) => 1)
  check("most are added", [5, 6], many, 99_998 * edit_cost, (_, _) => 1)

  // Machol and Wien's table takes the full cubic time, since each new row moves all the others.
  // Its best pairing matches the smallest factors with the largest.
  side = 500
  factors = List.filled_by(side, index => index + 1)
  least = side * (side + 1) * (side + 2) / 6
  check("the worst case", factors, factors.map(factor => -factor), least, (a, b) => a * -b)
}
