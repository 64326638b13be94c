// Compares two frames of 200,000 objects in three dimensions, checks the answer, and prints the
// peak memory. Its arguments are the side that lists 27 keys, "old" or "new", and the limit.

import recorddiff { Limit, TooManyCandidates }
import ./checks { check, peak_memory, time_limit_by_keys }

data Spot { x: Size, y: Size, z: Size }

const size = 200_000

fn cells_of(spot: Spot, with_neighbors: Bool) -> List<Text> {
  (x, y, z) = (spot.x / 20, spot.y / 20, spot.z / 20)
  if not with_neighbors { return ["{x},{y},{z}"] }
  List.filled_by(27, at => "{x + at % 3 - 1},{y + at / 3 % 3 - 1},{z + at / 9 - 1}")
}

fn is_right(side: Str, limit: Limit) -> Bool {
  spots = List.filled_by(size, at => Spot {
    x: 100 * (at % 60),
    y: 100 * (at / 60 % 60),
    z: 100 * (at / 3600),
  })

  report = recorddiff.diff_by_keys(
    spots,
    spots.map(spot => Spot { ..spot, x: spot.x + 1 }),
    is_equal: (a, b) => a == b,
    add_cost: _ => 15,
    remove_cost: _ => 15,
    change_cost: (a, b) => (a.x - b.x).abs() + (a.y - b.y).abs() + (a.z - b.z).abs(),
    old_keys: spot => cells_of(spot, with_neighbors: side == "old"),
    new_keys: spot => cells_of(spot, with_neighbors: side == "new"),
    limit: limit,
  ) catch TooManyCandidates(refusal) {
    return limit < size
      and refusal == TooManyCandidates<Text> { limit, key: "0,0,0", old_count: 1, new_count: 1 }
  }

  limit >= size and report.total_cost == size
}

fn main() {
  [side, limit] = Env.args() else panic("many_keys.sh gives both arguments")
  _ = check(
    "many keys on the {side} records, under a limit of {limit}",
    time_limit_by_keys(),
    () => {
      is_right("{side}", limit.to_int() else panic("the limit is a number"))
    },
  )

  Console.print("{peak_memory()}")
}
