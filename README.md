# recorddiff

Compares two unordered collections of records that have no identifiers, such as two exports of an
address book, or the objects detected in two frames. It pairs them by the Hungarian method, and
reports the cheapest set of additions, removals and modifications.

Add it to a Stet project with `stet add path/to/this/folder local/recorddiff`, and then:

```stet
import local/recorddiff

data Spot { x: Int, y: Int }

// Nothing moves more than 20 between frames, so a longer move is forbidden.
fn move_cost(from: Spot, to: Spot) -> recorddiff.Cost? {
  distance = (from.x - to.x).abs() + (from.y - to.y).abs()
  if distance <= 20 { distance } else { none }
}

fn main() {
  first = [Spot { x: 0, y: 0 }, Spot { x: 50, y: 50 }, Spot { x: 90, y: 10 }]
  second = [Spot { x: 52, y: 49 }, Spot { x: 0, y: 0 }, Spot { x: 10, y: 90 }]

  report = recorddiff.diff(
    first,
    second,
    is_equal: (a, b) => a == b,
    add_cost: _ => 15,
    remove_cost: _ => 15,
    change_cost: move_cost,
  )

  for move in report.modified { Console.print("{move.old_index} is now {move.new_index}") }
  for gone in report.removed { Console.print("{gone.old_index} has left") }
  for found in report.added { Console.print("{found.new_index} is new") }
  Console.print("total cost {report.total_cost}")

  rebuilt = report.apply(first, (a, b) => a == b)  // These are second's spots, in another order.
  Console.print("{rebuilt.size} spots")
}
```

```text
1 is now 0
2 has left
2 is new
total cost 33
3 spots
```

demo/contacts.stet compares two address books. Build and run it with
`stet build demo/contacts.stet -o tmp/contacts && tmp/contacts`.

## What you bring

| Argument | What it says |
|-|-|
| `is_equal(old, new)` | Whether a record can be left unchanged, which is free. |
| `add_cost(new)`, `remove_cost(old)` | What adding or removing a record costs. |
| `change_cost(old, new)` | What a modification costs, or `none` to forbid that pairing. It isn't asked about equal records. |

A `Cost` is an Int that's 0 or more. Returning a negative one panics in your function, so if it comes
from outside, check it first with `Cost.of(n)`. Costs needn't be symmetric or obey the triangle
inequality. No function is asked the same question twice.

## What you get

| In a `Report` | Each entry has |
|-|-|
| `added` | `new_index`, `record`, `cost` |
| `removed` | `old_index`, `record`, `cost` |
| `modified` | `old_index`, `new_index`, `old_record`, `new_record`, `cost` |
| `unchanged` | `old_index`, `new_index` |

`total_cost` is the sum of those costs, and `is_empty()` says whether there are no edits.

- **Ties** go to a report with the fewest edits, where an addition, a removal and a modification are
  one each. So a shuffled copy gives an empty report, even if edits are free. Any tie that's left
  goes the same way each time, but may go another way if an input is shuffled.
- **Overflow.** `diff` fails with `TotalTooLarge` only if the least total doesn't fit in an Int. Any
  single cost may be as large as an Int allows.
- **`report.apply(old, is_equal)`** returns the new collection, given the old one in any order. It
  fails with `RecordNotFound` if a record that it has to remove or modify isn't there. It needs
  `is_equal` to be symmetric and transitive, as `==` is, even on records that hold a NaN.
- **Size.** For n old records and m new ones, time is O(n × m × min(n, m)), and memory is about 8
  bytes for each of the n × m pairs. On our machine, 10,000 by 10,000 records that each moved a
  little took 1 s and 900 MB. The classic worst case took 10 s at 2,000 by 2,000.

## What's proved

- Every old and every new record is in the report exactly once, with its true position and cost, and
  the total is the sum of the entries. Only equal records are unchanged, and no forbidden
  pairing is used.
- No permitted pairing is cheaper, or as cheap with fewer edits.
- A modification never costs more than removing and adding.
- `diff` is refused only when no permitted pairing has a total that fits.
- Applying the report to the old collection, in any order, succeeds and gives as many of each record
  as the new collection has, counting equal records as the same.
- `diff` and `apply` end and don't panic, if your functions do the same and memory lasts.

The solver's proofs cover any table of costs. The rest are checked for a record type that's compared
by a key, with arbitrary costs and forbidden pairings (proved.stet).

Only tested: that shuffling leaves the total unchanged, the order of the entries, that no question is
asked twice, the figure in `TotalTooLarge`, and `is_empty`. The tests also compare reports with trying
every pairing, and with another solver. Time and memory are only measured, on inputs like those in
test/large.stet.
