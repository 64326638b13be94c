# recorddiff

Compares two unordered collections of records that have no identifiers, such as two exports of an
address book, or the objects detected in two frames. It pairs them by the Hungarian method, and
reports the cheapest set of additions, removals and modifications.

Add it to a Stet project with `stet add path/to/this/folder local/recorddiff`, and then:

```stet
import local/recorddiff

data Spot { x: Int, y: Int }

// Nothing moves more than 20 between frames, so a longer move is forbidden.
fn move_cost(from: Spot, to: Spot) -> recorddiff.Cost? {
  distance = (from.x - to.x).abs() + (from.y - to.y).abs()
  if distance <= 20 { distance } else { none }
}

fn main() {
  first = [Spot { x: 0, y: 0 }, Spot { x: 50, y: 50 }, Spot { x: 90, y: 10 }]
  second = [Spot { x: 52, y: 49 }, Spot { x: 0, y: 0 }, Spot { x: 10, y: 90 }]

  report = recorddiff.diff(
    first,
    second,
    is_equal: (a, b) => a == b,
    add_cost: _ => 15,
    remove_cost: _ => 15,
    change_cost: move_cost,
  )

  for move in report.modified { Console.print("{move.old_index} is now {move.new_index}") }
  for gone in report.removed { Console.print("{gone.old_index} has left") }
  for found in report.added { Console.print("{found.new_index} is new") }
  Console.print("total cost {report.total_cost}")

  rebuilt = report.apply(first, (a, b) => a == b)  // This is `second`.
  Console.print("{rebuilt.size} spots")
}
```

```text
1 is now 0
2 has left
2 is new
total cost 33
3 spots
```

demo/contacts.stet compares two address books. Build and run it with
`stet build demo/contacts.stet -o tmp/contacts && tmp/contacts`.

`diff` looks at every pair of records. For more than a few thousand, [compare by
keys](#comparing-by-keys).

## What you bring

| Argument | What it says |
|-|-|
| `is_equal(old, new)` | Whether a record can be left unchanged, which is free. |
| `add_cost(new)`, `remove_cost(old)` | What adding or removing a record costs. |
| `change_cost(old, new)` | What a modification costs, or `none` to forbid that pairing. It isn't asked about equal records. |

A `Cost` is an Int that's 0 or more. Returning a negative one panics in your function, so if it
comes from outside, check it first with `Cost.of(n)`. Costs needn't be symmetric or obey the
triangle inequality. `diff` asks each function at most once about each record or pair, and counts
duplicates as separate records.

## What you get

| In a `Report` | Each entry has |
|-|-|
| `added` | `new_index`, `record`, `cost` |
| `removed` | `old_index`, `record`, `cost` |
| `modified` | `old_index`, `new_index`, `old_record`, `new_record`, `cost` |
| `unchanged` | `old_index`, `new_index`, `old_record`, `new_record` |

`total_cost` is the sum of those costs, and `is_empty()` says whether there are no edits.

- **Ties** go to a report with the fewest edits, where an addition, a removal and a modification are
  one each. So a shuffled copy gives an empty report, even if edits are free, provided that each
  record is equal to itself. Any tie that's left goes the same way each time, but may go another way
  if an input is shuffled.
- **Overflow.** `diff` fails with `TotalTooLarge` only if the least total doesn't fit in an Int. Any
  single cost may be as large as an Int allows.
- **`report.apply(old, is_equal)`** returns the very records that `diff` was given as the new
  collection, in that order, or fails. So an unchanged record comes out in its new version.
  - It succeeds exactly when the records that you give it can be paired off, one for one, with the
    old collection's. Two can be partners if `is_equal(given, old)`, or if neither is equal to
    itself. So the old collection works in any order and with any test, even a tolerance, and the
    test needn't be the one that `diff` had.
  - It fails with `WrongSize { expected, found }` if the sizes differ. Otherwise a failure is
    `RecordNotFound { old_index }`, for the first old record that can't have a partner as well as
    all those before it. That may be an unchanged one.
  - It takes linear time in the order that `diff` saw. In another order, or if it fails, it takes at
    most quadratic time with a symmetric, transitive test such as `==`, and at most cubic time with
    any other. Its memory is linear. On our machine, 5,000 shuffled numbers took 15 ms with `==` and
    60 ms within 1 of each other. The worst case that we found, with `<=` as the test, took 27 s.
  - **It only notices what your test can tell apart.** Under `==`, a record that holds a NaN isn't
    equal to itself, so it can partner any other such record. If one has replaced another, `apply`
    still succeeds. To catch that, give it a test that compares each float's `bits()`.
- **Size.** For n old records and m new ones, `diff`'s time is O(n × m × min(n, m)), and its
  memory is about 8 bytes for each of the n × m pairs, plus the report's copy of both collections.
  On our machine, 10,000 by 10,000 records that each moved a little took 1 s and 900 MB. The worst
  case took 10 to 30 s at 2,000 by 2,000, and takes eight times as long for twice the records.
  **Ordinary input can be that slow,** even if little changed:
  - Sorted numbers that lose their first and gain a new last, where a change costs the distance and
    adding is dear. Shuffling the old collection first cut that from 25 s to 0.1 s.
  - Records that all cost different amounts to add, where every change costs the same small amount.
    That's slow even if the two collections are the same.

## Comparing by keys

`diff_by_keys` takes `diff`'s arguments and those below. It only looks at **candidates**, which are
an old record and a new one that share a key.

| Argument | What it says |
|-|-|
| `old_keys(old)`, `new_keys(new)` | A record's keys, as a list. It may be empty, and a repeated key counts once. A key can be of any type that a Map can have, if it doesn't borrow. |
| `limit` | The most candidates that you'll allow, which is 0 or more. A pair that shares several keys is one candidate. |
| `shortlist` | Optional. How many of its cheapest partners an old record may choose from. See [Shortlists](#shortlists). |

Among candidates, the rules above hold, and the report and `apply` are the same. `is_equal` and
`change_cost` are only asked about candidates, and each function at most once about each record or
pair.

**If your keys miss a true pair, it's reported as a removal and an addition,** with no warning, even
if the two records are equal. If they catch every pair that's equal or that you permit, the total is
the same as `diff`'s, unless you give a shortlist.

**For contacts,** use each field that could identify someone. Mark it with its field, so that a name
can't match an email, and leave out blanks, which everyone without a phone would share. This misses
anyone whose fields have all changed.

```stet
data Contact { name: Text, phone: Text, email: Text }
type Field = name(Text) | phone(Text) | email(Text)

fn fields_of(contact: Contact) -> List<Field> {
  var keys = List<Field>()
  if not contact.name.is_blank() { keys.push(:name(contact.name)) }
  if not contact.phone.is_blank() { keys.push(:phone(contact.phone)) }
  if not contact.email.is_blank() { keys.push(:email(contact.email)) }
  keys
}

fn fields_changed(from: Contact, to: Contact) -> recorddiff.Cost? {
  Int(from.name != to.name) + Int(from.phone != to.phone) + Int(from.email != to.email)
}

fn compare_contacts(before: [Contact], after: [Contact]) -> recorddiff.Report<Contact> {
  recorddiff.diff_by_keys(
    before,
    after,
    is_equal: (a, b) => a == b,
    add_cost: _ => 3,
    remove_cost: _ => 3,
    change_cost: fields_changed,
    old_keys: fields_of,
    new_keys: fields_of,
    limit: 1_000_000,
  )
}
```

**For a grid,** make a cell as wide as the longest move that you permit. An old object lists its
cell and the eight around it, and a new one only its own. That misses no move in the first example.

```stet
fn cell_of(spot: Spot) -> (Int, Int) { (spot.x.floor_div(20), spot.y.floor_div(20)) }

fn cells_around(spot: Spot) -> List<(Int, Int)> {
  (x, y) = cell_of(spot)
  List.filled_by(9, at => (x + at % 3 - 1, y + at / 3 - 1))
}

fn compare_frames(first: [Spot], second: [Spot]) -> recorddiff.Report<Spot> {
  recorddiff.diff_by_keys(
    first,
    second,
    is_equal: (a, b) => a == b,
    add_cost: _ => 15,
    remove_cost: _ => 15,
    change_cost: move_cost,
    old_keys: cells_around,
    new_keys: spot => [cell_of(spot)],
    limit: 5_000_000,
  )
}
```

- **Too many candidates.** If there are more than `limit`, counting those that you'd forbid, it
  fails with `TooManyCandidates { limit, key, old_count, new_count }` before it asks about any
  equality or cost. `key` is the most crowded one, with the largest product of its two counts. Of
  several, it's the first, reading the old records and each one's keys in order. The failure's
  message shows the key, so mind that if keys are private and you log it.
- **A refusal stores no candidates,** and takes no more memory than the comparison would. It does
  hold every key, so `limit` doesn't protect you from too many of those. It takes linear time if
  each old record's most widely shared key is enough to pass the limit. Otherwise it counts up to
  the limit, which took 6 s for a billion.
- **Size.** Memory is in proportion to the records, their keys and the candidates, at about 40 bytes
  a candidate. With a few keys for each record, time is at most cubic. It's close to linear if each
  record has a few candidates and a clear best partner, if any, in whatever order they come and
  whatever each costs to add or remove, with the two exceptions below. On our machine, with 200,000
  records a side, contacts took 1 s, a chain of numbers 0.5 s and a grid 1 s, each in under 350 MB.
- **1 GB allows for 6 million short keys in all,** with a few candidates for each record. For
  200,000 records a side, that's 30 keys between an old record and a new one. Text keys such as
  "5,0,10" then took 500 MB if either side had nearly all of them, and 850 MB if each had half.
  Longer keys take more, and 27 on both sides took 1.5 GB.
- **`apply` doesn't use keys.** At this size, give it the old collection in its original order,
  since another order takes quadratic time.
- **Keep adding and removing near the cost of the largest change that you believe in.** If they cost
  far more, the cheapest report moves long chains of records off their nearest partners, to save a
  removal or to make a cheaper one, and that's slow to find. A grid of 200,000 then took 6 s when
  3% left and 3% arrived, or when 3% left and removals differed widely in cost. Many chains needn't
  be very long to be slow. There, 6,000 chains of one move took under 1 s, as many of about three
  moves took 2 to 10 s, and of about seven moves, from 10 s to two minutes. If losing a record
  really is dear, a shortlist can cut those chains.
- **A stranger who has read this code may be able to craft a slow order.** We know of none, but
  nothing rules it out, since the order breaks ties and the solver's own shuffle is always the same.
  So shuffle such records yourself first, with a seed from `Random`. Indexes are then positions in
  the shuffled lists, and ties may go another way on each run. A stranger who chooses the records
  can also force long chains, in any order, so make the call inside `tasks.isolated`, with a limit
  on its CPU time.

### Shortlists

With `shortlist: N`, an old record can only be left unchanged or modified with one of its N cheapest
partners. Here, on the same grid, losing an object is dear, but each can only become one of its two
nearest, whether it's in a crowd or in the open.

```stet
fn compare_crowds(first: [Spot], second: [Spot]) -> recorddiff.Report<Spot> {
  recorddiff.diff_by_keys(
    first,
    second,
    is_equal: (a, b) => a == b,
    add_cost: _ => 1000,
    remove_cost: _ => 1000,
    change_cost: move_cost,
    old_keys: cells_around,
    new_keys: spot => [cell_of(spot)],
    limit: 5_000_000,
    shortlist: 2,
  )
}
```

**A shortlist can raise the total, and can drop a true pair,** with no warning. Say that objects at
0, 10 and 20 really move to 9, 19 and 29, which costs 27. With `shortlist: 1` above, 10 becomes 9,
20 becomes 19, 0 is removed and 29 is added, for 2,002. A total that's raised too far is refused for
overflow.

- **An old record's possible partners** are its candidates, apart from those that you forbid.
  They're ranked by the change cost alone. An equal record costs 0, and takes a place like any
  other. Any pairing that's off the shortlist counts as forbidden, and the record can always be
  removed. New records have no shortlists.
- **Partners that tie for the last place all stay,** so that shuffling the records can't change the
  total. A shortlist can then be longer than N, and drops nothing if all the partners cost the same.
- **N is 1 or more,** and a smaller one panics. If it comes from outside, check it with
  `ShortlistLength.of(n) else …`. Passing `none` is the same as leaving it out.
- **`limit` still counts every candidate,** since each is still priced and takes memory. On our
  machine, with 200,000 records a side, a chain of numbers took 0.1 s with N = 1, and crowded frames
  0.6 s and 240 MB with N = 2.

## What's proved

These hold for any costs, forbidden pairs, keys and equality test, including a tolerance. A pairing
is **permitted** if it has no pair that you forbid. By keys, each of its pairs must also be a
candidate, and be on the old record's shortlist if you give a length.

Of both `diff` and `diff_by_keys`:

- Every old and every new record is in the report exactly once, with its true position and cost, and
  the total is the sum of the entries. Each list is in order of position, and `is_empty()` says
  whether there are no edits.
- The report's pairing is permitted, and only equal records are unchanged.
- No permitted pairing is cheaper, or as cheap with fewer edits.
- A modification never costs more than removing and adding.
- You get `TotalTooLarge` only when no permitted pairing has a total that fits, and it holds the
  least total.
- Shuffling either collection, or any record's keys, changes neither the total nor whether you're
  refused. It may change which records are paired.

Of `diff_by_keys`:

- You get `TooManyCandidates` exactly when the candidates outnumber the limit. It holds that limit,
  and a key with its true counts, and no key is more crowded. Which key wins a tie is only tested.
- If the keys catch every pair that's equal or that you don't forbid, the limit isn't exceeded and
  there's no shortlist, the total or the refusal for overflow is the same as `diff`'s.
- A possible partner is on a shortlist of N exactly when fewer than N others are cheaper. So ties
  can make it longer than N, and an equal candidate is always on it, though it needn't be chosen.
- If no old record has more than N possible partners, a shortlist changes neither the total nor
  whether you're refused.

Of `apply`, on a report from either that you haven't edited:

- On any collection, it gives the very records of the new one, in order, or fails.
- It succeeds exactly when that collection can be paired off with the old one. So it succeeds on the
  old collection in any order, whatever test you give it. Two records can be partners if that test
  calls them equal, **or if neither is equal to itself,** as when both hold a NaN, however else they
  differ.
- You get `WrongSize`, with both sizes, exactly when they differ. `RecordNotFound` names the first
  old record that can't have a partner as well as those before it.

All three end and don't panic, if your functions do the same and memory lasts. A negative cost or
limit, or a shortlist below 1, panics in your own code, before the package gets it.

**Where the proofs stop.**

- They use a stand-in record type, whose costs, equality and whole-number keys can be anything at
  all (proved.stet). It has no floats, so a record that isn't equal to itself stands for a NaN.
  They're only run on your own types if you rely on them, as below.
- They assume that your functions always give the same answer to the same question.
- The bounds on time and memory are only tested. All that's proved of them is that `diff` makes at
  most min(n, m) + 1 passes in its search for each old record's partner.

### Relying on the proofs

If your module says `must not panic`, or claims something about a report, `stet prove` does the
proofs that it needs again, for your own records, keys and functions. That can take a minute the
first time.

```stet
must not panic

import local/recorddiff

pub fn old_entries(before: [Int], after: [Int]) -> Int {
  claim if succeeds { result == before.size }

  report = recorddiff.diff(before, after, (a, b) => a == b, _ => 1, _ => 1, (_, _) => 1)
  report.removed.size + report.modified.size + report.unchanged.size
}
```

**You can prove these,** with or without keys, if your own functions are proved to end and not to
panic. slow/importer_with_every_promise.sh has a wording of each that needs no proof steps, for you to copy.

- All three functions end and don't panic.
- Every record is in the report once, with its true position and cost. The lists are in order, and
  the total is their sum.
- Only equal records are unchanged, only permitted pairs are modified, and no modification costs
  more than removing and adding.
- With no shortlist, no permitted pairing is cheaper. With one, each modification keeps to it.
- The total in a `TotalTooLarge` doesn't fit in an Int.
- You get `TooManyCandidates` exactly when the candidates outnumber the limit, with its key's true
  counts.
- `apply` gives the new collection, and succeeds exactly when the records can be paired off.

**Don't count on proving the rest for your own types.** Those rules need lemmas or tables that are
private to the package:

- Any that compares two calls: that shuffling, enough keys or a long enough shortlist leaves the
  total as it is.
- That `apply` succeeds on any shuffle of the old collection, unless you show the pairing, and which
  record `RecordNotFound` names.
- That no pairing within the shortlists is cheaper, that ties go to the fewest edits, and that a
  `TotalTooLarge` holds the least total.
- That no key is more crowded than a refusal's.

Write `tested claim` for one of those, which `stet test` checks and a release accepts. `stet prove
deps` proves them all again on the stand-in type.

```stet
fn total(before: [Int], after: [Int]) -> Int {
  recorddiff.diff(before, after, (a, b) => a == b, _ => 1, _ => 1, (_, _) => 1).total_cost
}

pub fn total_in_any_order(before: [Int], after: [Int]) -> Int {
  tested claim if succeeds { result == total(before.reversed(), after) }

  total(before, after)
}
```

## What's only tested

- **How time and memory grow.** growth.tests counts steps and allocated bytes on seven patterns of
  costs, at two sizes, for square, tall and wide inputs. It does the same for `apply` under six
  equality tests, and when it fails, and for `diff_by_keys` on chains, grids, one key for all,
  shortlists and refusals, and on frames with spare records, in five orders and at five kinds of
  price. It holds them all to the bounds above. For nine ways to spread the keys, it checks that a
  refusal takes no more memory, and that swapping the sides takes at most a tenth more.
- **Real time and memory.** test/large.stet runs up to 2,000 by 2,000 and 100,000 by 2 records, and
  applies a report to 5,000 under a tolerance. It fails if an easy input takes five times as long as
  the worst case of 500 by 500, or, on Linux, if an optimized build's peak is over 12 bytes a pair
  plus 8 MB. test/large_by_keys.stet runs 200,000 records a side, as contacts, chains, grids in
  several orders, a shortlist and refusals, and fails if one takes over 10 s in an optimized build
  or, on Linux, over 1 GB. test/many_keys.sh checks the peak with 27 keys on either side, and that
  of a refusal. The times and sizes given above were measured by hand.
- That sweep.stet guesses well, which is what keeps large comparisons by keys quick. The report is
  proved to be the cheapest whatever it guesses.
- That an importer can prove what's listed above. test/importer_with_claims.sh and
  slow/importer_with_every_promise.sh try it with numbers, and with records of a name and a number.
- That each question is asked once. By keys, that equality and change costs are only asked about
  candidates, and not at all before a refusal.
- That a shuffled copy gives an empty report, and the failures' messages.
- Records with real NaNs. The tests also compare `diff`, `diff_by_keys` and `apply` with trying
  every pairing, and each solver with another.

It's checked at run time that a `Cost` or a `Limit` isn't negative, and that a `ShortlistLength` is
1 or more.
