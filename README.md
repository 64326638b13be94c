# recorddiff

This Stet package compares two unordered collections of records that have no identifiers, such as
two exports of an address book, or the objects detected in two frames of a video. You say what it
costs to add, remove or change a record. It works out which old record became which new one, by the
Hungarian method, and reports the cheapest set of edits.

The report is [proved](#whats-proved) to be the cheapest that you permit. Time and memory are
[only tested](#whats-only-tested).

## Which call to use

- **Start with `diff`** if you have up to a few thousand records a side. It looks at every pair, so
  it can't miss one.
- **[Compare by keys](#comparing-by-keys)** if you have more, and can say what a true pair has in
  common, such as a phone number or a cell of a grid. `diff_by_keys` can compare 200,000 records a
  side in about a second, but it misses any pair that shares no key.
- **Add a [shortlist](#shortlists)** to the keys if losing a record is dear, and you'd still rather
  lose one than move a long chain of others off their nearest partners. It can raise the total.

## Your first comparison

Make a project and add the package to it, with this folder's full path for `path/to/recorddiff`.

```sh
stet new spots tool empty
cd spots
stet add path/to/recorddiff local/recorddiff
```

Replace src/main.stet with this program, which follows three objects from one frame to the next.

```stet
import local/recorddiff

data Spot { x: Int, y: Int }

// Nothing moves more than 20 between frames, so a longer move is forbidden.
fn move_cost(from: Spot, to: Spot) -> recorddiff.Cost? {
  distance = (from.x - to.x).abs() + (from.y - to.y).abs()
  if distance <= 20 { distance } else { none }
}

fn main() {
  first = [Spot { x: 0, y: 0 }, Spot { x: 50, y: 50 }, Spot { x: 90, y: 10 }]
  second = [Spot { x: 52, y: 49 }, Spot { x: 0, y: 0 }, Spot { x: 10, y: 90 }]

  report = recorddiff.diff(
    first,
    second,
    is_equal: (a, b) => a == b,
    add_cost: _ => 15,
    remove_cost: _ => 15,
    change_cost: move_cost,
  )

  for move in report.modified { Console.print("{move.old_index} is now {move.new_index}") }
  for gone in report.removed { Console.print("{gone.old_index} has left") }
  for found in report.added { Console.print("{found.new_index} is new") }
  Console.print("total cost {report.total_cost}")

  rebuilt = report.apply(first, (a, b) => a == b)  // This is `second`.
  Console.print("{rebuilt.size} spots")
}
```

Then `stet run` prints this.

```text
1 is now 0
2 has left
2 is new
total cost 33
3 spots
```

A second example compares two address books. To run it, use
`stet build demo/contacts.stet -o tmp/contacts && tmp/contacts` in this folder.

### What you bring

| Argument | What it says |
|-|-|
| `is_equal(old, new)` | Whether a record can be left unchanged, which is free. |
| `add_cost(new)`, `remove_cost(old)` | What adding or removing a record costs. |
| `change_cost(old, new)` | What a modification costs, or `none` to forbid that pairing. It isn't asked about equal records. |

A `Cost` is an Int that's 0 or more. Returning a negative one panics in your function, so if it
comes from outside, check it first with `Cost.of(n)`. Costs needn't be symmetric or obey the
triangle inequality. Each function is asked at most once about each record or pair, and duplicates
count as separate records.

### What you get

| In a `Report` | Each entry has |
|-|-|
| `added` | `new_index`, `record`, `cost` |
| `removed` | `old_index`, `record`, `cost` |
| `modified` | `old_index`, `new_index`, `old_record`, `new_record`, `cost` |
| `unchanged` | `old_index`, `new_index`, `old_record`, `new_record` |

`added` is in order of `new_index`, and the other lists are in order of `old_index`. `total_cost` is
the sum of the costs, and `is_empty()` says whether there are no edits.

If several reports are equally cheap, you get one with the fewest edits, where an addition, a
removal and a modification are one each. So a shuffled copy gives an empty report, even if edits are
free, provided that each record is equal to itself. Any tie that's left goes the same way each time,
but may go another way if an input is shuffled.

Any single cost may be as large as an Int allows. The call fails with `TotalTooLarge` only if the
least total doesn't fit in an Int.

## Applying a report

`report.apply(old, is_equal)` returns the very records that you gave as the new collection, in that
order, or fails. So an unchanged record comes out in its new version.

It succeeds exactly when the records that you give it can be paired off, one for one, with the old
collection's. Two can be partners if `is_equal(given, old)`, or if neither is equal to itself. So
the old collection works in any order and with any test, even a tolerance, and the test needn't be
the one that `diff` had.

If the sizes differ, it fails with `WrongSize { expected, found }`. Any other failure is
`RecordNotFound { old_index }`, for the first old record that can't have a partner as well as all
those before it. That may be an unchanged one.

- **It only notices what your test can tell apart.** Under `==`, a record that holds a NaN isn't
  equal to itself, so it can partner any other such record. If one has replaced another, `apply`
  still succeeds. To catch that, give it a test that compares each float's `bits()`.
- **Dropping entries from a report can reorder the result, or make it fail.** `apply` takes the
  records in the entries to be the two collections. Take the report from [10, 20, 30] to
  [100, 200, 10, 20, 31]. Without its additions, it gives [10, 31, 20]. Without its modification, it
  fails with `WrongSize`.
- **It doesn't use keys.** Give it a large collection in its original order, since another order
  takes quadratic time or more.

## Comparing by keys

`diff_by_keys` takes `diff`'s arguments and those below. It only looks at **candidates**, which are
an old record and a new one that share a key, and only asks `is_equal` and `change_cost` about
those. Among the candidates, all the rules above hold.

| Argument | What it says |
|-|-|
| `old_keys(old)`, `new_keys(new)` | A record's keys, as a list. It may be empty, and a repeated key counts once. A key can be of any type that a Map can have, if it doesn't borrow. |
| `limit` | The most candidates that you'll allow, which is 0 or more. A pair that shares several keys is one candidate. |
| `shortlist` | How many of its cheapest partners an old record may choose from. You can leave it out. |

**If your keys miss a true pair, it's reported as a removal and an addition,** with no warning, even
if the two records are equal. If they catch every pair that's equal or that you permit, the total is
the same as `diff`'s, unless you give a shortlist.

### Keys for contacts

Use each field that could identify someone. Mark it with its field, so that a name can't match an
email, and leave out blanks, which everyone without a phone would share.

```stet
data Contact { name: Text, phone: Text, email: Text }
type Field = name(Text) | phone(Text) | email(Text)

fn fields_of(contact: Contact) -> List<Field> {
  var keys = List<Field>()
  if not contact.name.is_blank() { keys.push(:name(contact.name)) }
  if not contact.phone.is_blank() { keys.push(:phone(contact.phone)) }
  if not contact.email.is_blank() { keys.push(:email(contact.email)) }
  keys
}

fn fields_changed(from: Contact, to: Contact) -> recorddiff.Cost? {
  Int(from.name != to.name) + Int(from.phone != to.phone) + Int(from.email != to.email)
}

fn compare_contacts(before: [Contact], after: [Contact]) -> recorddiff.Report<Contact> {
  recorddiff.diff_by_keys(
    before,
    after,
    is_equal: (a, b) => a == b,
    add_cost: _ => 3,
    remove_cost: _ => 3,
    change_cost: fields_changed,
    old_keys: fields_of,
    new_keys: fields_of,
    limit: 1_000_000,
  )
}
```

**These keys miss anyone who keeps no filled-in field.** A contact with only a name, which changes
from Ann to Anne, is removed and added. So is a wholly blank contact, even if it hasn't changed.

### Keys for a grid

Make a cell as wide as the longest move that you permit. An old object lists its cell and the eight
around it, and a new one lists only its own. So pass `old_keys: cells_around` and
`new_keys: spot => [cell_of(spot)]`, which miss no move that the first example permits.

```stet
fn cell_of(spot: Spot) -> (Int, Int) { (spot.x.floor_div(20), spot.y.floor_div(20)) }

fn cells_around(spot: Spot) -> List<(Int, Int)> {
  (x, y) = cell_of(spot)
  List.filled_by(9, at => (x + at % 3 - 1, y + at / 3 - 1))
}
```

### Too many candidates

If there are more candidates than `limit`, counting those that you'd forbid, the call fails with
`TooManyCandidates { limit, key, old_count, new_count }` before it asks about any equality or cost.
`key` is the most crowded one, with the largest product of its two counts. Of several, it's the
first, reading the old records and each one's keys in order.

- **The failure's message shows the key,** so mind that if keys are private and you log it.
- **`limit` doesn't protect you from too many keys.** A refusal stores no candidates, and takes no
  more memory than the comparison would, but it does hold every key.
- **A function that compares by two types of key doesn't build** until it catches one of the two
  `TooManyCandidates` failures, since Stet doesn't let it fail with both. Write
  `catch TooManyCandidates(refusal) { … }` after one of the calls.

## Shortlists

With `shortlist: N`, an old record can only be left unchanged or modified with one of its N cheapest
partners. Say that losing an object on the grid above is dear, so that adding or removing
costs 1,000. If you add `shortlist: 2` after the limit, each object can only become one of its two
nearest, whether it's in a crowd or in the open.

An old record's **possible partners** are its candidates, apart from those that you forbid. They're
ranked by the change cost alone. An equal record costs 0, and takes a place like any other. A pair
that's off the shortlist counts as forbidden, and the record can always be removed. New records have
no shortlists.

Partners that tie for the last place all stay, so that shuffling the records can't change the total.
A shortlist can then be longer than N, and drops nothing if all the partners cost the same.

- **A shortlist can raise the total, and can drop a true pair,** with no warning. Say that objects
  at 0, 10 and 20 really move to 9, 19 and 29, which costs 27. With those costs and `shortlist: 1`,
  10 becomes 9, 20 becomes 19, 0 is removed and 29 is added, for 2,002. A total that's raised too
  far is refused for overflow.
- **It doesn't always give fewer wrong pairs.** On a regular grid, ties can make a shortlist of 2
  join more wrong pairs than no shortlist does.
- **N is 1 or more,** and a smaller one panics. Passing `none` is the same as leaving it out.
- **`ShortlistLength.of(0)` gives `none`, which means no shortlist** if you pass it straight in. So
  if N comes from outside, check it with `ShortlistLength.of(n) else …`.
- **`limit` still counts every candidate,** since each is still priced and takes memory.

## Time and memory

### The bounds

**`diff`** takes O(n × m × min(n, m)) time for n old records and m new ones, so its worst case takes
eight times as long for twice the records. Its memory is about 8 bytes for each of the n × m pairs,
plus the report's copy of both collections.

**`diff_by_keys`** takes memory in proportion to the records, their keys and the candidates, at
about 40 bytes a candidate. With a few candidates for each record, 1 GB allows for 6 million short
keys in all. For 200,000 records a side, that's 30 keys between an old record and a new one. Longer
keys take more.

With a few keys for each record, its time is at most cubic. It's close to linear if each record has
a few candidates and a clear best partner, if any, in whatever order they come and whatever each
costs to add or remove. The two exceptions are long chains and crafted orders, which are below.

**A refusal** takes linear time if each old record's most widely shared key is enough to pass the
limit. Otherwise it counts up to the limit, and that's slower if pairs share many keys.

**`apply`** takes linear memory, and linear time in the order that `diff` saw. In another order, or
if it fails, it takes at most quadratic time with a symmetric, transitive test such as `==`, and at
most cubic time with any other.

### What can be slow

- **Ordinary input can be `diff`'s worst case, even if little has changed.** One such input is
  sorted numbers that lose their first and gain a new last, where a change costs the distance and
  adding is dear. Shuffling the old collection first cures that one. Another is records that all
  cost different amounts to add, where every change costs the same small amount. That's slow even if
  the two collections are the same.
- **Long chains are slow to find by keys.** If adding and removing cost far more than a change, the
  cheapest report moves chains of records off their nearest partners, to save a removal or to make a
  cheaper one. A chain of more than about three moves counts as long, and many chains needn't be
  very long to be slow. So keep adding and removing near the cost of the largest change that you
  believe in. If losing a record really is dear, a shortlist can cut those chains.
- **A stranger who has read this code may be able to craft a slow order.** We know of none, but
  nothing rules it out, since the order breaks ties and the solver's own shuffle is always the same.
  So shuffle such records yourself first, with a seed from `Random`. Indexes are then positions in
  the shuffled lists, and ties may go another way on each run.
- **A stranger who chooses the records can force long chains,** in any order. So make the call
  inside `tasks.isolated`, with a limit on its CPU time.

### Measurements

We measured these by hand, in optimized builds. Calls by keys have 200,000 records a side.

| Call | Input | What it took |
|-|-|-|
| `diff` | 10,000 by 10,000 records that each moved a little | 1 s and 900 MB |
| | The worst case, at 2,000 by 2,000 | 10 to 30 s |
| | The sorted numbers above | 25 s, or 0.1 s once shuffled |
| By keys | Contacts, or a grid | 1 s and under 350 MB |
| | A chain of numbers | 0.5 s and under 350 MB |
| | 6 million keys such as "5,0,10", nearly all on one side | 500 MB |
| | The same, with half on each side | 850 MB |
| | 27 such keys for each record of both sides | 1.5 GB |
| By keys, on a grid with dear removals | 3% leave and 3% arrive, or 3% leave and removals differ widely in cost | 6 s |
| | 6,000 chains of one move | Under 1 s |
| | 6,000 chains of about three moves | 2 to 10 s |
| | 6,000 chains of about seven moves | 10 s to two minutes |
| With a shortlist | A chain of numbers, with N = 1 | 0.1 s |
| | Crowded frames, with N = 2 | 0.6 s and 240 MB |
| A refusal, under a limit of a billion | 2 keys for each record | 3 s |
| | 20 keys for each record | About 15 s |
| `apply` | 5,000 shuffled numbers, under `==` | 15 ms |
| | The same, under a tolerance of 1 | 60 ms |
| | The worst case that we found for 5,000, with `<=` as the test | 27 s |

## What's proved

These hold for any costs, forbidden pairs, keys and equality test, including a tolerance. A pairing
is **permitted** if it has no pair that you forbid. By keys, each of its pairs must also be a
candidate, and be on the old record's shortlist if you give a length.

These are proved of both `diff` and `diff_by_keys`:

- Every old and every new record is in the report exactly once, with its true position and cost, and
  the total is the sum of the entries. Each list is in order of position, and `is_empty()` says
  whether there are no edits.
- The report's pairing is permitted, and only equal records are unchanged.
- No permitted pairing is cheaper, or as cheap with fewer edits.
- A modification never costs more than removing and adding.
- You get `TotalTooLarge` only when no permitted pairing has a total that fits, and it holds the
  least total.
- Shuffling either collection, or any record's keys, changes neither the total nor whether you're
  refused. It may change which records are paired.

These are also proved of `diff_by_keys`:

- You get `TooManyCandidates` exactly when the candidates outnumber the limit. It holds that limit,
  and a key with its true counts, and no key is more crowded. Which key wins a tie is only tested.
- If the keys catch every pair that's equal or that you don't forbid, the limit isn't exceeded and
  there's no shortlist, the total or the refusal for overflow is the same as `diff`'s.
- A possible partner is on a shortlist of N exactly when fewer than N others are cheaper. So ties
  can make it longer than N, and an equal candidate is always on it, though it needn't be chosen.
- If no old record has more than N possible partners, a shortlist changes neither the total nor
  whether you're refused.

These are proved of `apply`, on a report from either that you haven't edited:

- On any collection, it gives the very records of the new one, in order, or fails.
- It succeeds exactly when that collection can be paired off with the old one. So it succeeds on the
  old collection in any order, whatever test you give it. Two records can be partners if that test
  calls them equal, **or if neither is equal to itself,** as when both hold a NaN, however else they
  differ.
- You get `WrongSize`, with both sizes, exactly when they differ. `RecordNotFound` names the first
  old record that can't have a partner as well as those before it.

All three end and don't panic, if your functions do the same and memory lasts. A negative cost or
limit, or a shortlist below 1, panics in your own code, before the package gets it.

### Where the proofs stop

- The proofs use a stand-in record type, whose costs, equality and whole-number keys can be anything
  at all (proved.stet). It has no floats, so a record that isn't equal to itself stands for a NaN.
  They're only run on your own types if you rely on them, as below.
- They assume that your functions always give the same answer to the same question.
- The bounds on time and memory are only tested. All that's proved of them is that `diff` makes at
  most min(n, m) + 1 passes in its search for each old record's partner.

### Relying on the proofs

If your module says `must not panic`, or claims something about a report, `stet prove` does the
proofs that it needs again, for your own records, keys and functions. That can take a minute the
first time.

```stet
must not panic

import local/recorddiff

pub fn old_entries(before: [Int], after: [Int]) -> Int {
  claim if succeeds { result == before.size }

  report = recorddiff.diff(before, after, (a, b) => a == b, _ => 1, _ => 1, (_, _) => 1)
  report.removed.size + report.modified.size + report.unchanged.size
}
```

**You can prove these,** with or without keys, if your own functions are proved to end and not to
panic. slow/importer_with_every_promise.sh has a wording of each that needs no proof steps, for you
to copy.

- All three functions end and don't panic.
- Every record is in the report once, with its true position and cost. The lists are in order, and
  the total is their sum.
- Only equal records are unchanged, only permitted pairs are modified, and no modification costs
  more than removing and adding.
- With no shortlist, no permitted pairing is cheaper. With one, each modification keeps to it.
- The total in a `TotalTooLarge` doesn't fit in an Int.
- You get `TooManyCandidates` exactly when the candidates outnumber the limit, with its key's true
  counts.
- `apply` gives the new collection, and succeeds exactly when the records can be paired off.

**Don't count on proving the rest for your own types.** Those rules need lemmas or tables that are
private to the package:

- Shuffling, enough keys or a long enough shortlist leaves the total as it is. The same goes for any
  rule that compares two calls.
- `apply` succeeds on any shuffle of the old collection. You can prove that if you show the pairing.
- `RecordNotFound` names the first old record that has no partner.
- No pairing within the shortlists is cheaper, ties go to the fewest edits, and a `TotalTooLarge`
  holds the least total.
- No key is more crowded than a refusal's.

Write `tested claim` in place of `claim` for one of those, which `stet test` checks and a release
accepts. `stet prove deps` proves them all again on the stand-in type.

## What's only tested

- **Time and memory are only tested.** growth.tests counts steps and allocated bytes at two sizes,
  and holds all three functions to the bounds above, on many patterns of costs, orders and keys.
- **Scripts in test/ check real time and memory.** They run `diff` on up to 2,000 by 2,000 and
  100,000 by 2 records, and fail if an easy input takes five times as long as the worst case of 500
  by 500. They run `diff_by_keys` on 200,000 records a side, and fail if an optimized build takes
  over 10 s. On Linux, they also fail if `diff` peaks at over 12 bytes a pair plus 8 MB,
  `diff_by_keys` at over 1 GB, or a refusal at over a tenth more than its comparison.
- Large comparisons by keys are quick because sweep.stet guesses well, and that's only tested. The
  report is proved to be the cheapest whatever it guesses.
- It's only tested that an importer can prove what's listed above. test/importer_with_claims.sh and
  slow/importer_with_every_promise.sh try it with numbers, and with records of a name and a number.
- It's only tested that each question is asked once, and that by keys, equality and change costs are
  only asked about candidates, and not at all before a refusal.
- It's only tested that a shuffled copy gives an empty report, and so are the failures' messages and
  records with real NaNs.

The tests also compare `diff`, `diff_by_keys` and `apply` with trying every pairing, and each solver
with another. It's checked at run time that a `Cost` or a `Limit` isn't negative, and that a
`ShortlistLength` is 1 or more.
