# Reviews

## 2027-01-06, of 906b7d8

I found no wrong answer, and one minor bug, in memory. The figures are from optimized builds of a
program that imports the package.

### Bug: a refusal can take over 1 GB, and twice the memory of the comparison that it refuses

- **Input.** README.md's grid, in three dimensions. Old object i, for i below 200,000, is at
  (100 × (i % 60), 100 × (i / 60 % 60), 100 × (i / 3600)), and new object i is 1 further along x.
  Cells are 20 wide, and a key is a cell as text, such as "5,0,10". An old object lists its cell and
  the 26 around it, and a new one only its own, so each has one candidate. Equality is `==`, adding
  or removing costs 15, and a change costs the distance. The limit is 199,999.
- **Right answer.** `TooManyCandidates`, in little memory. NOTES.md's rule 9 says that a refusal
  "takes little memory", and rule 11 that 200,000 such records take under 1 GB.
- **What it did.** The failure was right, but the program peaked at 1,116 MB, in 2.7 s. With a limit
  of 200,000, the whole comparison peaked at 493 MB, in 1.3 s. With smaller or fewer keys it stays
  under 1 GB, but refusing still takes more than comparing: 933 MB against 399 MB with tuples as
  keys, and 411 MB against 242 MB with nine tuples each.

### For the owner to decide

README.md or NOTES.md names each of these, so I don't count them as bugs, but each could hurt.

1. **`apply` takes minutes on a large collection in another order.** For 200,000 contacts, which
   compare by keys in about a second, I stopped it after 280 s. 20,000 took 2.3 s.
2. **`diff` can take minutes when little has changed.** From 0 to 3,999, in order, to 1 to 4,000,
   with the distance as the change cost and 1,000,000 to add or remove, took 214 s. Two identical
   books of 2,000 contacts took 28 s, where adding or removing costs more for a longer contact and a
   change costs the number of fields that differ.
3. **Ties make a shortlist longer than N** (NOTES.md's open question), and on a regular grid they're
   common. With N = 1, [0, 10, 20] to [5, 15, 25] moves the whole chain. I also tried 200,000 still
   objects on a square lattice, where 3% left and removals cost from 100 to 100,100. N = 2 joined
   39,250 wrong pairs in 18 s, and no shortlist 30,496 in 22 s. N = 1 joined 4,813 in 0.4 s.
4. **`apply` accepts the wrong record if both hold a NaN.** Under `==`, the report from [(1, NaN)]
   to [(1, 2.0)] succeeds on [(9, NaN)].
5. **`shortlist: ShortlistLength.of(0)` silently means no shortlist,** while `shortlist: 0` panics.
6. **A refusal is slower if pairs share many keys.** Under a limit of a billion, 200,000 records a
   side were refused in 3 s with 2 keys each, and in 19 s with 20. README.md gives only 6 s.

### What else I tried

- 20,000 drawn cases of up to 44 records a side, through both `diff` and `diff_by_keys`, against a
  separate solver. They had many ties, forbidden pairs, costs up to 2^63 − 1, repeated and missing
  keys, tight limits and shortlists of 1 to 3. Every total, count of edits and refusal agreed, and
  every report had each record once and only permitted pairs.
- 528 chains and grids of 50,000, varying the costs, the share that leave or arrive, and the
  shortlist. The slowest took 6.4 s. All that took over 0.4 s moved thousands of records off their
  true partners, which rule 11 allows for.
- README.md's examples, and the ticket's case 8 (0.2 s, 92 MB). Also 3,000 duplicates, a million
  records against three, households that share a phone, borrowed records, keys that differ only in
  their high bits, a key with a quote and a line break, and negative costs, limits and shortlists.
- Printing each question on a small case. None was asked twice, and only keys before a refusal.

## 2027-01-06, a second review, of 5f5b2e8

The code is the same, so the bug above still stands. I found no wrong answer, two inputs that take
minutes where a second would do, and a failure to prove in programs that import the package. The
figures are from optimized builds of such programs.

### Bug 1: two frames can take over five minutes by keys, though the report moves no chain

- **Input.** Objects on a 440 by 440 lattice, of which 3% leave, and some faint double detections
  that are cheaper to lose. For each i below 193,600:
  - An old object is at (10 × (i % 440), 10 × (i / 440)), and costs 1,000,000 to remove.
  - Unless i % 31 is 0, a new object is 1 further along x, and costs 1,000,000 to add.
  - If i % 31 is 15, the old object has a double, 3 further along x, which is only in the old
    collection. It costs 15 + (i × 7,919) % 100,000 to remove.

  The old collection lists the doubles first and then the others, each in order of i, as the new one
  is. That's 199,845 old records and 187,354 new. Equality is `==`, and a change costs the distance
  along x plus that along y. The keys are README.md's for a grid, with cells 10 wide, so an old
  record has at most nine candidates. The limit is 10,000,000, and there's no shortlist.
- **Right answer.** Each of the 187,354 objects that stay moves by 1 to its nearest partner, and the
  other 12,491 records are removed, for 6,558,222,564, in under 10 s. NOTES.md's rule 11 promises
  that time. Its exception, and README.md's warning on dear removals, are for a cheapest report that
  moves long chains of records off their best partners. This one moves none.
- **What it did.** It gave that report after **340 s,** or 314 s with the old collection shuffled.
  **With the doubles listed last, it took 1 s.** Time grows about as the square: a lattice of 110 by
  110 took 1.3 s, and one of 220 by 220 took 27 s.
- **Nearby inputs.** With a shortlist of 1 or 2 it took under a second, for the same total. With
  1,000 in place of 1,000,000, and 900 in place of 100,000, it took 4 s.

### Bug 2: so can a chain of numbers with one removal cost, in an order chosen to be slow

This won't happen by chance, but matters if a stranger supplies the records.

- **Input.** Old is 10 × i for i below 180,000, and 100 × i + 5 for i below 18,000. New is
  10 × i + 1 for i below 180,000. Equality, change costs and keys are as in bug 1, with every y at 0,
  and adding or removing costs 1,000,000,000. To order the old collection, shuffle the list of 0 to
  197,999 with `random.new(0)`, and put the kth smallest number at the position that's kth in it.
- **Right answer.** The 18,000 are removed and the rest go up by 1, in under 10 s, by rule 11 again.
- **What it did.** I stopped it after **400 s.** In sorted order it took 0.4 s. An eighth as many
  records, ordered the same way, took 2.5 s, and a quarter took 12 s. With `shortlist: 2` the whole
  input took 0.5 s.

### Bug 3: an importer whose proofs need `diff`'s claims can't be proved

The compiler says that this may be a gap in Stet, so the package may not be at fault.

- **Input.** A new program adds the package, and its `main` calls this module:

  ```stet
  must not panic

  import local/recorddiff

  pub fn total(a: [Int], b: [Int]) -> Int {
    recorddiff.diff(a, b, (x, y) => x == y, _ => 1, _ => 1, (_, _) => 1).total_cost
  }
  ```
- **Right answer.** It proves, since README.md says that `diff` is proved not to panic. README.md
  says that the proofs "aren't run on your own types", but here they are, and they fail.
- **What it did.** `stet prove`, with or without `--thorough`, and `stet release` all fail with
  "the claim at deps/local.recorddiff/recorddiff.stet:542 isn't proved". `stet prove` fails there
  too with a record type, with `diff_by_keys`, and with no `must` line but a claim of the caller's
  that the removed, modified and unchanged entries add up to `a.size`. It passes with
  `must only panic explicitly`, and so does `stet prove deps`. A program with no such line or claim
  can be released.

### More for the owner to decide

7. **Editing a report can reorder what `apply` gives, with no warning.** Take the report from
   [10, 20, 30] to [100, 200, 10, 20, 31], where adding or removing costs 3 and a change costs the
   distance. With its additions dropped, `apply` gives [10, 31, 20]. With its modification dropped,
   it fails with `WrongSize`. NOTES.md allows both, but an app that lets someone accept only some of
   the edits would meet them, and README.md doesn't warn of it.
8. **README.md's keys for contacts miss more than "anyone whose fields have all changed".** A wholly
   blank contact has no keys, so comparing a book with itself removes and adds it. A contact with
   only a name, changed from Ann to Anne, is removed and added too. The general warning on missed
   pairs covers both.

### What else I tried

- 17 record types, including optionals, trees, Sets, Maps, `Frozen`, 512 floats and a record with no
  fields, and 10 key types, including optionals, bytes, decimals and i128. Totals, `apply` and the
  key in each refusal were right.
- 160 chains and narrow strips of 200,000, with free removals and dear additions or the reverse,
  costs that rise or fall along the chain, and records that leave or arrive in one region. The
  slowest took 2.1 s.
- 5,000 small cases whose equality, costs and keys were drawn afresh at each question, which the
  proofs rule out. Nothing panicked, each total was the sum of its entries, and `apply` gave the new
  collection or failed. A `diff` inside another's change cost works too.
- Memory for 3 to 26 million candidates was 39 to 51 bytes each, near README.md's 40.
- I didn't try a build for JavaScript or a browser.
