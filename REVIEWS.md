# Reviews

## 2027-01-06, of 906b7d8

I found no wrong answer, and one minor bug, in memory. The figures are from optimized builds of a
program that imports the package.

### Bug: a refusal can take over 1 GB, and twice the memory of the comparison that it refuses

- **Input.** README.md's grid, in three dimensions. Old object i, for i below 200,000, is at
  (100 × (i % 60), 100 × (i / 60 % 60), 100 × (i / 3600)), and new object i is 1 further along x.
  Cells are 20 wide, and a key is a cell as text, such as "5,0,10". An old object lists its cell and
  the 26 around it, and a new one only its own, so each has one candidate. Equality is `==`, adding
  or removing costs 15, and a change costs the distance. The limit is 199,999.
- **Right answer.** `TooManyCandidates`, in little memory. NOTES.md's rule 9 says that a refusal
  "takes little memory", and rule 11 that 200,000 such records take under 1 GB.
- **What it did.** The failure was right, but the program peaked at 1,116 MB, in 2.7 s. With a limit
  of 200,000, the whole comparison peaked at 493 MB, in 1.3 s. With smaller or fewer keys it stays
  under 1 GB, but refusing still takes more than comparing: 933 MB against 399 MB with tuples as
  keys, and 411 MB against 242 MB with nine tuples each.

### For the owner to decide

README.md or NOTES.md names each of these, so I don't count them as bugs, but each could hurt.

1. **`apply` takes minutes on a large collection in another order.** For 200,000 contacts, which
   compare by keys in about a second, I stopped it after 280 s. 20,000 took 2.3 s.
2. **`diff` can take minutes when little has changed.** From 0 to 3,999, in order, to 1 to 4,000,
   with the distance as the change cost and 1,000,000 to add or remove, took 214 s. Two identical
   books of 2,000 contacts took 28 s, where adding or removing costs more for a longer contact and a
   change costs the number of fields that differ.
3. **Ties make a shortlist longer than N** (NOTES.md's open question), and on a regular grid they're
   common. With N = 1, [0, 10, 20] to [5, 15, 25] moves the whole chain. I also tried 200,000 still
   objects on a square lattice, where 3% left and removals cost from 100 to 100,100. N = 2 joined
   39,250 wrong pairs in 18 s, and no shortlist 30,496 in 22 s. N = 1 joined 4,813 in 0.4 s.
4. **`apply` accepts the wrong record if both hold a NaN.** Under `==`, the report from [(1, NaN)]
   to [(1, 2.0)] succeeds on [(9, NaN)].
5. **`shortlist: ShortlistLength.of(0)` silently means no shortlist,** while `shortlist: 0` panics.
6. **A refusal is slower if pairs share many keys.** Under a limit of a billion, 200,000 records a
   side were refused in 3 s with 2 keys each, and in 19 s with 20. README.md gives only 6 s.

### What else I tried

- 20,000 drawn cases of up to 44 records a side, through both `diff` and `diff_by_keys`, against a
  separate solver. They had many ties, forbidden pairs, costs up to 2^63 − 1, repeated and missing
  keys, tight limits and shortlists of 1 to 3. Every total, count of edits and refusal agreed, and
  every report had each record once and only permitted pairs.
- 528 chains and grids of 50,000, varying the costs, the share that leave or arrive, and the
  shortlist. The slowest took 6.4 s. All that took over 0.4 s moved thousands of records off their
  true partners, which rule 11 allows for.
- README.md's examples, and the ticket's case 8 (0.2 s, 92 MB). Also 3,000 duplicates, a million
  records against three, households that share a phone, borrowed records, keys that differ only in
  their high bits, a key with a quote and a line break, and negative costs, limits and shortlists.
- Printing each question on a small case. None was asked twice, and only keys before a refusal.
