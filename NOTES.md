# Notes

## Open questions about the spec
None.

## Rules that must always hold
1. Applying a report from `diff` gives exactly my new collection, in its order, or fails. It
   succeeds on my old collection in any order, whatever my equality test is, and fails on any
   collection that can't be paired off with it, one for one. Two records can be partners if
   `apply`'s test calls them equal, asked with the given record first, or if neither is equal to
   itself.
2. No permitted pairing is cheaper than the report, and its total is what its entries add up to.
3. A pairing that I forbade never appears, and nor does a modification that costs more than
   removing and adding.
4. Every record of either collection is in the report exactly once.
5. Shuffling either collection doesn't change the total.
6. I never get a wrong total from overflow, and I'm refused only if the least total doesn't fit.
7. Time is at most cubic in the number of records, and memory at most quadratic. `apply`'s memory is
   linear, and so is its time in the order that `diff` saw. With a symmetric, transitive test it
   takes quadratic time at most, whether it succeeds or fails.

## Other rules that a user would notice
- A report's lists are in order of `old_index`, apart from `added`, which is in order of
  `new_index`.
- A pair of equal records can't be forbidden or priced. To keep two records apart, the equality test
  has to tell them apart.
- Equal records needn't be paired, since the least total decides. If A to B and B to C are cheap and
  A to C is dear, then [A, B] becomes [B, C] by two modifications.
- `diff` promises no better than cubic time, even when little has changed.
- A record that isn't equal to itself, such as one that holds a NaN, is always removed or modified
  under `==`, even if it's in both collections.
- `apply` takes a report that was made or edited by hand at its word: the records in its entries are
  the old and new collections. A record whose index is too large or used twice goes last, and
  `RecordNotFound` gives a position in the old collection as it's then ordered.
