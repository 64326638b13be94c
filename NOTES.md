# Notes

## Open questions about the spec
- **Must `apply` work with a tolerance once the old collection has been reordered?** We say no, and
  README.md tells the user to give it an exact test there. If 10 and 11 count as equal, a report
  that removes 10 can't tell which of them to take out, and may take 11 without failing. To choose,
  a report would have to hold the unchanged records too, and `apply` would have to solve a pairing
  of its own.
- **Should `apply` refuse any collection but the one that `diff` saw?** We say no, so a report can
  be applied to a collection that has been edited since. The price is that it can't tell an edited
  collection from a wrong one. A report that adds 3 to [1, 2] turns [] into [3], and adds another 3
  if it's applied twice. Under `==`, one that removes a record with a NaN takes any other such
  record that has replaced it. If a report held the unchanged records, `apply` could check them all
  and always return the new collection or fail. That would cover a tolerance too.
- **Must `diff` be faster than cubic when little has changed?** We say no, since the spec only asks
  for cubic time. But README.md lists two ordinary inputs that take as long as the worst case.
  Avoiding that means a solver that starts from the equal pairs, and new proofs for it.
- **Can a pairing of two equal records be forbidden, or cost something?** We say no. Leaving a
  record alone is free, and `change_cost` is only asked about records that aren't equal. A user who
  wants to keep two records apart makes the equality test tell them apart.
- **Must equal records be paired?** We say no, since the spec asks for the least total. If A to B
  and B to C are cheap and A to C is dear, then [A, B] becomes [B, C] by two modifications.

## Rules that must always hold
1. Applying the report to my old collection gives my new one, duplicates included and order aside.
   That holds whatever my equality test is, and if a record holds a NaN. If I've reordered the old
   collection since, it holds if my test is symmetric and transitive, or if I give `apply` an exact
   one.
2. No permitted pairing is cheaper than the report, and its total is what its entries add up to.
3. A pairing that I forbade never appears, and nor does a modification that costs more than
   removing and adding.
4. Every record of either collection is in the report exactly once.
5. Shuffling either collection doesn't change the total.
6. I never get a wrong total from overflow, and I'm refused only if the least total doesn't fit.
7. Time is at most cubic in the number of records, and memory at most quadratic.
8. If my collection has gained records since I made the report, and my test is symmetric and
   transitive, `apply` loses none of them, counting equal records as the same. Where it would have
   to guess, it fails.

## Other rules that a user would notice
- A report's lists are in order of `old_index`, apart from `added`, which is in order of
  `new_index`.
- `apply` returns the records that are left alone, then the modified ones, and then the added ones.
- `apply` only looks for the records that it removes or modifies. It keeps any others, even ones
  that `diff` never saw, and doesn't notice if an unchanged one is missing.
- If equal records aren't identical, `apply` keeps the old version of one that's unchanged.
- A record that isn't equal to itself, such as one that holds a NaN, is always removed or modified
  under `==`, even if it's in both collections. `apply` takes any one such record for any other,
  unless it fails with `AmbiguousRecord`.
