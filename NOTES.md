# Notes

## Open questions about the spec
- How long is a "long chain" in rule 11? I took it to be more than about three moves. On a grid of
  200,000 with dear removals, 6,000 chains of about three moves took up to 10 s, and as many of
  about seven took up to two minutes. Is that where you'd draw the line?

## Rules that must always hold
These are for both `diff` and `diff_by_keys`. By keys, an old record and a new one are a candidate
if they share a key, and only a pairing of candidates is permitted. If I give a shortlist length, a
pairing that's off the old record's shortlist counts as one that I forbade.

1. Applying a report gives exactly my new collection, in its order, or fails. It succeeds on my old
   collection in any order, whatever my equality test is, and fails on any collection that can't be
   paired off with it, one for one. Two records can be partners if `apply`'s test calls them equal,
   asked with the given record first, or if neither is equal to itself.
2. No permitted pairing is cheaper than the report, and its total is what its entries add up to.
3. A pairing that I forbade never appears, and nor does a modification that costs more than
   removing and adding.
4. Every record of either collection is in the report exactly once.
5. Shuffling either collection, or a record's keys, changes neither the total nor whether I'm
   refused.
6. I never get a wrong total from overflow, and I'm refused for it only if the least total doesn't
   fit.
7. Time is at most cubic in the number of records, and memory at most quadratic, given a few keys
   for each. `apply`'s memory is linear, and so is its time in the order that `diff` saw. With a
   symmetric, transitive test it takes quadratic time at most, whether it succeeds or fails.
8. A report by keys pairs only candidates, even among equal records. If my keys catch every pair
   that's equal or that I permit, and no shortlist drops one, its total is the same as without keys.
9. I'm refused for size exactly when the candidates outnumber my limit, counting each pair once, and
   those that I'd forbid or a shortlist would drop too. That comes before any question about
   equality or cost, and is quick, however far the limit is exceeded. It takes no more memory than
   the comparison would, to within a tenth.
10. By keys, my equality test and change cost are asked only about candidates. Either way, each of
    my functions is asked at most once about each record or pair.
11. By keys, memory is in proportion to the records, their keys and the candidates. Time is close to
    linear when each record has a few candidates and a clear best partner, if any, in whatever order
    they come and whatever each costs to add or remove. 200,000 such records on each side take under
    10 seconds and 1 GB in an optimized build, with up to 6 million short keys in all, whichever
    side lists them. Only the cubic bound applies where the cheapest report moves long chains of
    records off their best partners, or to a crafted order that README.md warns of.
12. With a shortlist length N, which is 1 or more, a report pairs each old record only with a
    partner on its shortlist, and no pairing that keeps to the shortlists is cheaper. An old
    record's possible partners are its candidates that I don't forbid. One is on its shortlist if
    fewer than N of them are cheaper, by the change cost alone, where an equal record costs 0. So
    all that tie for the last place stay. New records have no shortlists.
13. If no old record has more than N possible partners, the total is the same as without a
    shortlist.
14. What README.md says an importer can rely on, an importer can prove, with its own types too.

## Other rules that a user would notice
- A report's lists are in order of `old_index`, apart from `added`, which is in order of
  `new_index`.
- A pair of equal records can't be forbidden or priced. To keep two records apart, the equality test
  has to tell them apart, or they have to share no key. A shortlist never drops such a pair, since
  nothing is cheaper, and a change that costs 0 ties with it.
- `diff` and `diff_by_keys` may choose differently among reports that tie on cost and edits.
- Equal records needn't be paired, since the least total decides. If A to B and B to C are cheap and
  A to C is dear, then [A, B] becomes [B, C] by two modifications.
- `diff` promises no better than cubic time, even when little has changed.
- A record that isn't equal to itself, such as one that holds a NaN, is always removed or modified
  under `==`, even if it's in both collections.
- `apply` takes a report that was made or edited by hand at its word: the records in its entries are
  the old and new collections. A record whose index is too large or used twice goes last, and
  `RecordNotFound` gives a position in the old collection as it's then ordered.
