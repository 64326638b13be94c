# Notes

## Rules that must always hold
These are for both `diff` and `diff_by_keys`. A pairing is *permitted* if it has no pair that I
forbid. By keys, each of its pairs also has to be a *candidate*, which is an old record and a new
one that share a key, even if the two are equal.

With a shortlist length N, which is 1 or more, each pair also has to be on its old record's
*shortlist*. That record's *possible partners* are its candidates that I don't forbid. One is on its
shortlist if fewer than N of them are cheaper, by the change cost alone, where an equal record costs
0. So all that tie for the last place stay. New records have no shortlists.

1. **A report is complete.** Every record of either collection is in it exactly once, and its total
   is what its entries add up to.
2. **A report is of a permitted pairing, and no permitted pairing is cheaper.** So no modification
   costs more than removing and adding. Keys that catch every pair that's equal or that I don't
   forbid leave the total as it is without keys. So does a shortlist, if no old record has more than
   N possible partners.
3. **Applying a report gives exactly my new collection, in its order, or fails.** It succeeds on my
   old collection in any order, whatever my equality test is, and fails on any collection that can't
   be paired off with it, one for one. Two records can be partners if `apply`'s test calls them
   equal, asked with the given record first, or if neither is equal to itself.
4. **I'm refused only for a true reason.** I'm refused for overflow only if the least total doesn't
   fit, and never get a wrong total from it. I'm refused for size exactly when the candidates
   outnumber my limit, counting each pair once, and those that I'd forbid or a shortlist would drop
   too. That comes before any question about equality or cost.
5. **Shuffling changes neither the total nor whether I'm refused,** whether it's of a collection or
   of a record's keys.
6. **Each of my functions is asked at most once about each record or pair.** By keys, my equality
   test and change cost are asked only about candidates.
7. **Time and memory keep to these bounds.**
   - Time is at most cubic in the number of records, and memory at most quadratic, given a few keys
     for each.
   - By keys, memory is in proportion to the records, their keys and the candidates. Time is close
     to linear when each record has a few candidates and a clear best partner, if any, in whatever
     order they come and whatever each costs to add or remove. 200,000 such records on each side
     take under 10 seconds and 1 GB in an optimized build, with up to 6 million short keys in all,
     whichever side lists them.
   - Only the cubic bound applies where the cheapest report moves long chains of records off their
     best partners, or to a crafted order that README.md warns of. A long chain is one of more than
     about three moves.
   - A refusal for size is quick, however far the limit is exceeded. It takes no more memory than
     the comparison would, to within a tenth.
   - `apply`'s memory is linear, and so is its time in the order that `diff` saw. With a symmetric,
     transitive test it takes quadratic time at most, whether it succeeds or fails.
8. **An importer can prove what README.md says it can rely on,** with its own types too.

## Other rules that a user would notice
- A pair of equal records can't be forbidden or priced. To keep two records apart, the equality test
  has to tell them apart, or they have to share no key.
- `diff` and `diff_by_keys` may choose differently among reports that tie on cost and edits.
- Equal records needn't be paired, since the least total decides. If A to B and B to C are cheap and
  A to C is dear, then [A, B] becomes [B, C] by two modifications.
- A record that isn't equal to itself, such as one that holds a NaN, is always removed or modified
  under `==`, even if it's in both collections.
- In a report that was made or edited by hand, a record whose index is too large or used twice goes
  last in what `apply` gives. `RecordNotFound` gives a position in the old collection as it's then
  ordered.
