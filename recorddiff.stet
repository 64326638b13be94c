// Compares two unordered collections of records that have no identifiers, and reports the cheapest
// set of additions, removals and modifications that turns the old one into the new one.

pub module

part tabulating, reporting, applying, definitions

import ./candidates { share_a_key }
import ./costs { Costs, Link, Pairing, Table, is_pairing, is_taken }
import ./hungarian
import ./matching
import ./shortlists
import ./sparse_costs { Edge, SparseCosts }
import ./sparse_hungarian
import ./untabulated { has_answers, has_unpaired_costs }

// A whole number that's 0 or more. `Cost.of(n)` returns none for a negative one.
pub type Cost = costs.Cost

// The most candidates that `diff_by_keys` may look at, which is 0 or more.
pub type Limit = Int where 0 <= it

// How many of its cheapest partners `diff_by_keys` keeps for each old record, which is 1 or more.
pub type ShortlistLength = shortlists.Length

// Each old record is in exactly one of `removed`, `modified` and `unchanged`, which are in order of
// `old_index`. Each new record is in exactly one of `added`, `modified` and `unchanged`, and
// `added` is in order of `new_index`. An index is a position in the collection that `diff` was
// given.
pub data Report<T> {
  added: List<Addition<T>>,
  removed: List<Removal<T>>,
  modified: List<Modification<T>>,
  unchanged: List<Unchanged<T>>,
  total_cost: Cost,
}

pub data Addition<T> { new_index: Size, record: T, cost: Cost }
pub data Removal<T> { old_index: Size, record: T, cost: Cost }

pub data Modification<T> {
  old_index: Size,
  new_index: Size,
  old_record: T,
  new_record: T,
  cost: Cost,
}

// The two records are equal by the test that `diff` had, but needn't be identical.
pub data Unchanged<T> { old_index: Size, new_index: Size, old_record: T, new_record: T }

// Even the cheapest report costs more than an Int can hold.
pub data TotalTooLarge { least_total: i128 }

TotalTooLarge is Shown {
  fn text(self) -> Text {
    "the least total cost is {@least_total}, which doesn't fit in an Int"
  }
}

// There are more candidates than `limit`. `key` is the most crowded key, and `old_count` and
// `new_count` say how many records have it. It has the largest product of those, and of several
// such keys, it's the first that the old records list.
pub data TooManyCandidates<K: Owned> { limit: Limit, key: K, old_count: Size, new_count: Size }

TooManyCandidates<K: Shown + Owned> is Shown {
  fn text(self) -> Text {
    "there are more candidates than the limit of {@limit}, and the most crowded key is "
      + "\"{@key}\", in {@old_count} of the old records and {@new_count} of the new"
  }
}

// The collection doesn't have as many records as the old one had.
pub data WrongSize { expected: Size, found: Size }

WrongSize is Shown {
  fn text(self) -> Text {
    "the collection's size is {@found}, but the old one's was {@expected}"
  }
}

// The collection has no partner for this old record, once those before it have theirs.
pub data RecordNotFound { old_index: Size }

RecordNotFound is Shown {
  fn text(self) -> Text {
    "the collection has no match left for old record {@old_index}"
  }
}

// Returns the cheapest report, and of those that are equally cheap, one with the fewest edits.
//
// `is_equal` and `change_cost` take an old record and then a new one. Equal records may be left
// unchanged, which is free. `change_cost` is asked about the other pairs, and returns none to
// forbid one. Each function is asked at most once about each record or pair.
//
// For n old records and m new ones, it takes O(n × m × min(n, m)) time and O(n × m) memory.
pub fn diff<T: Copy>(
  old_records: [T],
  new_records: [T],
  is_equal: fn(T, T) -> Bool,
  add_cost: fn(T) -> Cost,
  remove_cost: fn(T) -> Cost,
  change_cost: fn(T, T) -> Cost?,
) -> Report<T> fails TotalTooLarge {
  // definitions.stet says what the terms in these claims mean.
  spec permitted = tabulate(old_records, new_records, is_equal, add_cost, remove_cost, change_cost)

  claim if succeeds { result.accounts_for(old_records, new_records, permitted) }
  claim if succeeds { result.is_in_order() and result.is_best_in(permitted) }
  claim if succeeds { result.has_no_dear_change(add_cost, remove_cost) }
  claim if succeeds {
    result.holds_old(old_records) and result.holds_new(new_records)
  }

  claim if fails TotalTooLarge { least_total } { is_overflow_of(least_total, permitted) }

  table = tabulate(old_records, new_records, is_equal, add_cost, remove_cost, change_cost)
  pairing = hungarian.lightest_pairing(table)
  report_of(old_records, new_records, table, pairing)
}

// Like `diff`, but it only pairs candidates, which are an old record and a new one that share a
// key. Even equal records are kept apart if they share none. `is_equal` and `change_cost` are only
// asked about candidates.
//
// If there are more candidates than `limit`, it fails before it asks about any equality or cost.
//
// With a `shortlist` of N, an old record can only be paired with its N cheapest candidates that
// aren't forbidden, and any that tie with the last of those. That goes by the change cost alone,
// and an equal record costs 0. It can raise the total, and `limit` still counts every candidate.
//
// Its memory is in proportion to the records, their keys and the candidates. With a few keys for
// each record, its time is at most cubic. It's close to linear if each record has a few candidates
// and a clear best partner, if any.
pub fn diff_by_keys<T: Copy, K: Key + Copy + Owned>(
  old_records: [T],
  new_records: [T],
  is_equal: fn(T, T) -> Bool,
  add_cost: fn(T) -> Cost,
  remove_cost: fn(T) -> Cost,
  change_cost: fn(T, T) -> Cost?,
  old_keys: fn(T) -> List<K>,
  new_keys: fn(T) -> List<K>,
  limit: Limit,
  shortlist: ShortlistLength? = none,
) -> Report<T> fails TooManyCandidates<K> | TotalTooLarge {
  // `possible` has what the user's functions say of the candidates, and forbids every other pair.
  // `permitted` also forbids those that are off the shortlists.
  spec possible = tabulate_by_keys(
    old_records, new_records, is_equal, add_cost, remove_cost, change_cost, old_keys, new_keys,
    limit,
  )
  spec permitted = shortlists.restrict(possible, shortlist).in_full()

  claim (fails TooManyCandidates)
    == (candidate_count(old_records, new_records, old_keys, new_keys) > limit)
  claim if fails TooManyCandidates(refusal) {
    refusal.limit == limit
      and refusal.names_most_crowded(old_records, new_records, old_keys, new_keys)
  }

  claim if succeeds { result.pairs_only_candidates(old_keys, new_keys) } by {
    // Any other pair is forbidden, so it's in no entry.
    prove every row, from in old_records {
      every column, to in new_records {
        is_candidate(from, to, old_keys, new_keys) or permitted.links[row][column] == :forbidden
      }
    }
  }

  claim if succeeds { result.keeps_to_shortlists(possible.in_full(), shortlist) }

  // These are as for `diff`.
  claim if succeeds { result.accounts_for(old_records, new_records, permitted) }
  claim if succeeds { result.is_in_order() and result.is_best_in(permitted) }
  claim if succeeds { result.has_no_dear_change(add_cost, remove_cost) }
  claim if succeeds {
    result.holds_old(old_records) and result.holds_new(new_records)
  }

  claim if fails TotalTooLarge { least_total } { is_overflow_of(least_total, permitted) }

  // This says two of those rules again, without the tables (proofs/IMPORTERS.md).
  claim if succeeds {
    result.is_best_by_keys(
      old_records,
      new_records,
      add_cost,
      remove_cost,
      (from, to) => link_by_keys(from, to, is_equal, change_cost, old_keys, new_keys),
      shortlist,
    )
  } by {
    untabulated.table_agrees(
      possible.in_full(),
      old_records,
      new_records,
      add_cost,
      remove_cost,
      (from, to) => link_by_keys(from, to, is_equal, change_cost, old_keys, new_keys),
      result.total_cost,
      shortlist,
    )
  }

  table = shortlists.restrict(
    tabulate_by_keys(
      old_records, new_records, is_equal, add_cost, remove_cost, change_cost, old_keys, new_keys,
      limit,
    ),
    shortlist,
  )

  pairing = sparse_hungarian.lightest_pairing(table)
  report_of(old_records, new_records, table, pairing)
}

// Whether there's nothing to add, remove or modify. A total of 0 doesn't say that, since an edit
// can be free.
pub fn Report.is_empty(self) -> Bool {
  claim result == (@edit_count() == 0)

  @added.is_empty() and @removed.is_empty() and @modified.is_empty()
}

// Returns the very records that `diff` was given as the new collection, in that order. It fails
// unless `records` can be paired off, one for one, with the old collection.
//
// Two records can be partners if `is_equal(given, old)`, or if neither is equal to itself, as when
// both hold a NaN. The test needn't be the one that `diff` had.
//
// It takes linear time in the order that `diff` saw. Otherwise it takes at most quadratic time if
// the test is symmetric and transitive, and at most cubic time if not. Its memory is linear.
pub fn Report.apply<T: Copy>(self, records: [T], is_equal: fn(T, T) -> Bool) -> List<T>
    fails WrongSize | RecordNotFound {
  claim if succeeds { identical(result, @new_records()) }
  claim (fails WrongSize) == (records.size != @old_size())
  claim if fails WrongSize { expected, found } { expected == @old_size() and found == records.size }
  claim if records.size == @old_size() {
    succeeds == can_partner(records.size, @old_records(), records, is_equal)
  }

  // It succeeds on the old collection itself, where each record is its own partner.
  claim if @holds_old(records) { succeeds } by {
    prove matching.is_matching(
      range_list(0, records.size),
      @old_records(),
      records,
      (wanted, given) => are_partners(given, wanted, is_equal),
    )
  }

  // It names the first old record that there's no partner left for.
  claim if fails RecordNotFound { old_index } {
    old_index < @old_size()
      and can_partner(old_index, @old_records(), records, is_equal)
      and not can_partner(old_index + 1, @old_records(), records, is_equal)
  }

  if records.size != @old_size() {
    fail WrongSize { expected: @old_size(), found: records.size }
  }

  unmatched = matching.first_unmatched(
    @old_records(),
    records,
    (wanted, given) => are_partners(given, wanted, is_equal),
  )

  if unmatched is some(old_index) { fail RecordNotFound { old_index } }
  @new_records()
}
