// Compares two unordered collections of records that have no identifiers, and reports the cheapest
// set of additions, removals and modifications that turns the old one into the new one.

pub module

part proofs/counting, proofs/slots

import ./costs { Costs, Link, Pairing, is_taken }
import ./hungarian

// A whole number that's 0 or more. `Cost.of(n)` returns none for a negative one.
pub type Cost = costs.Cost

// Each old record is in exactly one of `removed`, `modified` and `unchanged`, which are in order of
// `old_index`. Each new record is in exactly one of `added`, `modified` and `unchanged`, and
// `added` is in order of `new_index`. An index is a position in the collection that `diff` was
// given.
pub data Report<T> {
  added: List<Addition<T>>,
  removed: List<Removal<T>>,
  modified: List<Modification<T>>,
  unchanged: List<Unchanged<T>>,
  total_cost: Cost,
}

pub data Addition<T> { new_index: Size, record: T, cost: Cost }
pub data Removal<T> { old_index: Size, record: T, cost: Cost }

pub data Modification<T> {
  old_index: Size,
  new_index: Size,
  old_record: T,
  new_record: T,
  cost: Cost,
}

// The two records are equal by the test that `diff` had, but needn't be identical.
pub data Unchanged<T> { old_index: Size, new_index: Size, old_record: T, new_record: T }

// Even the cheapest report costs more than an Int can hold.
pub data TotalTooLarge { least_total: i128 }

TotalTooLarge is Shown {
  fn text(self) -> Text {
    "the least total cost is {@least_total}, which doesn't fit in an Int"
  }
}

// A report removes or modifies a record that the collection doesn't have, or has too few times.
pub data RecordNotFound { old_index: Size }

RecordNotFound is Shown {
  fn text(self) -> Text {
    "the collection has no match left for old record {@old_index}"
  }
}

// A report removes or modifies a record that isn't equal to itself, such as one that holds a NaN.
// The collection has changed and has more of those than the report takes out, so `apply` can't tell
// which should go.
pub data AmbiguousRecord { old_index: Size }

AmbiguousRecord is Shown {
  fn text(self) -> Text {
    "old record {@old_index} isn't equal to itself, so it can't be told from others that aren't"
  }
}

// Returns the cheapest report, and of those that are equally cheap, one with the fewest edits.
//
// `is_equal` and `change_cost` take an old record and then a new one. Equal records may be left
// unchanged, which is free. `change_cost` is asked about the other pairs, and returns none to
// forbid one. Each function is asked at most once about each record or pair.
//
// For n old records and m new ones, it takes O(n × m × min(n, m)) time and O(n × m) memory.
pub fn diff<T: Copy>(
  old_records: [T],
  new_records: [T],
  is_equal: fn(T, T) -> Bool,
  add_cost: fn(T) -> Cost,
  remove_cost: fn(T) -> Cost,
  change_cost: fn(T, T) -> Cost?,
) -> Report<T> fails TotalTooLarge {
  spec asked = tabulate(old_records, new_records, is_equal, add_cost, remove_cost, change_cost)

  // The report is of a permitted pairing, and no other is better.
  claim if succeeds { result.accounts_for(old_records, new_records, asked) }
  claim if succeeds {
    every other: Pairing {
      if asked.permits(other) {
        result.total_cost < asked.total(other)
          or (result.total_cost == asked.total(other)
            and result.edit_count() <= asked.edit_count(other))
      }
    }
  }

  // Whether it's in a report or a refusal, the total is the one that trying every pairing finds.
  claim if succeeds { asked.is_least_total(result.total_cost) }
  claim if fails TotalTooLarge { least_total } { asked.is_least_total(least_total) }

  claim if succeeds { result.is_in_order() }

  // A modification never costs more than removing and adding.
  claim if succeeds {
    every change in result.modified {
      change.cost <= remove_cost(change.old_record) + add_cost(change.new_record)
    }
  }

  // This is what `apply` needs in order to give the new collection.
  claim if succeeds and is_partial_equivalence(is_equal) {
    every kind: T { result.balances(old_records, new_records, kind, is_equal) }
  }

  // It only refuses if no permitted pairing has a total that fits.
  claim if fails {
    every other: Pairing {
      if asked.permits(other) { asked.total(other) > Int.max_value() }
    }
  }

  table = tabulate(old_records, new_records, is_equal, add_cost, remove_cost, change_cost)
  report = report_of(old_records, new_records, table, hungarian.lightest_pairing(table))
  prove every kind: T {
    if is_partial_equivalence(is_equal) {
      report.balances(old_records, new_records, kind, is_equal)
    }
  } by {
    counts_balance(report, old_records, new_records, table, kind, is_equal)
  }

  report
}

// Whether there's nothing to add, remove or modify. A total of 0 doesn't say that, since an edit
// can be free.
pub fn Report.is_empty(self) -> Bool {
  claim result == (@edit_count() == 0)

  @added.is_empty() and @removed.is_empty() and @modified.is_empty()
}

// Returns the new collection, given the old one. The records that are left alone come first, then
// the modified ones, and then the added ones.
//
// If the order is the one that `diff` saw, any `is_equal` will do. If not, pass the one that `diff`
// had, provided that it's symmetric and transitive. A tolerance isn't, and could take a record's
// near neighbor for it, so pass an exact test in its place. A record that isn't equal to itself,
// such as one that holds a NaN, matches any other such record. So if the collection's size has
// changed, `apply` fails where it would take out some of those and leave others.
//
// It takes linear time if the order is the one that `diff` saw, and at most quadratic time if not.
pub fn Report.apply<T: Copy>(self, records: [T], is_equal: fn(T, T) -> Bool) -> List<T>
    fails RecordNotFound | AmbiguousRecord {
  // In the order that `diff` saw, the equality test makes no difference.
  claim if @was_made_from(records) { succeeds and @is_rebuilt(result, records) }

  claim if is_partial_equivalence(is_equal) {
    (fails RecordNotFound) == any kind: T {
      @outgoing(kind, is_equal) > count_kind(records, kind, is_equal)
    }
  }

  // If the size has changed, it refuses to choose among records that are equal to nothing.
  claim if is_partial_equivalence(is_equal) and not (fails RecordNotFound) {
    every kind: T {
      if not is_equal(kind, kind) {
        fails
          == (records.size != @old_size()
            and 0 < @outgoing(kind, is_equal) < count_kind(records, kind, is_equal))
      }
    }
  }

  claim if fails AmbiguousRecord(_) { records.any(record => not is_equal(record, record)) }

  claim if succeeds and is_partial_equivalence(is_equal) {
    every kind: T {
      count_kind(result, kind, is_equal)
        == count_kind(records, kind, is_equal)
          - @outgoing(kind, is_equal)
          + @incoming(kind, is_equal)
    }
  }

  // If it takes out all of a kind, only those that it puts in are left.
  claim if succeeds and is_partial_equivalence(is_equal) {
    every kind: T {
      if @outgoing(kind, is_equal) == count_kind(records, kind, is_equal) {
        count_copies(result, kind) == @copies_put_in(kind)
      }
    }
  }

  // If it takes out none of a kind, it keeps those very records.
  claim if succeeds and is_partial_equivalence(is_equal) {
    every kind: T {
      if @outgoing(kind, is_equal) == 0 {
        count_copies(result, kind) == count_copies(records, kind) + @copies_put_in(kind)
      }
    }
  }

  var slots = records.map(record => some(record))
  for done, removal in @removed {
    invariant if @was_made_from(records) {
      are_emptied(
        slots,
        records,
        index => @removed[..done].count(entry => entry.old_index == index),
      )
    }

    invariant if is_partial_equivalence(is_equal) {
      every kind: T {
        count_left(slots, kind, is_equal)
          == count_kind(records, kind, is_equal)
            - @removed[..done].count(entry => is_kind(entry.record, kind, is_equal))
      }
    }

    invariant if is_partial_equivalence(is_equal) {
      every kind: T {
        if @outgoing(kind, is_equal) == 0 {
          copies_left(slots, kind) == count_copies(records, kind)
        }
      }
    }

    take_out(edit slots, removal.record, removal.old_index, is_equal)
  }

  for done, change in @modified {
    invariant if @was_made_from(records) {
      are_emptied(
        slots,
        records,
        index => @removed.count(entry => entry.old_index == index)
          + @modified[..done].count(entry => entry.old_index == index),
      )
    }

    invariant if is_partial_equivalence(is_equal) {
      every kind: T {
        count_left(slots, kind, is_equal)
          == count_kind(records, kind, is_equal)
            - @removed.count(entry => is_kind(entry.record, kind, is_equal))
            - @modified[..done].count(entry => is_kind(entry.old_record, kind, is_equal))
      }
    }

    invariant if is_partial_equivalence(is_equal) {
      every kind: T {
        if @outgoing(kind, is_equal) == 0 {
          copies_left(slots, kind) == count_copies(records, kind)
        }
      }
    }

    take_out(edit slots, change.old_record, change.old_index, is_equal)
  }

  if @find_ambiguous(records, is_equal) is some(old_index) { fail AmbiguousRecord { old_index } }

  kept = slots.filter_map(slot => slot)
  prove if @was_made_from(records) { are_left_alone(kept, records, @unchanged) } by {
    filled_slots_are_unchanged(slots, records, @unchanged)
  }

  prove every kind: T {
    count_kind(kept, kind, is_equal) == count_left(slots, kind, is_equal)
      and count_copies(kept, kind) == copies_left(slots, kind)
  } by {
    filled_slots_count(slots, kind, is_equal)
  }

  incoming = @modified.map(change => change.new_record) + @added.map(addition => addition.record)
  prove every kind: T {
    count_kind(incoming, kind, is_equal) == @incoming(kind, is_equal)
  }

  prove every kind: T {
    count_kind(kept + incoming, kind, is_equal)
      == count_kind(kept, kind, is_equal) + count_kind(incoming, kind, is_equal)
  }

  prove every kind: T { count_copies(incoming, kind) == @copies_put_in(kind) }
  prove every kind: T {
    count_copies(kept + incoming, kind) == count_copies(kept, kind) + count_copies(incoming, kind)
  }

  prove every kind: T { count_copies(kept, kind) <= count_kind(kept, kind, is_equal) }

  kept + incoming
}

// How many records the old collection had.
fn Report.old_size(self) -> Int { @removed.size + @modified.size + @unchanged.size }

// The old index of a record that has to go, but can't be told from one that has to stay. At the
// size that `diff` saw, there's no sign of that, since its test may have left the others unchanged.
fn Report.find_ambiguous<T: Copy>(self, records: [T], is_equal: fn(T, T) -> Bool) -> Size? {
  claim every kind: T {
    if not is_equal(kind, kind) {
      (result is not none)
        == (records.size != @old_size()
          and 0 < @outgoing(kind, is_equal) < count_kind(records, kind, is_equal))
    }
  }

  claim if result is not none {
    records.size != @old_size() and records.any(record => not is_equal(record, record))
  }

  if records.size == @old_size() { return none }
  removals = @removed.filter(entry => not is_equal(entry.record, entry.record))
  changes = @modified.filter(entry => not is_equal(entry.old_record, entry.old_record))
  candidates = records.count(record => not is_equal(record, record))
  if candidates <= removals.size + changes.size { return none }
  removals.first()?.old_index else changes.first()?.old_index
}

// Empties a slot whose record matches the wanted one. Its old position is tried first, so that
// where equality is loose, the very record that `diff` chose is the one to go.
fn take_out<T>(edit slots: List<T?>, wanted: T, old_index: Size, is_equal: fn(T, T) -> Bool)
    fails RecordNotFound {
  claim if old_index < slots.size and identical((old slots)[old_index], some(wanted)) {
    succeeds and identical(slots, (old slots).with_item_at(old_index, none))
  }

  claim fails == (count_left(old slots, wanted, is_equal) == 0)
  claim if succeeds and is_partial_equivalence(is_equal) {
    every kind: T {
      count_left(slots, kind, is_equal)
        == count_left(old slots, kind, is_equal) - Int(is_kind(wanted, kind, is_equal))
    }
  }

  claim if succeeds and is_partial_equivalence(is_equal) {
    every kind: T {
      is_kind(wanted, kind, is_equal) or copies_left(slots, kind) == copies_left(old slots, kind)
    }
  }

  found = if is_equal(wanted, wanted) {
    find_slot(slots, old_index, record => is_equal(record, wanted))
  } else {
    find_slot(slots, old_index, record => not is_equal(record, record))
  }

  index = found else fail RecordNotFound { old_index }
  slots[index] = none
}

fn find_slot<T>(slots: [T?], first_try: Size, is_match: fn(T) -> Bool) -> Size? {
  if first_try < slots.size and slots[first_try] is some(record) and is_match(record) {
    return first_try
  }

  slots.find_where(slot => slot is some(record) and is_match(record))
}

// Puts every question to the user's functions.
fn tabulate<T>(
  old_records: [T],
  new_records: [T],
  is_equal: fn(T, T) -> Bool,
  add_cost: fn(T) -> Cost,
  remove_cost: fn(T) -> Cost,
  change_cost: fn(T, T) -> Cost?,
) -> Costs {
  claim result.removals.size == old_records.size and result.additions.size == new_records.size
  claim every row, record in old_records { result.removals[row] == remove_cost(record) }
  claim every column, record in new_records { result.additions[column] == add_cost(record) }
  claim every row, from in old_records {
    every column, to in new_records {
      match result.links[row][column] {
        :equal => is_equal(from, to)
        :changed(cost) => not is_equal(from, to) and change_cost(from, to) == cost
        :forbidden => not is_equal(from, to) and change_cost(from, to) is none
      }
    }
  }

  Costs {
    removals: old_records.map(remove_cost),
    additions: new_records.map(add_cost),
    links: old_records.map(from => new_records.map(to => link(from, to, is_equal, change_cost))),
  }
}

fn link<T>(from: T, to: T, is_equal: fn(T, T) -> Bool, change_cost: fn(T, T) -> Cost?) -> Link {
  if is_equal(from, to) { return :equal }
  if change_cost(from, to) is some(cost) { :changed(cost) } else { :forbidden }
}

fn report_of<T: Copy>(
  old_records: [T],
  new_records: [T],
  table: Costs,
  pairing: Pairing,
) -> Report<T> fails TotalTooLarge {
  proved require table.permits(pairing)
  proved require table.removals.size == old_records.size, table.additions.size == new_records.size
  claim fails == (table.total(pairing) > Int.max_value())
  claim if fails TotalTooLarge { least_total } { least_total == table.total(pairing) }
  claim if succeeds { result.total_cost == table.total(pairing) }
  claim if succeeds { result.edit_count() == table.edit_count(pairing) }
  claim if succeeds { result.accounts_for(old_records, new_records, table) }
  claim if succeeds { result.is_in_order() }
  claim if succeeds {
    every change in result.modified { pairing[change.old_index] == change.new_index }
  }

  var report = Report<T> { added: [], removed: [], modified: [], unchanged: [], total_cost: 0 }
  var is_paired = List.filled(new_records.size, false), total: i128 = 0
  for old_index, old_record in old_records {
    // The entries so far are true, and account for exactly the old records that are done.
    invariant report.has_true_entries(old_records, new_records, table)
    invariant every entry in report.removed { entry.old_index < old_index }
    invariant every entry in report.modified { entry.old_index < old_index }
    invariant every entry in report.unchanged { entry.old_index < old_index }
    invariant total == report.sum_of_costs()
    invariant total == range_list(0, old_index).sum(row => table.row_edit(pairing, row) else 0)
    invariant report.edit_count()
      == range_list(0, old_index).count(row => table.row_edit(pairing, row) is not none)
    invariant report.old_size() == old_index
    invariant every row in 0..old_records.size { report.uses_of_old(row) == Int(row < old_index) }
    invariant every column in 0..new_records.size {
      is_paired[column] == is_taken(pairing[..old_index], column)
    }

    invariant every column in 0..new_records.size {
      report.uses_of_new(column) == Int(is_paired[column])
    }

    new_index = pairing[old_index] else {
      cost = table.removals[old_index]
      report.removed.push(Removal { old_index, record: old_record, cost })
      total += cost
      continue
    }

    is_paired[new_index] = true
    new_record = new_records[new_index]
    match table.links[old_index][new_index] {
      :equal => report.unchanged.push(Unchanged { old_index, new_index, old_record, new_record })
      :changed(cost) => {
        report.modified.push(Modification { old_index, new_index, old_record, new_record, cost })
        total += cost
      }
      :forbidden => panic("the lightest pairing has no forbidden link")
    }
  }

  spec row_total = total
  spec row_edits = report.edit_count()
  for new_index, record in new_records {
    invariant report.has_true_entries(old_records, new_records, table)
    invariant every entry in report.added { entry.new_index < new_index }
    invariant total == report.sum_of_costs()
    invariant total
      == row_total
        + range_list(0, new_index).sum(column => table.column_edit(pairing, column) else 0)
    invariant report.edit_count()
      == row_edits
        + range_list(0, new_index).count(column => table.column_edit(pairing, column) is not none)
    invariant every column in 0..new_records.size {
      report.uses_of_new(column) == Int(is_paired[column] or column < new_index)
    }

    if is_paired[new_index] { continue }
    cost = table.additions[new_index]
    report.added.push(Addition { new_index, record, cost })
    total += cost
  }

  if total > Int.max_value() { fail TotalTooLarge { least_total: total } }
  report.total_cost = Int(total)
  report
}

// The claims above are written in terms of these definitions, which are never built.

// Every record is in the report exactly once, and the report says nothing false.
spec fn Report.accounts_for(self, old_records: [T], new_records: [T], table: Costs) -> Bool {
  @has_true_entries(old_records, new_records, table)
    and (every index in 0..old_records.size { @uses_of_old(index) == 1 })
    and (every index in 0..new_records.size { @uses_of_new(index) == 1 })
    and @old_size() == old_records.size
    and @total_cost == @sum_of_costs()
}

// Each entry has the records that are at its indexes, and the cost that the table gives for them.
spec fn Report.has_true_entries(self, old_records: [T], new_records: [T], table: Costs) -> Bool {
  table.removals.size == old_records.size
    and table.additions.size == new_records.size
    and (every entry in @added {
      entry.new_index < new_records.size
        and identical(entry.record, new_records[entry.new_index])
        and entry.cost == table.additions[entry.new_index]
    })
    and (every entry in @removed {
      entry.old_index < old_records.size
        and identical(entry.record, old_records[entry.old_index])
        and entry.cost == table.removals[entry.old_index]
    })
    and (every entry in @modified {
      entry.old_index < old_records.size
        and entry.new_index < new_records.size
        and identical(entry.old_record, old_records[entry.old_index])
        and identical(entry.new_record, new_records[entry.new_index])
        and table.links[entry.old_index][entry.new_index] == :changed(entry.cost)
    })
    and every entry in @unchanged {
      entry.old_index < old_records.size
        and entry.new_index < new_records.size
        and identical(entry.old_record, old_records[entry.old_index])
        and identical(entry.new_record, new_records[entry.new_index])
        and table.links[entry.old_index][entry.new_index] == :equal
    }
}

spec fn Report.is_in_order(self) -> Bool {
  is_rising(@added, entry => entry.new_index)
    and is_rising(@removed, entry => entry.old_index)
    and is_rising(@modified, entry => entry.old_index)
    and is_rising(@unchanged, entry => entry.old_index)
}

spec fn is_rising<E: Exact>(entries: [E], index_of: fn(E) -> Int) -> Bool {
  every later in 0..entries.size {
    every earlier in 0..later { index_of(entries[earlier]) < index_of(entries[later]) }
  }
}

spec fn Report.uses_of_old(self, index: Int) -> Int {
  @removed.count(entry => entry.old_index == index)
    + @modified.count(entry => entry.old_index == index)
    + @unchanged.count(entry => entry.old_index == index)
}

spec fn Report.uses_of_new(self, index: Int) -> Int {
  @added.count(entry => entry.new_index == index)
    + @modified.count(entry => entry.new_index == index)
    + @unchanged.count(entry => entry.new_index == index)
}

spec fn Report.sum_of_costs(self) -> Int {
  @added.sum(entry => entry.cost)
    + @removed.sum(entry => entry.cost)
    + @modified.sum(entry => entry.cost)
}

spec fn Report.edit_count(self) -> Int { @added.size + @removed.size + @modified.size }

// The report has an entry for each of these records, at the position that it has here.
spec fn Report.was_made_from(self, records: [T]) -> Bool {
  @is_in_order()
    and @old_size() == records.size
    and (every index in 0..records.size { @uses_of_old(index) == 1 })
    and (every entry in @removed {
      entry.old_index < records.size and identical(entry.record, records[entry.old_index])
    })
    and (every entry in @modified {
      entry.old_index < records.size and identical(entry.old_record, records[entry.old_index])
    })
    and every entry in @unchanged { entry.old_index < records.size }
}

// These are the unchanged records, then the modified ones, and then the added ones.
spec fn Report.is_rebuilt(self, rebuilt: [T], records: [T]) -> Bool {
  added_from = @unchanged.size + @modified.size
  rebuilt.size == added_from + @added.size
    and are_left_alone(rebuilt[..@unchanged.size], records, @unchanged)
    and (every at, entry in @modified {
      identical(rebuilt[@unchanged.size + at], entry.new_record)
    })
    and every at, entry in @added { identical(rebuilt[added_from + at], entry.record) }
}

spec fn are_left_alone<T>(kept: [T], records: [T], unchanged: [Unchanged<T>]) -> Bool {
  kept.size == unchanged.size and every at, entry in unchanged {
    entry.old_index < records.size and identical(kept[at], records[entry.old_index])
  }
}

// Equality goes both ways, and records that are equal are equal to the same others. A record may be
// equal to nothing at all, so `==` is like this even on floats, but a tolerance isn't.
spec fn is_partial_equivalence<T>(is_equal: fn(T, T) -> Bool) -> Bool {
  every a: T {
    every b: T {
      if is_equal(a, b) {
        is_equal(b, a) and every c: T { is_equal(a, c) == is_equal(b, c) }
      }
    }
  }
}

// Equal records are of one kind, and all those that aren't equal to themselves are of another.
spec fn is_kind<T: Exact>(record: T, kind: T, is_equal: fn(T, T) -> Bool) -> Bool {
  if is_equal(kind, kind) { is_equal(record, kind) } else { not is_equal(record, record) }
}

internal spec fn count_kind<T: Exact>(records: [T], kind: T, is_equal: fn(T, T) -> Bool) -> Int {
  records.count(record => is_kind(record, kind, is_equal))
}

internal spec fn count_copies<T: Exact>(records: [T], record: T) -> Int {
  records.count(each => identical(each, record))
}

spec fn count_left<T: Exact>(slots: [T?], kind: T, is_equal: fn(T, T) -> Bool) -> Int {
  slots.count(slot => slot is some(record) and is_kind(record, kind, is_equal))
}

spec fn copies_left<T: Exact>(slots: [T?], record: T) -> Int {
  slots.count(slot => identical(slot, some(record)))
}

// How many records of this kind the report takes out.
internal spec fn Report.outgoing(self, kind: T, is_equal: fn(T, T) -> Bool) -> Int {
  @removed.count(entry => is_kind(entry.record, kind, is_equal))
    + @modified.count(entry => is_kind(entry.old_record, kind, is_equal))
}

// How many records of this kind the report puts in.
spec fn Report.incoming(self, kind: T, is_equal: fn(T, T) -> Bool) -> Int {
  @added.count(entry => is_kind(entry.record, kind, is_equal))
    + @modified.count(entry => is_kind(entry.new_record, kind, is_equal))
}

// How many times the report puts in this very record.
spec fn Report.copies_put_in(self, record: T) -> Int {
  @added.count(entry => identical(entry.record, record))
    + @modified.count(entry => identical(entry.new_record, record))
}

// The old collection has all of this kind that the report takes out. What's left of them, with
// those that it puts in, are as many as the new collection has. Records that are equal to nothing
// all go, and the new collection's own come in their place.
spec fn Report.balances(
  self,
  old_records: [T],
  new_records: [T],
  kind: T,
  is_equal: fn(T, T) -> Bool,
) -> Bool {
  left = count_kind(old_records, kind, is_equal) - @outgoing(kind, is_equal)
  left >= 0
    and left + @incoming(kind, is_equal) == count_kind(new_records, kind, is_equal)
    and (is_equal(kind, kind)
      or (left == 0 and @copies_put_in(kind) == count_copies(new_records, kind)))
}
