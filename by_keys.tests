// Tests `diff_by_keys` as a user sees it. by_shortlist.tests has its shortlists.

import ./kinds {
  Kind, Likeness, Prices, Records, expect_sound, same_kind, small_keys, small_prices,
}
import ./model { best_score }
import ./numbers { diff_numbers_by_keys, no_keys, one_key, summary }
import ./recorddiff {
  Addition, Cost, Limit, Modification, Removal, Report, TooManyCandidates, TotalTooLarge, Unchanged,
  diff, diff_by_keys,
}
import ./test/support/lists { shuffled }

data Contact { name: Text, phone: Text, email: Text }
type Field = name(Text) | phone(Text) | email(Text)

// These keys, and the costs below, are README.md's.
fn fields_of(contact: Contact) -> List<Field> {
  var keys = List<Field>()
  if not contact.name.is_blank() { keys.push(:name(contact.name)) }
  if not contact.phone.is_blank() { keys.push(:phone(contact.phone)) }
  if not contact.email.is_blank() { keys.push(:email(contact.email)) }
  keys
}

fn fields_changed(from: Contact, to: Contact) -> Cost? {
  Int(from.name != to.name) + Int(from.phone != to.phone) + Int(from.email != to.email)
}

const ann = Contact { name: "Ann", phone: "101", email: "a" }
const bo = Contact { name: "Bo", phone: "102", email: "b" }
const cy = Contact { name: "Cy", phone: "103", email: "c" }
const moved_cy = Contact { name: "Cy", phone: "199", email: "c" }
const di = Contact { name: "Di", phone: "104", email: "d" }

// Hears each question that's put to the user's functions.
port Questions {
  note(question: Text)
}

type Listener {}

Listener is Questions {
  fn note(self, _question: Text) {}
}

with Questions = Listener {}

fn questions_asked() -> Text {
  Questions.note.calls.map(call => call.args.question).sorted().join(", ")
}

fn diff_contacts(limit: Limit) -> Report<Contact> {
  diff_by_keys(
    [ann, bo, cy],
    [moved_cy, di, ann],
    is_equal: (from, to) => {
      Questions.note("equal {from.name} {to.name}")
      from == to
    },
    add_cost: contact => {
      Questions.note("add {contact.name}")
      3
    },
    remove_cost: contact => {
      Questions.note("remove {contact.name}")
      3
    },
    change_cost: (from, to) => {
      Questions.note("change {from.name} {to.name}")
      fields_changed(from, to)
    },
    old_keys: contact => {
      Questions.note("old {contact.name}")
      fields_of(contact)
    },
    new_keys: contact => {
      Questions.note("new {contact.name}")
      fields_of(contact)
    },
    limit: limit,
  )
}

test "contacts are paired only if they share a field, and no question is asked twice" {
  expect diff_contacts(limit: 2) == Report {
    added: [Addition { new_index: 1, record: di, cost: 3 }],
    removed: [Removal { old_index: 1, record: bo, cost: 3 }],
    modified: [
      Modification { old_index: 2, new_index: 0, old_record: cy, new_record: moved_cy, cost: 1 },
    ],
    unchanged: [Unchanged { old_index: 0, new_index: 2, old_record: ann, new_record: ann }],
    total_cost: 7,
  }

  expect questions_asked()
    == "add Ann, add Cy, add Di, change Cy Cy, equal Ann Ann, equal Cy Cy, "
      + "new Ann, new Cy, new Di, old Ann, old Bo, old Cy, remove Ann, remove Bo, remove Cy"

  // Without keys, Bo becomes Di.
  without =
    diff([ann, bo, cy], [moved_cy, di, ann], (a, b) => a == b, _ => 3, _ => 3, fields_changed)
  expect without.total_cost == 4
}

test "too many candidates are refused before any equality or cost is asked" {
  expect diff_contacts(limit: 1) fails TooManyCandidates {
    limit: 1,
    key: :name("Ann"),
    old_count: 1,
    new_count: 1,
  }

  expect questions_asked() == "new Ann, new Cy, new Di, old Ann, old Bo, old Cy"
}

test "the keys for contacts miss anyone who keeps no filled-in field" {
  (old_name, new_name, total) = each(("", "", 0), ("Ann", "Anne", 1))
  before = [Contact { name: old_name, phone: "", email: "" }]
  after = [Contact { name: new_name, phone: "", email: "" }]
  report = diff_by_keys(
    before,
    after,
    (a, b) => a == b,
    _ => 3,
    _ => 3,
    fields_changed,
    fields_of,
    fields_of,
    limit: 0,
  )

  expect report.removed.size == 1 and report.added.size == 1 and report.total_cost == 6

  without = diff(before, after, (a, b) => a == b, _ => 3, _ => 3, fields_changed)
  expect without.total_cost == total
  expect (without.unchanged.size, without.modified.size) == if total == 0 { (1, 0) } else { (0, 1) }
}

fn own_cell(number: Int) -> List<Int> { [number.floor_div(10)] }

fn nearby_cells(number: Int) -> List<Int> {
  cell = number.floor_div(10)
  [cell - 1, cell, cell + 1]
}

test "an old record can list the cells beside its own" {
  expect summary(diff_numbers_by_keys([19, 50], [21, 70], nearby_cells, own_cell))
    == "19>21 -50 +70 for 22"
  expect summary(diff_numbers_by_keys([19, 50], [21, 70], own_cell, own_cell))
    == "-19 -50 +21 +70 for 40"
}

fn letters(number: Int) -> List<Text> {
  match number {
    14 => ["a", "b"]
    17 => ["b"]
    else => ["a"]
  }
}

test "groups may overlap, and a forbidden candidate still counts toward the limit" {
  (forbidden, expected) =
    each((none, "10>13 14>17 for 6"), (some((10, 13)), "14>13 -10 +17 for 21"))
  expect summary(
    diff_numbers_by_keys([10, 14], [13, 17], letters, letters, limit: 3, forbidden: forbidden)
  ) == expected
  expect diff_numbers_by_keys(
    [10, 14],
    [13, 17],
    letters,
    letters,
    limit: 2,
    forbidden: forbidden,
  ) fails TooManyCandidates { limit: 2, key: "a", old_count: 2, new_count: 1 }
}

test "equal records are kept apart if they share no key" {
  expect summary(diff_numbers_by_keys([5], [5], no_keys, no_keys, limit: 0)) == "-5 +5 for 20"
}

fn itself_twice(number: Int) -> List<Int> { [number, number] }

test "a repeated key counts once" {
  expect summary(diff_numbers_by_keys([5, 5], [5], itself_twice, itself_twice, limit: 2))
    == "=5 -5 for 10"
  expect diff_numbers_by_keys(
    [5, 5],
    [5],
    itself_twice,
    itself_twice,
    limit: 1,
  ) fails TooManyCandidates { limit: 1, key: 5, old_count: 2, new_count: 1 }
}

test "a refusal names the old record's first shared key, whichever side lists more" {
  (old_keys, new_keys) = each(("b a", "a b c"), ("c b a", "a b"))
  expect diff_numbers_by_keys(
    [1],
    [2],
    _ => old_keys.words().map(word => "{word}"),
    _ => new_keys.words().map(word => "{word}"),
    limit: 0,
  ) fails TooManyCandidates { limit: 0, key: "b", old_count: 1, new_count: 1 }
}

test "a candidate isn't paired if removing and adding is cheaper" {
  expect summary(diff_numbers_by_keys([0], [100], one_key, one_key)) == "-0 +100 for 20"
}

fn is_odd(number: Int) -> List<Bool> { [number % 2 == 1] }

test "only a least total that doesn't fit is refused, and the limit comes first" {
  most = Int.max_value()
  expect diff_numbers_by_keys([1, 2], [3, 4], is_odd, is_odd, price: most).total_cost == 4
  expect diff_numbers_by_keys([1, 2], [3, 4], no_keys, no_keys, price: most) fails TotalTooLarge {
    least_total: 36893488147419103228,
  }

  expect diff_numbers_by_keys(
    [1, 2],
    [3, 4],
    one_key,
    one_key,
    limit: 3,
    price: most,
  ) fails TooManyCandidates { limit: 3, key: 0, old_count: 2, new_count: 2 }
}

test "the refusal's message shows even a blank key" {
  expect "{TooManyCandidates<Text> { limit: 5, key: "", old_count: 2, new_count: 3 }}"
    == "there are more candidates than the limit of 5, and the most crowded key is \"\", "
      + "in 2 of the old records and 3 of the new"
}

test "a report by keys is as good as the best of every permitted pairing of candidates" (
  any_prices: Prices,
  any_likeness: Likeness,
  seed: Int,
  old_records: Records,
  new_records: Records,
) {
  keys = small_keys(~seed)
  for prices in [any_prices, small_prices(seed)] {
    for likeness in [same_kind, any_likeness] {
      best = best_score(prices.table_by_keys(old_records, new_records, keys, likeness))
      report = prices.diff_by_keys(
        old_records,
        new_records,
        keys,
        likeness: likeness,
      ) catch TotalTooLarge { least_total } {
        expect best.cost > Int.max_value() and least_total == best.cost
        continue
      }

      expect report.total_cost == best.cost
      expect report.added.size + report.removed.size + report.modified.size == best.edits
      expect report.modified.all(entry => keys.are_shared(entry.old_record, entry.new_record))
      expect report.unchanged.all(entry => keys.are_shared(entry.old_record, entry.new_record))
      expect report.apply(shuffled(old_records, seed), (a, b) => likeness[a][b]) == new_records
      if likeness == same_kind { expect_sound(report, prices, old_records, new_records) }
    }
  }
}

test "keys that catch every pair that's equal or permitted give the same total as no keys" (
  seed: Int,
  old_records: List<Kind>,
  new_records: List<Kind>,
) {
  prices = small_prices(seed)
  kinds: List<Kind> = [0, 1, 2, 3]
  report = diff_by_keys(
    old_records,
    new_records,
    is_equal: (a, b) => a == b,
    add_cost: kind => prices.add[kind],
    remove_cost: kind => prices.remove[kind],
    change_cost: (from, to) => prices.change[from][to],
    old_keys: from => kinds.filter(to => to == from or prices.change[from][to] is not none),
    new_keys: to => [to],
    limit: Int.max_value(),
  )

  expect report.total_cost == prices.diff(old_records, new_records).total_cost
}

test "shuffling the records or their keys changes neither the total nor the limit that's needed" (
  seed: Int,
  old_records: List<Kind>,
  new_records: List<Kind>,
) {
  prices = small_prices(seed)
  keys = small_keys(~seed)
  count = old_records.sum(from => new_records.count(to => keys.are_shared(from, to)))
  report = prices.diff_by_keys(old_records, new_records, keys, count)
  expect prices.diff_by_keys(old_records, new_records, keys, count) == report

  other_keys = keys.shuffled(seed)
  other_old = shuffled(old_records, seed)
  other_new = shuffled(new_records, ~seed)
  expect prices.diff_by_keys(other_old, other_new, other_keys, count).total_cost
    == report.total_cost
  if count > 0 {
    expect prices.diff_by_keys(
      other_old,
      other_new,
      other_keys,
      count - 1,
    ) fails TooManyCandidates { .. }
  }
}
