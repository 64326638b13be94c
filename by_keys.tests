// Tests `diff_by_keys` as a user sees it.

import ./recorddiff {
  Addition, Cost, Limit, Modification, Removal, Report, ShortlistLength, TooManyCandidates,
  TotalTooLarge, Unchanged, diff, diff_by_keys,
}

const ample = Int.max_value()

data Contact { name: Text, phone: Text, email: Text }
type Field = name(Text) | phone(Text) | email(Text)

fn fields_of(contact: Contact) -> List<Field> {
  [:name(contact.name), :phone(contact.phone), :email(contact.email)]
}

fn fields_changed(from: Contact, to: Contact) -> Cost? {
  Int(from.name != to.name) + Int(from.phone != to.phone) + Int(from.email != to.email)
}

const ann = Contact { name: "Ann", phone: "101", email: "a" }
const bo = Contact { name: "Bo", phone: "102", email: "b" }
const cy = Contact { name: "Cy", phone: "103", email: "c" }
const moved_cy = Contact { name: "Cy", phone: "199", email: "c" }
const di = Contact { name: "Di", phone: "104", email: "d" }

// Hears each question that's put to the user's functions.
port Questions {
  note(question: Text)
}

type Listener {}

Listener is Questions {
  fn note(self, _question: Text) {}
}

with Questions = Listener {}

fn questions_asked() -> Text {
  Questions.note.calls.map(call => call.args.question).sorted().join(", ")
}

fn diff_contacts(limit: Limit) -> Report<Contact> {
  diff_by_keys(
    [ann, bo, cy],
    [moved_cy, di, ann],
    is_equal: (from, to) => {
      Questions.note("equal {from.name} {to.name}")
      from == to
    },
    add_cost: contact => {
      Questions.note("add {contact.name}")
      3
    },
    remove_cost: contact => {
      Questions.note("remove {contact.name}")
      3
    },
    change_cost: (from, to) => {
      Questions.note("change {from.name} {to.name}")
      fields_changed(from, to)
    },
    old_keys: contact => {
      Questions.note("old {contact.name}")
      fields_of(contact)
    },
    new_keys: contact => {
      Questions.note("new {contact.name}")
      fields_of(contact)
    },
    limit: limit,
  )
}

test "contacts are paired only if they share a field, and no question is asked twice" {
  expect diff_contacts(limit: 2) == Report {
    added: [Addition { new_index: 1, record: di, cost: 3 }],
    removed: [Removal { old_index: 1, record: bo, cost: 3 }],
    modified: [
      Modification { old_index: 2, new_index: 0, old_record: cy, new_record: moved_cy, cost: 1 },
    ],
    unchanged: [Unchanged { old_index: 0, new_index: 2, old_record: ann, new_record: ann }],
    total_cost: 7,
  }

  expect questions_asked()
    == "add Ann, add Cy, add Di, change Cy Cy, equal Ann Ann, equal Cy Cy, "
      + "new Ann, new Cy, new Di, old Ann, old Bo, old Cy, remove Ann, remove Bo, remove Cy"

  // Without keys, Bo becomes Di.
  without =
    diff([ann, bo, cy], [moved_cy, di, ann], (a, b) => a == b, _ => 3, _ => 3, fields_changed)
  expect without.total_cost == 4
}

test "too many candidates are refused before any equality or cost is asked" {
  expect diff_contacts(limit: 1) fails TooManyCandidates {
    limit: 1,
    key: :name("Ann"),
    old_count: 1,
    new_count: 1,
  }

  expect questions_asked() == "new Ann, new Cy, new Di, old Ann, old Bo, old Cy"
}

// A change costs the distance, unless it's the one that's forbidden.
fn diff_numbers<K: Key + Copy + Owned>(
  old_numbers: [Int],
  new_numbers: [Int],
  old_keys: fn(Int) -> List<K>,
  new_keys: fn(Int) -> List<K>,
  limit: Limit = ample,
  price: Cost = 10,
  forbidden: (Int, Int)? = none,
  shortlist: ShortlistLength? = none,
) -> Report<Int> {
  diff_by_keys(
    old_numbers,
    new_numbers,
    is_equal: (a, b) => a == b,
    add_cost: _ => price,
    remove_cost: _ => price,
    change_cost: (from, to) => if forbidden == (from, to) { none } else { (from - to).abs() },
    old_keys: old_keys,
    new_keys: new_keys,
    limit: limit,
    shortlist: shortlist,
  )
}

fn summary(report: Report<Int>) -> Text {
  entries = report.unchanged.map(entry => "={entry.old_record}")
    + report.modified.map(entry => "{entry.old_record}>{entry.new_record}")
    + report.removed.map(entry => "-{entry.record}")
    + report.added.map(entry => "+{entry.record}")
  "{entries.join(" ")} for {report.total_cost}"
}

fn own_cell(number: Int) -> List<Int> { [number.floor_div(10)] }

fn nearby_cells(number: Int) -> List<Int> {
  cell = number.floor_div(10)
  [cell - 1, cell, cell + 1]
}

test "an old record can list the cells beside its own" {
  expect summary(diff_numbers([19, 50], [21, 70], nearby_cells, own_cell)) == "19>21 -50 +70 for 22"
  expect summary(diff_numbers([19, 50], [21, 70], own_cell, own_cell)) == "-19 -50 +21 +70 for 40"
}

fn letters(number: Int) -> List<Text> {
  match number {
    14 => ["a", "b"]
    17 => ["b"]
    else => ["a"]
  }
}

test "groups may overlap, and a forbidden candidate still counts toward the limit" {
  (forbidden, expected) =
    each((none, "10>13 14>17 for 6"), (some((10, 13)), "14>13 -10 +17 for 21"))
  expect summary(diff_numbers([10, 14], [13, 17], letters, letters, limit: 3, forbidden: forbidden))
    == expected
  expect diff_numbers(
    [10, 14],
    [13, 17],
    letters,
    letters,
    limit: 2,
    forbidden: forbidden,
  ) fails TooManyCandidates { limit: 2, key: "a", old_count: 2, new_count: 1 }
}

fn no_keys(_number: Int) -> List<Int> { [] }
fn one_key(_number: Int) -> List<Int> { [0] }
fn itself_twice(number: Int) -> List<Int> { [number, number] }

test "equal records are kept apart if they share no key" {
  expect summary(diff_numbers([5], [5], no_keys, no_keys, limit: 0)) == "-5 +5 for 20"
}

test "a repeated key counts once" {
  expect summary(diff_numbers([5, 5], [5], itself_twice, itself_twice, limit: 2)) == "=5 -5 for 10"
  expect diff_numbers([5, 5], [5], itself_twice, itself_twice, limit: 1) fails TooManyCandidates {
    limit: 1,
    key: 5,
    old_count: 2,
    new_count: 1,
  }
}

test "a candidate isn't paired if removing and adding is cheaper" {
  expect summary(diff_numbers([0], [100], one_key, one_key)) == "-0 +100 for 20"
}

fn is_odd(number: Int) -> List<Bool> { [number % 2 == 1] }

test "only a least total that doesn't fit is refused, and the limit comes first" {
  most = Int.max_value()
  expect diff_numbers([1, 2], [3, 4], is_odd, is_odd, price: most).total_cost == 4
  expect diff_numbers([1, 2], [3, 4], no_keys, no_keys, price: most) fails TotalTooLarge {
    least_total: 36893488147419103228,
  }

  expect diff_numbers(
    [1, 2],
    [3, 4],
    one_key,
    one_key,
    limit: 3,
    price: most,
  ) fails TooManyCandidates { limit: 3, key: 0, old_count: 2, new_count: 2 }
}

test "the refusal's message shows even a blank key" {
  expect "{TooManyCandidates<Text> { limit: 5, key: "", old_count: 2, new_count: 3 }}"
    == "there are more candidates than the limit of 5, and the most crowded key is \"\", "
      + "in 2 of the old records and 3 of the new"
}

fn diff_shortlisted(
  old_numbers: [Int],
  new_numbers: [Int],
  shortlist: ShortlistLength?,
  price: Cost = 100,
  limit: Limit = ample,
) -> Report<Int> {
  diff_numbers(old_numbers, new_numbers, one_key, one_key, limit, price, shortlist: shortlist)
}

test "a shortlist stops a chain of moves, at the price of a removal and an addition" {
  expect summary(diff_shortlisted([0, 10, 20], [9, 19, 29], none)) == "0>9 10>19 20>29 for 27"
  expect summary(diff_shortlisted([0, 10, 20], [9, 19, 29], 2)) == "0>9 10>19 20>29 for 27"

  report = diff_shortlisted([0, 10, 20], [9, 19, 29], 1)
  expect summary(report) == "10>9 20>19 -0 +29 for 202"
  expect report.apply([20, 0, 10], (a, b) => a == b) == [9, 19, 29]
}

test "new records have no shortlists" {
  expect summary(diff_shortlisted([0, 10], [7, 11], 1)) == "0>7 10>11 for 8"
  expect summary(diff_shortlisted([7, 11], [0, 10], 1)) == "11>10 -7 +0 for 201"
}

test "an equal record takes a place on the shortlist" {
  expect summary(diff_shortlisted([5, 6], [8, 6], 1)) == "=6 -5 +8 for 200"
  expect summary(diff_shortlisted([5, 6], [8, 6], 2)) == "=6 5>8 for 3"
}

test "a record that's forbidden, or shares no key, takes no place on the shortlist" {
  report = diff_numbers(
    [10],
    [11, 13, 17],
    old_keys: one_key,
    new_keys: number => if number == 11 { no_keys(number) } else { one_key(number) },
    price: 100,
    forbidden: (10, 13),
    shortlist: 1,
  )

  expect summary(report) == "10>17 +11 +13 for 207"
}

test "a shortlist goes by the change cost alone" {
  (length, expected) =
    each((1, "10>11 +15 for 1001"), (2, "10>15 +11 for 105"), (1_000_000_000, "10>15 +11 for 105"))
  report = diff_by_keys(
    [10],
    [15, 11],
    is_equal: (a, b) => a == b,
    add_cost: number => if number == 15 { 1000 } else { 100 },
    remove_cost: _ => 100,
    change_cost: (from, to) => (from - to).abs(),
    old_keys: one_key,
    new_keys: one_key,
    limit: ample,
    shortlist: length,
  )

  expect summary(report) == expected
}

test "the limit counts candidates that a shortlist would drop, before any equality or cost" {
  expect diff_shortlisted([0, 10, 20], [9, 19, 29], 1, limit: 9).total_cost == 202
  expect diff_by_keys(
    [0, 10, 20],
    [9, 19, 29],
    is_equal: (_, _) => panic("equality was asked"),
    add_cost: _ => panic("the cost of adding was asked"),
    remove_cost: _ => panic("the cost of removing was asked"),
    change_cost: (_, _) => panic("the cost of a change was asked"),
    old_keys: one_key,
    new_keys: one_key,
    limit: 8,
    shortlist: 1,
  ) fails TooManyCandidates { limit: 8, key: 0, old_count: 3, new_count: 3 }
}

test "a shortlist can raise the least total until it doesn't fit" {
  most = Int.max_value()
  expect diff_shortlisted([0, 10, 20], [9, 19, 29], 2, price: most).total_cost == 27
  expect diff_shortlisted([0, 10, 20], [9, 19, 29], 1, price: most) fails TotalTooLarge {
    least_total: 18446744073709551616,
  }
}

test "partners that tie for the last place all stay, so their order doesn't change the total" {
  new_numbers: List<Int> = each([9, 11], [11, 9])
  expect summary(diff_shortlisted([10, 8], new_numbers, 1)) == "10>11 8>9 for 2"
  expect summary(diff_shortlisted([10, 12], new_numbers, 1)) == "10>9 12>11 for 2"
}

test "ties let a whole chain move, in any order of either collection" {
  orders = [[0, 10, 20], [0, 20, 10], [10, 0, 20], [10, 20, 0], [20, 0, 10], [20, 10, 0]]
  old_numbers = orders[each(0..6)]
  new_numbers = orders[each(0..6)].map(number => number + 5)
  report = diff_shortlisted(old_numbers, new_numbers, 1)
  expect report.total_cost == 15 and report.modified.size == 3
  expect report.modified.all(change => change.new_record == change.old_record + 5)
}

test "partners that tie each take a place" {
  expect diff_shortlisted([10, 10, 10], [9, 11, 12], 2).total_cost == 202
  expect diff_shortlisted([10, 10, 10], [9, 11, 12], 3).total_cost == 4
}

test "duplicates stay unchanged, even if they outnumber the places on a shortlist" {
  expect diff_shortlisted([5, 5, 5], [5, 5, 5], 1).is_empty()
}

test "with a shortlist, no question is asked twice" {
  var compared = List<Int>(), changed = List<Int>()
  _ = diff_by_keys(
    [2],
    [1, 2, 4],
    is_equal: (from, to) => {
      compared.push(to)
      from == to
    },
    add_cost: _ => 100,
    remove_cost: _ => 100,
    change_cost: (from, to) => {
      changed.push(to)
      (from - to).abs()
    },
    old_keys: one_key,
    new_keys: one_key,
    limit: ample,
    shortlist: 1,
  )

  expect compared == [1, 2, 4] and changed == [1, 4]
}
