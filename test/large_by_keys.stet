// Compares 200,000 records a side by keys, and checks the answers, and the time and memory that
// they really take. large_optimized.sh runs this as it would ship.

import random
import recorddiff { Cost, Limit, Report, ShortlistLength, TooManyCandidates }
import ./support/checks { check_peak_memory, time_limit_by_keys }
import ./support/lists { positions, shuffled }

const size = 200_000

fn check<E>(name: Str, is_right: fn() -> Bool fails E) {
  _ = checks.check(name, time_limit_by_keys(), is_right)
}

data Contact { name: Text, phone: Text, email: Text }

fn contact(number: Int, phone: Int) -> Contact {
  Contact { name: "Person {number}", phone: "555-{phone}", email: "person{number}@example.com" }
}

fn fields_of(contact: Contact) -> List<Text> {
  ["name {contact.name}", "phone {contact.phone}", "email {contact.email}"]
}

fn diff_contacts(
  old_contacts: [Contact],
  new_contacts: [Contact],
  keys: readonly fn(Contact) -> List<Text>,
  limit: Limit,
) -> Report<Contact> {
  recorddiff.diff_by_keys(
    old_contacts,
    new_contacts,
    is_equal: (a, b) => a == b,
    add_cost: _ => 3,
    remove_cost: _ => 3,
    change_cost: (a, b) => Int(a.name != b.name)
      + Int(a.phone != b.phone)
      + Int(a.email != b.email),
    old_keys: keys,
    new_keys: keys,
    limit: limit,
  )
}

fn check_contacts() {
  before = List.filled_by(size, at => contact(at, phone: at))
  after = shuffled(
    List.filled_by(size, at => contact(at, if at % 100 == 0 { size + at } else { at })),
    seed: 1,
  )
  check("every hundredth contact has a new phone", () => {
    report = diff_contacts(before, after, fields_of, limit: size)
    (report.modified.size, report.unchanged.size, report.total_cost) == (2000, 198_000, 2000)
      and report.apply(before, (a, b) => a == b) == after
  })

  for limit in [1_000_000, size * size - 1] {
    check("a blank key, under a limit of {limit.with_commas()}", () => {
      _ = diff_contacts(
        before,
        after,
        each => fields_of(each) + [""],
        limit,
      ) catch TooManyCandidates(refusal) {
        return refusal
          == TooManyCandidates<Text> { limit, key: "", old_count: size, new_count: size }
      }

      false
    })
  }
}

fn diff_numbers(
  old_numbers: [Int],
  new_numbers: [Int],
  price: Cost,
  limit: Limit,
  shortlist: ShortlistLength? = none,
) -> Report<Int> {
  recorddiff.diff_by_keys(
    old_numbers,
    new_numbers,
    is_equal: (a, b) => a == b,
    add_cost: _ => price,
    remove_cost: _ => price,
    change_cost: (from, to) => (from - to).abs(),
    old_keys: number => [number / 10 - 1, number / 10, number / 10 + 1],
    new_keys: number => [number / 10],
    limit: limit,
    shortlist: shortlist,
  )
}

fn check_chains() {
  numbers = List.filled_by(size, at => 10 * at)
  moved = shuffled(numbers.map(number => number + 1), seed: 1)
  check("keys link all the numbers into one chain", () => {
    report = diff_numbers(numbers, moved, price: 10, limit: 599_998)
    report.total_cost == size
      and report.modified.size == size
      and report.modified.all(change => change.new_record == change.old_record + 1)
  })

  check("that chain has one candidate too many", () => {
    _ = diff_numbers(numbers, moved, price: 10, limit: 599_997) catch TooManyCandidates(refusal) {
      return (refusal.key, refusal.old_count, refusal.new_count) == (1, 3, 1)
    }

    false
  })

  // It would be worth moving every number along, if that could find one more a partner.
  dear = 1_000_000_000
  check("every hundredth is removed, which is dear", () => {
    fewer = moved.filter(number => number % 1000 != 1)
    diff_numbers(numbers, fewer, dear, limit: 3 * size).total_cost == 198_000 + 2000 * dear
  })

  check("every hundredth is added, which is dear", () => {
    fewer = numbers.filter(number => number % 1000 != 0)
    diff_numbers(fewer, moved, dear, limit: 3 * size).total_cost == 198_000 + 2000 * dear
  })
}

fn check_shortlist() {
  numbers = List.filled_by(size, at => 10 * at)
  moved = numbers.map(number => number + 9)
  check("a shortlist keeps each number to its nearest", () => {
    report = diff_numbers(numbers, moved, price: 1_000_000, limit: 3 * size, shortlist: 1)
    report.total_cost == 2_199_999
      and report.removed.map(entry => entry.record) == [0]
      and report.added.map(entry => entry.record) == [1_999_999]
      and report.modified.size == 199_999
      and report.modified.all(change => change.new_record == change.old_record - 1)
  })
}

data Object { x: Size, y: Size, price: Cost }

fn diff_objects(old_objects: [Object], new_objects: [Object]) -> Report<Object> {
  recorddiff.diff_by_keys(
    old_objects,
    new_objects,
    is_equal: (a, b) => a == b,
    add_cost: object => object.price,
    remove_cost: object => object.price,
    change_cost: (from, to) => (from.x - to.x).abs() + (from.y - to.y).abs(),
    old_keys: object => List.filled_by(
      9,
      at => (object.x / 10 + at % 3 - 1, object.y / 10 + at / 3 - 1),
    ),
    new_keys: object => [(object.x / 10, object.y / 10)],
    limit: 9 * size,
  )
}

fn check_grid() {
  price = 1000
  objects = List.filled_by(size, at => Object { x: 10 * (at % 500), y: 10 * (at / 500), price })
  var rng = random.new(2)
  staying = objects.filter(_ => rng.below(30) > 0)
  moved = shuffled(staying.map(object => Object { ..object, x: object.x + 1 }), seed: 1)
  check("objects on a grid move a little, and some leave", () => {
    diff_objects(objects, moved).total_cost == moved.size + (size - moved.size) * price
  })
}

fn check_doubles() {
  var objects = List<Object>(), doubles = List<Object>(), moved = List<Object>()
  for at in 0..193_600 {
    object = Object { x: 10 * (at % 440), y: 10 * (at / 440), price: 1_000_000 }
    objects.push(object)
    if at % 31 != 0 { moved.push(Object { ..object, x: object.x + 1 }) }
    if at % 31 == 15 {
      doubles.push(Object { ..object, x: object.x + 3, price: 15 + at * 7919 % 100_000 })
    }
  }

  orders = [
    ("first", doubles + objects),
    ("last", objects + doubles),
    ("anywhere", shuffled(objects + doubles, seed: 1)),
  ]

  for (place, detected) in orders {
    check("objects leave, and faint doubles are listed {place}", () => {
      report = diff_objects(detected, moved)
      report.total_cost == 6_558_222_564
        and report.modified.count(change => change.cost == 1) == 187_354
        and report.removed.size == 12_491
        and report.removed.count(entry => entry.cost < 1_000_000) == 6245
    })

    check("the same, with the frames swapped", () => {
      report = diff_objects(moved, detected)
      report.total_cost == 6_558_222_564 and report.added.size == 12_491
    })
  }
}

// The second order is the one that the solver's own shuffle turns back into the first.
fn check_crafted_order() {
  price = 1_000_000_000
  numbers = List.filled_by(180_000, at => 10 * at) + List.filled_by(18_000, at => 100 * at + 5)
  in_order = numbers.sorted().map(x => Object { x, y: 0, price })
  moved = List.filled_by(180_000, at => Object { x: 10 * at + 1, y: 0, price })

  var crafted = copy in_order
  for rank, place in shuffled(positions(in_order.size), seed: 0) { crafted[place] = in_order[rank] }

  for (order, objects) in [("sorted", in_order), ("crafted", crafted)] {
    check("a chain with extra numbers, in a {order} order", () => {
      report = diff_objects(objects, moved)
      report.total_cost == 18_000_000_180_000
        and report.removed.size == 18_000
        and report.modified.all(change => change.new_record.x == change.old_record.x + 1)
    })
  }
}

fn main() {
  check_contacts()
  check_chains()
  check_shortlist()
  check_grid()
  check_doubles()
  check_crafted_order()
  check_peak_memory(limit: 1_000_000_000)
}
