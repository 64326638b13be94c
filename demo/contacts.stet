// Compares two exports of an address book, which have no ids and aren't in the same order.

import recorddiff

data Contact { name: Text, phone: Text, email: Text }

const field_count = 3

// A contact that differs in every field is somebody else, so that pairing is forbidden.
fn change_cost(from: Contact, to: Contact) -> recorddiff.Cost? {
  changed = Int(from.name != to.name) + Int(from.phone != to.phone) + Int(from.email != to.email)
  if changed == field_count { none } else { changed }
}

fn Contact.line(self) -> Text { "{@name}, {@phone}, {@email}" }

fn main() {
  january = [
    Contact { name: "Ann Lee", phone: "555-0101", email: "ann@example.com" },
    Contact { name: "Bo Chen", phone: "555-0102", email: "bo@example.com" },
    Contact { name: "Bo Chen", phone: "555-0102", email: "bo@example.com" },
    Contact { name: "Cy Diaz", phone: "555-0103", email: "cy@example.com" },
  ]

  june = [
    Contact { name: "Di Egan", phone: "555-0104", email: "di@example.com" },
    Contact { name: "Cy Diaz", phone: "555-0199", email: "cy@example.com" },
    Contact { name: "Bo Chen", phone: "555-0102", email: "bo@example.com" },
    Contact { name: "Ann Roy", phone: "555-0101", email: "roy@example.com" },
  ]

  report = recorddiff.diff(
    january,
    june,
    is_equal: (a, b) => a == b,
    add_cost: _ => field_count,
    remove_cost: _ => field_count,
    change_cost: change_cost,
  )

  for removal in report.removed { Console.print("- {removal.record.line()}") }
  for addition in report.added { Console.print("+ {addition.record.line()}") }
  for change in report.modified {
    Console.print("~ {change.old_record.line()} -> {change.new_record.line()}")
  }

  Console.print("{report.unchanged.size} unchanged, total cost {report.total_cost}")

  rebuilt = report.apply(january, (a, b) => a == b)
  Console.print("June's names: {rebuilt.map(contact => contact.name).sorted().join(", ")}")
}
