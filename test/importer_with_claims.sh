#!/bin/sh
# A program that relies on this package's proofs can be proved and released, unless what it claims
# is false.
set -eu

. test/support/new_importer.sh

cat > src/totals.stet <<'END'
must not panic

import local/recorddiff

pub data Part { name: Text, number: Int }

pub fn of_numbers(before: [Int], after: [Int]) -> Int {
  recorddiff.diff(before, after, (a, b) => a == b, _ => 1, _ => 1, (_, _) => 1).total_cost
}

pub fn by_keys(before: [Int], after: [Int]) -> Int {
  report = recorddiff.diff_by_keys(
    before, after, (a, b) => a == b, _ => 1, _ => 1, (_, _) => 1, _ => [0], _ => [0], limit: 100,
  )
  report.total_cost
}

pub fn of_parts(before: [Part], after: [Part]) -> Int {
  recorddiff.diff(before, after, (a, b) => a == b, _ => 1, _ => 1, (_, _) => 1).total_cost
}

pub fn rebuilt(before: [Part], after: [Part]) -> List<Part> {
  report = recorddiff.diff(before, after, (a, b) => a == b, _ => 1, _ => 1, (_, _) => 1)
  report.apply(before, (a, b) => a == b)
}
END

write_claim() {
  cat > src/entries.stet <<END
import local/recorddiff

pub fn of_old(before: [Int], after: [Int]) -> Int {
  claim if succeeds { result == $1 }

  report = recorddiff.diff(before, after, (a, b) => a == b, _ => 1, _ => 1, (_, _) => 1)
  report.removed.size + report.modified.size + report.unchanged.size
}
END
}

cat > src/main.stet <<'END'
import ./entries
import ./totals { Part }

fn parts(numbers: [Int]) -> List<Part> { numbers.map(number => Part { name: "bolt", number }) }

fn main() {
  (before, after) = ([1, 2], [2, 3])
  plain = totals.of_numbers(before, after)
  keyed = totals.by_keys(before, after)
  named = totals.of_parts(parts(before), parts(after))
  is_rebuilt = totals.rebuilt(parts(before), parts(after)) == parts(after)
  Console.print("{plain} {keyed} {named} {is_rebuilt} {entries.of_old(before, after)}")
}
END

write_claim "before.size"
stet prove
stet release
test "$(out/main)" = "1 1 1 true 2"

write_claim "before.size + 1"
if stet prove > verdict.txt 2>&1; then exit 1; fi
cat verdict.txt
grep -q "^src/entries.stet:4: .*false" verdict.txt
