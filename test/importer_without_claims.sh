#!/bin/sh
# A program that adds this package has to pass `stet prove` without redoing the package's proofs.
# proofs/IMPORTERS.md says what would stop it.
set -eu

. test/support/new_importer.sh

cat > src/main.stet <<'END'
import local/recorddiff

fn parity(number: Int) -> List<Bool> { [number % 2 == 0] }

fn main() {
  plain = recorddiff.diff([1, 2], [2, 4], (a, b) => a == b, _ => 5, _ => 5, (_, _) => 1)
  keyed = recorddiff.diff_by_keys(
    [1, 2], [2, 4], (a, b) => a == b, _ => 5, _ => 5, (_, _) => 1, parity, parity, limit: 2,
  )
  shortlisted = recorddiff.diff_by_keys(
    [2, 4], [4, 8], (a, b) => a == b, _ => 9, _ => 9, (a, b) => (a - b).abs(), parity, parity,
    limit: 4, shortlist: 1,
  )

  Console.print("{plain.total_cost} {keyed.total_cost} {shortlisted.total_cost}")
}
END

stet prove
test "$(stet run src/main.stet)" = "1 10 18"
