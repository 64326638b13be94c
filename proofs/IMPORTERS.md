# Keeping an importer's proofs working

A program that relies on this package's claims proves them again, for its own records and
functions. That's stricter than `stet prove` is here, so an edit can pass here and still stop an
importer. These rules prevent that, and explain some code that would otherwise look roundabout.

After you change a claim or a `proved require`, run `stet test --scripts`, and then
slow/importer_with_every_promise.sh, which the gate doesn't run.

## A `proved require` calls no code

If one does, even by way of a spec function, an importer's `must not panic` fails. A closure that
the user passed counts as code, and so does building a record that has a `where`.

| In place of | A `proved require` uses | In |
|-|-|-|
| `edit_weight` and `Link.weight` | `weight_of_edit` and `weight_of_link` | costs.stet |
| `in_full`, which builds a `Costs` | `row_count`, `column_count` and `link_at` | costs.stet |
| `is_placed` and `Search.is_open` | `has_placed` and `Search.has_open` | sparse_invariants.stet |
| `is_nearer` | Its comparison, written out in `has_true_queue` | sparse_invariants.stet |
| `Size.largest()` | `size_limit` | candidates.stet |

The matcher's rules need the user's `can_pair`, so they can't be requirements at all. Its helpers
in matching.stet require only `fits` and `has_tree`, and make the rest a condition of their claims,
as with `was_matching` and `is_permitted`.

## A function with a `proved require` isn't `pub`

Make it `internal`. Otherwise even an importer that claims nothing has to redo the package's proofs,
and fails.

## A public function's claims are in terms that an importer can use

- **They name no code that an importer may not build.** `diff` claims `holds_old` and `holds_new`.
  Naming `Report.old_records` would stop a program that never calls `apply`.
- **They don't need a private table.** An importer can't name `possible` or `permitted`, so
  `diff_by_keys` also claims `is_best_by_keys`, which is about the records and the user's functions.
  untabulated.stet shows that the two agree.
- **They leave little to search for.** An importer has no steps to help it, and each call of code in
  a claim brings in that code's claims too. So the claims of `diff_by_keys` don't call `key_sets`,
  and don't repeat what `tabulate_by_keys` and `restrict` claim of its tables. `apply` also says
  outright that it succeeds on the old collection. The slow script's `limited` is the first proof to
  be lost if these claims grow.
