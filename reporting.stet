// Turns a pairing into a report.

part of recorddiff

fn report_of<T: Copy>(
  old_records: [T],
  new_records: [T],
  table: any Table,
  pairing: Pairing,
) -> Report<T> fails TotalTooLarge {
  spec full = table.in_full()

  proved require table.row_count() == old_records.size, table.column_count() == new_records.size
  proved require is_pairing(pairing, old_records.size, new_records.size)
  proved require every row, partner in pairing {
    if partner is some(column) { table.link_at(row, column) != :forbidden }
  }

  claim fails == (full.total(pairing) > Int.max_value())
  claim if fails TotalTooLarge { least_total } { least_total == full.total(pairing) }
  claim if succeeds { result.total_cost == full.total(pairing) }
  claim if succeeds { result.edit_count() == full.edit_count(pairing) }
  claim if succeeds { result.accounts_for(old_records, new_records, full) }
  claim if succeeds { result.is_in_order() }
  claim if succeeds {
    every change in result.modified { pairing[change.old_index] == change.new_index }
  }

  var report = Report<T> { added: [], removed: [], modified: [], unchanged: [], total_cost: 0 }
  var is_paired = List.filled(new_records.size, false), total: i128 = 0
  for old_index, old_record in old_records {
    // The entries so far are true, and account for exactly the old records that are done.
    invariant report.has_true_entries(old_records, new_records, full)
    invariant every entry in report.removed { entry.old_index < old_index }
    invariant every entry in report.modified { entry.old_index < old_index }
    invariant every entry in report.unchanged { entry.old_index < old_index }
    invariant total == report.sum_of_costs()
    invariant total == range_list(0, old_index).sum(row => full.row_edit(pairing, row) else 0)
    invariant report.edit_count()
      == range_list(0, old_index).count(row => full.row_edit(pairing, row) is not none)
    invariant report.old_size() == old_index
    invariant report.new_size() == is_paired.count(paired => paired)
    invariant every row in 0..old_records.size { report.uses_of_old(row) == Int(row < old_index) }
    invariant every column in 0..new_records.size {
      is_paired[column] == is_taken(pairing[..old_index], column)
    }

    invariant every column in 0..new_records.size {
      report.uses_of_new(column) == Int(is_paired[column])
    }

    new_index = pairing[old_index] else {
      cost = table.removal(old_index)
      report.removed.push(Removal { old_index, record: old_record, cost })
      total += cost
      continue
    }

    is_paired[new_index] = true
    new_record = new_records[new_index]
    match table.link(old_index, new_index) {
      :equal => report.unchanged.push(Unchanged { old_index, new_index, old_record, new_record })
      :changed(cost) => {
        report.modified.push(Modification { old_index, new_index, old_record, new_record, cost })
        total += cost
      }
      :forbidden => panic("the lightest pairing has no forbidden link")
    }
  }

  spec row_total = total
  spec row_edits = report.edit_count()
  for new_index, record in new_records {
    invariant report.has_true_entries(old_records, new_records, full)
    invariant every entry in report.added { entry.new_index < new_index }
    invariant report.new_size() == new_index + is_paired[new_index..].count(paired => paired)
    invariant total == report.sum_of_costs()
    invariant total
      == row_total
        + range_list(0, new_index).sum(column => full.column_edit(pairing, column) else 0)
    invariant report.edit_count()
      == row_edits
        + range_list(0, new_index).count(column => full.column_edit(pairing, column) is not none)
    invariant every column in 0..new_records.size {
      report.uses_of_new(column) == Int(is_paired[column] or column < new_index)
    }

    if is_paired[new_index] { continue }
    cost = table.addition(new_index)
    report.added.push(Addition { new_index, record, cost })
    total += cost
  }

  if total > Int.max_value() { fail TotalTooLarge { least_total: total } }
  report.total_cost = Int(total)
  report
}
