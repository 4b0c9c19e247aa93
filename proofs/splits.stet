// A split has room for any table, and one with true facts divides that table.

part of split

pub proof fn any_table_fits(rows: [Int], columns: [Int], pivot: Int) {
  require rows.size <= 1 << 56, columns.size <= 1 << 56
  claim Split.empty().has_room(facts.of(rows, columns, pivot))

  facts.sides_have_every_cell(rows, columns, pivot)
}

pub proof fn true_facts_divide(found: Split, rows: [Int], columns: [Int], pivot: Pivot) {
  require found.facts().are_true_of(facts.of(rows, columns, pivot))
  claim found.divides(listing.differences(rows, columns), pivot)

  facts.table_is_divided(rows, columns, pivot)
}
