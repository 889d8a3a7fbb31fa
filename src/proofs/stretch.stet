// Lemmas for the proofs that a stretch reads back.
part of stretch

proof fn cells_are_kept(layout: Layout, before: [u8], after: [u8], records: [u8], count: Int) {
  require has_cells(layout, before, records, count), before.size <= after.size
  require every at in entry_count(layout, records) * entry_size..before.size {
    after[at] == before[at]
  }

  claim has_cells(layout, after, records, count)
}

proof fn entries_are_kept(layout: Layout, before: [u8], after: [u8], records: [u8], count: Int) {
  require has_entries(layout, before, records, count), after.starts_with(before)

  claim has_entries(layout, after, records, count)

  prove every number in 0..before.size / entry_size {
    offset_in(after, number) == offset_in(before, number)
  } by {
    loads_same(before, number * entry_size, after, number * entry_size)
  }
}
