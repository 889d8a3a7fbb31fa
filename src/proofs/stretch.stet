// Lemmas for the proofs that a stretch reads back.
part of stretch

proof fn cells_are_kept(layout: Layout, before: [u8], after: [u8], records: [u8], count: Int) {
  require has_cells(layout, before, records, count), before.size <= after.size
  require every at in entry_count(layout, records) * entry_size..before.size {
    after[at] == before[at]
  }

  claim has_cells(layout, after, records, count)
}

// Whether the two parts of a body that `find` reads are there, and lead it to the right group.
pub spec fn leads_to_group(layout: Layout, body: [u8], records: [u8], position: Size) -> Bool {
  entry_at = position / group_size * entry_size
  if entry_at + 2 * entry_size > body.size { return false }
  entries = body[entry_at..entry_at + 2 * entry_size]
  (start, end) = (offset_in(entries, 0), offset_in(entries, 1))
  0 <= start < end <= body.size and is_group(layout, body[start..end], records, position)
}

pub proof fn index_leads_to_group(layout: Layout, body: [u8], records: [u8], position: Size) {
  require is_body(layout, body, records), position * layout.width < records.size

  claim leads_to_group(layout, body, records, position)

  group = position / group_size
  first = group * group_size
  last = min(first + group_size, record_count(layout, records))
  prove position < last
  prove offset_in(body, group) == cell_start(layout, records, first)
  prove offset_in(body, group + 1) == cell_start(layout, records, last)
  entry_at = group * entry_size
  entries = body[entry_at..entry_at + 2 * entry_size]
  (start, end) = (offset_in(entries, 0), offset_in(entries, 1))
  prove every next in first..position + 1 {
    appears_at(
      body[start..end],
      cell_at(layout, records, next),
      cell_start(layout, records, next) - start,
    )
  } by {
    cells_are_in_order(layout, records, next + 1, last)
  }
}

proof fn cells_are_in_order(layout: Layout, records: [u8], low: Int, high: Int) {
  require 0 <= low <= high

  claim cell_start(layout, records, high) - cell_start(layout, records, low) >= high - low
}

pub proof fn later_bytes_are_ignored(layout: Layout, body: [u8], longer: [u8], records: [u8]) {
  require is_body(layout, body, records), longer.starts_with(body)

  claim is_body(layout, longer, records)
}
