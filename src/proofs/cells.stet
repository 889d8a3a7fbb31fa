// Lemmas for the proof that a cell reads back.
part of cells

proof fn each_value_appears(
  layout: Layout,
  cells: [u8],
  at: Int,
  record: [u8],
  index: Int,
  count: Int,
) {
  require 0 <= index < count <= layout.fields.size
  require appears_at(cells, packed_values(layout, record, count), at)
  decreases count

  claim appears_at(
    cells,
    with_length(field_value(layout, record, index)),
    at + packed_values(layout, record, index).size,
  )

  if index < count - 1 {
    each_value_appears(layout, cells, at, record, index, count - 1)
  }
}
