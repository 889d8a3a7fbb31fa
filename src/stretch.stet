// A stretch is a run of records that are converted together. Its body is an index and then each
// record's cell. The index has the offset in the body at which each group of 32 cells begins, and
// last the offset at which the cells end, each in 8 bytes.
must only panic explicitly

part proofs/stretch

import ./cells { Unreadable }
import ./layout { Layout }

const group_size = 32
const entry_size = 8

pub data Packed { body: List<u8>, malformed: Size }

fn count_groups(records: Size) -> Size { records.ceil_div(group_size) }

// Makes the body of the stretch that has these bytes of the flat file.
pub fn pack(layout: Layout, records: [u8]) -> Packed {
  claim is_body(layout, result.body, records)

  count = layout.count_records(records.size)
  groups = count_groups(count)
  var body = List.filled((groups + 1) * entry_size, u8(0)), malformed: Size = 0
  for position in 0..count {
    invariant body.size == cell_start(layout, records, position) and malformed <= position
    invariant has_cells(layout, body, records, position)
    invariant has_entries(layout, body, records, position.ceil_div(group_size))

    if position % group_size == 0 { point_to_end(edit body, position / group_size) }
    prove has_entries(layout, body, records, (position + 1).ceil_div(group_size))
    record = records[position * layout.width..].first_items(layout.width)
    if cells.encode(layout, record, edit body) == :verbatim { malformed += 1 }
  }

  spec unfinished = body
  point_to_end(edit body, groups)
  proof cells_are_kept(layout, unfinished, body, records, count)
  Packed { body, malformed }
}

fn point_to_end(edit body: List<u8>, entry: Size) {
  claim body.size == old body.size and offset_in(body, entry) == body.size
  claim every other in 0..entry { offset_in(body, other) == offset_in(old body, other) }
  claim every at in (entry + 1) * entry_size..body.size { body[at] == (old body)[at] }

  if entry >= body.size / entry_size { panic("the index has room for every group") }
  body.store_le64(entry * entry_size, u64(body.size))
}

// Gives back the `flat_size` bytes that a body was made from, and checks its index on the way.
pub fn unpack(layout: Layout, body: [u8], flat_size: Size) -> List<u8> {
  claim if succeeds { result.size == flat_size }
  claim every original: List<u8> {
    if original.size == flat_size and is_body(layout, body, original) {
      succeeds and result == original
    }
  }

  count = layout.count_records(flat_size)
  groups = count_groups(count)
  var records = List<u8>(), at = (groups + 1) * entry_size
  for position in 0..count {
    invariant every original: List<u8> {
      if original.size == flat_size and is_body(layout, body, original) {
        at == cell_start(layout, original, position)
          and records == original[..min(position * layout.width, flat_size)]
      }
    }

    if position % group_size == 0 and entry(body, position / group_size) != at {
      fail Unreadable {}
    }

    cells.decode(layout, body, edit at, edit records)
  }

  if entry(body, groups) != at or records.size != flat_size { fail Unreadable {} }
  records
}

fn entry(index: [u8], number: Size) -> Size {
  claim if succeeds { result == offset_in(index, number) }
  claim if 0 <= offset_in(index, number) <= 1 << 56 { succeeds }

  offset = index.le64(number * entry_size) else fail Unreadable {}
  Size.of(offset) else fail Unreadable {}
}

// Looks up the record at this position in a stretch. It asks `read` for just two parts of the body,
// each by its start and its end.
pub inline fn find<E>(
  layout: Layout,
  position: Size,
  read: fn(Size, Size) -> List<u8> fails E | Unreadable,
) -> List<u8> {
  entry_at = position / group_size * entry_size
  entries = read(entry_at, entry_at + 2 * entry_size)
  (start, end) = (entry(entries, 0), entry(entries, 1))
  if end <= start { fail Unreadable {} }

  record_in(layout, read(start, end), position)
}

// Decodes the record at this position in a stretch, from the cells of its group.
fn record_in(layout: Layout, group: [u8], position: Size) -> List<u8> {
  claim every records: List<u8> {
    if is_group(layout, group, records, position) {
      succeeds and result == layout.record_at(records, position)
    }
  }

  first = position - position % group_size
  var record = List<u8>(), at = 0
  for next in first..position + 1 {
    invariant every records: List<u8> {
      if is_group(layout, group, records, position) {
        at == cell_start(layout, records, next) - cell_start(layout, records, first)
          and (next == first or record == layout.record_at(records, next - 1))
      }
    }

    record.clear()
    cells.decode(layout, group, edit at, edit record)
  }

  record
}

pub proof fn unpacking_undoes_packing(layout: Layout, records: [u8]) {
  claim unpack(layout, pack(layout, records).body, records.size) == records
}

// ## The format, for claims

// Whether these bytes begin with the body of the stretch that has these records.
pub spec fn is_body(layout: Layout, body: [u8], records: [u8]) -> Bool {
  opaque

  has_entries(layout, body, records, entry_count(layout, records))
    and has_cells(layout, body, records, record_count(layout, records))
}

// Whether these bytes begin with the cells of this position's group, as far as its own.
spec fn is_group(layout: Layout, group: [u8], records: [u8], position: Int) -> Bool {
  opaque

  first = position - position % group_size
  every next in first..position + 1 {
    appears_at(
      group,
      cell_at(layout, records, next),
      cell_start(layout, records, next) - cell_start(layout, records, first),
    )
  }
}

spec fn has_entries(layout: Layout, body: [u8], records: [u8], count: Int) -> Bool {
  every group in 0..count {
    offset_in(body, group)
      == cell_start(layout, records, min(group * group_size, record_count(layout, records)))
  }
}

spec fn has_cells(layout: Layout, body: [u8], records: [u8], count: Int) -> Bool {
  every position in 0..count {
    appears_at(body, cell_at(layout, records, position), cell_start(layout, records, position))
  }
}

spec fn record_count(layout: Layout, records: [u8]) -> Int { records.size.ceil_div(layout.width) }

spec fn entry_count(layout: Layout, records: [u8]) -> Int {
  record_count(layout, records).ceil_div(group_size) + 1
}

// It's -1 if the index has no such entry.
spec fn offset_in(index: [u8], number: Int) -> Int {
  if 0 <= number < index.size / entry_size { Int(index.load_le64(number * entry_size)) } else { -1 }
}

spec fn cell_at(layout: Layout, records: [u8], position: Int) -> [u8] {
  cells.cell_for(layout, layout.record_at(records, position))
}

spec fn cell_start(layout: Layout, records: [u8], position: Int) -> Int {
  claim result >= entry_count(layout, records) * entry_size

  if position <= 0 { return entry_count(layout, records) * entry_size }
  cell_start(layout, records, position - 1) + cell_at(layout, records, position - 1).size
}
