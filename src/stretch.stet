// A stretch is a run of records that are converted together. Its body is an index and then each
// record's cell. The index has the offset in the body at which each group of 32 cells begins, and
// last the offset at which the cells end, each in 8 bytes.
must only panic explicitly

import ./cells { Unreadable }
import ./layout { Layout }

const group_size = 32
const entry_size = 8

pub data Packed { body: List<u8>, malformed: Size }

fn count_groups(records: Size) -> Size { records.ceil_div(group_size) }

// Makes the body of the stretch that has these bytes of the flat file.
pub fn pack(layout: Layout, records: [u8]) -> Packed {
  tested claim unpack(layout, result.body, records.size) == records

  groups = count_groups(layout.count_records(records.size))
  var body = List.filled((groups + 1) * entry_size, u8(0))
  var position = 0, malformed: Size = 0
  for record in records.chunks(layout.width) {
    if position % group_size == 0 { point_to_end(edit body, position / group_size) }
    if cells.encode(layout, record, edit body) == :verbatim { malformed += 1 }
    position += 1
  }

  point_to_end(edit body, groups)
  Packed { body, malformed }
}

fn point_to_end(edit body: List<u8>, entry: Size) {
  if entry >= body.size / entry_size { panic("the index has room for every group") }
  body.store_le64(entry * entry_size, u64(body.size))
}

// Gives back the `flat_size` bytes that a body was made from, and checks its index on the way.
pub fn unpack(layout: Layout, body: [u8], flat_size: Size) -> List<u8> {
  claim if succeeds { result.size == flat_size }

  count = layout.count_records(flat_size)
  groups = count_groups(count)
  var records = List<u8>(), at = (groups + 1) * entry_size
  for position in 0..count {
    if position % group_size == 0 and entry(body, position / group_size) != at {
      fail Unreadable {}
    }

    cells.decode(layout, body, edit at, edit records)
  }

  if entry(body, groups) != at or records.size != flat_size { fail Unreadable {} }
  records
}

fn entry(index: [u8], number: Size) -> Size {
  offset = index.le64(number * entry_size) else fail Unreadable {}
  Size.of(offset) else fail Unreadable {}
}

// Looks up the record at this position in a stretch. It asks `read` for just two parts of the body,
// each by its start and its end.
pub fn find<E>(
  layout: Layout,
  position: Size,
  read: fn(Size, Size) -> List<u8> fails E | Unreadable,
) -> List<u8> {
  entry_at = position / group_size * entry_size
  entries = read(entry_at, entry_at + 2 * entry_size)
  (start, end) = (entry(entries, 0), entry(entries, 1))
  if end <= start { fail Unreadable {} }

  group = read(start, end)
  var record = List<u8>(), at = 0
  for _ in 0..=position % group_size {
    record.clear()
    cells.decode(layout, group, edit at, edit record)
  }

  record
}
