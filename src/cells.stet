// A cell is a record's form inside a page. Its first byte says which of two kinds it is:
// - A packed cell has each field's value without its padding, and no line ending.
// - A verbatim cell has a malformed record just as it was.
//
// Each value, and a verbatim record, follows its length, which is a LEB128 number.
must only panic explicitly

import leb128
import ./layout { Field, Kind, Layout }

const packed_tag: u8 = 0
const verbatim_tag: u8 = 1

pub type Form = packed | verbatim

// The bytes aren't a cell of this layout.
pub data Unreadable {}

// Returns a field's bytes without their padding.
pub fn strip_padding(kind: Kind, padded: [u8]) -> [u8] {
  if kind.is_right_aligned {
    padded[(padded.find_where(byte => byte != kind.padding) else padded.size)..]
  } else {
    last = padded.find_last_where(byte => byte != kind.padding) else return padded[..0]
    padded[..last + 1]
  }
}

fn is_valid(kind: Kind, value: [u8]) -> Bool {
  match kind {
    :text => value.all(byte => byte >= ' ' and byte != 0x7f)
    :number => value != "-".bytes and is_digits(value.strip_prefix("-") else value)
    :digits => is_digits(value)
    :filler => value.is_empty()
  }
}

fn is_digits(value: [u8]) -> Bool { value.all(byte => byte.is_digit()) }

// Passes each field and its value to `visit`, and returns true. For a malformed record it stops,
// perhaps after some of the fields, and returns false.
pub inline fn each_value(layout: Layout, record: [u8], visit: fn(Field, [u8])) -> Bool {
  if record.size != layout.width { return false }
  var at: Size = 0
  for field in layout.fields {
    padded = record.slice(at, at + field.width) else panic("a layout's fields fit in its width")
    value = strip_padding(field.kind, padded)
    if not is_valid(field.kind, value) { return false }
    visit(field, value)
    at += padded.size
  }

  record[at..] == layout.ending.characters.bytes
}

// Appends the record's cell. The record may be short, if it's the last in its file.
pub fn encode(layout: Layout, record: [u8], edit cells: List<u8>) -> Form {
  start = cells.size
  cells.push(packed_tag)
  if each_value(layout, record, (_, value) => put_value(value, edit cells)) { return :packed }

  cells.truncate(start)
  cells.push(verbatim_tag)
  put_value(record, edit cells)
  :verbatim
}

inline fn put_value(value: [u8], edit cells: List<u8>) {
  leb128.put(edit cells, u64(value.size))
  cells.extend(value)
}

// Appends the record whose cell is at `at`, and moves `at` past that cell.
pub fn decode(layout: Layout, cells: [u8], edit at: Int, edit records: List<u8>) {
  tag = cells.get(at) else fail Unreadable {}
  at += 1
  if tag == verbatim_tag {
    records.extend(next_value(cells, edit at, layout.width))
    return
  }

  if tag != packed_tag { fail Unreadable {} }
  for field in layout.fields {
    value = next_value(cells, edit at, field.width)
    if not field.kind.is_right_aligned { records.extend(value) }
    records.grow_by(field.width - value.size, field.kind.padding)
    if field.kind.is_right_aligned { records.extend(value) }
  }

  records.extend(layout.ending.characters)
}

inline fn next_value(cells: [u8], edit at: Int, max_size: Size) -> [u8] {
  size = leb128.read(cells, edit at) else fail Unreadable {}
  if size > u64(min(max_size, cells.size - at)) { fail Unreadable {} }
  at += Int(size)
  cells[at - Int(size)..at]
}
