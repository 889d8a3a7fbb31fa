// A cell is a record's form inside a page. Its first byte says which of two kinds it is:
// - A packed cell has each field's value without its padding, and no line ending.
// - A verbatim cell has a malformed record just as it was.
//
// Each value, and a verbatim record, follows its length, which is a LEB128 number.
must only panic explicitly

part proofs/cells

import leb128
import ./layout { Field, Kind, Layout }

const packed_tag: u8 = 0
const verbatim_tag: u8 = 1

pub type Form = packed | verbatim

// The bytes aren't a cell of this layout.
pub data Unreadable {}

// Returns a field's bytes without their padding.
fn strip_padding(kind: Kind, padded: [u8]) -> [u8] {
  claim result == unpadded(kind, padded)

  if kind.is_right_aligned {
    padded[(padded.find_where(byte => byte != kind.padding) else padded.size)..]
  } else {
    last = padded.find_last_where(byte => byte != kind.padding) else return padded[..0]
    padded[..last + 1]
  }
}

fn is_valid(kind: Kind, value: [u8]) -> Bool {
  claim result == is_allowed(kind, value)

  match kind {
    :text => value.all(byte => byte >= ' ' and byte != 0x7f)
    :number => value != "-".bytes and is_digits(value.strip_prefix("-") else value)
    :digits => is_digits(value)
    :filler => value.is_empty()
  }
}

fn is_digits(value: [u8]) -> Bool { value.all(byte => byte.is_digit()) }

// Appends the record's cell. The record may be short, if it's the last in its file.
pub fn encode(layout: Layout, record: [u8], edit cells: List<u8>) -> Form {
  claim cells == old cells + cell_for(layout, record)
  claim (result == :packed) == is_well_formed(layout, record)

  start = cells.size
  cells.push(packed_tag)
  if put_fields(layout, record, edit cells) { return :packed }

  cells.truncate(start)
  cells.push(verbatim_tag)
  put_value(record, edit cells)
  :verbatim
}

// Appends each field's value, and returns true. For a malformed record it stops, perhaps after some
// of the fields, and returns false.
inline fn put_fields(layout: Layout, record: [u8], edit cells: List<u8>) -> Bool {
  claim result == is_well_formed(layout, record)
  claim cells.starts_with(old cells)
  claim if result {
    cells == old cells + packed_values(layout, record, layout.fields.size)
  }

  if record.size != layout.width { return false }
  var at: Size = 0
  for index, field in layout.fields {
    invariant at == field_start(layout, index)
    invariant cells == old cells + packed_values(layout, record, index)
    invariant every done in 0..index {
      is_allowed(layout.fields[done].kind, field_value(layout, record, done))
    }

    padded = record.slice(at, at + field.width) else panic("a layout's fields fit in its width")
    value = strip_padding(field.kind, padded)
    if not is_valid(field.kind, value) { return false }
    put_value(value, edit cells)
    at += padded.size
  }

  record[at..] == layout.ending.characters.bytes
}

inline fn put_value(value: [u8], edit cells: List<u8>) {
  claim cells == old cells + with_length(value)

  leb128.put(edit cells, u64(value.size))
  cells.extend(value)
}

// Appends the record whose cell is at `at`, and moves `at` past that cell.
pub fn decode(layout: Layout, cells: [u8], edit at: Int, edit records: List<u8>) {
  // It undoes `encode`, whatever is around the cell.
  claim every record: List<u8> {
    if record.size <= layout.width and appears_at(cells, cell_for(layout, record), old at) {
      succeeds and records == old records + record and at == old at + cell_for(layout, record).size
    }
  }

  tag = cells.get(at) else fail Unreadable {}
  at += 1
  if tag == verbatim_tag {
    records.extend(next_value(cells, edit at, layout.width))
    return
  }

  if tag != packed_tag { fail Unreadable {} }
  read_fields(layout, cells, edit at, edit records)
}

// Whether the values of this well-formed record are at `at`.
spec fn has_fields(layout: Layout, cells: [u8], at: Int, record: [u8]) -> Bool {
  opaque

  is_well_formed(layout, record)
    and appears_at(cells, packed_values(layout, record, layout.fields.size), at)
}

inline fn read_fields(layout: Layout, cells: [u8], edit at: Int, edit records: List<u8>) {
  claim every record: List<u8> {
    if has_fields(layout, cells, old at, record) {
      succeeds
        and records == old records + record
        and at == old at + packed_values(layout, record, layout.fields.size).size
    }
  }

  for index, field in layout.fields {
    invariant every record: List<u8> {
      if has_fields(layout, cells, old at, record) {
        record.size == layout.width
          and records == old records + record[..field_start(layout, index)]
          and at == old at + packed_values(layout, record, index).size
      }
    }

    prove every record: List<u8> {
      if has_fields(layout, cells, old at, record) {
        field_start(layout, index + 1) == field_start(layout, index) + field.width
          and has_field(
            field,
            cells,
            at,
            record[field_start(layout, index)..field_start(layout, index + 1)],
          )
      }
    } by {
      each_value_appears(layout, cells, old at, record, index, layout.fields.size)
    }

    read_field(field, cells, edit at, edit records)
  }

  records.extend(layout.ending.characters)
}

spec fn has_field(field: Field, cells: [u8], at: Int, padded: [u8]) -> Bool {
  padded.size == field.width and appears_at(cells, with_length(unpadded(field.kind, padded)), at)
}

inline fn read_field(field: Field, cells: [u8], edit at: Int, edit records: List<u8>) {
  claim every padded: List<u8> {
    if has_field(field, cells, old at, padded) {
      succeeds
        and records == old records + padded
        and at == old at + with_length(unpadded(field.kind, padded)).size
    }
  }

  value = next_value(cells, edit at, field.width)
  if not field.kind.is_right_aligned { records.extend(value) }
  records.grow_by(field.width - value.size, field.kind.padding)
  if field.kind.is_right_aligned { records.extend(value) }
}

inline fn next_value(cells: [u8], edit at: Int, max_size: Size) -> [u8] {
  claim if succeeds { result.size <= max_size }
  claim every value: List<u8> {
    if value.size <= max_size and appears_at(cells, with_length(value), old at) {
      succeeds and result == value and at == old at + with_length(value).size
    }
  }

  size = leb128.read(cells, edit at) else fail Unreadable {}
  if size > u64(min(max_size, cells.size - at)) { fail Unreadable {} }
  at += Int(size)
  cells[at - Int(size)..at]
}

// ## The format, for claims

// The cell that a record has.
pub spec fn cell_for(layout: Layout, record: [u8]) -> [u8] {
  opaque

  claim result.size >= 1

  if is_well_formed(layout, record) {
    [packed_tag] + packed_values(layout, record, layout.fields.size)
  } else {
    [verbatim_tag] + with_length(record)
  }
}

spec fn with_length(value: [u8]) -> [u8] { leb128.encoding(value.size) + value }

// The values of the first `count` fields, each after its length.
spec fn packed_values(layout: Layout, record: [u8], count: Int) -> [u8] {
  if not (0 < count <= layout.fields.size) { return [] }
  packed_values(layout, record, count - 1) + with_length(field_value(layout, record, count - 1))
}

spec fn is_well_formed(layout: Layout, record: [u8]) -> Bool {
  record.size == layout.width
    and appears_at(record, layout.ending.characters.bytes, field_start(layout, layout.fields.size))
    and every index, field in layout.fields {
      is_allowed(field.kind, field_value(layout, record, index))
    }
}

spec fn is_allowed(kind: Kind, value: [u8]) -> Bool {
  opaque

  every at, byte in value {
    match kind {
      :text => byte is 0x20..=0x7e | 0x80..=0xff
      :number => byte is '0'..='9' or (byte == '-' and at == 0 and value.size > 1)
      :digits => byte is '0'..='9'
      :filler => false
    }
  }
}

spec fn field_start(layout: Layout, index: Int) -> Int {
  require 0 <= index <= layout.fields.size

  claim 0 <= result <= layout.width

  layout.fields[..index].sum(field => field.width)
}

// It's empty if the record is too short to have the field.
spec fn field_value(layout: Layout, record: [u8], index: Int) -> [u8] {
  require 0 <= index < layout.fields.size

  (field, start) = (layout.fields[index], field_start(layout, index))
  if start + field.width > record.size { return [] }
  unpadded(field.kind, record[start..start + field.width])
}

spec fn unpadded(kind: Kind, bytes: [u8]) -> [u8] {
  decreases bytes.size

  claim result.size <= bytes.size and with_padding(kind, result, bytes.size) == bytes

  if kind.is_right_aligned {
    if bytes.first() == kind.padding { unpadded(kind, bytes[1..]) } else { bytes }
  } else {
    if bytes.last() == kind.padding { unpadded(kind, bytes[..bytes.size - 1]) } else { bytes }
  }
}

spec fn with_padding(kind: Kind, value: [u8], width: Int) -> [u8] {
  padding = repeated_byte(kind.padding, width - value.size)
  if kind.is_right_aligned { padding + value } else { value + padding }
}
