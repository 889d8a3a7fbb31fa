const people = "id 4 digits\nname 6 text\nspare 2 filler\nbalance 5 number\nending lf"

fn cell_of(shape: Layout, record: [u8]) -> List<u8> {
  var cell = List<u8>()
  _ = encode(shape, record, edit cell)
  cell
}

fn record_of(shape: Layout, cell: [u8]) -> List<u8> {
  var record = List<u8>(), at = 0
  decode(shape, cell, edit at, edit record)
  expect at == cell.size
  record
}

test "a packed cell, worked by hand" {
  expect cell_of(layout.parse(people), "0040Al B     -012\n".bytes)
    == concat([[0, 2], "40", [4], "Al B", [0, 4], "-012"])
  expect cell_of(layout.parse(people), "0000             \n".bytes) == [0, 0, 0, 0, 0]
}

test "a malformed record is kept verbatim" {
  record = each(
    "00x0Al B       12\n",   // a letter among digits
    "  40Al B       12\n",   // spaces where zeros belong
    "0040Al\tB       12\n",  // a control character in text
    "0040Al B  x    12\n",   // something in the filler
    "0040Al B      12 \n",   // a number that isn't aligned
    "0040Al B        -\n",   // a sign alone
    "0040Al B       12\r",   // the wrong ending
    "0040Al",                // cut short
  )
  cell = cell_of(layout.parse(people), record.bytes)
  expect cell == concat([[1, u8(record.size)], record])
  expect record_of(layout.parse(people), cell) == record.bytes
}

test "bytes that aren't a cell are refused" {
  shape = layout.parse("a 2 text")
  expect record_of(shape, []) fails Unreadable {}
  expect record_of(shape, [2, 0]) fails Unreadable {}
  expect record_of(shape, [each(u8(0), u8(1)), 2, 'a']) fails Unreadable {}
  expect record_of(shape, [each(u8(0), u8(1)), 3, 'a', 'b', 'c']) fails Unreadable {}
}

// A slow, plain version of the format, for one field.
fn plain_value(kind: Kind, padded: [u8]) -> List<u8>? {
  var value = copy padded
  match kind {
    :text | :filler => while value.last() == ' ' { _ = value.pop() }
    :number => while value.first() == ' ' { _ = value.remove(0) }
    :digits => while value.first() == '0' { _ = value.remove(0) }
  }

  for at, byte in value {
    is_allowed = match kind {
      :text => byte is 0x20..=0x7e | 0x80..=0xff
      :number => byte is '0'..='9' or (byte == '-' and at == 0 and value.size > 1)
      :digits => byte is '0'..='9'
      :filler => false
    }

    if not is_allowed { return none }
  }

  value
}

// Few enough bytes that well-formed values come up often.
table Symbol | byte: u8 {
  space      | ' '
  zero       | '0'
  nine       | '9'
  minus      | '-'
  letter     | 'a'
  accented   | 0xe9
  control    | 0x1f
  delete     | 0x7f
}

data Sample { kind: Kind, symbols: List<Symbol>, padding: u8 }

fn Sample.padded(self) -> List<u8> {
  value = @symbols.map(symbol => symbol.byte)
  padding = List.filled(Int(@padding) + Int(value.is_empty()), @kind.padding)
  if @kind.is_right_aligned { padding + value } else { value + padding }
}

test "cells match the plain version, and read back" (first: Sample, others: List<Sample>) {
  var description = "", record = List<u8>(), packed: List<u8> = [0], is_well_formed = true
  for index, sample in [first] + others {
    padded = sample.padded()
    description.add("f{index} {padded.size} {sample.kind.name}\n")
    record.extend(padded)
    if plain_value(sample.kind, padded) is some(value) {
      leb128.put(edit packed, u64(value.size))
      packed.extend(value)
    } else {
      is_well_formed = false
    }
  }

  shape = layout.parse(description)
  cell = cell_of(shape, record)
  expect if is_well_formed { cell == packed } else { cell[0] == 1 and cell.ends_with(record) }
  expect record_of(shape, cell) == record
}

test "a value too long for a one-byte length reads back" {
  shape = layout.parse("a 20000 text")
  record = "x".repeat(each(127, 128, 16_384, 20_000)).pad_end(20_000)
  expect record_of(shape, cell_of(shape, record.bytes)) == record.bytes
}
