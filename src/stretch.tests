const codes = "code 3 digits\nname 5 text"

// Every seventh record is malformed.
fn sample(count: Int) -> List<u8> {
  List.filled_by(count, number => number).flat_map(number => {
    copy (if number % 7 == 6 { "bad {number}" } else { "{number.zero_pad(3)}n" }).pad_end(8).bytes
  })
}

fn find_in(body: [u8], position: Size) -> List<u8> {
  find(layout.parse(codes), position, (start, end) => {
    copy (body.slice(start, end) else fail Unreadable {})
  })
}

test "a body, worked by hand" {
  packed = pack(layout.parse(codes), "007Bond ??".bytes)
  expect packed.malformed == 1
  expect packed.body
    == concat([u64(16).le_bytes(), u64(28).le_bytes(), [0, 1], "7", [4], "Bond", [1, 2], "??"])
}

test "each record is found by its position, and the whole stretch reads back" {
  count = each(1, 31, 32, 33, 64, 100)
  records = sample(count) + copy each("", "tail").bytes
  packed = pack(layout.parse(codes), records)
  expect packed.malformed == count / 7 + Int(records.size % 8 != 0)
  expect unpack(layout.parse(codes), packed.body, records.size) == records
  for position, record in records.chunks(8).list() {
    expect find_in(packed.body, position) == record
  }
}

test "any bytes at all read back" (records: List<u8>) {
  shape = layout.parse("a 1 number\nb 2 text")
  expect unpack(shape, pack(shape, records).body, records.size) == records
}

test "a wrong index is refused" {
  var body = pack(layout.parse(codes), sample(40)).body
  body[each(0, 8, 16)] += 1
  expect unpack(layout.parse(codes), body, 320) fails Unreadable {}
}

test "a damaged body never causes a panic" (position: u16, byte: u8) {
  var body = pack(layout.parse(codes), sample(40)).body
  body[Int(position) % body.size] = byte
  _ = unpack(layout.parse(codes), body, 320) catch _ { [] }
  _ = find_in(body, 39) catch _ { [] }
}
