fn sample() -> Catalog {
  stretches = List.filled(3, Measurement { pages: 1, malformed: 0, checksum: 7 })
  Catalog.new(layout.parse("name 1000 text"), 10, stretches, 25_000, 9)
    else panic("25 records make three stretches")
}

test "a catalog loads from its label and its bytes" {
  expect Catalog.load(sample().label, sample().encoded) is some(loaded)
    and loaded.stretches == sample().stretches
    and loaded.plan.boundaries == sample().plan.boundaries
    and loaded.record_count() == 25
}

test "a catalog that isn't the label's is refused" {
  var encoded = sample().encoded
  encoded[each(0..encoded.size)] ^= 1
  expect Catalog.load(sample().label, encoded) is none
}
