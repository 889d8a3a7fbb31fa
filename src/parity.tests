import random

fn sample(owner: u64, count: Size) -> List<u8> {
  var rng = random.new(Int(owner))
  pages.seal(owner, 0, List.filled_by(count * pages.payload_size, _ => u8(rng.below(256))))
}

test "any page is rebuilt from the rest of its lane" {
  count = each(1, 16, 17, 50)
  whole = sample(1, count)
  for index in 0..count {
    var group = copy whole
    group[index * pages.size..][..pages.size].fill(7)
    expect rebuild(group, index, of_lane(whole, index % lanes)) == copy page_of(whole, index)
  }
}

test "nothing is rebuilt from a parity that's damaged or blank" (position: u16, flipped: u8) {
  group = sample(1, 20)
  var saved = of_lane(group, 3)
  saved[Int(position) % size] ^= max(flipped, 1)
  expect rebuild(group, 3, saved) is none
  expect rebuild(group, 5, List.filled(size, u8(0))) is none
}

// In each of these two, the XOR has the right number, owner and CRC, and the wrong contents.
test "nothing is rebuilt from another file's parity" {
  expect rebuild(sample(1, 32), 3, of_lane(sample(2, 32), 3)) is none
}

test "nothing is rebuilt from a page that only passes for the one that was there" {
  var group = sample(1, 32)
  saved = of_lane(group, 3)
  group[19 * pages.size..][..pages.size].copy_from(pages.seal(1, 19, "forged"))
  expect rebuild(group, 3, saved) is none
}

expect group_count(3) == 1 and slots_of(3, 0) == (0, 3)
expect group_count(1919) == 1 and slots_of(1919, 0) == (0, 1919)
expect group_count(2000) == 2 and slots_of(2000, 1) == (960, 2000)
expect [959, 960, 1999].map(slot => group_of(2000, slot)) == [0, 1, 1]
