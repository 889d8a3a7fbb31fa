// The arithmetic of repair data. A finished file's slots are cut into groups, and each group is
// dealt out to 16 lanes, so that pages which lie side by side are in different lanes:
//
//     slot   0  1  2  ...  15  16  17  ...
//     lane   0  1  2  ...  15   0   1  ...
//
// A lane's parity is the XOR of its pages, so any one of them can be rebuilt from the rest.
//
// A page's own CRC can't vouch for the result, because the XOR of three sound pages has a good CRC
// too. So each page goes into the parity with an XXH64 after it, which is rebuilt along with it.
must only panic explicitly

import xxh
import ./pages

pub const lanes = 16
pub const size = pages.size + 8

// Few enough that a group of twice as many is well under 8M, and enough that its parities take
// under 2% as much space.
const group_slots = 60 * lanes

// The last group also takes the slots that are left over, so no lane of a large file is short.
pub fn group_count(slot_count: Size) -> Size { max(slot_count / group_slots, 1) }

pub fn group_of(slot_count: Size, slot: Size) -> Size {
  min(slot / group_slots, group_count(slot_count) - 1)
}

// Returns a group's first slot, and the one after its last.
pub fn slots_of(slot_count: Size, group: Size) -> (Size, Size) {
  require group < group_count(slot_count)

  claim result.0 <= result.1 <= slot_count
  claim every slot in 0..slot_count {
    (result.0 <= slot < result.1) == (group_of(slot_count, slot) == group)
  }

  is_last = group == group_count(slot_count) - 1
  (group * group_slots, if is_last { slot_count } else { (group + 1) * group_slots })
}

pub fn page_of(group: [u8], index: Size) -> [u8] {
  require index < group.size / pages.size

  group[index * pages.size..(index + 1) * pages.size]
}

// Returns the parity of one lane of a group's pages.
pub fn of_lane(group: [u8], lane: Size) -> List<u8> {
  claim result.size == size

  var parity = List.filled(size, u8(0))
  for index in 0..group.size / pages.size {
    if index % lanes == lane { mix(edit parity, page_of(group, index)) }
  }

  parity
}

// Returns the page that the group had at this index when its lane's parity was saved. If that
// parity or another page of the lane has changed since, it returns none, or else a whole page from
// somewhere else. So the caller has to check its number and its owner.
pub fn rebuild(group: [u8], index: Size, saved: [u8]) -> List<u8>? {
  require index < group.size / pages.size, saved.size == size

  var rebuilt = of_lane(group, index % lanes)
  mix(edit rebuilt, page_of(group, index))
  xor_into(edit rebuilt, saved)
  page = rebuilt[..pages.size]
  if rebuilt[pages.size..] == digest(page) { copy page } else { none }
}

// Adds a page to a parity, or takes it out again.
fn mix(edit parity: [u8], page: [u8]) {
  require parity.size == size, page.size == pages.size

  xor_into(edit parity[..pages.size], page)
  xor_into(edit parity[pages.size..], digest(page))
}

fn digest(page: [u8]) -> [u8; 8] { xxh.xxh64(page).le_bytes() }

fn xor_into(edit target: [u8], source: [u8]) {
  require target.size == source.size

  for at, byte in source { target[at] ^= byte }
}
