// The arithmetic of repair data. A finished file's slots are cut into groups, and each group is
// dealt out to 16 lanes, so that pages which lie side by side are in different lanes:
//
//     slot   0  1  2  ...  15  16  17  ...
//     lane   0  1  2  ...  15   0   1  ...
//
// A lane's parity is the XOR of its pages, so any one of them can be rebuilt from the rest.
//
// A page's own checksum is too short to vouch for the result, so each page goes into the parity
// with an XXH64 after it, which is rebuilt along with it.
must only panic explicitly

part proofs/parity

import xxh
import ./pages

pub const lanes = 16
pub const size = pages.size + 8

// Few enough that a group of twice as many is well under 8M, and enough that its parities take
// under 2% as much space.
const group_slots = 60 * lanes

// The last group also takes the slots that are left over, so no lane of a large file is short.
pub fn group_count(slot_count: Size) -> Size { max(slot_count / group_slots, 1) }

pub fn group_of(slot_count: Size, slot: Size) -> Size {
  min(slot / group_slots, group_count(slot_count) - 1)
}

// Returns a group's first slot, and the one after its last.
pub fn slots_of(slot_count: Size, group: Size) -> (Size, Size) {
  require group < group_count(slot_count)

  claim result.0 <= result.1 <= slot_count and result.0 % lanes == 0
  claim every slot in 0..slot_count {
    (result.0 <= slot < result.1) == (group_of(slot_count, slot) == group)
  }

  is_last = group == group_count(slot_count) - 1
  (group * group_slots, if is_last { slot_count } else { (group + 1) * group_slots })
}

// Take any two runs of up to 16 slots, which are the same or begin at least 8M apart. No two of
// their slots share a lane of one group.
pub proof fn runs_never_share_a_lane(
  slot_count: Size,
  run: Size,
  other_run: Size,
  slot: Size,
  other: Size,
) {
  require run <= slot < min(run + 16, slot_count),
    other_run <= other < min(other_run + 16, slot_count)
  require run == other_run or (run - other_run).abs() * pages.size >= 8 * 1024 * 1024
  require slot != other

  claim group_of(slot_count, slot) != group_of(slot_count, other) or slot % lanes != other % lanes
}

pub fn page_of(group: [u8], index: Size) -> [u8] {
  require index < group.size / pages.size

  group[index * pages.size..(index + 1) * pages.size]
}

// Returns the parity of one lane of a group's pages.
pub fn of_lane(group: [u8], lane: Size) -> List<u8> {
  claim is_parity_of(result, group, lane)

  var parity = List.filled(size, u8(0))
  for index in 0..group.size / pages.size {
    invariant every at in 0..size { parity[at] == lane_byte(group, lane, index, at) }

    if index % lanes == lane { mix(edit parity, page_of(group, index)) }
  }

  parity
}

// Returns the page that the group had at this index when its lane's parity was saved. If that
// parity or another page of the lane has changed since, it returns none, or else a whole page from
// somewhere else. So the caller has to check its number and its owner.
pub fn rebuild(group: [u8], index: Size, saved: [u8]) -> List<u8>? {
  require index < group.size / pages.size, saved.size == size

  // The page does come back, whatever is in its place now, and whatever is in the other lanes.
  claim every whole: List<u8> {
    if is_parity_of(saved, whole, index % lanes) and is_rest_of_lane_same(whole, group, index) {
      result is some(page) and page == pages.page_at(whole, index)
    }
  }

  var rebuilt = of_lane(group, index % lanes)
  mix(edit rebuilt, page_of(group, index))
  xor_into(edit rebuilt, saved)
  prove every whole: List<u8> {
    every at in 0..size {
      if is_parity_of(saved, whole, index % lanes) and is_rest_of_lane_same(whole, group, index) {
        rebuilt[at] == entry_byte(pages.page_at(whole, index), at)
      }
    }
  } by {
    others_cancel_out(whole, group, index, group.size / pages.size, at)
  }

  checked_page(rebuilt)
}

// Returns the page that these bytes begin with, if its digest follows it.
fn checked_page(entry: [u8]) -> List<u8>? {
  require entry.size == size

  claim if result is some(found) { is_entry_of(entry, found) }
  claim every expected: List<u8> {
    if is_entry_of(entry, expected) { result == expected }
  }

  page = entry[..pages.size]
  if entry[pages.size..] == digest(page) { copy page } else { none }
}

// Adds a page to a parity, or takes it out again.
fn mix(edit parity: [u8], page: [u8]) {
  require parity.size == size, page.size == pages.size

  claim every at in 0..size { parity[at] == (old parity)[at] ^ entry_byte(page, at) }

  xor_into(edit parity[..pages.size], page)
  xor_into(edit parity[pages.size..], digest(page))
}

fn digest(page: [u8]) -> [u8; 8] { xxh.xxh64(page).le_bytes() }

fn xor_into(edit target: [u8], source: [u8]) {
  require target.size == source.size

  claim every at in 0..source.size { target[at] == (old target)[at] ^ source[at] }

  for at, byte in source { target[at] ^= byte }
}
