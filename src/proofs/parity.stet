// Terms and lemmas for the proof that a page is rebuilt.
part of parity

// A byte of a page that has its digest after it.
pub spec fn entry_byte(page: [u8], at: Int) -> u8 {
  if at < pages.size { return page.get(at) else 0 }
  xxh.xxh64_spec(page, 0).le_bytes().get(at - pages.size) else 0
}

spec fn is_entry_of(entry: [u8], page: [u8]) -> Bool {
  entry.size == size
    and page.size == pages.size
    and every at in 0..size { entry[at] == entry_byte(page, at) }
}

// A byte of a lane's parity, over the group's first `count` pages.
pub spec fn lane_byte(group: [u8], lane: Int, count: Int, at: Int) -> u8 {
  if count <= 0 { return 0 }
  earlier = lane_byte(group, lane, count - 1, at)
  if (count - 1) % lanes != lane { return earlier }
  earlier ^ entry_byte(pages.page_at(group, count - 1), at)
}

pub spec fn is_parity_of(saved: [u8], group: [u8], lane: Int) -> Bool {
  saved.size == size and every at in 0..size {
    saved[at] == lane_byte(group, lane, group.size / pages.size, at)
  }
}

pub spec fn is_rest_of_lane_same(whole: [u8], group: [u8], index: Int) -> Bool {
  whole.size == group.size and every other in 0..group.size / pages.size {
    if other != index and other % lanes == index % lanes {
      pages.page_at(whole, other) == pages.page_at(group, other)
    }
  }
}

proof fn others_cancel_out(whole: [u8], group: [u8], index: Int, count: Int, at: Int) {
  require is_rest_of_lane_same(whole, group, index), index >= 0, count <= group.size / pages.size

  spec lane = index % lanes
  spec was = entry_byte(pages.page_at(whole, index), at)
  spec now = entry_byte(pages.page_at(group, index), at)

  claim if index < count {
    xor_of(lane_byte(group, lane, count, at), now, lane_byte(whole, lane, count, at)) == was
  } else {
    lane_byte(group, lane, count, at) == lane_byte(whole, lane, count, at)
  }

  if count <= 0 { return }
  others_cancel_out(whole, group, index, count - 1, at)
  earlier = lane_byte(group, lane, count - 1, at)
  next = entry_byte(pages.page_at(group, count - 1), at)
  pairs_cancel_out(earlier, now, lane_byte(whole, lane, count - 1, at), next)
  pairs_cancel_out(earlier, now, was, next)
}

spec fn xor_of(a: u8, b: u8, c: u8) -> u8 { a ^ b ^ c }

proof fn pairs_cancel_out(a: u8, b: u8, c: u8, d: u8) {
  claim xor_of(a ^ d, b, c ^ d) == xor_of(a, b, c)
  claim xor_of(a ^ b, b, a ^ c) == c
}
