const owner: u64 = 0x1234_5678_9abc_def0

test "pages give back what was sealed in them, and then zeros" {
  length = each(0, 1, payload_size, payload_size + 1, 3 * payload_size)
  contents = List.filled_by(length, at => u8(1 + at % 251))
  opened = unseal(owner, 7, seal(owner, 7, contents))
  expect opened.size == needed_for(length) * payload_size
  expect opened.starts_with(contents) and opened[length..].all(byte => byte == 0)
}

test "a change to any byte is blamed on its page" (position: u16, flipped: u8) {
  var sealed = seal(owner, 7, List.filled(payload_size + 100, u8('x')))
  at = Int(position) % sealed.size
  sealed[at] ^= max(flipped, 1)
  expect unseal(owner, 7, sealed) fails Damaged { page: 7 + at / size }
}

test "a page that's misplaced, cut short or blank is refused" {
  sealed = seal(owner, 7, "contents".bytes)
  expect unseal(owner, 8, sealed) fails Damaged { page: 8 }
  expect unseal(owner, 7, sealed[..size - 1]) fails Damaged { page: 7 }
  expect unseal(owner, 0, List.filled(size, u8(0))) fails Damaged { page: 0 }
}

test "a page that has any other owner is refused" {
  other = owner ^ (u64(1) << each(0..64))
  expect unseal(owner, 7, seal(other, 7, "contents".bytes)) fails Damaged { page: 7 }
}

test "an earlier build can tell that a label is a page, and isn't in its format" {
  label = seal(format, 0, "contents".bytes)
  expect has_crc(label) and not is_page_of(label, old_format, 0) and not is_of_old_format(label)
}
