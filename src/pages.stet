// A page is 4,096 bytes: a tag, the page's own number, its share of a longer run of bytes, and a
// CRC-32C of all that. So a page that's damaged, or in the wrong place, is noticed.
must only panic explicitly

import crc

pub const size = 4096
pub const payload_size = checksum_at - payload_at

const tag: [u8; 4] = [0x89, 'P', 'G', '1']
const number_at = 4
const payload_at = 12
const checksum_at = size - 4

pub data Damaged { page: Int }

// The number of pages that hold this many bytes.
pub fn needed_for(bytes: Size) -> Size { bytes.ceil_div(payload_size) }

// Cuts `contents` into pages that are numbered from `first`. Zeros fill up the last one.
pub fn seal(first: Size, contents: [u8]) -> List<u8> {
  claim result.size == needed_for(contents.size) * size

  count = needed_for(contents.size)
  var sealed = List.filled(count * size, u8(0))
  for index in 0..count {
    payload = contents[index * payload_size..].first_items(payload_size)
    edit page = sealed[index * size..(index + 1) * size]
    page[..number_at].copy_from(tag)
    page.store_le64(number_at, u64(first + index))
    page[payload_at..payload_at + payload.size].copy_from(payload)
    page.store_le32(checksum_at, crc.crc32c(0, page[..checksum_at]))
  }

  sealed
}

// Whether these bytes are an undamaged page, whatever its number.
pub fn is_page(page: [u8]) -> Bool {
  page.size == size
    and page.starts_with(tag)
    and page.load_le32(checksum_at) == crc.crc32c(0, page[..checksum_at])
}

// Checks that `sealed` is the pages numbered from `first`, and appends what they hold.
pub fn unseal(first: Size, sealed: [u8], edit contents: List<u8>) {
  claim if succeeds {
    every index in 0..sealed.size.ceil_div(size) {
      is_page(sealed[index * size..].first_items(size))
    }
  }

  for index in 0..sealed.size.ceil_div(size) {
    page = sealed[index * size..].first_items(size)
    if not is_page(page) or page.load_le64(number_at) != u64(first + index) {
      fail Damaged { page: first + index }
    }

    contents.extend(page[payload_at..checksum_at])
  }
}
