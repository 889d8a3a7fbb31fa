// A page is 4,096 bytes: a tag, the page's own number, its owner, its share of a longer run of
// bytes, and a checksum of all that. The owner is a number that stands for the file. So a page
// that's damaged, in the wrong place or in the wrong file is noticed.
must only panic explicitly

import crc
import xxh

pub const size = 4096
pub const payload_size = checksum_at - payload_at

// What a page that's numbered 0 has in place of an owner. The old format had only CRCs.
pub const format: u64 = 1
pub const old_format: u64 = 0

const tag: [u8; 4] = [0x89, 'P', 'G', '1']
const number_at = 4
const owner_at = 12
const payload_at = 20
const checksum_at = size - 4

pub data Damaged { page: Int }

// Every checksum of records comes from this. A CRC won't do, as it's the same for any records that
// each end in their own.
pub fn digest(contents: [u8]) -> u64 { xxh.xxh64(contents) }

// A page that's numbered 0 has no records. It keeps its CRC-32C, so that an earlier build refuses
// the file, and doesn't take it for a flat one.
fn checksum(number: u64, checked: [u8]) -> u32 {
  if number == 0 { crc.crc32c(0, checked) } else { u32.wrap(digest(checked)) }
}

// The number of pages that hold this many bytes.
pub fn needed_for(bytes: Size) -> Size { bytes.ceil_div(payload_size) }

// Whether these bytes are this owner's page with this number, undamaged.
pub spec fn is_sound(page: [u8], owner: u64, number: Int) -> Bool {
  page.size == size
    and page[..number_at] == tag
    and page.load_le64(number_at) == number
    and page.load_le64(owner_at) == owner
    and page.load_le32(checksum_at)
      == if number == 0 {
        crc.crc32c_of(0, page[..checksum_at])
      } else {
        u32.wrap(xxh.xxh64(page[..checksum_at]))
      }
}

// The page at this index in a row of them, or nothing if the row doesn't have all of it.
pub spec fn page_at(row: [u8], index: Int) -> [u8] {
  if 0 <= index < row.size / size { row[index * size..(index + 1) * size] } else { [] }
}

// Whether `sealed` is whole, undamaged pages of this owner's that are numbered from `first`.
pub spec fn are_sound(sealed: [u8], owner: u64, first: Int) -> Bool {
  sealed.size % size == 0 and every index in 0..sealed.size / size {
    is_sound(page_at(sealed, index), owner, first + index)
  }
}

// Whether what these pages hold begins with `contents`.
pub spec fn carry(sealed: [u8], contents: [u8]) -> Bool {
  contents.size <= sealed.size / size * payload_size and every at, byte in contents {
    sealed[at / payload_size * size + payload_at + at % payload_size] == byte
  }
}

// All that these pages hold.
pub spec fn contents_of(sealed: [u8]) -> [u8] {
  opaque

  claim result.size == sealed.size / size * payload_size and carry(sealed, result)

  range_list(0, sealed.size / size * payload_size)
    .map(at => sealed.get(at / payload_size * size + payload_at + at % payload_size) else 0)
}

// Cuts `contents` into pages that are numbered from `first`. Zeros fill up the last one.
pub fn seal(owner: u64, first: Size, contents: [u8]) -> List<u8> {
  claim result.size == needed_for(contents.size) * size
  claim are_sound(result, owner, first) and carry(result, contents)

  count = needed_for(contents.size)
  var sealed = List.filled(count * size, u8(0))
  for index in 0..count {
    // Filling a page leaves the earlier ones as they were.
    invariant carry(sealed, contents[..min(index * payload_size, contents.size)])

    payload = contents[index * payload_size..].first_items(payload_size)
    fill_page(edit sealed[index * size..(index + 1) * size], owner, u64(first + index), payload)
  }

  sealed
}

fn fill_page(edit page: [u8], owner: u64, number: u64, payload: [u8]) {
  require page.size == size, payload.size <= payload_size

  claim is_sound(page, owner, Int(number)) and appears_at(page, payload, payload_at)

  page[..number_at].copy_from(tag)
  page.store_le64(number_at, number)
  page.store_le64(owner_at, owner)
  page[payload_at..payload_at + payload.size].copy_from(payload)
  page.store_le32(checksum_at, checksum(number, page[..checksum_at]))
}

// Whether these bytes are an undamaged page, whatever its number, its owner and its format.
pub fn is_page(page: [u8]) -> Bool { has_checksum(page) or has_crc(page) }

fn has_checksum(page: [u8]) -> Bool {
  has_tag(page)
    and page.load_le32(checksum_at) == checksum(page.load_le64(number_at), page[..checksum_at])
}

fn has_crc(page: [u8]) -> Bool {
  has_tag(page) and page.load_le32(checksum_at) == crc.crc32c(0, page[..checksum_at])
}

fn has_tag(page: [u8]) -> Bool { page.size == size and page.starts_with(tag) }

pub fn is_page_of(page: [u8], owner: u64, number: Int) -> Bool {
  require number >= 0

  claim result == is_sound(page, owner, number)

  has_checksum(page)
    and page.load_le64(number_at) == u64(number)
    and page.load_le64(owner_at) == owner
}

// Returns none unless this is an undamaged page that's numbered from 1 on.
pub fn owner_of(page: [u8]) -> u64? {
  if is_page(page) and page.load_le64(number_at) != 0 { page.load_le64(owner_at) } else { none }
}

// Whether an earlier build wrote this page.
pub fn is_of_old_format(page: [u8]) -> Bool { has_crc(page) and not is_page_of(page, format, 0) }

// Checks that `sealed` is this owner's pages numbered from `first`, and returns what they hold.
pub fn unseal(owner: u64, first: Size, sealed: [u8]) -> List<u8> {
  // It refuses a page that's damaged, cut short, in the wrong place or another file's, and no
  // other.
  claim succeeds == are_sound(sealed, owner, first)
  claim if succeeds { result == contents_of(sealed) }

  var contents = List<u8>()
  for index in 0..sealed.size.ceil_div(size) {
    // Every page so far has passed its check.
    invariant every done in 0..index { is_sound(page_at(sealed, done), owner, first + done) }
    invariant contents.size == index * payload_size and carry(sealed, contents)

    page = sealed[index * size..].first_items(size)
    if not is_page_of(page, owner, first + index) { fail Damaged { page: first + index } }
    contents.extend(page[payload_at..checksum_at])
  }

  contents
}

pub proof fn unsealing_undoes_sealing(owner: u64, first: Size, contents: [u8]) {
  claim unseal(owner, first, seal(owner, first, contents)).starts_with(contents)
}

pub proof fn misplaced_pages_are_refused(owner: u64, first: Size, other: Size, contents: [u8]) {
  require first != other, not contents.is_empty()

  claim unseal(owner, other, seal(owner, first, contents)) fails
}

pub proof fn foreign_pages_are_refused(owner: u64, other: u64, first: Size, contents: [u8]) {
  require owner != other, not contents.is_empty()

  claim unseal(other, first, seal(owner, first, contents)) fails
}
