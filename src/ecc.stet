// The ecc file has a finished file's repair data. This module works it out and reads it, and never
// writes.
//
//     | header | group 0's parities | group 1's parities | ... | header |
//
// It depends on nothing but the file's pages, so it's checked by working it out again.
import bytes { Bytes }
import cores
import file_details
import io
import ./catalog { Label }
import ./formats
import ./geometry { Geometry }
import ./pages
import ./parity
import ./problem { Problem }
import ./store { CheckedSlots }

// Says which file is protected. Either copy is enough for a repair.
pub data Header { protected: Label }

pub Header is Bytes { is_saved = true }

const group_size = parity.lanes * parity.size

// How many groups or spans are shared out among the cores at a time.
pub const groups_at_once = 32

type GroupParities = List<u8> where it.size == group_size

pub fn path_of(path: Path) -> Path { "{path}.ecc" }

pub fn header_page(label: Label) -> List<u8> { formats.seal_single(Header { protected: label }) }

pub fn groups(shape: Geometry) -> List<Size> {
  List.filled_by(parity.group_count(shape.page_count), group => Size(group))
}

pub fn offset_of(group: Size) -> Int { pages.size + group * group_size }

pub fn size_for(shape: Geometry) -> Int {
  // It's at most 2% of the file's size, plus 128K.
  claim (result - 128 * 1024) * 100 <= 2 * shape.file_size(:settled)

  offset_of(parity.group_count(shape.page_count)) + pages.size
}

// Returns none only if nothing has the name.
pub fn open(path: Path) -> io.File? {
  if not io.exists(path_of(path)) { return none }
  file_details.open_regular_file(path_of(path)) catch e {
    match e.reason {
      :is_folder | :not_file => fail Problem.bad_ecc_file
      :missing | :not_folder | :invalid => fail Problem.bad_ecc_file  // A link leads nowhere.
      else => fail e
    }
  }
}

// Returns the labels that the sound headers in this format have.
pub fn read_headers(saved: io.File, format: u64) -> List<Label> {
  var labels = List<Label>()
  for at in [0, max(saved.size() - pages.size, 0)] {
    page = saved.read_exact(at, pages.size) else continue
    header = formats.unseal_single<Header>(page, format) else continue
    labels.push_unique(header.protected)
  }

  labels
}

// Fails unless this is just the ecc file that the file's pages call for.
pub fn check(saved: io.File, file: io.File, label: Label) {
  size = size_for(label.geometry)
  if saved.size() != size { fail Problem.bad_ecc_file }
  for at in [0, size - pages.size] { check_part(saved, at, header_page(label)) }
  _ = cores.map(groups(label.geometry), group => {
    check_part(saved, offset_of(group), parities(file, label, group))
  })
}

fn check_part(saved: io.File, at: Int, expected: List<u8>) {
  if saved.read_exact(at, expected.size) != expected { fail Problem.bad_ecc_file }
}

// Works out the parities of the groups from `first` up to `end`.
pub fn parities_between(file: io.File, label: Label, first: Size, end: Size) -> List<u8> {
  require first <= end

  claim if succeeds { result.size == (end - first) * group_size }

  numbers = List.filled_by(end - first, index => Size(first + index))
  var all = List<u8>()
  for index, made in cores.map(numbers, group => parities(file, label, group)) {
    invariant all.size == index * group_size

    all.extend(made)
  }

  all
}

// Works out a group's parities, from pages that have each passed their check.
fn parities(file: io.File, label: Label, group: Size) -> GroupParities {
  found = read_group(file, label, group)
  if found.damaged.first() is some(slot) {
    fail pages.Damaged { page: label.geometry.page_in(slot) }
  }

  var all = List<u8>()
  for lane in 0..parity.lanes { all.append(parity.of_lane(found.contents, lane)) }
  all
}

// A damaged page's number, and what it should be, unless it's lost.
pub data Finding { page: Size, rebuilt: List<u8>? }

// Slots that lie side by side in one group.
pub data Span { first: Size, end: Size }

// All of a finished file's slots, in the order of their pages.
pub fn spans(shape: Geometry) -> List<Span> {
  var all = List<Span>(), page: Size = 0
  while page < shape.page_count {
    first = shape.slot(:settled, page)
    (_, group_end) = parity.slots_of(shape.page_count, parity.group_of(shape.page_count, first))
    count = min(shape.run_end(page) - page, group_end - first)
    all.push(Span { first, end: first + count })
    page += count
  }

  all
}

// Finds a span's damaged pages, and rebuilds in memory those that it can.
pub fn examine(saved: io.File, file: io.File, label: Label, span: Span) -> List<Finding> {
  group = parity.group_of(label.geometry.page_count, span.first)
  found = read_group(file, label, group)
  found.damaged.filter(slot => span.first <= slot < span.end).map(slot => Finding {
    page: label.geometry.page_in(slot),
    rebuilt: rebuild(saved, label, found, slot),
  })
}

fn rebuild(saved: io.File, label: Label, found: CheckedSlots, slot: Size) -> List<u8>? {
  lane = slot % parity.lanes
  if found.damaged.any(other => other != slot and other % parity.lanes == lane) { return none }

  at = offset_of(parity.group_of(label.geometry.page_count, slot)) + lane * parity.size
  saved_parity = try saved.read_exact(at, parity.size)
  page = try parity.rebuild(found.contents, slot - found.first_slot, saved_parity)
  if formats.is_own_page(page, label, label.geometry.page_in(slot)) { page } else { none }
}

pub fn read_group(file: io.File, label: Label, group: Size) -> CheckedSlots {
  (first, end) = parity.slots_of(label.geometry.page_count, group)
  store.check_slots(file, label, first, end)
}
