// What a job measured, in few enough checksums for the job file's one page. A changed record is
// found by this at the job's very start or end, when the file has no catalog.
import ./catalog { Catalog, RecordCount }
import ./damage { Damage, Numbering }
import ./layout { Width }
import ./pages

const max_sections = 256
const sum_size = 8

// A section is a run of stretches. This has a checksum of each one's checksums.
pub type Sums = List<u8> where it.size <= max_sections * sum_size

pub data Outline { record_width: Width, stretch_records: RecordCount, sums: Sums }

pub fn Outline.of(measured: Catalog) -> Outline {
  Outline {
    record_width: measured.layout.width,
    stretch_records: measured.stretch_records,
    sums: sum_up(measured.stretches.map(stretch => stretch.checksum)),
  }
}

pub fn Outline.numbering(self, flat_size: Size) -> Numbering {
  Numbering { stretch_records: @stretch_records, record_count: flat_size.ceil_div(@record_width) }
}

fn section_size(stretch_count: Size) -> Size { max(stretch_count.ceil_div(max_sections), 1) }

fn sum_up(checksums: [u64]) -> Sums {
  var sums = List<u8>()
  for section in checksums.chunks(section_size(checksums.size)) {
    var joined = List<u8>()
    for checksum in section { joined.put_le64(checksum) }
    sums.put_le64(pages.digest(joined))
  }

  sums
}

// Returns the sections that have changed, given each stretch's checksum as it is now.
pub fn Outline.find_changes(self, checksums: [u64]) -> List<Damage> {
  size = section_size(checksums.size)
  var changed = List<Damage>()
  found = sum_up(checksums)
  for index in 0..found.size / sum_size {
    if found.le64(index * sum_size) != @sums.le64(index * sum_size) {
      changed.push(Damage { first: index * size, end: min((index + 1) * size, checksums.size) })
    }
  }

  changed
}
