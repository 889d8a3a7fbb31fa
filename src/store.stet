// Reads a file's bytes, pages, stretches and stamps, and its job file. It never writes.
import file_details
import io
import ./catalog { Catalog, Label }
import ./formats { JobFile, Stamp }
import ./geometry { Arrangement, Geometry }
import ./image
import ./pages
import ./parity
import ./plan { Stage }
import ./problem { Problem }
import ./stretch

// Returns none unless this slot has a whole stamp of this file's.
pub fn read_stamp(file: io.File, label: Label, slot: Size) -> Stage? {
  stamp = try formats.unseal_single<Stamp>(try file.read_exact(slot * pages.size, pages.size))
  if stamp.label == label { stamp.stage } else { none }
}

pub fn read_job_file(path: Path) -> JobFile? {
  // A job file that can't be read is never taken for one that isn't there.
  claim if succeeds and result is none {
    any file_details.open_regular_file failed e { e.reason == :missing }
  }

  file = file_details.open_regular_file(formats.job_path(path)) catch e {
    match e.reason {
      :missing => return none
      :is_folder | :not_file => fail Problem.bad_job_file
      else => fail e
    }
  }

  page = file.read_all(max_bytes: pages.size) catch io.Error { reason: :too_large, .. } {
    fail Problem.bad_job_file
  }

  if pages.is_of_old_format(page) { fail Problem.old_format }
  formats.unseal_single<JobFile>(page) else fail Problem.bad_job_file
}

// Whether a stretch's place in the flat file has the records that were measured.
pub fn is_still_flat(file: io.File, loaded: Catalog, number: Size) -> Bool {
  require number < loaded.plan.stretch_count()

  start = loaded.plan.boundaries[number].offset
  records = read_bytes(file, start, loaded.plan.flat_size_of(number))
  pages.digest(records) == loaded.stretches[number].checksum
}

// Returns the original bytes of a stretch that has been converted.
pub fn read_stretch(
  file: io.File,
  loaded: Catalog,
  arrangement: Arrangement,
  number: Size,
) -> List<u8> {
  require number < loaded.plan.stretch_count()

  claim if succeeds {
    result.size == loaded.plan.flat_size_of(number)
      and pages.digest(result) == loaded.stretches[number].checksum
  }

  claim never uses files except [files.read]
  claim every held: List<u8> {
    every original: List<u8> {
      if io.holds(file.name, held)
          and held.size >= loaded.plan.geometry.file_size(arrangement)
          and original.size == loaded.plan.flat_size_of(number)
          and pages.digest(original) == loaded.stretches[number].checksum
          and image.has_paged(held, loaded, arrangement, number, original) {
        fails io.Error(_) or (succeeds and result == original)
      }
    }
  }

  (first, end) = (loaded.plan.boundaries[number].page, loaded.plan.boundaries[number + 1].page)
  body = read_pages(file, loaded.label, arrangement, first, end)
  records = stretch.unpack(loaded.layout, body, loaded.plan.flat_size_of(number)) catch _ {
    fail Problem.bad_stretch(number)
  }

  if pages.digest(records) != loaded.stretches[number].checksum { fail Problem.bad_stretch(number) }

  records
}

// Returns what the pages from `first` up to `end` hold, once each has passed its check.
pub fn read_pages(
  file: io.File,
  label: Label,
  arrangement: Arrangement,
  first: Size,
  end: Size,
) -> List<u8> {
  claim every held: List<u8> {
    sealed = image.slots(held, label.geometry, arrangement, first, end)
    if io.holds(file.name, held)
        and held.size >= label.geometry.file_size(arrangement)
        and not fails io.Error(_) {
      if pages.are_sound(sealed, label.owner(), first) {
        succeeds and result == pages.contents_of(sealed)
      } else {
        fails
      }
    }
  }

  pages.unseal(label.owner(), first, read_slots(file, label.geometry, arrangement, first, end))
}

// Returns the pages from `first` up to `end` just as they are on disk.
pub fn read_slots(
  file: io.File,
  shape: Geometry,
  arrangement: Arrangement,
  first: Size,
  end: Size,
) -> List<u8> {
  require first <= end <= shape.page_count

  claim if succeeds { result.size == (end - first) * pages.size }
  claim never uses files except [files.read]
  claim every held: List<u8> {
    if io.holds(file.name, held) and held.size >= shape.file_size(arrangement) {
      fails io.Error(_)
        or (succeeds and result == image.slots(held, shape, arrangement, first, end))
    }
  }

  var sealed = List.filled((end - first) * pages.size, u8(0)), page = first
  while page < end {
    invariant every held: List<u8> {
      if io.holds(file.name, held) and held.size >= shape.file_size(arrangement) {
        every at in 0..(page - first) * pages.size {
          sealed[at] == image.slots(held, shape, arrangement, first, end)[at]
        }
      }
    }

    prove every held: List<u8> {
      if held.size >= shape.file_size(arrangement) {
        appears_at(
          held,
          image.slots(held, shape, arrangement, first, end)[
            (page - first) * pages.size..(min(shape.run_end(page), end) - first) * pages.size
          ],
          shape.slot(arrangement, page) * pages.size,
        )
      }
    } by {
      image.run_is_side_by_side(held, shape, arrangement, first, end, page)
    }

    run_end = min(shape.run_end(page), end)
    edit run = sealed[(page - first) * pages.size..(run_end - first) * pages.size]
    count = file.read_at(shape.slot(arrangement, page) * pages.size, edit run)
    if count < run.size { fail pages.Damaged { page: page + count / pages.size } }
    page = run_end
  }

  sealed
}

// Returns bytes that the file was seen to have, so if it ends before them, it has changed.
pub fn read_bytes(file: io.File, start: Size, size: Size) -> List<u8> {
  file.read_exact(start, size) else fail Problem.changed
}

// What a finished file has in some slots that lie side by side, and which of them lack their page.
pub data CheckedSlots { first_slot: Size, contents: List<u8>, damaged: List<Size> }

pub fn CheckedSlots.sound_count(self) -> Int { @contents.size / pages.size - @damaged.size }

pub fn check_slots(file: io.File, label: Label, first_slot: Size, end: Size) -> CheckedSlots {
  contents = read_bytes(file, first_slot * pages.size, (end - first_slot) * pages.size)
  var damaged = List<Size>()
  for slot in first_slot..end {
    page = parity.page_of(contents, slot - first_slot)
    if not formats.is_own_page(page, label, label.geometry.page_in(slot)) { damaged.push(slot) }
  }

  CheckedSlots { first_slot, contents, damaged }
}
