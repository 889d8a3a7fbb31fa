// Reads records by number, wherever the frontier stands.
//
// A reader takes no lock, so it never holds up a job, or waits for one. A job leaves alone all that
// its saved stage needs, so a reader that finds the same stamp and job file before and after has
// read good bytes. If it doesn't, it reads again.
import io
import ./catalog { Catalog, Label }
import ./cells { Unreadable }
import ./file_state
import ./geometry { Arrangement }
import ./image
import ./layout { Layout }
import ./ownership
import ./pages
import ./plan { Stage }
import ./problem { Problem }
import ./store
import ./stretch

// The catalog is kept between tries, since a large one takes longer to load than a job takes to
// reach its next stage. `confirmed` is how the file stood when it was last confirmed to be flat,
// which can take a read of all of it.
pub type Reader { file: io.File, path: Path, given: Layout?, loaded: Catalog?, confirmed: io.Stat? }

pub fn Reader.open(path: Path, take given: Layout?) -> Reader {
  Reader { file: io.open(path), path, given, loaded: none, confirmed: none }
}

// Returns the original bytes of a record. The first has the index 0.
pub fn Reader.record(edit self, index: Size) -> List<u8> {
  claim never uses files except [files.read]

  // The answer is this record's, and was read for the state that the file was last found in.
  claim if succeeds {
    last file_state.inspect returned state and match state {
      :flat(size) => last flat_record(_, size, _, index) returned found and found == result
      :cataloged(label, stage) => last cataloged_record(_, used, stage, index) returned found
        and used.label == label
        and found == result
    }
  }

  // And once it had been read, the job was seen not to have moved.
  claim if succeeds {
    last file_state.inspect(_, progress) returned _
      and last has_moved_on(_, _, _, progress) returned false
  }

  claim if succeeds {
    after cataloged_record returned _ { has_moved_on returned _ }
  }

  claim if succeeds {
    after flat_record returned _ { has_moved_on returned _ }
  }

  at_one_stage(@file, @path, edit @confirmed, (state, _) => match state {
    :flat(size) => flat_record(@file, size, @given else fail Problem.needs_layout, index)
    :cataloged(label, stage) => {
      refresh(edit @loaded, @file, label, stage)
      loaded = @loaded else panic("the catalog has been loaded")
      loaded.check_layout(@given)
      cataloged_record(@file, loaded, stage, index)
    }
  })
}

// A flat file has no catalog. While it has a job file, it may still have working space at its end.
pub data Status { stage: Stage, has_job_file: Bool, catalog: Catalog? }

pub fn Reader.status(edit self) -> Status {
  (found, has_job_file) = at_one_stage(@file, @path, edit @confirmed, (state, has_progress) => {
    :cataloged(label, stage) = state else return (Stage.flat, has_progress)
    refresh(edit @loaded, @file, label, stage)
    (stage, has_progress)
  })

  Status { stage: found, has_job_file, catalog: if found == :flat { none } else { @loaded } }
}

// Calls `look` with the file's state and whether it has a job file, until those have lasted for the
// whole call.
fn at_one_stage<T: Owned>(
  file: io.File,
  path: Path,
  edit confirmed: io.Stat?,
  look: fn(file_state.State, Bool) -> T fails io.Error | pages.Damaged | Problem,
) -> T {
  loop {
    stat = file.stat()
    progress = file_state.read_progress(file, path)
    seen = {
      state = file_state.inspect(file, progress)
      if state is :flat(_) and confirmed != stat {
        ownership.confirm_flat(file, path)
        confirmed = stat
      }

      look(state, progress is not none)
    } catch e {
      if has_moved_on(file, path, stat, progress) { continue }
      fail e
    }

    if not has_moved_on(file, path, stat, progress) { return seen }
  }
}

fn has_moved_on(file: io.File, path: Path, stat: io.Stat, progress: file_state.Progress?) -> Bool {
  claim if succeeds and not result {
    last store.read_job_file(path) returned found and found == progress?.job
  }

  claim if succeeds and not result and progress is some(before) {
    last file_state.read_stage(_, before.job.label) returned stamped and stamped == before.stamped
  }

  // A stage can only come back in another run, which saves a new job file first. So that's read
  // last here, as it was read first before.
  claim before store.read_job_file { progress is none or file_state.read_stage returned _ }

  // If there was no job file either time, a whole job may have come and gone in between.
  before = progress else return store.read_job_file(path) is not none or file.stat() != stat

  file_state.read_stage(file, before.job.label) != before.stamped
    or store.read_job_file(path) != before.job
}

fn refresh(edit cache: Catalog?, file: io.File, label: Label, stage: Stage) {
  if cache?.label != label { cache = file_state.read_catalog(file, label, stage) }
  if cache is some(loaded) { file_state.check_not_past(file, loaded, stage) }
}

fn flat_record(file: io.File, flat_size: Size, record_layout: Layout, index: Size) -> List<u8> {
  claim every held: List<u8> {
    if io.holds(file.name, held) and index * record_layout.width < flat_size <= held.size {
      fails io.Error(_)
        or (succeeds and result == record_layout.record_at(held[..flat_size], index))
    }
  }

  check_index(index, record_layout.count_records(flat_size))
  start = index * record_layout.width
  store.read_bytes(file, start, min(record_layout.width, flat_size - start))
}

fn cataloged_record(file: io.File, loaded: Catalog, stage: Stage, index: Size) -> List<u8> {
  // If the file has the original records, each one's number gives its bytes, unless the disk fails.
  claim never uses files except [files.read]
  claim every held: List<u8> {
    every original: List<u8> {
      if io.holds(file.name, held)
          and image.has_records(held, loaded, stage, original)
          and index * loaded.layout.width < original.size {
        fails io.Error(_) or (succeeds and result == loaded.layout.record_at(original, index))
      }
    }
  }

  check_index(index, loaded.record_count())
  prove every held: List<u8> {
    every original: List<u8> {
      if image.has_records(held, loaded, stage, original) {
        image.is_found(held, loaded, stage, original, index, loaded.locate(stage, index))
      }
    }
  } by {
    image.record_is_where_it_is_sought(held, loaded, stage, original, index)
  }

  match loaded.locate(stage, index) {
    :in_place => flat_record(file, loaded.plan.geometry.flat_size, loaded.layout, index)
    :in_pages(number, position) => paged_record(file, loaded, stage.arrangement(), number, position)
  }
}

fn paged_record(
  file: io.File,
  loaded: Catalog,
  arrangement: Arrangement,
  number: Size,
  position: Size,
) -> List<u8> {
  require number < loaded.plan.stretch_count()

  claim every held: List<u8> {
    every records: List<u8> {
      if io.holds(file.name, held)
          and held.size >= loaded.plan.geometry.file_size(arrangement)
          and image.has_paged(held, loaded, arrangement, number, records)
          and position * loaded.layout.width < records.size {
        fails io.Error(_) or (succeeds and result == loaded.layout.record_at(records, position))
      }
    }
  }

  prove every held: List<u8> {
    every records: List<u8> {
      if image.has_paged(held, loaded, arrangement, number, records)
          and position * loaded.layout.width < records.size {
        stretch.leads_to_group(
          loaded.layout,
          pages.contents_of(image.stretch_slots(held, loaded, arrangement, number)),
          records,
          position,
        )
      }
    }
  } by {
    stretch.index_leads_to_group(
      loaded.layout,
      pages.contents_of(image.stretch_slots(held, loaded, arrangement, number)),
      records,
      position,
    )
  }

  stretch.find(loaded.layout, position, (start, end) => {
    read_body(file, loaded, arrangement, number, start, end)
  }) catch Unreadable(_) {
    fail Problem.bad_stretch(number)
  }
}

fn check_index(index: Size, count: Size) {
  if index >= count { fail Problem.no_such_record(index, count) }
}

// Returns a part of a stretch's body, and reads only the pages that hold it.
fn read_body(
  file: io.File,
  loaded: Catalog,
  arrangement: Arrangement,
  number: Size,
  start: Size,
  end: Size,
) -> List<u8> {
  require number < loaded.plan.stretch_count(), start <= end

  claim every held: List<u8> {
    sealed = image.stretch_slots(held, loaded, arrangement, number)
    if io.holds(file.name, held)
        and held.size >= loaded.plan.geometry.file_size(arrangement)
        and pages.are_sound(sealed, loaded.label.owner(), loaded.plan.boundaries[number].page)
        and end <= pages.contents_of(sealed).size {
      fails io.Error(_) or (succeeds and result == pages.contents_of(sealed)[start..end])
    }
  }

  if pages.needed_for(end) > loaded.plan.pages_of(number) { fail Unreadable {} }
  base = loaded.plan.boundaries[number].page
  (low, high) = (start / pages.payload_size, pages.needed_for(end))
  prove every held: List<u8> { image.has_part(held, loaded, arrangement, number, low, high) } by {
    image.part_can_be_read(held, loaded, arrangement, number, low, high)
  }

  contents = store.read_pages(file, loaded.label, arrangement, base + low, base + high)
  copy contents[start % pages.payload_size..][..end - start]
}
