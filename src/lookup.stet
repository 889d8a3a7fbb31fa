// Reads records by number, wherever the frontier stands.
//
// A reader takes no lock, so it never holds up a job, or waits for one. A job leaves alone all that
// its saved stage needs, so a reader that finds the same job file before and after has read good
// bytes. If it doesn't, it reads again.
import io
import ./catalog { Catalog, Label }
import ./cells { Unreadable }
import ./geometry { Arrangement }
import ./layout { Layout }
import ./pages
import ./plan { Stage }
import ./problem { Problem }
import ./store { State }
import ./stretch
import ./survey

// The catalog is kept between tries, since a large one takes longer to load than a job takes to
// reach its next stage.
pub type Reader { file: io.File, path: Path, given: Layout?, loaded: Catalog? }

pub fn Reader.open(path: Path, take given: Layout?) -> Reader {
  Reader { file: io.open(path), path, given, loaded: none }
}

// Returns the original bytes of a record. The first has the index 0.
pub fn Reader.record(edit self, index: Size) -> List<u8> {
  claim never uses files except [files.read]

  at_one_stage(@file, @path, (state, _) => match state {
    :flat(size) => flat_record(@file, size, @given else fail Problem.needs_layout, index)
    :cataloged(label, stage) => {
      refresh(edit @loaded, @file, label, stage)
      loaded = @loaded else panic("the catalog has been loaded")
      loaded.check_layout(@given)
      cataloged_record(@file, loaded, stage, index)
    }
  })
}

// A flat file has no catalog. While it has a job file, it may still have working space at its end.
pub data Status { stage: Stage, has_job_file: Bool, catalog: Catalog? }

pub fn Reader.status(edit self) -> Status {
  (found, has_job_file) = at_one_stage(@file, @path, (state, has_progress) => {
    :cataloged(label, stage) = state else return (Stage.flat, has_progress)
    refresh(edit @loaded, @file, label, stage)
    (stage, has_progress)
  })

  Status { stage: found, has_job_file, catalog: if found == :flat { none } else { @loaded } }
}

// Calls `look` with the file's state and whether it has a job file, until those have lasted for the
// whole call.
fn at_one_stage<T: Owned>(
  file: io.File,
  path: Path,
  look: fn(State, Bool) -> T fails io.Error | pages.Damaged | Problem,
) -> T {
  loop {
    stat = file.stat()
    progress = store.read_progress(path)
    seen = look(store.inspect(file, progress), progress is not none) catch e {
      if has_moved_on(file, path, stat, progress) { continue }
      fail e
    }

    if not has_moved_on(file, path, stat, progress) { return seen }
  }
}

// If there was no job file either time, a whole job may have come and gone in between.
fn has_moved_on(file: io.File, path: Path, stat: io.Stat, progress: store.Progress?) -> Bool {
  store.read_progress(path) != progress or (progress is none and file.stat() != stat)
}

fn refresh(edit cache: Catalog?, file: io.File, label: Label, stage: Stage) {
  if cache?.label != label { cache = store.load_catalog(file, label, stage) }
}

fn flat_record(file: io.File, flat_size: Size, record_layout: Layout, index: Size) -> List<u8> {
  check_index(index, record_layout.count_records(flat_size))
  start = index * record_layout.width
  survey.read_flat(file, start, min(record_layout.width, flat_size - start))
}

fn cataloged_record(file: io.File, loaded: Catalog, stage: Stage, index: Size) -> List<u8> {
  check_index(index, loaded.record_count())
  match loaded.locate(stage, index) {
    :in_place => flat_record(file, loaded.plan.geometry.flat_size, loaded.layout, index)
    :in_pages(number, position) => stretch.find(loaded.layout, position, (start, end) => {
      read_body(file, loaded, stage.arrangement(), number, start, end)
    }) catch Unreadable(_) {
      fail Problem.bad_stretch(number)
    }
  }
}

fn check_index(index: Size, count: Size) {
  if index >= count { fail Problem.no_such_record(index, count) }
}

// Returns a part of a stretch's body, and reads only the pages that hold it.
fn read_body(
  file: io.File,
  loaded: Catalog,
  arrangement: Arrangement,
  number: Size,
  start: Size,
  end: Size,
) -> List<u8> {
  if pages.needed_for(end) > loaded.plan.pages_of(number) { fail Unreadable {} }
  base = loaded.plan.boundaries[number].page
  contents = store.read_pages(
    file,
    loaded.plan.geometry,
    arrangement,
    base + start / pages.payload_size,
    base + pages.needed_for(end),
  )

  copy contents[start % pages.payload_size..][..end - start]
}
