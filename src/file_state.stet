// Works out what state a file is in. It never writes.
import io
import ./catalog { Catalog, Label }
import ./formats { JobFile }
import ./geometry { Arrangement }
import ./marker
import ./pages
import ./plan { Stage }
import ./problem { Problem }
import ./store
import ./survey

// What the two files say of an unfinished job.
pub data Progress { job: JobFile, stamped: Stage? }

pub fn Progress.stage(self) -> Stage? {
  if @stamped is some(stage) { return stage }
  try @job.end
}

// A file that's `flat` has no pages, and its records take this many bytes.
pub type State = flat(Size) | cataloged(Label, Stage)

// Returns none if the file has no unfinished job.
pub fn read_progress(file: io.File, path: Path) -> Progress? {
  job = try store.read_job_file(path)
  Progress { job, stamped: read_stage(file, job.label) }
}

// Either stamp will do, as a job writes both before it touches what the last stage needed.
pub fn read_stage(file: io.File, label: Label) -> Stage? {
  (first, second) = label.geometry.stamp_slots()
  store.read_stamp(file, label, first) else store.read_stamp(file, label, second)
}

pub fn inspect(file: io.File, progress: Progress?) -> State {
  claim if succeeds and result is :cataloged(found, at) and at != :paged {
    progress is some(saved) and saved.job.label == found and saved.stage() == at
  }

  // Whichever moment the job file is from, a stamp has the last word, and alone gives a frontier.
  claim if succeeds and progress?.stamped is some(stamped) {
    stamped == if result is :cataloged(_, at) { at } else { Stage.flat }
  }

  claim if succeeds and result is :cataloged(_, :frontier(done)) {
    progress?.stamped == Stage.frontier(done)
  }

  // A file whose job has made pages is never taken for a flat or a finished one.
  claim if succeeds and progress is some(saved) {
    match result {
      :flat(size) => saved.stage() == Stage.flat and size == saved.job.label.geometry.flat_size
      :cataloged(found, at) => found == saved.job.label and saved.stage() == at
    }
  }

  kind = file.stat().kind
  if kind != :file {
    fail file.error(if kind == :folder { :is_folder } else { :not_file })
  }

  unfinished = progress else return inspect_at_rest(file)
  label = unfinished.job.label
  stage = unfinished.stage() else fail Problem.wrong_job_file

  // The stamps are written before the label, so this file has lost them, and may be at any stage.
  if unfinished.stamped is none
      and has_page_at(file, label.geometry.slot(:working, 0) * pages.size) {
    fail Problem.wrong_job_file
  }

  if not belongs_to(file, label, stage, is_stamped: unfinished.stamped is not none) {
    fail Problem.wrong_job_file
  }

  if stage == :flat { :flat(label.geometry.flat_size) } else { :cataloged(label, stage) }
}

// It looks for pages as well as a label, so that a file isn't taken for a flat one because its
// label is damaged or its job file has gone.
fn inspect_at_rest(file: io.File) -> State {
  size = file.size()
  if size < pages.size { return :flat(size) }
  first = store.read_bytes(file, 0, pages.size)
  last = store.read_bytes(file, size - pages.size, pages.size)
  label = formats.unseal_single<Label>(first)
  if label is some(found) and size == found.geometry.file_size(:settled) {
    return :cataloged(found, :paged)
  }

  is_working = formats.unseal_single<Label>(last) is not none or marker.is_at_end(last, size)
  if size > pages.size and is_working { fail Problem.missing_job_file }
  if label is some(found) { fail Problem.wrong_size(found.geometry.file_size(:settled)) }

  if pages.is_of_old_format(first) or pages.is_of_old_format(last) { fail Problem.old_format }

  if shows_pages(file, size, pages.is_page) { fail pages.Damaged { page: 0 } }
  :flat(size)
}

// Whether there's such a page in slot 0 or 1, where they first take the place of records, or at the
// end.
fn shows_pages(file: io.File, flat_size: Size, is_such: fn([u8]) -> Bool) -> Bool {
  [0, pages.size, flat_size - pages.size].any(at => {
    0 <= at <= flat_size - pages.size
      and file.read_exact(at, pages.size) is some(page)
      and is_such(page)
  })
}

fn has_page_at(file: io.File, at: Int) -> Bool {
  file.read_exact(at, pages.size) is some(page) and pages.is_page(page)
}

// Whether this file could be the one that a job left at this stage.
fn belongs_to(file: io.File, label: Label, stage: Stage, is_stamped: Bool) -> Bool {
  shape = label.geometry
  size = file.size()
  if not (stage.can_have_size(shape, size) or marker.is_cut_short(file, label, stage, size)) {
    return false
  }

  if stage != :flat { return has_label(file, label, stage.arrangement()) }

  // If the working space is this job's, the records may have changed to anything but its own pages.
  if is_stamped or marker.is_in(file, label, stage) {
    return not shows_pages(
      file,
      shape.flat_size,
      page => formats.owner_of_page_or_label(page) == label.owner(),
    )
  }

  tail = survey.read_tail(file, shape.flat_size)
  if shows_pages(file, shape.flat_size, pages.is_page) or marker.is_at_end(tail, shape.flat_size) {
    return false
  }

  // Working space whose marker a power cut has lost is known by what's before it. The size is read
  // last, since a job may cut that space off while a reader is here.
  survey.tail_checksum(tail) == label.tail_checksum or file.size() == shape.flat_size
}

fn has_label(file: io.File, label: Label, arrangement: Arrangement) -> Bool {
  at = label.geometry.slot(arrangement, 0) * pages.size
  file.read_exact(at, pages.size) is some(page) and formats.unseal_single<Label>(page) == label
}

pub fn load_catalog(file: io.File, label: Label, stage: Stage) -> Catalog {
  claim if succeeds { result.label == label and result.plan.has_stage(stage) }

  loaded = store.read_catalog(file, label, stage)
  check_not_past(file, loaded, stage)
  loaded
}

// Fails if the frontier is further on than this stage says, as it may be in a copy that was made
// while a job ran. Then the next stretch has its pages, and a job has written where its records
// were.
pub fn check_not_past(file: io.File, loaded: Catalog, stage: Stage) {
  :frontier(next) = stage else return
  if next >= loaded.plan.stretch_count() or not is_overwritten(file, loaded, next) { return }

  _ = store.read_stretch(file, loaded, :working, next) catch failure {
    match failure {
      pages.Damaged(_) | Problem(_) => return
      io.Error(e) => fail e
    }
  }

  fail Problem.wrong_stage
}

// Whether a stretch's place begins with the file's own pages, or has only the zeros that a job
// going back puts after those. Any other difference from its records is another program's change.
fn is_overwritten(file: io.File, loaded: Catalog, number: Size) -> Bool {
  require number < loaded.plan.stretch_count()

  (shape, offset) = (loaded.plan.geometry, loaded.plan.boundaries[number].offset)
  start = offset / pages.size * pages.size
  end = min(start + 2 * pages.size, shape.flat_size.round_up(pages.size))
  slots = store.read_bytes(file, start, end - start)
  if slots.chunks(pages.size)
      .any(slot => formats.owner_of_page_or_label(slot) == loaded.label.owner()) {
    return not store.is_still_flat(file, loaded, number)
  }

  if start < shape.file_size(:settled) or not is_blank(slots.first_items(pages.size)) {
    return false
  }

  found = store.read_bytes(file, offset, loaded.plan.flat_size_of(number))
  pages.digest(found) != loaded.stretches[number].checksum and is_blank(found)
}

fn is_blank(contents: [u8]) -> Bool { contents.all(byte => byte == 0) }

// Fails if the frontier hasn't come as far as this stage says. Then the last stretch is still flat,
// and the page that lies furthest into the flat file is missing. If that page is only damaged, the
// job mustn't go on over a good copy either.
pub fn check_not_short(file: io.File, loaded: Catalog, stage: Stage) {
  require loaded.plan.has_stage(stage)

  shape = loaded.plan.geometry
  (done, page) = match stage {
    :flat => return
    :frontier(count) => (count, loaded.plan.boundaries[count].page - 1)
    :paged => (loaded.plan.stretch_count(), shape.parked)
  }

  _ = store.read_pages(
    file,
    loaded.label,
    stage.arrangement(),
    page,
    page + 1,
  ) catch pages.Damaged(e) {
    if done > 0 and store.is_still_flat(file, loaded, done - 1) { fail e }
  }
}
