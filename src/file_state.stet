// Works out what state a file is in. It never writes. Each piece of evidence below outranks those
// that follow it.
//
// A job file gives the job's label, and the stage then comes from (`find_stage`):
//   1. The first stamp, or else the second, if it's whole and has that label.
//   2. A page where the job keeps its label. The stamps are written before that, so they've been
//      lost, and there's no telling the stage.
//   3. The job file's own `end`.
//
// The rest of the file never changes that stage, but can have the file refused. It must have the
// stage's size, and its label too unless the stage is flat. A flat file is known by
// (`is_flat_file_of`):
//   1. The job's stamp or marker. Then only the job's own pages count against it.
//   2. Anyone's page or marker at the ends of its records, which counts against it.
//   3. The checksum of its last records, or its having no working space to lose.
//
// With no job file, the file's ends decide (`inspect_at_rest`):
//   1. A label at the front, and that label's size: it's finished.
//   2. A label or a marker at the back: it has lost its job file.
//   3. A label at the front: it has the wrong size.
//   4. A page in the older format, and then any other page: it's old, or it's damaged.
//   5. None of those: it's flat.
//
// Later checks can still refuse a file. Once there's a catalog, the records at a frontier can
// contradict the stamps (`check_not_past`, `check_not_short`). An ecc file can show that a file
// isn't flat, and a finished file's pages that its label is another's (ownership.stet).
import io
import ./catalog { Catalog, Label }
import ./formats { JobFile }
import ./geometry { Arrangement }
import ./marker
import ./ownership
import ./pages
import ./plan { Stage }
import ./problem { Problem }
import ./store
import ./survey

// What the two files say of an unfinished job.
pub data Progress { job: JobFile, stamped: Stage? }

pub fn Progress.stage(self) -> Stage? {
  if @stamped is some(stage) { return stage }
  try @job.end
}

// A file that's `flat` has no pages, and its records take this many bytes.
pub type State = flat(Size) | cataloged(Label, Stage)

// Returns none if the file has no unfinished job.
pub fn read_progress(file: io.File, path: Path) -> Progress? {
  job = try store.read_job_file(path)
  Progress { job, stamped: read_stage(file, job.label) }
}

// Either stamp will do, as a job writes both before it touches what the last stage needed.
pub fn read_stage(file: io.File, label: Label) -> Stage? {
  (first, second) = label.geometry.stamp_slots()
  store.read_stamp(file, label, first) else store.read_stamp(file, label, second)
}

pub fn inspect(file: io.File, progress: Progress?) -> State {
  claim if succeeds and result is :cataloged(found, at) and at != :paged {
    progress is some(saved) and saved.job.label == found and saved.stage() == at
  }

  // Whichever moment the job file is from, a stamp has the last word, and alone gives a frontier.
  claim if succeeds and progress?.stamped is some(stamped) {
    stamped == if result is :cataloged(_, at) { at } else { Stage.flat }
  }

  claim if succeeds and result is :cataloged(_, :frontier(done)) {
    progress?.stamped == Stage.frontier(done)
  }

  // A file whose job has made pages is never taken for a flat or a finished one.
  claim if succeeds and progress is some(saved) {
    match result {
      :flat(size) => saved.stage() == Stage.flat and size == saved.job.label.geometry.flat_size
      :cataloged(found, at) => found == saved.job.label and saved.stage() == at
    }
  }

  kind = file.stat().kind
  if kind != :file {
    fail file.error(if kind == :folder { :is_folder } else { :not_file })
  }

  if progress is some(unfinished) {
    inspect_unfinished(file, unfinished)
  } else {
    inspect_at_rest(file)
  }
}

fn inspect_unfinished(file: io.File, progress: Progress) -> State {
  label = progress.job.label
  stage = find_stage(file, progress) else fail Problem.wrong_job_file
  if not has_size_for(file, label, stage) { fail Problem.wrong_job_file }
  if stage == :flat {
    if not is_flat_file_of(file, progress) { fail Problem.wrong_job_file }
    return :flat(label.geometry.flat_size)
  }

  if not has_label(file, label, stage.arrangement()) { fail Problem.wrong_job_file }
  :cataloged(label, stage)
}

fn find_stage(file: io.File, progress: Progress) -> Stage? {
  label_at = progress.job.label.geometry.slot(:working, 0) * pages.size
  has_lost_stamps = progress.stamped is none and has_page_at(file, label_at)
  if has_lost_stamps { none } else { progress.stage() }
}

fn has_size_for(file: io.File, label: Label, stage: Stage) -> Bool {
  size = file.size()
  stage.can_have_size(label.geometry, size) or marker.is_cut_short(file, label, stage, size)
}

// Whether this could be the job's flat file, though another program may have changed its records.
fn is_flat_file_of(file: io.File, progress: Progress) -> Bool {
  label = progress.job.label
  flat_size = label.geometry.flat_size
  if progress.stamped is not none or marker.is_in(file, label, :flat) {
    return not shows_pages(
      file,
      flat_size,
      page => formats.owner_of_page_or_label(page) == label.owner(),
    )
  }

  tail = survey.read_tail(file, flat_size)
  if shows_pages(file, flat_size, pages.is_page) or marker.is_at_end(tail, flat_size) {
    return false
  }

  // Working space whose marker a power cut has lost is known by what's before it. The size is read
  // last, since a job may cut that space off while a reader is here.
  survey.tail_checksum(tail) == label.tail_checksum or file.size() == flat_size
}

// It looks for pages as well as a label, so that a file isn't taken for a flat one because its
// label is damaged or its job file has gone.
fn inspect_at_rest(file: io.File) -> State {
  size = file.size()
  if size < pages.size { return :flat(size) }
  first = store.read_bytes(file, 0, pages.size)
  last = store.read_bytes(file, size - pages.size, pages.size)
  label = formats.unseal_single<Label>(first)
  if label is some(found) and size == found.geometry.file_size(:settled) {
    return :cataloged(found, :paged)
  }

  is_working = formats.unseal_single<Label>(last) is not none or marker.is_at_end(last, size)
  if size > pages.size and is_working { fail Problem.missing_job_file }
  if label is some(found) { fail Problem.wrong_size(found.geometry.file_size(:settled)) }

  if pages.is_of_old_format(first) or pages.is_of_old_format(last) { fail Problem.old_format }

  if shows_pages(file, size, pages.is_page) { fail pages.Damaged { page: 0 } }
  :flat(size)
}

// Whether there's such a page in slot 0 or 1, where they first take the place of records, or at the
// end.
fn shows_pages(file: io.File, flat_size: Size, is_such: fn([u8]) -> Bool) -> Bool {
  [0, pages.size, flat_size - pages.size].any(at => {
    0 <= at <= flat_size - pages.size
      and file.read_exact(at, pages.size) is some(page)
      and is_such(page)
  })
}

fn has_page_at(file: io.File, at: Int) -> Bool {
  file.read_exact(at, pages.size) is some(page) and pages.is_page(page)
}

fn has_label(file: io.File, label: Label, arrangement: Arrangement) -> Bool {
  at = label.geometry.slot(arrangement, 0) * pages.size
  file.read_exact(at, pages.size) is some(page) and formats.unseal_single<Label>(page) == label
}

// Returns the catalog, once the file's pages and records are seen to agree with its label and
// stage. A caller that checks the pages later, or checks them all, can say that it `trusts_label`.
pub fn load_catalog(
  file: io.File,
  label: Label,
  stage: Stage,
  trusts_label: Bool = false,
) -> Catalog {
  claim if succeeds { result.label == label and result.plan.has_stage(stage) }

  loaded = read_catalog(file, label, stage, trusts_label)
  check_not_past(file, loaded, stage)
  loaded
}

// A caller has to pass each stage that it uses the catalog for to `check_not_past`.
pub fn read_catalog(
  file: io.File,
  label: Label,
  stage: Stage,
  trusts_label: Bool = false,
) -> Catalog {
  claim if succeeds { result.label == label and result.plan.has_stage(stage) }

  end = 1 + pages.needed_for(label.catalog_size)
  if end > label.geometry.page_count { fail Problem.bad_catalog }
  var encoded = store.read_pages(file, label, stage.arrangement(), 1, end)
  encoded.truncate(label.catalog_size)
  loaded = Catalog.load(label, encoded) else fail Problem.bad_catalog
  if not loaded.plan.has_stage(stage) { fail Problem.wrong_stage }
  if not trusts_label { ownership.check_label_against_sample(file, label, stage) }
  loaded
}

// Fails if the frontier is further on than this stage says, as it may be in a copy that was made
// while a job ran. Then the next stretch has its pages, and a job has written where its records
// were.
pub fn check_not_past(file: io.File, loaded: Catalog, stage: Stage) {
  :frontier(next) = stage else return
  if next >= loaded.plan.stretch_count() or not is_overwritten(file, loaded, next) { return }

  _ = store.read_stretch(file, loaded, :working, next) catch failure {
    match failure {
      pages.Damaged(_) | Problem(_) => return
      io.Error(e) => fail e
    }
  }

  fail Problem.wrong_stage
}

// Whether a stretch's place begins with the file's own pages, or has only the zeros that a job
// going back puts after those. Any other difference from its records is another program's change.
fn is_overwritten(file: io.File, loaded: Catalog, number: Size) -> Bool {
  require number < loaded.plan.stretch_count()

  (shape, offset) = (loaded.plan.geometry, loaded.plan.boundaries[number].offset)
  start = offset / pages.size * pages.size
  end = min(start + 2 * pages.size, shape.flat_size.round_up(pages.size))
  slots = store.read_bytes(file, start, end - start)
  if slots.chunks(pages.size)
      .any(slot => formats.owner_of_page_or_label(slot) == loaded.label.owner()) {
    return not store.is_still_flat(file, loaded, number)
  }

  if start < shape.file_size(:settled) or not is_blank(slots.first_items(pages.size)) {
    return false
  }

  found = store.read_bytes(file, offset, loaded.plan.flat_size_of(number))
  pages.digest(found) != loaded.stretches[number].checksum and is_blank(found)
}

fn is_blank(contents: [u8]) -> Bool { contents.all(byte => byte == 0) }

// Fails if the frontier hasn't come as far as this stage says. Then the last stretch is still flat,
// and the page that lies furthest into the flat file is missing. If that page is only damaged, the
// job mustn't go on over a good copy either.
pub fn check_not_short(file: io.File, loaded: Catalog, stage: Stage) {
  require loaded.plan.has_stage(stage)

  shape = loaded.plan.geometry
  (done, page) = match stage {
    :flat => return
    :frontier(count) => (count, loaded.plan.boundaries[count].page - 1)
    :paged => (loaded.plan.stretch_count(), shape.parked)
  }

  _ = store.read_pages(
    file,
    loaded.label,
    stage.arrangement(),
    page,
    page + 1,
  ) catch pages.Damaged(e) {
    if done > 0 and store.is_still_flat(file, loaded, done - 1) { fail e }
  }
}
