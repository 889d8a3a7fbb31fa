// How a run begins and ends: it takes the working space or picks up an unfinished job, and at the
// far end gives that space back.
part of job

// How many pages are cleared or moved by one write.
const pages_at_once = 256

// Returns the file's state, and gives back the space of a job that was interrupted at either end.
fn recover(file: io.File, path: Path) -> file_state.State {
  claim before save_job_file(_, _, label, stage, _) {
    last file_state.read_progress returned some(found)
      and found.job.label == label
      and found.stage() == stage
  }

  progress = file_state.read_progress(file, path)
  state = file_state.inspect(file, progress)
  if progress is some(found) and found.stage() is some(stage) and stage is :flat | :paged {
    label = found.job.label
    if stage == :paged and file.size() > stage.needed_size(label.geometry) {
      loaded = file_state.load_catalog(file, label, stage, trusts_label: true)
      file_state.check_not_short(file, loaded, stage)
    }

    // That run may have ended before its last stage was durable, and the cut relies on it.
    save_job_file(file, path, label, stage, found.job.outline)
    finish(file, path, label, stage)
  } else if progress is none {
    // It may have ended before the job file's removal was durable.
    io.sync_parent(path)
  }

  state
}

// Takes a file that's at rest to the first stage at which it has a frontier.
fn start(
  file: io.File,
  path: Path,
  take measured: Catalog,
  stage: Stage,
  allowance: Allowance,
) -> Job {
  proved require stage is :flat | :paged

  // A job that doesn't fit its allowance is refused, and touches nothing.
  claim if not room.fits(measured, allowance) { fails Problem.no_room(_, _) and is_untouched() }
  claim if room.fits(measured, allowance) { never fails Problem.no_room(_, _) }

  claim if succeeds { result.is_saved() and result.allowance == allowance }

  // The label and the catalog, or the parked pages, are in place before there's a frontier.
  claim before Job.save_stage(stage: next) { is_ready(measured.plan, stage, next) }
  claim before save_job_file(stage: next) { is_ready(measured.plan, stage, next) }
  claim before Job.write_pages(begun, _, first, sealed) {
    if stage == :flat {
      if first == 0 {
        formats.seal_single<Label>(begun.catalog.label) returned sealed
      } else {
        first == 1
          and pages.are_sound(sealed, begun.catalog.label.owner(), 1)
          and pages.carry(sealed, begun.catalog.encoded)
      }
    }
  }

  // The stamps come before the label, so a file that has only the label has lost them.
  claim before Job.write_pages { Job.save_stage returned _ }

  room.check_for_job(measured, allowance)
  if file.size() != stage.needed_size(measured.plan.geometry) { fail Problem.changed }

  save_job_file(file, path, measured.label, stage, Outline.of(measured))
  var job = Job { file, path, catalog: measured, stage, allowance }
  job.grow() catch e {
    // Give the space back. If that fails too, the next run does it, and the first failure says
    // more.
    finish(job.file, path, job.catalog.label, stage) catch _ {}
    fail e
  }

  if stage == :flat {
    job.write_pages(:working, 0, formats.seal_single(job.catalog.label))
    job.write_pages(:working, 1, pages.seal(job.catalog.label.owner(), 1, job.catalog.encoded))
    job.commit(:frontier(0))
  } else {
    job.move_pages(:settled, :working)
    job.commit(:frontier(job.catalog.plan.stretch_count()))
  }

  save_job_file(job.file, path, job.catalog.label, job.stage, Outline.of(job.catalog))
  job
}

// An unfinished job already has its space, so it needs no allowance. One that's given still counts.
fn resume(
  file: io.File,
  path: Path,
  take loaded: Catalog,
  stage: Stage,
  allowance: Allowance?,
) -> Job {
  proved require loaded.plan.has_stage(stage)

  claim if not room.fits(loaded, allowance) { fails Problem.no_room(_, _) and is_untouched() }
  claim if room.fits(loaded, allowance) { never fails Problem.no_room(_, _) }
  claim if succeeds { result.is_saved() and result.allowance == allowance }
  claim before Job.save_stage(stage: saved) { saved == stage }
  claim before save_job_file(stage: saved) { saved == stage }

  if allowance is some(given) { room.check_for_job(loaded, given) }
  file_state.check_not_short(file, loaded, stage)

  // The last run may have ended before its stage was durable, and this one is to build on it.
  job = Job { file, path, catalog: loaded, stage, allowance }
  job.save_stage(stage)

  // By this a reader can tell that the frontier may have turned around.
  save_job_file(job.file, path, job.catalog.label, stage, Outline.of(job.catalog))
  job
}

spec fn is_untouched() -> Bool {
  not (save_job_file called or Job.save_stage called or io.File.write_at called or finish called)
}

// Takes all the space that the job will need. It fills the hole before the marker with zeros,
// so that a disk that's too full fails the job now and not halfway.
fn Job.grow(self) {
  proved require @stage is :flat | :paged

  claim before Job.save_stage(stage: saved) { saved == @stage }
  claim before save_job_file(_, _, label, saved, _) { label == @catalog.label and saved == @stage }

  @lengthen()
  shape = @catalog.plan.geometry
  zeros = List.filled(pages_at_once * pages.size, u8(0))
  end = marker.offset(@catalog.label)
  for at in @stage.needed_size(shape)..end by zeros.size { @write(at, zeros.first_items(end - at)) }
  @save_stage(@stage)

  // The job file's replacement needs room too. If there's none, the stage hasn't changed.
  save_job_file(@file, @path, @catalog.label, @stage, Outline.of(@catalog))
}

// Takes the file to its working size by one write, so that no kill leaves that space unmarked.
fn Job.lengthen(self) {
  proved require @stage is :flat | :paged

  // It writes the marker at the very end, and over nothing that the file has.
  claim before Job.write(_, at, written) {
    marker.of(@catalog.label, @stage) returned written
      and at + written.size == @catalog.plan.geometry.file_size(:working)
      and last io.File.size returned found
      and found <= at
  }

  claim if succeeds { Job.write returned _ }
  claim never uses files except [files.read, Job.write, io.File.sync]

  if @file.size() != @stage.needed_size(@catalog.plan.geometry) { fail Problem.changed }
  @write(marker.offset(@catalog.label), marker.of(@catalog.label, @stage))
  @file.sync()
}

// Takes a job whose frontier has reached one end of the file to the stage that's beyond it.
fn Job.end_at(edit self, stage: Stage) {
  proved require stage is :flat | :paged
  proved require @stage == :frontier(if stage == :flat { 0 } else { @catalog.plan.stretch_count() })

  claim before Job.commit(_, next) { is_ready(old @catalog.plan, old @stage, next) }

  if stage == :paged { @move_pages(:working, :settled) }
  @commit(stage)
  save_job_file(@file, @path, @catalog.label, @stage, Outline.of(@catalog))
  finish(@file, @path, @catalog.label, @stage)
}

// Copies each page that has a different slot in the other arrangement. A damaged page is copied as
// it is, and is noticed when it's read.
fn Job.move_pages(self, from: Arrangement, to: Arrangement) {
  proved require from != to
  proved require @stage
    == if from == :settled { Stage.paged } else { :frontier(@catalog.plan.stretch_count()) }

  claim if succeeds {
    every page in 0..@catalog.plan.geometry.page_count {
      if @catalog.plan.geometry.moves(page) { has_written_page(to, page) }
    }
  }

  claim before Job.write_pages(_, arrangement, page, sealed) {
    arrangement == to
      and last store.read_slots(_, @catalog.plan.geometry, from, page, _) returned sealed
  }

  shape = @catalog.plan.geometry
  @write_pages(to, 0, store.read_slots(@file, shape, from, 0, 1))
  for first in shape.staying() + 1..shape.parked + 1 by pages_at_once {
    invariant has_written_page(to, 0)
    invariant every page in shape.staying() + 1..first { has_written_page(to, page) }

    end = min(first + pages_at_once, shape.parked + 1)
    @write_pages(to, first, store.read_slots(@file, shape, from, first, end))
  }
}

// Cuts off the working space, and removes the job file.
fn finish(file: io.File, path: Path, label: Label, stage: Stage) {
  proved require stage is :flat | :paged

  // It cuts off just the working space, or nothing.
  claim before io.File.resize(_, size) {
    last io.File.size returned found
      and (found == size
        or found == label.geometry.file_size(:working)
        or last marker.is_cut_short(_, label, stage, found) returned true)
  }

  claim before io.File.resize(_, size) { size == stage.needed_size(label.geometry) }
  claim before io.remove(_, _) { io.File.resize returned _ and io.File.sync returned _ }
  claim before io.remove(removed, _) {
    removed == formats.job_path(path)
      and after io.File.resize returned _ { io.File.sync returned _ }
  }

  claim never uses files except [files.read, io.File.resize, io.File.sync, io.remove]

  length = file.size()
  if not (stage.can_have_size(label.geometry, length)
      or marker.is_cut_short(file, label, stage, length)) {
    fail Problem.changed
  }

  file.resize(stage.needed_size(label.geometry))
  file.sync()
  io.remove(formats.job_path(path))
}

fn save_job_file(file: io.File, path: Path, label: Label, stage: Stage, measured: Outline?) {
  // It's saved only once the file is synced, and it's durable before the job goes on.
  claim before save_by_draft { io.File.sync returned _ }
  claim if succeeds { PendingFile.commit returned _ }
  claim before PendingFile.commit { fill_draft returned _ }
  claim before file_details.with_parent(target, _) { target == formats.job_path(path) }
  claim never uses files except [
    io.File.sync,
    file_details.with_parent,
    file_changes.with_uncommitted_file_in,
    fill_draft,
    PendingFile.commit,
  ]

  // The job file is the one page that the peak allows for, and it has this stage if that's an end.
  claim before fill_draft(_, _, page) {
    page.size == pages.size
      and last formats.seal_single<formats.JobFile>(saved) returned page
      and saved.label == label
      and saved.end == formats.End.of(stage)
  }

  file.sync()
  serial = u64(Random.below(Int.max_value()))
  saved = formats.JobFile { label, end: formats.End.of(stage), serial, outline: measured }
  sealed = formats.seal_single(saved)
  save_by_draft(formats.job_path(path), draft => fill_draft(draft, file, sealed))
}
