// A running job, and the two ways in which it writes: to spare bytes, and to its stamps.
part of job

// `stage` is the one that was saved last.
type Job { file: read io.File, path: Path, catalog: Catalog, stage: Stage, allowance: Allowance? }
  claim @catalog.plan.has_stage(@stage)
  claim room.fits(@catalog, @allowance)

// Whether this job's stage is the one that was saved last.
spec fn Job.is_saved(self) -> Bool {
  last Job.save_stage(job, saved) returned _
    and saved == @stage
    and job.catalog.label == @catalog.label
}

// Every write to the file goes through here.
fn Job.write(self, at: Int, contents: [u8]) {
  proved require @catalog.plan.is_spare(@stage, at, at + contents.size)
  proved require at + contents.size <= @catalog.plan.geometry.file_size(:working)

  // The peak and the allowance have room for the file to reach this far, beside two job files.
  claim before io.File.write_at(_, offset, written) {
    space = offset + written.size + 2 * pages.size
    space <= @catalog.peak_space() and room.allows(@allowance, @catalog, space)
  }

  // It makes the write that it was asked for, and no other.
  claim before io.File.write_at(file, offset, written) {
    file.name == @file.name and offset == at and written == contents
  }

  claim if succeeds { io.File.write_at returned _ }
  claim never uses files except [io.File.write_at]

  @file.write_at(at, contents)
}

fn Job.write_pages(self, arrangement: Arrangement, first: Size, sealed: [u8]) {
  proved require sealed.size % pages.size == 0
  proved require first + sealed.size / pages.size <= @catalog.plan.geometry.page_count
  proved require every page in first..first + sealed.size / pages.size {
    @catalog.plan.is_slot_spare(@stage, @catalog.plan.geometry.slot(arrangement, page))
  }

  claim before Job.write(job, _, _) { job.stage == @stage }

  // Each page is written to its own slot.
  claim if succeeds {
    every index in 0..sealed.size / pages.size {
      has_filled(
        @catalog.plan.geometry.slot(arrangement, first + index),
        pages.page_at(sealed, index),
      )
    }
  }

  shape = @catalog.plan.geometry
  end = first + sealed.size / pages.size
  var page = first
  while page < end {
    invariant first <= page <= end
    invariant every index in 0..page - first {
      has_filled(shape.slot(arrangement, first + index), pages.page_at(sealed, index))
    }

    run_end = min(shape.run_end(page), end)
    run = sealed[(page - first) * pages.size..(run_end - first) * pages.size]
    @write(shape.slot(arrangement, page) * pages.size, run)
    page = run_end
  }
}

spec fn has_filled(slot: Int, page: [u8]) -> Bool {
  any Job.write(_, at, run) returned _ { appears_at(run, page, slot * pages.size - at) }
}

fn Job.commit(edit self, stage: Stage) {
  proved require @catalog.plan.has_stage(stage)

  claim if succeeds { @stage == stage }
  claim before Job.save_stage(stage: saved) { saved == stage }
  claim @stage == old @stage or Job.save_stage(stage: @stage) returned _

  @save_stage(stage)
  @stage = stage
}

// Writes the stamps in turn, so that one is always whole. If one is damaged already, it goes first.
fn Job.save_stage(self, stage: Stage) {
  // A stage is saved only once the file is synced, and both stamps have it before the job goes on.
  claim before Job.stamp(_, _, stamped) { stamped == stage and io.File.sync returned _ }
  claim if succeeds {
    Job.stamp(slot: @catalog.plan.geometry.stamp_slots().0) returned _
      and Job.stamp(slot: @catalog.plan.geometry.stamp_slots().1) returned _
  }

  claim never uses files except [files.read, io.File.sync, Job.stamp]

  @file.sync()
  var (first, second) = @catalog.plan.geometry.stamp_slots()
  if store.read_stamp(@file, @catalog.label, second) is none { swap(edit first, edit second) }
  @stamp(first, stage)
  @stamp(second, stage)
}

fn Job.stamp(self, slot: Size, stage: Stage) {
  proved require @catalog.plan.is_slot_spare(@stage, slot)
  proved require slot < @catalog.plan.geometry.slot_count(:working)

  claim before Job.write(_, at, page) {
    at == slot * pages.size
      and last formats.seal_single<formats.Stamp>(saved) returned page
      and saved == formats.Stamp { label: @catalog.label, stage }
  }

  claim if succeeds {
    Job.write returned _ and after Job.write returned _ { io.File.sync returned _ }
  }

  @write(slot * pages.size, formats.seal_single(formats.Stamp { label: @catalog.label, stage }))
  @file.sync()
}

// Whether all that the next stage needs has been written, apart from what this one has in place.
spec fn is_ready(planned: Plan, stage: Stage, next: Stage) -> Bool {
  (every page in 0..planned.geometry.page_count {
    if planned.is_new_page(stage, next, page) { has_written_page(next.arrangement(), page) }
  })
    and every number in 0..planned.stretch_count() {
      if stage.has_converted(number) and not next.has_converted(number) {
        has_written(planned.boundaries[number].offset, planned.flat_size_of(number))
      }
    }
}

spec fn has_written_page(arrangement: Arrangement, page: Int) -> Bool {
  any Job.write_pages(_, to, first, sealed) returned _ {
    to == arrangement and first <= page < first + sealed.size / pages.size
  }
}

spec fn Job.has_written_pages_of(self, number: Size) -> Bool {
  every page in @catalog.plan.boundaries[number].page..@catalog.plan.boundaries[number + 1].page {
    has_written_page(:working, page)
  }
}

spec fn has_written(start: Int, size: Int) -> Bool {
  any Job.write(_, at, contents) returned _ { at == start and contents.size == size }
}
