// Moves the frontier across some stretches, in either direction.
part of job

// How many bytes a step may read and write in all. Each step costs three syncs, and one that's
// interrupted has to be done again.
const step_limit = 64 << 20

fn Job.step_forward(edit self, first: Size, end: Size) {
  proved require @stage == :frontier(first) and @catalog.plan.is_one_step(first, end)

  claim before Job.write(job, _, _) { job.stage == old @stage and not Job.save_stage called }
  claim before Job.commit(_, next) { is_ready(old @catalog.plan, old @stage, next) }

  @convert_stretches(first, end)
  prove every number in first..end { @has_written_pages_of(number) } by {
    prove stretch_numbers(first, end)[number - first] == number
  }

  proof plan.stretches_cover_their_pages(@catalog.plan, first, end)
  @commit(:frontier(end))
}

fn Job.convert_stretches(self, first: Size, end: Size) {
  proved require @stage == :frontier(first) and @catalog.plan.is_one_step(first, end)

  claim if succeeds {
    every number in stretch_numbers(first, end) { @has_written_pages_of(number) }
  }

  _ = cores.map(stretch_numbers(first, end), number => @convert_stretch(first, end, number))
}

fn Job.convert_stretch(self, first: Size, end: Size, number: Size) {
  require first <= number < end
  proved require @stage == :frontier(first) and @catalog.plan.is_one_step(first, end)

  claim if succeeds { @has_written_pages_of(number) }
  claim before Job.write(job, _, _) { job.stage == @stage }
  claim before Job.write_pages(_, _, page, written) {
    page == @catalog.plan.boundaries[number].page and make_pages(number: number) returned written
  }

  sealed = make_pages(@file, @catalog, number)
  @write_pages(:working, @catalog.plan.boundaries[number].page, sealed)
}

// Reads a stretch that's still flat, and returns its pages.
fn make_pages(file: io.File, measured: Catalog, number: Size) -> List<u8> {
  require number < measured.plan.stretch_count()

  claim if succeeds { result.size == measured.plan.pages_of(number) * pages.size }

  // They're made from the records that the file has, and those have the checksum that was measured.
  claim never uses files except [files.read]
  claim every held: List<u8> {
    if succeeds and io.holds(file.name, held) and held.size >= measured.plan.geometry.flat_size {
      flat = image.part_of(held, measured, number)
      image.are_pages_for(result, measured, number, flat)
        and pages.digest(flat) == measured.stretches[number].checksum
    }
  }

  boundary = measured.plan.boundaries[number]
  records = store.read_bytes(file, boundary.offset, measured.plan.flat_size_of(number))
  packed = stretch.pack(measured.layout, records)
  if survey.measurement(records, packed) != measured.stretches[number] { fail Problem.changed }

  // This is about to be the only copy.
  restored = stretch.unpack(measured.layout, packed.body, records.size) catch _ {
    panic("a stretch that has just been packed is readable")
  }

  if restored != records { panic("a stretch unpacks to the records that were packed") }
  sealed = pages.seal(measured.label.owner(), boundary.page, packed.body)
  proof stretch.later_bytes_are_ignored(
    measured.layout,
    packed.body,
    pages.contents_of(sealed),
    records,
  )
  sealed
}

fn Job.step_back(edit self, first: Size, end: Size) {
  proved require @stage == :frontier(end) and @catalog.plan.is_one_step(first, end)

  claim before Job.write(job, _, _) { job.stage == old @stage and not Job.save_stage called }
  claim before Job.commit(_, next) { is_ready(old @catalog.plan, old @stage, next) }

  @reverse_stretches(first, end)
  prove every number in first..end { stretch_numbers(first, end)[number - first] == number }
  @commit(:frontier(first))
}

fn Job.reverse_stretches(self, first: Size, end: Size) {
  proved require @stage == :frontier(end) and @catalog.plan.is_one_step(first, end)

  claim if succeeds {
    every number in stretch_numbers(first, end) {
      has_written(@catalog.plan.boundaries[number].offset, @catalog.plan.flat_size_of(number))
    }
  }

  _ = cores.map(stretch_numbers(first, end), number => @reverse_stretch(first, end, number))
}

fn Job.reverse_stretch(self, first: Size, end: Size, number: Size) {
  require first <= number < end
  proved require @stage == :frontier(end) and @catalog.plan.is_one_step(first, end)

  claim if succeeds {
    has_written(@catalog.plan.boundaries[number].offset, @catalog.plan.flat_size_of(number))
  }

  claim before Job.write(job, _, written) {
    job.stage == @stage and store.read_stretch(_, _, :working, number) returned written
  }

  records = store.read_stretch(@file, @catalog, :working, number)
  @write(@catalog.plan.boundaries[number].offset, records)
}
