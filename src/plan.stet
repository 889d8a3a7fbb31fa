// The plan says where each stretch begins in both forms, and parks enough pages that no stretch's
// pages reach its own records or any later ones. That one rule makes both directions safe: going
// forward, pages never land on unread records, and going back, records never land on unread pages.
must only panic explicitly

import ./geometry { Arrangement, Geometry, PageCount, slots_before }
import ./pages

// Where a stretch begins: in the flat file, and among the pages.
pub data Boundary { offset: Size, page: PageCount }

// How far a job has got. At `frontier(n)`, the first n stretches are pages and the rest are flat.
// At the other two, the file is whole in that form, though there may be unused bytes after it.
pub type Stage = flat | frontier(Size) | paged

pub fn Stage.arrangement(self) -> Arrangement {
  if self == :paged { :settled } else { :working }
}

pub fn Stage.has_converted(self, stretch: Size) -> Bool {
  match self {
    :flat => false
    :frontier(done) => stretch < done
    :paged => true
  }
}

// The size that the file has to have at this stage. Anything after that is unused.
pub fn Stage.needed_size(self, shape: Geometry) -> Int {
  if self == :flat { shape.flat_size } else { shape.file_size(@arrangement()) }
}

// A job has all of its working space or none, unless the write that takes it is cut short.
pub fn Stage.can_have_size(self, shape: Geometry, size: Int) -> Bool {
  size == @needed_size(shape) or size == shape.file_size(:working)
}

// There's a boundary for each stretch, and one for the end.
pub type Plan {
  pub readonly geometry: Geometry,
  pub readonly stretch_size: Size,
  pub readonly boundaries: List<Boundary>,
}
  claim @boundaries.size >= 1
  claim @boundaries[0].offset == 0 and @boundaries[0].page >= 1
  claim @boundaries[@boundaries.size - 1]
    == Boundary { offset: @geometry.flat_size, page: @geometry.page_count }
  claim is_ordered(@boundaries)
  claim every at, boundary in @boundaries {
    boundary.offset == min(at * @stretch_size, @geometry.flat_size)
  }
  claim every next in 1..@boundaries.size {
    pages_to_park(@boundaries[next - 1], @boundaries[next]) <= @geometry.parked
  }

spec fn is_ordered(boundaries: [Boundary]) -> Bool {
  every low in 0..boundaries.size {
    every high in low..boundaries.size {
      boundaries[low].offset <= boundaries[high].offset
        and boundaries[low].page <= boundaries[high].page
    }
  }
}

// How many pages have to be parked, for all those before `high` to stay clear of the records from
// `low` on.
pub fn pages_to_park(low: Boundary, high: Boundary) -> Int { high.page - slots_before(low.offset) }

// `page_counts` has what each stretch was measured to need. Returns none unless there's a count for
// each stretch of the file, and a file could hold their total.
pub fn Plan.new(
  flat_size: Size,
  stretch_size: Size,
  catalog_pages: PageCount,
  page_counts: [PageCount],
) -> Plan? {
  claim if result is some(plan) {
    plan.geometry.flat_size == flat_size
      and plan.stretch_size == stretch_size
      and plan.stretch_count() == page_counts.size
  }

  claim if result is some(plan) {
    plan.boundaries[0].page == 1 + catalog_pages
      and every stretch, count in page_counts { plan.pages_of(stretch) == count }
  }

  var last = Boundary { offset: 0, page: try PageCount.of(1 + catalog_pages) }
  var boundaries: List<Boundary> = [last], parked = catalog_pages
  for index, count in page_counts {
    invariant boundaries.size == index + 1 and boundaries[index] == last

    if last.offset == flat_size { return none }
    next = Boundary {
      offset: min(last.offset + stretch_size, flat_size),
      page: try PageCount.of(last.page + count),
    }

    parked = max(parked, pages_to_park(last, next))
    boundaries.push(next)
    last = next
  }

  if last.offset != flat_size { return none }
  Plan { geometry: Geometry { flat_size, page_count: last.page, parked }, stretch_size, boundaries }
}

// The numbers of the stretches from `first` up to `end`, to share out among the cores.
pub fn stretch_numbers(first: Size, end: Size) -> List<Size> {
  require first <= end

  claim result.size == end - first and every offset, number in result { number == first + offset }

  List.filled_by(end - first, offset => Size(first + offset))
}

pub fn Plan.stretch_count(self) -> Size { @boundaries.size - 1 }

pub fn Plan.has_stage(self, stage: Stage) -> Bool {
  if stage is :frontier(done) { done <= @stretch_count() } else { true }
}

// The size of a stretch in the flat file.
pub fn Plan.flat_size_of(self, stretch: Size) -> Size {
  require stretch < @stretch_count()

  @boundaries[stretch + 1].offset - @boundaries[stretch].offset
}

pub fn Plan.pages_of(self, stretch: Size) -> PageCount {
  require stretch < @stretch_count()

  @boundaries[stretch + 1].page - @boundaries[stretch].page
}

// Whether the frontier can cross these stretches in one step, in either direction. It can always
// cross one, and it can cross more where there's a gap between the pages and the records.
pub fn Plan.is_one_step(self, first: Size, end: Size) -> Bool {
  first < end <= @stretch_count()
    and pages_to_park(@boundaries[first], @boundaries[end]) <= @geometry.parked
}

// Whether these stretches are one step, and take at most `limit` bytes in their two forms together.
fn Plan.is_small_step(self, first: Size, end: Size, limit: Size) -> Bool {
  if not @is_one_step(first, end) { return false }
  (low, high) = (@boundaries[first], @boundaries[end])
  high.offset - low.offset + (high.page - low.page) * pages.size <= limit
}

// Returns where the frontier goes next on its way from `done` to `goal`. It crosses one stretch,
// and then as many more as keep the step within `limit` bytes.
pub fn Plan.next_frontier(self, done: Size, goal: Size, limit: Size) -> Size {
  require done != goal, max(done, goal) <= @stretch_count()

  claim if done < goal {
    result <= goal and @is_one_step(done, result)
  } else {
    result >= goal and @is_one_step(result, done)
  }

  if done < goal {
    var end: Size = done + 1
    while end < goal and @is_small_step(done, end + 1, limit) { end += 1 }

    return end
  }

  var first: Size = done - 1
  while first > goal and @is_small_step(first - 1, done, limit) { first -= 1 }

  first
}

// Whether the bytes from `start` to `end` hold nothing that's needed at this stage: no record
// that's still flat, and no part of a page that has been made.
pub spec fn Plan.is_spare(self, stage: Stage, start: Int, end: Int) -> Bool {
  match stage {
    :flat => start >= @geometry.flat_size
    :paged => @misses_pages(:settled, @geometry.page_count, start, end)
    :frontier(done) => done < @boundaries.size
      and is_apart(start, end, @boundaries[done].offset, @geometry.flat_size)
      and @misses_pages(:working, @boundaries[done].page, start, end)
  }
}

// The number of pages that the file has at this stage.
pub spec fn Plan.pages_at(self, stage: Stage) -> Int {
  match stage {
    :flat => 0
    :frontier(done) => @boundaries[min(done, @stretch_count())].page
    :paged => @geometry.page_count
  }
}

// Whether the next stage needs this page in a slot where this stage doesn't have it.
pub spec fn Plan.is_new_page(self, stage: Stage, next: Stage, page: Size) -> Bool {
  page < @pages_at(next)
    and (page >= @pages_at(stage)
      or @geometry.slot(stage.arrangement(), page) != @geometry.slot(next.arrangement(), page))
}

pub spec fn Plan.is_slot_spare(self, stage: Stage, slot: Int) -> Bool {
  @is_spare(stage, slot * pages.size, (slot + 1) * pages.size)
}

spec fn Plan.misses_pages(
  self,
  arrangement: Arrangement,
  count: Int,
  start: Int,
  end: Int,
) -> Bool {
  every page in 0..min(count, @geometry.page_count) {
    is_apart(
      start,
      end,
      @geometry.slot(arrangement, page) * pages.size,
      (@geometry.slot(arrangement, page) + 1) * pages.size,
    )
  }
}

spec fn is_apart(start: Int, end: Int, other_start: Int, other_end: Int) -> Bool {
  max(start, other_start) >= min(end, other_end)
}

// A step forward puts its pages where nothing is needed before that step.
pub proof fn pages_spare_unread_records(plan: Plan, first: Size, end: Size, page: Size) {
  require plan.is_one_step(first, end)
  require plan.boundaries[first].page <= page < plan.boundaries[end].page

  claim plan.is_slot_spare(:frontier(first), plan.geometry.slot(:working, page))
}

// And a step back does the same with its records.
pub proof fn records_spare_unread_pages(plan: Plan, first: Size, end: Size) {
  require plan.is_one_step(first, end)

  claim plan.is_spare(:frontier(end), plan.boundaries[first].offset, plan.boundaries[end].offset)
}

// A stamp can be written at any stage, and is inside the working space.
pub proof fn stamps_spare_everything(plan: Plan, stage: Stage, slot: Size) {
  require plan.has_stage(stage)
  require slot == plan.geometry.stamp_slots().0 or slot == plan.geometry.stamp_slots().1

  claim plan.is_slot_spare(stage, slot) and slot < plan.geometry.slot_count(:working)
}

pub proof fn stretches_cover_their_pages(plan: Plan, first: Size, end: Size) {
  require first <= end <= plan.stretch_count()

  claim every page in plan.boundaries[first].page..plan.boundaries[end].page {
    any number in first..end {
      plan.boundaries[number].page <= page < plan.boundaries[number + 1].page
    }
  }

  if first < end { stretches_cover_their_pages(plan, first, end - 1) }
}
