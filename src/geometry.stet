// Where each page lies in the file, which is seen as a row of page-sized slots.
//
// Page 0 is the label. The pages from 1 to `parked` are made before enough input has been read to
// leave room for them, so they're parked beyond the end of the flat file. The rest go in order from
// slot 1, behind the frontier:
//
//     working   | | later pages  ...  unread records | parked pages | stamps | label |
//     settled   | label | later pages | parked pages |
//
// Once all the input is converted, the pages that lie beyond the finished size move into the gap.
// The two stamps say how far the job has got, and go when it ends.
must only panic explicitly

import ./pages

pub type Arrangement = working | settled

// Enough for any file's pages, and few enough that their offsets can't overflow.
pub type PageCount = Int where 0 <= it <= 1 << 48

// `page_count` includes the label.
pub data Geometry { flat_size: Size, page_count: PageCount, parked: PageCount }
  where parked < page_count and page_count - parked <= slots_before(flat_size)

// The number of slots that end by this offset. Slot 0 always counts, as no page is written there
// until all the input has been read.
pub fn slots_before(offset: Size) -> PageCount { max(offset / pages.size, 1) }

// The first slot that has none of the flat file's bytes.
fn Geometry.first_spare_slot(self) -> PageCount { max(@flat_size.ceil_div(pages.size), 1) }

// If the file grows, its first parked pages are inside the finished size, and needn't move.
pub fn Geometry.staying(self) -> PageCount { max(@page_count - @first_spare_slot(), 0) }

pub fn Geometry.slot_count(self, arrangement: Arrangement) -> Size {
  match arrangement {
    :working => @first_spare_slot() + @parked + 3
    :settled => @page_count
  }
}

pub fn Geometry.file_size(self, arrangement: Arrangement) -> Int {
  @slot_count(arrangement) * pages.size
}

// The most space that a job takes, in either direction. The job file is one page, and there are two
// while it's being replaced.
pub fn Geometry.peak_space(self) -> Int { @file_size(:working) + 2 * pages.size }

pub fn Geometry.slot(self, arrangement: Arrangement, page: Size) -> Size {
  require page < @page_count

  claim result < @slot_count(arrangement)

  if page > @parked { return page - @parked }
  if page == 0 {
    return if arrangement == :working { @slot_count(:working) - 1 } else { 0 }
  }

  if arrangement == :working or page <= @staying() { return @first_spare_slot() + page - 1 }
  @page_count - @parked + page - @staying() - 1
}

// The page that a finished file has in this slot.
pub fn Geometry.page_in(self, slot: Size) -> Size {
  require slot < @page_count

  claim result < @page_count and @slot(:settled, result) == slot

  if slot == 0 { return 0 }
  if slot >= @first_spare_slot() { return slot - @first_spare_slot() + 1 }
  if slot + @parked < @page_count { return slot + @parked }
  slot + @parked - @page_count + @staying() + 1
}

pub fn Geometry.stamp_slots(self) -> (Size, Size) {
  (@first_spare_slot() + @parked, @first_spare_slot() + @parked + 1)
}

// The pages from `page` up to the result lie side by side, in either arrangement.
pub fn Geometry.run_end(self, page: Size) -> PageCount {
  require page < @page_count

  claim page < result <= @page_count
  claim every later in page..result {
    @slot(:working, later) == @slot(:working, page) + later - page
      and @slot(:settled, later) == @slot(:settled, page) + later - page
  }

  if page == 0 { return 1 }
  if page <= @staying() { return @staying() + 1 }
  if page <= @parked { return @parked + 1 }
  @page_count
}

// Whether the page has a different slot in each arrangement.
pub fn Geometry.moves(self, page: Size) -> Bool { page == 0 or @staying() < page <= @parked }

pub proof fn pages_never_share_a_slot(
  geometry: Geometry,
  arrangement: Arrangement,
  a: Size,
  b: Size,
) {
  require a < b < geometry.page_count

  claim geometry.slot(arrangement, a) != geometry.slot(arrangement, b)
}

// A page that moves lands where no page was, in either direction, and the others stay put.
pub proof fn moves_are_harmless(geometry: Geometry, page: Size, other: Size) {
  require page < geometry.page_count, other < geometry.page_count

  claim if geometry.moves(page) {
    geometry.slot(:settled, page) != geometry.slot(:working, other)
      and geometry.slot(:working, page) != geometry.slot(:settled, other)
  } else {
    geometry.slot(:settled, page) == geometry.slot(:working, page)
  }
}

// So the working size is the most that the file ever takes.
pub proof fn working_size_is_the_peak(geometry: Geometry) {
  claim geometry.file_size(:working) > geometry.flat_size
  claim geometry.file_size(:working) > geometry.file_size(:settled)
}
