// An image is all the bytes of the file at one moment. This module says, for claims, what it means
// for an image to have the original records. It has no code that runs.
part proofs/image

import ./catalog { Catalog, Location }
import ./geometry { Arrangement, Geometry }
import ./pages
import ./plan { Plan, Stage }
import ./stretch

// Whether the image has every record of `original`, in the form and the place that this stage says.
pub spec fn has_records(image: [u8], catalog: Catalog, stage: Stage, original: [u8]) -> Bool {
  catalog.plan.has_stage(stage)
    and original.size == catalog.plan.geometry.flat_size
    and image.size >= stage.needed_size(catalog.plan.geometry)
    and every number in 0..catalog.plan.stretch_count() {
      has_stretch(image, catalog, stage, original, number)
    }
}

spec fn has_stretch(
  image: [u8],
  catalog: Catalog,
  stage: Stage,
  original: [u8],
  number: Size,
) -> Bool {
  require number < catalog.plan.stretch_count(), original.size == catalog.plan.geometry.flat_size

  records = part_of(original, catalog, number)
  if stage.has_converted(number) {
    has_paged(image, catalog, stage.arrangement(), number, records)
  } else {
    appears_at(image, records, catalog.plan.boundaries[number].offset)
  }
}

// A stretch's part of the flat file.
pub spec fn part_of(original: [u8], catalog: Catalog, number: Int) -> [u8] {
  require 0 <= number < catalog.plan.stretch_count(),
    original.size >= catalog.plan.geometry.flat_size

  original[catalog.plan.boundaries[number].offset..catalog.plan.boundaries[number + 1].offset]
}

// Whether the slots of this stretch have the pages that are made from these records.
pub spec fn has_paged(
  image: [u8],
  catalog: Catalog,
  arrangement: Arrangement,
  number: Int,
  records: [u8],
) -> Bool {
  require 0 <= number < catalog.plan.stretch_count()

  are_pages_for(stretch_slots(image, catalog, arrangement, number), catalog, number, records)
}

pub spec fn are_pages_for(sealed: [u8], catalog: Catalog, number: Int, records: [u8]) -> Bool {
  require 0 <= number < catalog.plan.stretch_count()

  pages.are_sound(sealed, catalog.label.owner(), catalog.plan.boundaries[number].page)
    and stretch.is_body(catalog.layout, pages.contents_of(sealed), records)
}

pub spec fn stretch_slots(
  image: [u8],
  catalog: Catalog,
  arrangement: Arrangement,
  number: Int,
) -> [u8] {
  require 0 <= number < catalog.plan.stretch_count()

  (first, end) = (catalog.plan.boundaries[number].page, catalog.plan.boundaries[number + 1].page)
  slots(image, catalog.plan.geometry, arrangement, first, end)
}

// What's in the slots of the pages from `first` up to `end`, in the order of those pages.
pub spec fn slots(
  image: [u8],
  shape: Geometry,
  arrangement: Arrangement,
  first: Int,
  end: Int,
) -> [u8] {
  opaque

  claim result.size == max(end - first, 0) * pages.size
  claim every at, byte in result {
    byte == slot_byte(image, shape, arrangement, first + at / pages.size, at % pages.size)
  }

  range_list(0, (end - first) * pages.size)
    .map(at => slot_byte(image, shape, arrangement, first + at / pages.size, at % pages.size))
}

// It's 0 if there's no such page, or the image ends too soon.
spec fn slot_byte(
  image: [u8],
  shape: Geometry,
  arrangement: Arrangement,
  page: Int,
  at: Int,
) -> u8 {
  if not (0 <= page < shape.page_count) { return 0 }
  image.get(shape.slot(arrangement, page) * pages.size + at) else 0
}

// No record is lost by any change to spare bytes, so none by a write that's torn or never lands, or
// by cutting off what the stage doesn't need.
pub proof fn spare_bytes_are_not_needed(
  before: [u8],
  after: [u8],
  catalog: Catalog,
  stage: Stage,
  original: [u8],
) {
  spec size = stage.needed_size(catalog.plan.geometry)

  require has_records(before, catalog, stage, original), after.size >= size
  require every at in 0..size {
    after[at] == before[at] or catalog.plan.is_spare(stage, at, at + 1)
  }

  claim has_records(after, catalog, stage, original)

  prove every number in 0..catalog.plan.stretch_count() {
    has_stretch(after, catalog, stage, original, number)
  } by {
    (low, high) = (catalog.plan.boundaries[number], catalog.plan.boundaries[number + 1])
    if stage.has_converted(number) {
      made_pages_are_kept(before, after, catalog.plan, stage, low.page, high.page)
    }
  }
}

// Nor is any page, such as the label or the catalog's.
pub proof fn made_pages_are_kept(
  before: [u8],
  after: [u8],
  plan: Plan,
  stage: Stage,
  first: Int,
  end: Int,
) {
  spec size = stage.needed_size(plan.geometry)

  require 0 <= first <= end <= plan.pages_at(stage), min(before.size, after.size) >= size
  require every at in 0..size { after[at] == before[at] or plan.is_spare(stage, at, at + 1) }

  claim slots(after, plan.geometry, stage.arrangement(), first, end)
    == slots(before, plan.geometry, stage.arrangement(), first, end)

  (shape, arrangement) = (plan.geometry, stage.arrangement())
  prove every at in 0..(end - first) * pages.size {
    slots(after, shape, arrangement, first, end)[at]
      == slots(before, shape, arrangement, first, end)[at]
  } by {
    offset = shape.slot(arrangement, first + at / pages.size) * pages.size + at % pages.size
    prove not plan.is_spare(stage, offset, offset + 1)
  }
}

// Pages that are each in their own slot are read back as they were written.
pub proof fn written_pages_read_back(
  image: [u8],
  shape: Geometry,
  arrangement: Arrangement,
  first: Size,
  sealed: [u8],
) {
  spec count = sealed.size / pages.size

  require sealed.size % pages.size == 0, first + count <= shape.page_count
  require every index in 0..count {
    appears_at(
      image,
      pages.page_at(sealed, index),
      shape.slot(arrangement, first + index) * pages.size,
    )
  }

  claim slots(image, shape, arrangement, first, first + count) == sealed
}

// A flat file that has been cut to its size has the records just if it's the original.
pub proof fn flat_image_is_the_original(image: [u8], catalog: Catalog, original: [u8]) {
  require image.size == catalog.plan.geometry.flat_size

  claim has_records(image, catalog, :flat, original) == (image == original)

  if has_records(image, catalog, :flat, original) {
    prove every at in 0..image.size { image[at] == original[at] } by {
      number = at / catalog.plan.stretch_size
      start = catalog.plan.boundaries[number].offset
      prove start <= at < catalog.plan.boundaries[number + 1].offset
    }
  }
}
