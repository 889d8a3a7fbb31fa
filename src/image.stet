// An image is all the bytes of the file at one moment. This module says, for claims, what it means
// for an image to have the original records. It has no code that runs.
part proofs/image

import ./catalog { Catalog, Location }
import ./geometry { Arrangement, Geometry }
import ./pages
import ./plan { Stage }
import ./stretch

// Whether the image has every record of `original`, in the form and the place that this stage says.
pub spec fn has_records(image: [u8], catalog: Catalog, stage: Stage, original: [u8]) -> Bool {
  catalog.plan.has_stage(stage)
    and original.size == catalog.plan.geometry.flat_size
    and image.size >= stage.needed_size(catalog.plan.geometry)
    and every number in 0..catalog.plan.stretch_count() {
      if stage.has_converted(number) {
        has_paged(image, catalog, stage.arrangement(), number, part_of(original, catalog, number))
      } else {
        appears_at(
          image,
          part_of(original, catalog, number),
          catalog.plan.boundaries[number].offset,
        )
      }
    }
}

// A stretch's part of the flat file.
pub spec fn part_of(original: [u8], catalog: Catalog, number: Int) -> [u8] {
  require 0 <= number < catalog.plan.stretch_count(),
    original.size >= catalog.plan.geometry.flat_size

  original[catalog.plan.boundaries[number].offset..catalog.plan.boundaries[number + 1].offset]
}

// Whether the slots of this stretch have the pages that are made from these records.
pub spec fn has_paged(
  image: [u8],
  catalog: Catalog,
  arrangement: Arrangement,
  number: Int,
  records: [u8],
) -> Bool {
  require 0 <= number < catalog.plan.stretch_count()

  are_pages_for(stretch_slots(image, catalog, arrangement, number), catalog, number, records)
}

pub spec fn are_pages_for(sealed: [u8], catalog: Catalog, number: Int, records: [u8]) -> Bool {
  require 0 <= number < catalog.plan.stretch_count()

  pages.are_sound(sealed, catalog.plan.boundaries[number].page)
    and stretch.is_body(catalog.layout, pages.contents_of(sealed), records)
}

pub spec fn stretch_slots(
  image: [u8],
  catalog: Catalog,
  arrangement: Arrangement,
  number: Int,
) -> [u8] {
  require 0 <= number < catalog.plan.stretch_count()

  (first, end) = (catalog.plan.boundaries[number].page, catalog.plan.boundaries[number + 1].page)
  slots(image, catalog.plan.geometry, arrangement, first, end)
}

// What's in the slots of the pages from `first` up to `end`, in the order of those pages.
pub spec fn slots(
  image: [u8],
  shape: Geometry,
  arrangement: Arrangement,
  first: Int,
  end: Int,
) -> [u8] {
  opaque

  claim result.size == max(end - first, 0) * pages.size
  claim every at, byte in result {
    byte == slot_byte(image, shape, arrangement, first + at / pages.size, at % pages.size)
  }

  range_list(0, (end - first) * pages.size)
    .map(at => slot_byte(image, shape, arrangement, first + at / pages.size, at % pages.size))
}

// It's 0 if there's no such page, or the image ends too soon.
spec fn slot_byte(
  image: [u8],
  shape: Geometry,
  arrangement: Arrangement,
  page: Int,
  at: Int,
) -> u8 {
  if not (0 <= page < shape.page_count) { return 0 }
  image.get(shape.slot(arrangement, page) * pages.size + at) else 0
}
