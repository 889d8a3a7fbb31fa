// Lemmas for the proofs about what is read from an image.
part of image

// The slots of a run of pages can be read at once.
pub proof fn run_is_side_by_side(
  image: [u8],
  shape: Geometry,
  arrangement: Arrangement,
  first: Int,
  end: Int,
  page: Size,
) {
  require first <= page < end <= shape.page_count, image.size >= shape.file_size(arrangement)

  spec run_end = min(shape.run_end(page), end)
  spec run = slots(image, shape, arrangement, first, end)[
    (page - first) * pages.size..(run_end - first) * pages.size
  ]
  claim appears_at(image, run, shape.slot(arrangement, page) * pages.size)
}

// Whether the pages of a sound stretch from `low` up to `high` hold their share of its body.
pub spec fn has_part(
  image: [u8],
  catalog: Catalog,
  arrangement: Arrangement,
  number: Size,
  low: Int,
  high: Int,
) -> Bool {
  require number < catalog.plan.stretch_count(), 0 <= low <= high <= catalog.plan.pages_of(number)

  base = catalog.plan.boundaries[number].page
  whole = stretch_slots(image, catalog, arrangement, number)
  part = slots(image, catalog.plan.geometry, arrangement, base + low, base + high)
  if pages.are_sound(whole, catalog.label.owner(), base) {
    pages.are_sound(part, catalog.label.owner(), base + low)
      and pages.contents_of(part)
        == pages.contents_of(whole)[low * pages.payload_size..high * pages.payload_size]
  } else {
    true
  }
}

pub proof fn part_can_be_read(
  image: [u8],
  catalog: Catalog,
  arrangement: Arrangement,
  number: Size,
  low: Int,
  high: Int,
) {
  require number < catalog.plan.stretch_count(), 0 <= low <= high <= catalog.plan.pages_of(number)

  claim has_part(image, catalog, arrangement, number, low, high)

  base = catalog.plan.boundaries[number].page
  whole = stretch_slots(image, catalog, arrangement, number)
  prove slots(image, catalog.plan.geometry, arrangement, base + low, base + high)
    == whole[low * pages.size..high * pages.size]
}

// Whether the record with this index is at this location.
pub spec fn is_found(
  image: [u8],
  catalog: Catalog,
  stage: Stage,
  original: [u8],
  index: Int,
  location: Location,
) -> Bool {
  require original.size == catalog.plan.geometry.flat_size

  record = catalog.layout.record_at(original, index)
  match location {
    :in_place => image.size >= original.size
      and catalog.layout.record_at(image[..original.size], index) == record
    :in_pages(number, position) => number < catalog.plan.stretch_count()
      and image.size >= catalog.plan.geometry.file_size(stage.arrangement())
      and has_paged(image, catalog, stage.arrangement(), number, part_of(original, catalog, number))
      and position * catalog.layout.width < part_of(original, catalog, number).size
      and catalog.layout.record_at(part_of(original, catalog, number), position) == record
  }
}

pub proof fn record_is_where_it_is_sought(
  image: [u8],
  catalog: Catalog,
  stage: Stage,
  original: [u8],
  index: Size,
) {
  require index < catalog.record_count(), has_records(image, catalog, stage, original)

  claim is_found(image, catalog, stage, original, index, catalog.locate(stage, index))

  if catalog.locate(:paged, index) is :in_pages(number, position) {
    prove number == index / catalog.stretch_records and position < catalog.stretch_records
  }
}
