// The catalog has the layout and what each stretch measured, and so determines the plan. It's saved
// in the pages from 1 on. The label, in page 0, says how to find it.
must only panic explicitly

import bytes { Bytes }
import ./geometry { Geometry, PageCount }
import ./layout { Layout }
import ./pages
import ./plan { Plan, Stage }
import ./problem { Problem }

// `checksum` is the digest of the stretch's original bytes.
pub data Measurement { pages: PageCount, malformed: Size, checksum: u64 }

pub type RecordCount = Size where it >= 1

data Contents { layout: Text, stretch_records: RecordCount, stretches: List<Measurement> }

Contents is Bytes { is_saved = true }

// `tail_checksum` is a checksum of the flat file's last page of bytes. It lets a job recognize its
// file if a power cut has lost the marker.
pub data Label { geometry: Geometry, catalog_size: Size, catalog_checksum: u64, tail_checksum: u32 }

pub Label is Bytes { is_saved = true }

// What each page from 1 on has as its owner. The catalog has the layout and a checksum of every
// stretch, so this differs between files whose pages do.
pub fn Label.owner(self) -> u64 { @catalog_checksum }

pub type Catalog {
  pub readonly label: Label,
  pub readonly layout: Layout,
  pub readonly stretch_records: RecordCount,
  pub readonly stretches: List<Measurement>,
  pub readonly plan: Plan,
  pub readonly encoded: List<u8>,
}
  claim @stretches.size == @plan.stretch_count() and @label.geometry == @plan.geometry
  claim @plan.boundaries[0].page == 1 + pages.needed_for(@encoded.size)
  claim @plan.stretch_size == @stretch_records * @layout.width
  claim every stretch, measured in @stretches { @plan.pages_of(stretch) == measured.pages }

// Returns none unless there's a measurement for each stretch of the file.
pub fn Catalog.new(
  record_layout: Layout,
  stretch_records: RecordCount,
  take stretches: List<Measurement>,
  flat_size: Size,
  tail_checksum: u32,
) -> Catalog? {
  claim if result is some(made) { made.plan.geometry.flat_size == flat_size }

  contents = Contents { layout: record_layout.description(), stretch_records, stretches }
  decode(bytes.encode(contents), flat_size, tail_checksum)
}

// Returns none unless this is the catalog that the label describes.
pub fn Catalog.load(label: Label, take encoded: List<u8>) -> Catalog? {
  claim if result is some(loaded) { loaded.label == label }

  loaded = try decode(encoded, label.geometry.flat_size, label.tail_checksum)
  if loaded.label == label { loaded } else { none }
}

// So a later run has the same layout and plan as the one that measured the file.
pub proof fn catalog_reads_back(encoded: List<u8>, flat_size: Size, tail_checksum: u32) {
  claim if decode(encoded, flat_size, tail_checksum) is some(made) {
    Catalog.load(made.label, made.encoded) is some(loaded) and identical(loaded, made)
  }
}

fn decode(take encoded: List<u8>, flat_size: Size, tail_checksum: u32) -> Catalog? {
  contents = try bytes.try_decode<Contents>(encoded)
  record_layout = layout.parse(contents.layout) catch _ { return none }
  conversion_plan = try Plan.new(
    flat_size,
    try Size.of(try contents.stretch_records.checked_mul(record_layout.width)),
    pages.needed_for(encoded.size),
    contents.stretches.map(stretch => stretch.pages),
  )

  Catalog {
    label: Label {
      geometry: conversion_plan.geometry,
      catalog_size: encoded.size,
      catalog_checksum: pages.digest(encoded),
      tail_checksum,
    },
    layout: record_layout,
    stretch_records: contents.stretch_records,
    stretches: contents.stretches,
    plan: conversion_plan,
    encoded,
  }
}

// A layout needn't be given once a file has a catalog, but a different one is a mistake.
pub fn Catalog.check_layout(self, given: Layout?) {
  if given is some(other) and other != @layout { fail Problem.different_layout }
}

pub fn Catalog.record_count(self) -> Size { @layout.count_records(@plan.geometry.flat_size) }

// A record is still where the flat file had it, or else at this position in a converted stretch.
pub type Location = in_place | in_pages(stretch: Size, position: Size)

pub fn Catalog.locate(self, stage: Stage, index: Size) -> Location {
  require index < @record_count()

  // Every record is looked for in a place that this stage keeps safe.
  claim match result {
    :in_place => match stage {
      :flat => true
      :frontier(done) => index * @layout.width >= @plan.boundaries[done].offset
      :paged => false
    }
    :in_pages(stretch, position) => stretch < @plan.stretch_count()
      and (stage == :paged or (stage is :frontier(done) and stretch < done))
      and index * @layout.width == @plan.boundaries[stretch].offset + position * @layout.width
      and index * @layout.width < @plan.boundaries[stretch + 1].offset
  }

  stretch = index / @stretch_records
  if stage.has_converted(stretch) {
    :in_pages(stretch, index % @stretch_records)
  } else {
    :in_place
  }
}

pub fn Catalog.peak_space(self) -> Int { @plan.geometry.peak_space() }

// The peak also covers the sizes that a job starts from and cuts the file to.
pub proof fn every_stage_fits_the_peak(measured: Catalog, stage: Stage) {
  claim stage.needed_size(measured.plan.geometry) + 2 * pages.size <= measured.peak_space()
}
