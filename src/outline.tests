import ./catalog { Label, Measurement }
import ./formats
import ./geometry { Geometry }
import ./report

test "a change is blamed on its own section, and any outline fits in the job file" (choice: u32) {
  count: Size = each(1, 256, 257, 512, 10_000)
  measurement = Measurement { pages: 1, malformed: 0, checksum: u64(choice) }
  measured = Catalog.new(
    layout.parse("name 9 text"),
    1,
    List.filled(count, measurement),
    9 * count,
    0,
  ) else panic("each record is a stretch")
  job = formats.JobFile {
    label: measured.label,
    end: :flat,
    serial: 1,
    outline: Outline.of(measured),
  }

  expect formats.unseal_single<formats.JobFile>(formats.seal_single(job)) == job

  var checksums = List.filled(count, u64(choice))
  expect Outline.of(measured).find_changes(checksums).is_empty()
  changed = Int(choice) % count
  checksums[changed] += 1
  expect Outline.of(measured).find_changes(checksums) is [section]
    and section.first <= changed < section.end <= count
    and (section.end - section.first - 1) * 256 < count
}

test "the largest job file fits in its page" {
  (size, count) = (1 << 56, 1 << 48)
  job = formats.JobFile {
    label: Label {
      geometry: Geometry { flat_size: size, page_count: count, parked: count - 1 },
      catalog_size: size,
      catalog_checksum: u64.max_value(),
      tail_checksum: u32.max_value(),
    },
    end: :paged,
    serial: u64.max_value(),
    outline: Outline {
      record_width: size,
      stretch_records: size,
      sums: List.filled(max_sections * sum_size, u8(255)),
    },
  }

  expect formats.unseal_single<formats.JobFile>(formats.seal_single(job)) == job
}

test "a section of several stretches is reported with all its records" {
  measured = Outline { record_width: 9, stretch_records: 10, sums: [] }
  expect report.damage_line(Damage { first: 298, end: 300 }, measured.numbering(9 * 2995 + 1))
    == "stretches 299 to 300, records 2981 to 2996: one has changed\n"
}
