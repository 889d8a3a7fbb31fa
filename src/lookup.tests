import system { FakeDisk }
import tasks
import ./job
import ./planner { Planner }
import ./samples
import ./sizes { Allowance, ByteSize }

with Fs, Disk, FileInfo, FileControl = FakeDisk.new()

fn convert_people(given: Layout?, allowance: Allowance?, stop_at: Size?) {
  var planner = Planner(given, 1 << 14)
  _ = job.convert(job.hold_alone("people"), "people", edit planner, allowance, stop_at)
}

test "a read is made again if a job went there and back around it" {
  original = samples.mixed().join("")
  io.save("people", original)
  allowance = Allowance { size: ByteSize { bytes: 1 << 20 }, is_extra: true }
  file = io.open("people")
  var tries = 0, confirmed: io.Stat? = none
  seen = at_one_stage(file, "people", edit confirmed, (_, _) => {
    tries += 1
    if tries == 1 {
      _ = tasks.sleep(1s)
      record_layout = layout.parse(samples.layout_text) catch _ { panic("the sample is valid") }
      convert_people(record_layout, allowance, none)
    }

    first = store.read_bytes(file, 0, samples.width)
    if tries == 1 { _ = job.reverse("people", allowance, 0) }
    first
  })

  expect tries == 2 and seen == samples.mixed()[0].bytes
}

test "a read is made again if a job left its stage and came back to it" {
  io.save("people", samples.mixed().join(""))
  allowance = Allowance { size: ByteSize { bytes: 1 << 20 }, is_extra: true }
  convert_people(layout.parse(samples.layout_text), allowance, 1)
  var tries = 0, confirmed: io.Stat? = none
  at_one_stage(io.open("people"), "people", edit confirmed, (_, _) => {
    tries += 1
    if tries == 1 {
      convert_people(none, none, 3)
      _ = job.reverse("people", none, 1)
    }
  })

  expect tries == 2
}

test "a read is made again if the frontier moved while the job file stayed as it was" {
  io.save("people", samples.mixed().join(""))
  allowance = Allowance { size: ByteSize { bytes: 1 << 20 }, is_extra: true }
  convert_people(layout.parse(samples.layout_text), allowance, 1)
  job_file = io.read("people.job")
  var tries = 0, confirmed: io.Stat? = none
  at_one_stage(io.open("people"), "people", edit confirmed, (_, _) => {
    tries += 1
    if tries == 1 {
      convert_people(none, none, 3)
      io.save("people.job", job_file)
    }
  })

  expect tries == 2
}

test "a reader asks the ecc file again once the file has changed" {
  io.save("people", samples.mixed().join(""))
  allowance = Allowance { size: ByteSize { bytes: 1 << 20 }, is_extra: true }
  var reader = Reader.open("people", layout.parse(samples.layout_text))
  expect reader.record(0) == samples.mixed()[0].bytes

  convert_people(layout.parse(samples.layout_text), allowance, none)
  file = job.hold_alone("people")
  job.protect(file, "people", allowance)
  for slot in [0, 1, file.size() / pages.size - 1] {
    file.write_at(slot * pages.size, List.filled(pages.size, u8(0)))
  }

  expect reader.record(0) fails Problem.needs_repair
}
