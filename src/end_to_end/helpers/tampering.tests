// Damages the files, forges what a job saves, and makes other files' pages.
import io
import server/scenarios { main_host, read_file_bytes, remove_file, run_command, write_file }
import /src/pages
import /src/plan { Stage }
import /src/samples
import /src/store
import ./commands { paged_and_protected, start, start_whole }
import ./machine { all_files, contents, ecc_file, make_link, with_records }
import ../../formats

pub fn flip_byte(path: Str, at: Int) {
  var file = read_file_bytes(path) else panic("only a file that's there is damaged")
  file[at] ^= 1
  write_file(path, file)
}

pub fn replace_slot(slot: Int, page: [u8]) {
  var file = contents()
  file[slot * pages.size..][..pages.size].copy_from(page)
  write_file("people", file)
}

pub fn blank_slots(slots: [Int]) {
  for slot in slots { replace_slot(slot, List.filled(pages.size, u8(0))) }
}

fn saved_job() -> formats.JobFile {
  found = main_host().run_function(() => store.read_job_file("people") catch e { panic("{e}") })
  found else panic("the job is unfinished")
}

// The job file that this job would have saved at another stage.
pub fn job_file_at(stage: Stage) -> List<u8> {
  formats.seal_single(formats.JobFile { ..saved_job(), end: formats.End.of(stage) })
}

// Job files that differ only in their serials are alike.
pub fn without_serial(job: [u8]) -> List<u8> {
  write_file("people.job", job)
  formats.seal_single(formats.JobFile { ..saved_job(), serial: 0 })
}

pub fn stamp_slots() -> List<Int> {
  (first, second) = saved_job().label.geometry.stamp_slots()
  [first, second]
}

// Has both files say that the job is at this stage, and moves no record.
pub fn forge_stage(stage: Stage) {
  stamp = formats.seal_single(formats.Stamp { label: saved_job().label, stage })
  for slot in stamp_slots() { replace_slot(slot, stamp) }
  write_file("people.job", job_file_at(stage))
}

pub data AnotherFile { file: List<u8>, ecc: List<u8> }

// Converts and protects other records under another name, and leaves the machine as it was.
pub fn another_file(records: [u8], command: Str = start) -> AnotherFile {
  write_file("other", records)
  expect run_command("{command.replace("people", "other")} --protect") == paged_and_protected
  made = AnotherFile { file: all_files()["other"], ecc: all_files()["other.ecc"] }
  for name in ["other", "other.ecc"] { remove_file(name) }

  // Until it's synced, the simulated disk lists a removed file under a hidden name.
  main_host().run_function(() => io.sync_parent("other") catch e { panic("{e}") })
  made
}

// A flat file that differs from these records only in the first one's contents.
pub fn nearly(records: [Text]) -> Text { records[0].replace("1", "2") + records[1..].join("") }

// Protects some of README.md's people, and passes `scene` a file of as many parsons.
pub fn with_people_and_parsons(count: Size, scene: fn(AnotherFile)) {
  with_records(samples.example(count), () => {
    write_file("layout", samples.example_layout)
    expect run_command("{start_whole} --protect") == paged_and_protected
    scene(another_file(samples.example(count, "Parson").join(""), start_whole))
  })
}

pub type UnusableEcc = empty | blank | foreign | page_file | folder | broken_link

pub fn make_ecc_unusable(how: UnusableEcc) {
  (size, foreign) = (ecc_file().size, another_file(nearly(samples.mixed())).ecc)
  remove_file("people.ecc")
  match how {
    :empty => write_file("people.ecc", "")
    :blank => write_file("people.ecc", List.filled(size, u8(0)))
    :foreign => write_file("people.ecc", foreign)
    :page_file => write_file("people.ecc", contents())
    :folder => write_file("people.ecc/kept", "x")
    :broken_link => make_link("nowhere", "people.ecc")
  }
}
