// Starts the real main on a simulated machine, and looks at that machine's files.
import file_details
import server/scenarios { main_host, read_file_bytes, remove_file, run_command, write_file }
import /src/main
import /src/pages
import /src/samples
import ./commands { go_back, paged, protect_people, protected, start }

// Runs a test's commands on a machine that has these records in `people`, and their `layout`.
pub fn with_records(records: [Text], scene: fn()) {
  joined = records.join("")
  files = [("people"[..], joined.bytes), ("layout"[..], samples.layout_text.bytes)]
  scenarios.run(main.main, autostart: false, files: files, scene)
}

pub fn with_tiny_records(scene: fn()) {
  with_records([samples.tiny], () => {
    write_file("layout", samples.tiny_layout)
    scene()
  })
}

// Starts a machine for a job in one direction, and passes `scene` the command that runs the job.
pub fn before_job(is_forward: Bool, scene: fn(Str)) {
  with_records(samples.mixed(), () => {
    if not is_forward { expect run_command(start) == paged }
    scene(if is_forward { start } else { go_back })
  })
}

pub fn with_finished_file(scene: fn()) { before_job(false, _ => scene()) }

fn convert_and_protect(records: [Text]) {
  write_file("people", records.join(""))
  expect run_command(start) == paged and run_command(protect_people) == protected
}

pub fn with_protected(records: [Text], scene: fn()) {
  with_records([], () => {
    convert_and_protect(records)
    scene()
  })
}

pub fn contents() -> List<u8> {
  read_file_bytes("people") else panic("the file is never removed")
}

pub fn job_file() -> List<u8> {
  read_file_bytes("people.job") else panic("the job is unfinished")
}

pub fn ecc_file() -> List<u8> {
  read_file_bytes("people.ecc") else panic("the file is protected")
}

pub fn all_files() -> Map<Text, List<u8>> { main_host().edit_disk(disk => disk.files) }

pub fn file_names() -> List<Text> { all_files().keys().sorted() }

// The size of every file but the layout, including any temporary one.
pub fn space_taken() -> Int {
  main_host().edit_disk(disk => disk.files.values().sum(file => file.size))
    - samples.layout_text.size
}

pub fn slot_of(file: [u8], slot: Int) -> [u8] { file[slot * pages.size..][..pages.size] }

// What a backup of both files would hold.
pub data Backup { file: List<u8>, job: List<u8>? }

pub fn back_up() -> Backup {
  Backup { file: contents(), job: read_file_bytes("people.job") }
}

pub fn put_back(backup: Backup) {
  write_file("people", backup.file)
  write_file("people.job", backup.job else [])
  if backup.job is none { remove_file("people.job") }

  // A draft that a kill has left adds operations to the next run, and so shifts the next kill.
  for name in file_names().filter(name => name.starts_with(".")) { remove_file(name) }
}

pub fn set_access(path: Path, mode: Int, group: Int) {
  main_host()
    .run_function(
      () => {
        file_details.chown(path, none, group)
        file_details.chmod(path, mode)
      } catch e {
        panic("{e}")
      }
    )
}

pub fn make_link(leads_to: Path, at: Path) {
  main_host().run_function(() => file_details.make_symlink(leads_to, at) catch e { panic("{e}") })
}
