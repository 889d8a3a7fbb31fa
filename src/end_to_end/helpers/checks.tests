// What the tests check after a command.
import server/scenarios { CommandResult, read_file, read_file_bytes, run_command }
import /src/samples
import ./commands {
  edges, get_all, get_edges, go_back, has_a_job, missing_ecc_file, protect_people, refusal,
  repair_people, start,
}
import ./machine { all_files, file_names, slot_of }

pub fn is_original(records: [Text]) -> Bool {
  read_file("people") == records.join("") and read_file_bytes("people.job") is none
}

pub fn reads_back(records: [Text]) -> Bool {
  run_command(get_all(records)) == CommandResult { stdout: records.join("") }
}

pub fn edges_read_back() -> Bool {
  records = samples.mixed()
  run_command(get_edges) == CommandResult { stdout: edges.map(at => records[at - 1]).join("") }
}

pub fn expect_no_change(command: Str, expected: CommandResult) {
  before = all_files()
  expect run_command(command) == expected
  expect all_files() == before
}

// Tries all eight commands on a file that has no ecc file. So `repair` has a reason of its own, and
// `protect` may have one, as it doesn't read an unfinished file's pages.
pub fn expect_every_command_to_refuse(
  expected: CommandResult,
  from_protect: CommandResult? = none,
) {
  for command in [start, go_back, get_edges, "status people", "verify people", "plan people"] {
    expect_no_change(command, expected)
  }

  expect_no_change(protect_people, from_protect else expected)
  has_job_file = file_names().any(name => name.starts_with("people.job"))
  expect_no_change(repair_people, if has_job_file { has_a_job } else { missing_ecc_file })
}

pub fn planned_peak(options: Str) -> Int {
  last_line = run_command("plan people {options}").stdout.lines().last()
  last_line?.words().get(2)?.to_int() else panic("a plan ends with its peak")
}

// What repair should print about these slots of a file that was `whole`.
pub fn repair_report(whole: [u8], repaired: [Int], lost: [Int] = []) -> CommandResult {
  lines = (repaired + lost)
    .map(slot => (slot_of(whole, slot).load_le64(4), lost.has(slot)))
    .sorted()
    .map(((page, is_lost)) => "page {page} {if is_lost { "lost" } else { "repaired" }}\n")
  stdout = lines.join("") + "{repaired.size} repaired, {lost.size} lost\n"
  if lost.is_empty() { return CommandResult { stdout } }
  CommandResult { ..refusal(4, "{lost.size} of the pages couldn't be rebuilt"), stdout }
}
