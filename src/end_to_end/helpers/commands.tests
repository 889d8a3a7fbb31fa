// The command lines that the tests share, and the answers that they expect.
import server/scenarios { CommandResult }
import /src/samples { peak_size, small_stretches }

pub const start = "convert people --layout layout {small_stretches} --allowance 1M"
pub const start_protected = "{start} --protect"
pub const start_whole = "convert people --layout layout --allowance +1M"
pub const go_back = "reverse people --allowance 1M"
pub const protect_people = "protect people --allowance 1M"
pub const repair_people = "repair people"

pub fn get_all(records: [Text]) -> Text {
  "get people --layout layout {List.filled_by(records.size, index => "{index + 1}").join(" ")}"
}

// The first and the last record of each stretch.
pub const edges: List<Int> = [1, 12, 13, 24, 25, 36, 37, 48, 49, 54]

pub const get_edges = "get people --layout layout {edges.map(number => "{number}").join(" ")}"

pub const flat_file_users: List<Text> = [
  start,
  start_protected,
  "convert people",
  "plan people --layout layout",
  "plan people",
  "get people 1 --layout layout",
  "get people 1",
  "status people",
]

pub const ecc_checkers: List<Text> = [protect_people, "verify people", go_back]

pub type Stop = Int where 0 <= it <= 12

pub data Move { is_forward: Bool, stop: Stop? }

pub type Moves = List<Move> where it.size <= 5

pub const flat = CommandResult { stdout: "state:      flat\n" }
pub const paged = CommandResult { stdout: "state:      paged\n" }
pub const protected = CommandResult { stdout: "protected\n" }
pub const paged_and_protected = CommandResult { stdout: "state:      paged\nprotected\n" }

pub const mixed_summary = """
  records:    54 (13 malformed)
  stretches:  5 (3 shrink, 2 grow)
  flat size:  54276
  paged size: 53248 (-1028)
  peak space: 98304 (+44028)

  """

pub fn refusal(exit_code: Int, message: Str) -> CommandResult {
  CommandResult { exit_code, stderr: "repage: {message}\n" }
}

pub const missing_ecc_file = refusal(2, "there's no .ecc file to repair it from")
pub const has_a_job = refusal(2, "there's a .job file, and an unfinished job can't be repaired")
pub const not_finished = refusal(2, "only a finished page file can be protected")

pub const one_byte_short =
  refusal(3, "the job needs {peak_size} bytes at its peak, and the allowance is {peak_size - 1}")

pub const has_changed = refusal(4, "another program has changed the file since it was measured")
pub const wrong_job_file = refusal(4, "the file doesn't match the .job file beside it")
pub const bad_job_file = refusal(4, "the .job file is damaged, or isn't one of repage's")

pub const missing_job_file =
  refusal(4, "the file is partly converted, and its .job file isn't beside it")

pub const bad_ecc_file =
  refusal(4, "the .ecc file is damaged, is another file's or isn't a regular file")

pub const needs_repair = refusal(4, "the file is damaged, so keep its .ecc file and run `repair`")
