// These tests run the real main on a simulated machine.
import server/scenarios { CommandResult, read_file, run_command, write_file }
import ./samples { small_stretches }

// Runs a test's commands on a machine that has these records in `people`, and their `layout`.
fn with_records(records: [Text], scene: fn()) {
  flat = records.join("")
  files = [("people"[..], flat.bytes), ("layout"[..], samples.layout_text.bytes)]
  scenarios.run(main, autostart: false, files: files, scene)
}

fn refusal(exit_code: Int, message: Str) -> CommandResult {
  CommandResult { exit_code, stderr: "repage: {message}\n" }
}

const mixed_summary = """
  records:    54 (13 malformed)
  stretches:  5 (3 shrink, 2 grow)
  flat size:  54276
  paged size: 53248 (-1028)
  peak space: 90112 (+35836)

  """

test "plan measures each stretch, and changes nothing" with scenarios {
  with_records(samples.mixed(), () => {
    rows = """
      stretch\tflat\tpaged\tchange\tmalformed
      1\t12288\t16384\t+4096\t12
      2\t12288\t4096\t-8192\t0
      3\t12288\t4096\t-8192\t0
      4\t12288\t16384\t+4096\t0
      5\t5124\t4096\t-1028\t1

      """
    expect run_command("plan people --layout layout {small_stretches} --list")
      == CommandResult { stdout: mixed_summary + rows }
    expect read_file("people") == samples.mixed().join("")
  })
}

test "a missing file, a bad layout and a bad option are reported" with scenarios {
  with_records([], () => {
    write_file("bad", "id 8 date")
    expect run_command("plan nothing --layout layout")
      == refusal(1, "\"nothing\": no such file or folder")
    expect run_command("plan people --layout bad")
      == refusal(2, "invalid layout: line 1: a kind is text, number, digits or filler")
    expect run_command("plan people --layout layout --stretch big").exit_code == 2
  })
}
