// Tests of `plan`, and the layouts that every command reads.
import server/scenarios { CommandResult, read_file, run_command, write_file }
import /src/samples { small_stretches }
import ./helpers/commands { mixed_summary, refusal, start }
import ./helpers/machine { with_records }

test "plan measures each stretch, and changes nothing" with scenarios {
  with_records(samples.mixed(), () => {
    rows = """
      stretch\tflat\tpaged\tchange\tmalformed
      1\t12288\t16384\t+4096\t12
      2\t12288\t4096\t-8192\t0
      3\t12288\t4096\t-8192\t0
      4\t12288\t16384\t+4096\t0
      5\t5124\t4096\t-1028\t1

      """
    expect run_command("plan people --layout layout {small_stretches} --list")
      == CommandResult { stdout: mixed_summary + rows }
    expect read_file("people") == samples.mixed().join("")
  })
}

test "a missing file, a bad layout and a bad option are reported" with scenarios {
  with_records([], () => {
    write_file("bad", "id 8 date")
    expect run_command("plan nothing --layout layout")
      == refusal(1, "\"nothing\": no such file or folder")
    expect run_command("status .") == refusal(1, "\".\": it's a folder")
    expect run_command("plan people --layout bad")
      == refusal(2, "invalid layout: line 1: a kind is text, number, digits or filler")
    expect run_command("plan people --layout layout --stretch big").exit_code == 2
  })
}

test "a layout that isn't UTF-8 is a mistake in the layout" with scenarios {
  with_records([], () => {
    write_file("layout", concat(["name 8 text # caf", [0xe9]]))
    expect run_command("plan people --layout layout")
      == refusal(2, "invalid layout: it isn't UTF-8 text")
  })
}

test "a layout may have 1,048,576 bytes, and no more" with scenarios {
  with_records(samples.mixed(), () => {
    largest = samples.layout_text.pad_end(1_048_576, '#')
    write_file("layout", largest)
    expect run_command("get people 54 --layout layout") == CommandResult { stdout: "0000" }

    write_file("layout", largest + "#")
    expect run_command(each(start, "plan people --layout layout", "get people 54 --layout layout"))
      == refusal(2, "invalid layout: it's too large, at more than 1,048,576 bytes")
  })
}

test "get and plan refuse a layout that isn't the job's" with scenarios {
  with_records(samples.mixed(), () => {
    expect run_command("{start} --stop-at {each(2, 5)}").exit_code == 0
    write_file("layout", "everything 1024 text")
    expect run_command("{each("get people 1", "plan people")} --layout layout")
      == refusal(2, "the job began with a different layout")
  })
}
