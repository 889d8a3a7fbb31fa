// Which commands can run beside each other.
import sim
import server/scenarios { check_concurrent, remove_file, run_command }
import /src/samples
import ./helpers/checks { expect_no_change }
import ./helpers/commands {
  go_back, mixed_summary, paged, protect_people, refusal, repair_people, start,
}
import ./helpers/machine { before_job, set_access, with_finished_file, with_protected }
import ./helpers/tampering { blank_slots }

test "two jobs at once act as if one ran after the other" with scenarios {
  set_time_limit(120s)
  before_job(each(true, false), command => {
    check_concurrent(command, each(start, go_back), busy: ["busy with the file"])
  })
}

test "plan and verify don't run beside a job" with scenarios {
  before_job(each(true, false), command => {
    reader = each("plan people --layout layout", "verify people")
    (result, beside) =
      sim.pause_at_file_operation(50, 1m, () => run_command(command), _ => run_command(reader))
    expect result.exit_code == 0 and beside == refusal(5, "another command is busy with the file")
  })
}

// Only a file that's open for writing can be locked against readers.
test "protect refuses a file that it can't have to itself, as a job does" with scenarios {
  with_finished_file(() => {
    set_access("people", 0o444, 0)
    expect_no_change(each(protect_people, go_back), refusal(1, "\"people\": access is denied"))
  })
}

test "protect and repair have the file to themselves" with scenarios {
  set_time_limit(120s)
  with_protected(samples.mixed(), () => {
    command = each(protect_people, repair_people)
    if command == protect_people { remove_file("people.ecc") } else { blank_slots([1, 2]) }
    other = each(protect_people, repair_people, "verify people", go_back)
    check_concurrent(command, other, busy: ["busy with the file"])
  })
}

test "get and status work before each file operation of protect and repair" with scenarios {
  set_time_limit(120s)
  with_protected(samples.mixed(), () => {
    (command, operation) = (each(protect_people, repair_people), each(1..=100))
    if command == protect_people { remove_file("people.ecc") } else { blank_slots([1, 2]) }
    (result, seen) = sim.pause_at_file_operation(
      operation,
      1m,
      () => run_command(command),
      _ => run_command("get people 54").stdout + run_command("status people").stdout,
    )
    expect result.exit_code == 0
    if seen is some(text) {
      expect text == "0000{paged.stdout}{mixed_summary}" and operation < 100
    }
  })
}
