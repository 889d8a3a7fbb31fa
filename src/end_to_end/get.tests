// Tests of `get` and `status`, wherever the frontier stands and while it moves.
import sim
import tasks
import server/scenarios { CommandResult, check_concurrent, main_host, run_command, write_file }
import /src/plan { Stage }
import /src/samples { Runs, paged_size }
import ./helpers/checks { edges_read_back, is_original, planned_peak, reads_back }
import ./helpers/commands { Moves, flat, go_back, mixed_summary, paged, refusal, start }
import ./helpers/kills { operation_limit }
import ./helpers/machine { before_job, contents, space_taken, with_records }
import ./helpers/tampering { forge_stage }

test "every record can be read wherever the frontier stands" with scenarios {
  with_records(samples.mixed(), () => {
    expect reads_back(samples.mixed()) and run_command("status people") == flat
    for step in 0..=10 {
      moved =
        run_command("{if step <= 5 { start } else { go_back }} --stop-at {5 - (5 - step).abs()}")
      expect moved.exit_code == 0
      expect run_command("status people").stdout
        == moved.stdout + if step < 10 { mixed_summary } else { "" }
      expect reads_back(samples.mixed())
    }
  })
}

test "only a flat file needs its layout to be read" with scenarios {
  with_records(samples.mixed(), () => {
    expect run_command("get people 1") == refusal(2, "a flat file needs --layout")
    expect run_command("{start} --stop-at {each(0, 2, 5)}").exit_code == 0
    expect run_command("get people 54 13 13").stdout == "0000" + samples.mixed()[12].repeat(2)
  })
}

test "a number that no record has is refused" with scenarios {
  with_records(samples.mixed(), () => {
    if each(false, true) { expect run_command(start) == paged }
    expect run_command("get people --layout layout 55")
      == refusal(2, "there's no record 55, as the file has 54")
    expect run_command("get people --layout layout {each(0, -1, 1 << 56, 1 << 62)}").exit_code == 2
  })
}

test "any file stays readable and within its peak, however the frontier moves" (
  runs: Runs,
  is_cut_short: Bool,
  stretch_size: u16,
  moves: Moves,
) with scenarios {
  set_time_limit(120s)
  var records = samples.records(runs)
  if is_cut_short or records.is_empty() { records.push("0000") }
  with_records(records, () => {
    options = "--layout layout --stretch {stretch_size}"
    peak = planned_peak(options)
    for move in moves {
      command = if move.is_forward { "convert people {options}" } else { "reverse people" }
      stop_option = if move.stop is some(stop) { "--stop-at {stop}" } else { "" }
      expect run_command("{command} --allowance {peak} {stop_option}").exit_code == 0
      expect reads_back(records) and space_taken() <= peak
    }

    expect run_command("reverse people --allowance {peak}") == flat and is_original(records)
  })
}

test "records can be read before each of a running job's file operations" with scenarios {
  set_time_limit(120s)
  operation = each(1..=operation_limit)
  before_job(each(true, false), command => {
    (result, was_readable) =
      sim.pause_at_file_operation(operation, 1m, () => run_command(command), _ => edges_read_back())

    expect result.exit_code == 0 and was_readable != false

    // So no operation was left out.
    if operation == operation_limit { expect was_readable is none }
  })
}

test "a reader gets the right record when a job overtakes it" with scenarios {
  with_records(samples.mixed(), () => {
    if each(none, 0, 2, 5) is some(stop) {
      expect run_command("{start} --stop-at {stop}").exit_code == 0
    }

    mover = each(start, "{start} --stop-at 4", go_back, "{go_back} --stop-at 1")
    check_concurrent("get people --layout layout 13 37", mover)
  })
}

test "a reader isn't misled by a job that goes there and back while it reads" with scenarios {
  with_records(samples.mixed(), () => {
    simulate(only: [], () => {
      _ = tasks.map_index(3, task => {
        if task > 0 {
          expect edges_read_back()
        } else {
          expect run_command(start) == paged and run_command(go_back) == flat
        }
      })
    })
  })
}

// The job file is the same before and after that cut.
test "a reader isn't upset by a job's last cut, before any of its own file operations"
    with scenarios {
  set_time_limit(120s)
  with_records(samples.mixed(), () => {
    (command, stage, size) = each(
      ("{start} --stop-at 0", Stage.flat, 54_276),
      ("{go_back} --stop-at 4", Stage.paged, paged_size),
    )
    if stage == :paged { expect run_command(start) == paged }
    var whole = contents()
    if stage == :flat and each(false, true) { whole[52 * samples.width] ^= 1 }
    expect run_command(command).exit_code == 0
    write_file("people", whole + contents()[size..])
    forge_stage(stage)

    (got, _) = sim.pause_at_file_operation(
      each(1..=40),
      1m,
      () => run_command("get people --layout layout 54"),
      _ => main_host().edit_disk(disk => disk.files["people"].truncate(size)),
    )
    expect got == CommandResult { stdout: "0000" }
  })
}
