// Stamps that are damaged, or that disagree with the records.
import sim
import server/scenarios { main_host, read_file_bytes, run_command, write_file }
import /src/pages
import /src/plan { Stage }
import /src/samples { Runs, peak_size }
import ./helpers/checks { edges_read_back, expect_every_command_to_refuse, is_original }
import ./helpers/commands {
  Stop, flat, get_all, go_back, not_finished, refusal, start, wrong_job_file,
}
import ./helpers/kills { kill_at, operation_limit }
import ./helpers/machine { Backup, back_up, before_job, contents, put_back, slot_of, with_records }
import ./helpers/tampering { flip_byte, forge_stage, job_file_at, replace_slot, stamp_slots }

test "a file whose stamps are behind its frontier is refused" with scenarios {
  with_records(samples.mixed(), () => {
    expect run_command("{start} --stop-at 4").exit_code == 0
    forge_stage(:frontier(1))
    expect_every_command_to_refuse(
      refusal(4, "the frontier isn't where the file says, as if it was copied during a job"),
      from_protect: not_finished,
    )
  })
}

test "a file whose stamps are ahead of its frontier isn't converted from there" with scenarios {
  with_records(samples.mixed(), () => {
    expect run_command("{start} --stop-at 1").exit_code == 0
    forge_stage(:frontier(3))
    before = contents()
    expect run_command(start) == refusal(4, "page 7 is damaged")
    expect contents() == before
  })
}

// The command has to work, or else leave a file that can still be restored from its own stage.
fn expect_no_harm_from(stage: Stage, command: Str, records: [Text]) {
  own = back_up()
  forge_stage(stage)
  got = run_command(get_all(records))
  expect records.join("").starts_with(got.stdout)
  expect got.exit_code == if got.stdout == records.join("") { 0 } else { 4 }

  exit_code = run_command(command).exit_code
  expect exit_code is 0 | 4
  if exit_code == 4 {
    put_back(Backup { file: contents(), job: own.job })
    for slot in stamp_slots() { replace_slot(slot, slot_of(own.file, slot)) }
  }

  expect run_command(go_back) == flat and is_original(records)
}

// A stretch of less than two pages may leave no whole slot by which to tell that it has moved.
type WideStretch = Int where 2 * pages.size <= it <= 6 * pages.size

type Stops = List<Stop> where 1 <= it.size <= 3

test "no record is lost or wrong, whichever stage of its job the stamps are from" (
  runs: Runs,
  stretch_size: WideStretch,
  stops: Stops,
  is_forward: Bool,
) with scenarios {
  set_time_limit(120s)
  records = samples.records(runs) + samples.mixed()
  count = records.size.ceil_div(stretch_size / samples.width)
  go_on = "convert people --layout layout --stretch {stretch_size} --allowance 1M"
  with_records(records, () => {
    for stop in stops {
      for command in [go_on, go_back] {
        expect run_command("{command} --stop-at {stop * count / 10}").exit_code == 0
      }
    }

    own = read_file_bytes("people.job") else return
    file = contents()
    for stage in [Stage.flat, :paged]
        + List.filled_by(5, part => Stage.frontier(part * count / 4)) {
      write_file("people", file)
      write_file("people.job", own)
      expect_no_harm_from(stage, if is_forward { go_on } else { go_back }, records)
    }
  })
}

test "one stamp is enough, even if the power fails as the next job writes them" with scenarios {
  set_time_limit(120s)
  with_records(samples.mixed(), () => {
    expect run_command("{start} --stop-at 3").exit_code == 0
    flip_byte("people", stamp_slots()[each(0, 1)] * pages.size + 30)
    expect edges_read_back()

    main_host().edit_disk(disk => { disk.garbles_torn_writes = true })
    (operation, seed) = (each(1..=40), each(0..4))
    _ = sim.pause_at_file_operation(
      operation,
      1m,
      () => run_command(start),
      caller => {
        sim.kill(caller)
        main_host().edit_disk(disk => disk.restart(seed))
      },
    )
    expect run_command(go_back) == flat and is_original(samples.mixed())
  })
}

test "either stamp may be damaged, wherever the job was killed" with scenarios {
  set_time_limit(120s)
  before_job(each(true, false), command => {
    if not kill_at(each(1..=operation_limit), command)
        or contents().size + 2 * pages.size < peak_size {
      return
    }

    flip_byte("people", stamp_slots()[each(0, 1)] * pages.size + 30)
    expect edges_read_back()
    expect run_command(go_back) == flat and is_original(samples.mixed())
  })
}

test "a file that has lost both stamps is refused, whichever job file it has" with scenarios {
  before_job(each(true, false), command => {
    expect run_command("{command} --stop-at {each(1..5)}").exit_code == 0
    for slot in stamp_slots() { replace_slot(slot, List.filled(pages.size, u8(0))) }
    write_file("people.job", job_file_at(each(Stage.flat, :frontier(0), :paged)))
    expect_every_command_to_refuse(wrong_job_file)
  })
}
