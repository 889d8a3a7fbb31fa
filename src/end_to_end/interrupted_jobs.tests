// A job loses nothing to a kill, a power cut or a failing disk.
import sim
import server/scenarios {
  check_all_or_nothing, main_host, power_loss, read_file_bytes, run_command,
}
import /src/pages
import /src/samples { peak_size }
import ./helpers/checks { edges_read_back, is_original }
import ./helpers/commands { flat, get_edges, go_back, paged, start }
import ./helpers/kills { kill_at, operation_limit }
import ./helpers/machine { before_job, contents, space_taken }

test "after a kill, a power cut or a disk failure, a job can go on or go back" with scenarios {
  set_time_limit(120s)
  (is_forward, goes_back) = (each(true, false), each(true, false))
  before_job(is_forward, command => {
    _ = simulate(() => run_command(command))
    expect space_taken() <= peak_size
    expect edges_read_back()
    has_job_file = read_file_bytes("people.job") is not none
    expect run_command("status people").stdout.contains("unfinished") == has_job_file

    if not goes_back { expect run_command(start) == paged }
    expect run_command(go_back) == flat
    power_loss()
    expect is_original(samples.mixed())

    // A kill in a job's first save can leave a hidden file, which only the next job removes.
    may_have_no_job = is_forward and goes_back and not has_job_file
    expect space_taken() - contents().size <= if may_have_no_job { pages.size } else { 0 }
  })
}

// This also interrupts the run that recovers.
test "no failure changes what the records are" with scenarios {
  set_time_limit(120s)
  before_job(each(true, false), command => check_all_or_nothing(command, reads: [get_edges]))
}

// What the first run left may not be durable yet, though the second can see it.
test "a job that's resumed after a kill survives a power cut" with scenarios {
  set_time_limit(120s)
  before_job(each(true, false), command => {
    if not kill_at(each(1..=operation_limit), command) { return }
    _ = sim.pause_at_file_operation(
      4 * each(5..=10),
      1m,
      () => run_command(command),
      _ => power_loss(),
    )
    expect run_command(go_back) == flat and is_original(samples.mixed())
  })
}

test "a job that has finished survives a power cut" with scenarios {
  before_job(each(true, false), command => {
    expect run_command(command).exit_code == 0
    finished = contents()
    power_loss()
    expect contents() == finished and read_file_bytes("people.job") is none
  })
}

test "a power cut that garbles a job's first writes loses nothing" with scenarios {
  set_time_limit(120s)
  before_job(each(true, false), command => {
    main_host().edit_disk(disk => { disk.garbles_torn_writes = true })
    (operation, seed) = (each(1..=70), each(0..8))
    _ = sim.pause_at_file_operation(
      operation,
      1m,
      () => run_command(command),
      caller => {
        sim.kill(caller)
        main_host().edit_disk(disk => disk.restart(seed))
      },
    )

    expect edges_read_back()
    expect run_command(go_back) == flat and is_original(samples.mixed())
  })
}
