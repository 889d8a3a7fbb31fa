// Tests of `convert --protect`.
import sim
import server/scenarios {
  CommandResult, check_concurrent, main_host, power_loss, remove_file, run_command, write_file,
}
import /src/samples { Runs, peak_size, protected_size, small_stretches }
import ./helpers/checks { edges_read_back, expect_no_change, planned_peak }
import ./helpers/commands {
  Moves, bad_ecc_file, flat, go_back, one_byte_short, paged, paged_and_protected, protect_people,
  protected, refusal, repair_people, start, start_protected,
}
import ./helpers/kills { back_up_after_each_kill, kill_at }
import ./helpers/machine {
  all_files, before_job, contents, file_names, put_back, set_access, space_taken,
  with_finished_file, with_protected, with_records, with_tiny_records,
}
import ./helpers/tampering { UnusableEcc, blank_slots, make_ecc_unusable }

// Starts with flat records, and passes `scene` the files that convert and then protect would leave.
fn before_both(records: [Text], scene: fn(Map<Text, List<u8>>)) {
  with_protected(records, () => {
    expected = all_files()
    remove_file("people.ecc")
    write_file("people", records.join(""))
    scene(expected)
  })
}

test "convert --protect leaves what the two commands do, from wherever the job stands" (
  runs: Runs,
  moves: Moves,
) with scenarios {
  set_time_limit(120s)
  before_both(samples.records(runs), expected => {
    for move in moves {
      command = if move.is_forward { start } else { go_back }
      stop_option = if move.stop is some(stop) { "--stop-at {stop}" } else { "" }
      expect run_command("{command} {stop_option}").exit_code == 0
    }

    expect run_command(start_protected) == paged_and_protected
    power_loss()
    expect all_files() == expected
  })
}

test "a job that stops short protects nothing, and forgets the flag" with scenarios {
  with_records(samples.mixed(), () => {
    stop = each(0, 2, 4)
    expect run_command("{start_protected} --stop-at {stop}")
      == CommandResult { stdout: "state:      unfinished, with {stop} stretches converted\n" }
    expect file_names() == ["layout", "people", "people.job"]
    expect run_command(start) == paged and file_names() == ["layout", "people"]
  })
}

test "a stop at the far end, or on a finished file, still protects" with scenarios {
  before_both(samples.mixed(), expected => {
    stop = each(0, 5, 6)
    if stop < 5 { expect run_command(start) == paged }
    expect run_command("{start_protected} --stop-at {stop}") == paged_and_protected
    expect all_files() == expected
  })
}

test "convert --protect keeps a sound ecc file, which needs no room" with scenarios {
  with_protected(samples.mixed(), () => {
    set_access(".", 0o555, 0)
    expect_no_change(
      "convert people --protect {each("", "--allowance 53248")}",
      paged_and_protected,
    )
  })
}

// What convert --protect says when only the protection is refused.
fn paged_but(refused: CommandResult) -> CommandResult {
  CommandResult { ..refused, stdout: paged.stdout }
}

test "the conversion stands if the ecc file is refused, and that's left alone" with scenarios {
  with_protected(samples.mixed(), () => {
    make_ecc_unusable(each(UnusableEcc.all))
    expected = all_files()
    write_file("people", samples.mixed().join(""))
    expect run_command(start_protected) == paged_but(bad_ecc_file) and all_files() == expected
    expect_no_change(start_protected, paged_but(bad_ecc_file))
  })
}

test "convert --protect doesn't protect a damaged file" with scenarios {
  with_finished_file(() => {
    blank_slots([1])
    expect_no_change(start_protected, paged_but(refusal(4, "found damage in 1 of the stretches")))
  })
}

fn no_room_for_both(needed: Int, allowance: Int) -> CommandResult {
  refusal(3, "converting and protecting needs {needed} bytes, and the allowance is {allowance}")
}

const protect_within = "convert people --layout layout {small_stretches} --protect --allowance"

test "convert --protect is refused at once, unless the allowance fits both files" with scenarios {
  with_records(samples.mixed(), () => {
    expect_no_change(
      "{protect_within} {peak_size - 1}",
      no_room_for_both(protected_size, peak_size - 1),
    )
    (short, enough) = each(("127103"[..], "127104"[..]), ("+72827"[..], "+72828"[..]))
    expect_no_change(
      "{protect_within} {short} {each("", "--stop-at 5")}",
      no_room_for_both(protected_size, 127_103),
    )
    expect run_command("{protect_within} {enough}") == paged_and_protected
  })
}

test "that refusal asks for the peak, where that's more" with scenarios {
  with_records(samples.records([(:sparse, 40), (:sparse, 40), (:sparse, 40)]), () => {
    peak = planned_peak("--layout layout {small_stretches}")
    expect_no_change("{protect_within} {peak - 1}", no_room_for_both(peak, peak - 1))
    expect run_command("{protect_within} {peak}") == paged_and_protected and space_taken() < peak
  })
}

test "that refusal changes nothing, wherever a job was killed" with scenarios {
  before_job(each(true, false), command => {
    for backup in back_up_after_each_kill(command).filter(left => left.job is not none) {
      put_back(backup)
      expect_no_change("{protect_within} 127103", no_room_for_both(protected_size, 127_103))
    }
  })
}

test "a job that stops short, or has its ecc file already, needs only its peak" with scenarios {
  with_protected(samples.mixed(), () => {
    write_file("people", samples.mixed().join(""))
    stop = each("", "--stop-at 4")
    if stop != "" { remove_file("people.ecc") }
    expect_no_change("{protect_within} {peak_size - 1} {stop}", one_byte_short)
    expect run_command("{protect_within} {peak_size} {stop}").exit_code == 0
  })
}

test "a finished file with no room to be protected still gets its state line" with scenarios {
  with_finished_file(() => {
    no_room = refusal(3, "the file needs 127104 bytes to be protected, and the allowance is 127103")
    expect_no_change("{protect_within} 127103", paged_but(no_room))
  })
}

test "four tiny records are refused at once, on a start and on a resume" with scenarios {
  with_tiny_records(() => {
    command = "convert people --protect --allowance"
    expect_no_change("{command} 86143 --layout layout", no_room_for_both(86_144, 86_143))
    expect_no_change("{command} 1K --layout layout", no_room_for_both(86_144, 1024))
    expect run_command("status people") == flat
    expect run_command("{command} 32K --layout layout --stop-at 0")
      == CommandResult { stdout: "state:      unfinished, with 0 stretches converted\n" }
    expect_no_change("{command} 32K", no_room_for_both(86_144, 32_768))
    expect run_command("{command} 86144") == paged_and_protected
  })
}

test "with no allowance, protection takes no more than the job's peak" with scenarios {
  // 80 of these records leave the two files 128 bytes over the peak, and 81 leave them under it.
  fits = each(false, true)
  with_records(samples.records([(:sparse, 40), (:sparse, 40), (:sparse, Int(fits))]), () => {
    peak = planned_peak("--layout layout {small_stretches}")
    expect run_command("{start} --stop-at {each(2, 99)}").exit_code == 0
    result = run_command("convert people --protect")
    expect space_taken() <= peak

    expect run_command(protect_people) == protected and (space_taken() <= peak) == fits
    message = "the file needs {space_taken()} bytes to be protected, and that needs --allowance"
    expect result == if fits { paged_and_protected } else { paged_but(refusal(2, message)) }
  })
}

test "four tiny records are converted and protected by one command" with scenarios {
  with_tiny_records(() => {
    command = "convert people --layout layout --allowance 1M --protect"
    expect run_command(command) == paged_and_protected
    expect run_command("verify people")
      == CommandResult { stdout: "no damage in 4 records\nprotected\n" }
    expect_no_change(command, paged_and_protected)
    expect run_command(go_back) == flat
    expect run_command("{command} --stretch 16 --stop-at 1")
      == CommandResult { stdout: "state:      unfinished, with 1 stretch converted\n" }
    expect run_command("convert people --allowance 1M --protect") == paged_and_protected

    write_file("people", samples.tiny)
    write_file("people.ecc", "junk\n")
    expect run_command(command) == paged_but(bad_ecc_file)
    expect run_command("get people 3 1") == CommandResult { stdout: "0x3Cy  \n001Ann \n" }
  })
}

test "after a kill, a power cut or a disk failure, the same command converts and protects"
    with scenarios {
  set_time_limit(120s)
  before_both(samples.mixed(), expected => {
    result = simulate(() => run_command(start_protected))
    expect space_taken() <= protected_size
    if result.stdout.contains("protected") { expect all_files() == expected }

    expect run_command(start_protected) == paged_and_protected
    power_loss()
    expect all_files() == expected
  })
}

// More than the number of file operations that convert --protect makes on the sample.
const operation_limit_for_both = 260

test "convert --protect can be run again after each file operation, with just the room it needs"
    with scenarios {
  set_time_limit(120s)
  (operation, loses_power) = (each(1..=operation_limit_for_both), each(false, true))
  command = start_protected.replace("1M", "{protected_size}")
  before_both(samples.mixed(), expected => {
    room = protected_size - contents().size
    main_host().edit_disk(disk => { disk.free_bytes = room })
    expect not kill_at(operation, command) or operation < operation_limit_for_both
    if loses_power { power_loss() }
    expect run_command(command) == paged_and_protected
    power_loss()
    expect all_files() == expected
  })
}

test "convert --protect never lets go of the file, and get and status work beside it"
    with scenarios {
  set_time_limit(120s)
  operation = each(1..=operation_limit_for_both)
  with_records(samples.mixed(), () => {
    before = all_files()
    (result, paused) = sim.pause_at_file_operation(
      operation,
      1m,
      () => run_command(start_protected),
      _ => {
        expect edges_read_back() and run_command("status people").exit_code == 0
        if all_files() == before { return }
        for other in [
          start,
          go_back,
          protect_people,
          repair_people,
          "verify people",
          "plan people",
        ] {
          expect run_command(other) == refusal(5, "another command is busy with the file")
        }
      },
    )
    expect result == paged_and_protected
      and (paused is none or operation < operation_limit_for_both)
  })
}

test "a reader of the flat file isn't told to repair it when convert --protect overtakes it"
    with scenarios {
  with_records(samples.mixed(), () => {
    check_concurrent(each("get people --layout layout 13 37", "status people"), start_protected)
  })
}
