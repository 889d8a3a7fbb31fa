// A job stays within its allowance, and gives its space back if the disk is too full.
import sim
import server/scenarios { main_host, read_file, read_file_bytes, run_command }
import /src/pages
import /src/samples { peak_size, small_stretches }
import ./helpers/checks { is_original }
import ./helpers/commands { flat, one_byte_short, paged, refusal, start }
import ./helpers/kills { operation_limit }
import ./helpers/machine { before_job, contents, space_taken, with_records }

test "a job starts only if its peak fits the allowance" with scenarios {
  with_records(samples.mixed(), () => {
    command = "convert people --layout layout {small_stretches} --allowance"
    (short, enough) = each(("98303"[..], "98304"[..]), ("+44027"[..], "+44028"[..]))
    expect run_command("{command} {short}") == one_byte_short
    expect read_file("people") == samples.mixed().join("") and read_file("people.job") is none
    expect run_command("{command} {enough}") == paged
  })
}

test "going back needs the same peak, and so does resuming" with scenarios {
  with_records(samples.mixed(), () => {
    expect run_command(start) == paged
    before = contents()
    expect run_command("reverse people") == refusal(2, "starting a job needs --allowance")
    expect run_command("reverse people --allowance {peak_size - 1}") == one_byte_short
    expect contents() == before and read_file_bytes("people.job") is none

    expect run_command("reverse people --allowance {peak_size} --stop-at 2").exit_code == 0
    expect run_command("{each("convert", "reverse")} people --allowance {peak_size - 1}")
      == one_byte_short
    expect run_command("reverse people") == flat and is_original(samples.mixed())
  })
}

test "a refusal to resume leaves both files as they were" with scenarios {
  with_records(samples.mixed(), () => {
    expect run_command("{start} --stop-at 2").exit_code == 0
    before = (contents(), read_file_bytes("people.job"))

    // So there's no room for a second copy of the job file.
    main_host().edit_disk(disk => { disk.free_bytes = pages.size - 1 })
    expect run_command("{each("convert", "reverse")} people --allowance {peak_size - 1}")
      == one_byte_short
    expect (contents(), read_file_bytes("people.job")) == before
  })
}

test "a job is within its peak before each of its file operations" with scenarios {
  operation = each(1..=operation_limit)
  before_job(each(true, false), command => {
    (result, taken) =
      sim.pause_at_file_operation(operation, 1m, () => run_command(command), _ => space_taken())
    expect result.exit_code == 0 and space_taken() == contents().size
    if taken is some(bytes) { expect bytes <= peak_size and operation < operation_limit }
  })
}

test "a disk with less room than the allowance says fails the job at its start" with scenarios {
  before_job(each(true, false), command => {
    before = contents()
    main_host().edit_disk(disk => { disk.free_bytes = 20_000 })
    expect run_command(command).exit_code == 1
    expect contents() == before and space_taken() == before.size
  })
}

test "a disk that's one byte short of the peak gets its space back" with scenarios {
  before_job(each(true, false), command => {
    before = contents()
    main_host().edit_disk(disk => { disk.free_bytes = peak_size - 1 - before.size })
    expect run_command(command).exit_code == 1
    expect space_taken() == before.size and contents() == before
  })
}

test "whatever room the disk has, a job either finishes or gives it all back" with scenarios {
  set_time_limit(120s)
  before_job(each(true, false), command => {
    (before, room) = (contents(), each(0..=24) * pages.size / 2)
    main_host().edit_disk(disk => { disk.free_bytes = room })
    is_enough = before.size + room >= peak_size
    expect run_command(command).exit_code == if is_enough { 0 } else { 1 }
    expect space_taken() == contents().size
    expect is_enough or contents() == before
  })
}

test "a disk with just the planned room is enough" with scenarios {
  before_job(each(true, false), command => {
    room = peak_size - contents().size
    main_host().edit_disk(disk => { disk.free_bytes = room })
    expect run_command(command).exit_code == 0
  })
}
