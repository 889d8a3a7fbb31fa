// Working space never passes for records, and records are never cut off in its place.
import sim
import server/scenarios {
  CommandResult, main_host, read_file_bytes, remove_file, run_command, write_file,
}
import /src/pages
import /src/plan { Stage }
import /src/samples
import ./helpers/checks { edges_read_back, expect_every_command_to_refuse, is_original }
import ./helpers/commands {
  flat, get_all, go_back, missing_job_file, paged, paged_and_protected, protect_people,
  repair_people, start, wrong_job_file,
}
import ./helpers/kills { back_up_after_each_kill, kill_at, kill_once_grown, operation_limit }
import ./helpers/machine {
  Backup, back_up, before_job, contents, job_file, put_back, with_finished_file, with_records,
}
import ./helpers/tampering { blank_slots, flip_byte, job_file_at }

test "a killed job's working space isn't taken for records, without its job file" with scenarios {
  with_records(samples.mixed(), () => {
    kill_once_grown(start)
    remove_file("people.job")
    expect_every_command_to_refuse(missing_job_file)
  })
}

test "a flat file that really ends in zeros is converted" with scenarios {
  (zeros, count) = each((16, "4"[..]), (5 * pages.size - 16, "2,560"[..]))
  with_records([samples.tiny[..16], "\u{0}".repeat(zeros)], () => {
    write_file("layout", samples.tiny_layout)
    expect run_command("convert people --layout layout --allowance 1M --protect")
      == paged_and_protected
    expect run_command("verify people")
      == CommandResult { stdout: "no damage in {count} records\nprotected\n" }
  })
}

test "under another name, a killed job's file is refused or is just as it is at rest"
    with scenarios {
  set_time_limit(120s)
  records = each(
    samples.mixed(),
    samples.records([(:sparse, 12), (:zeros, 12)]),
    samples.records([(:dense, 1)]),
    List<Text>(),
  )
  commands: List<Text> = [
    "{get_all(records)} {records.size + 1}",
    "status people",
    "plan people --layout layout",
    "verify people",
    protect_people,
    repair_people,
    start,
    go_back,
  ]
  with_records(records, () => {
    var files: List<List<u8>> = [contents()]
    for command in [start, go_back] {
      for backup in back_up_after_each_kill(command) { files.push_unique(backup.file) }
    }

    expect run_command(start) == paged
    at_rest = [files[0], contents()]
    for file in files.filter(left => not at_rest.has(left)) {
      write_file("other", file)
      for command in commands {
        got = run_command(command.replace("people", "other"))
        expect got.stdout == "" and read_file_bytes("other") == file
        expect got.exit_code == if command == repair_people { 2 } else { 4 }
      }
    }
  })
}

test "a longer flat file's job file doesn't make records of working space" with scenarios {
  with_records(samples.records([(:sparse, 40), (:sparse, 40), (:zeros, 8)]), () => {
    size = contents().size
    kill_once_grown(start)
    job = job_file()
    put_back(Backup { file: samples.mixed().join("").into_bytes(), job: none })
    kill_once_grown(start)
    expect contents().size == size
    write_file("people.job", job)
    expect_every_command_to_refuse(wrong_job_file)
  })
}

test "a marker that was cut short is given back, but other bytes that end there aren't"
    with scenarios {
  before_job(each(true, false), command => {
    kill_once_grown(command)
    size = contents().size - each(1, 16, 31)
    torn = Backup { ..back_up(), file: contents()[..size] }
    put_back(torn)
    flip_byte("people", size - 1)
    expect_every_command_to_refuse(wrong_job_file)

    put_back(torn)
    expect edges_read_back()
    expect run_command(go_back) == flat and is_original(samples.mixed())
  })
}

test "a damaged file that a reverse has just marked isn't taken for one that a convert has"
    with scenarios {
  with_finished_file(() => {
    kill_once_grown(go_back)
    blank_slots([0, 1])
    write_file("people.job", job_file_at(:flat))
    expect_every_command_to_refuse(wrong_job_file)
  })
}

// Acts as a program that ignores the lock, if the frontier is in the middle of the file.
fn append_if_halfway() -> Bool {
  is_halfway = run_command("status people").stdout.contains("with 3 stretches")
  if is_halfway {
    main_host().edit_disk(disk => disk.files["people"].extend("one more"))
  }

  is_halfway
}

test "bytes that another program appends during a job aren't cut off" with scenarios {
  before_job(each(true, false), command => {
    (result, did_append) = sim.pause_at_file_operation(
      each(1..=operation_limit),
      1m,
      () => run_command(command),
      _ => append_if_halfway(),
    )
    expect result.exit_code == if did_append == true { 4 } else { 0 }
    expect contents().ends_with("one more") == (did_append == true)
  })
}

// The file has no label yet, or none any more, and the next run would cut it to the old flat size.
test "a file that takes a killed job's place isn't cut" with scenarios {
  set_time_limit(120s)
  before_job(each(true, false), command => {
    _ = kill_at(each(1..=operation_limit), command)
    if not run_command("status people").stdout.contains("with no stretch") { return }
    write_file("people", "A new first record" + samples.mixed().join(""))
    expect_every_command_to_refuse(wrong_job_file)
  })
}

test "a record that's added after a job is killed at its start isn't cut off" with scenarios {
  with_records(samples.mixed(), () => {
    var operation = 1
    while read_file_bytes("people.job") is none {
      expect kill_at(operation, start)
      operation += 1
    }

    write_file("people", samples.mixed().join("") + samples.record(55, :sparse))
    expect_every_command_to_refuse(wrong_job_file)
  })
}

test "what's appended to the file is kept, wherever its job was killed" with scenarios {
  set_time_limit(120s)
  before_job(each(true, false), command => {
    if not kill_at(each(1..=operation_limit), command) { return }
    added = each("x", "x".repeat(pages.size))
    write_file("people", concat([contents(), added]))
    for next in [command, go_back] { _ = run_command(next) }

    expect contents().ends_with(added)
  })
}

test "another file of just the working size isn't cut" with scenarios {
  with_records(samples.mixed(), () => {
    expect run_command("{start} --stop-at 0").exit_code == 0
    write_file("people.job", job_file_at(each(Stage.flat, :paged)))
    write_file("people", "x".repeat(contents().size))
    expect_every_command_to_refuse(wrong_job_file)
  })
}
