// A job file that's missing, damaged or from another moment.
import server/scenarios { read_file, read_file_bytes, remove_file, run_command, write_file }
import /src/pages
import /src/samples { Runs }
import ./helpers/checks { expect_every_command_to_refuse, is_original, reads_back }
import ./helpers/commands {
  Stop, bad_job_file, flat, get_all, go_back, missing_job_file, paged, start, wrong_job_file,
}
import ./helpers/kills { back_up_after_each_kill, kill_at }
import ./helpers/machine { Backup, back_up, contents, job_file, put_back, with_records }
import ./helpers/tampering { flip_byte, without_serial }

test "a file that doesn't have its own job file is left alone" with scenarios {
  with_records(samples.mixed(), () => {
    expect run_command("{start} --stop-at {each(0, 3)}").exit_code == 0
    unfinished = contents()
    write_file("people", samples.mixed().join(""))  // As if from a backup.
    expect_every_command_to_refuse(wrong_job_file)

    write_file("people", unfinished)
    flip_byte("people.job", 20)
    expect_every_command_to_refuse(bad_job_file)

    remove_file("people.job")
    expect_every_command_to_refuse(missing_job_file)
  })
}

test "a job file that's empty or too long is refused" with scenarios {
  with_records(samples.mixed(), () => {
    expect run_command("{start} --stop-at 2").exit_code == 0
    write_file("people.job", (job_file() + [0]).first_items(each(0, pages.size + 1)))
    expect_every_command_to_refuse(bad_job_file)
  })
}

test "a job file that's a folder is refused, and left alone" with scenarios {
  with_records(samples.mixed(), () => {
    write_file("people.job/kept", "x")
    expect_every_command_to_refuse(bad_job_file)
    expect read_file("people.job/kept") == "x"
  })
}

test "a file and a job file from different moments go on from where the file stands"
    with scenarios {
  with_records(samples.mixed(), () => {
    expect run_command("{start} --stop-at 1").exit_code == 0
    earlier = back_up()
    expect run_command("{start} --stop-at 4").exit_code == 0
    (file, job, done) = each((contents(), earlier.job, 4), (earlier.file, back_up().job, 1))
    put_back(Backup { file, job })
    expect run_command("status people").stdout.contains("with {done} stretch")
    expect reads_back(samples.mixed())
    if each(false, true) { expect run_command(start) == paged }
    expect run_command(go_back) == flat and is_original(samples.mixed())
  })
}

test "an earlier job file loses nothing, though stretches are small or one is damaged"
    with scenarios {
  (stretch, is_damaged) = each(("2K"[..], false), ("12K"[..], true))
  records = samples.records([(:sparse, 40), (:sparse, 40)])
  with_records(records, () => {
    go_on = "convert people --layout layout --stretch {stretch} --allowance 1M"
    expect run_command("{go_on} --stop-at 0").exit_code == 0
    backup = job_file()
    expect run_command("{go_on} --stop-at {if is_damaged { 4 } else { 39 }}").exit_code == 0
    write_file("people.job", backup)

    // The first stretch's page is parked just after the catalog's.
    if is_damaged {
      flip_byte("people", records.size * samples.width + pages.size + 100)
    }

    expect run_command(go_back) != flat or is_original(records)
  })
}

// With any of these job files, each command has to refuse and change nothing, or else do just what
// it does with the right one.
fn expect_job_files_not_to_mislead(right: Backup, jobs: [List<u8>], go_on: Str, records: [Text]) {
  var commands: List<Text> = [go_on, go_back, get_all(records), "verify people", "plan people"]

  // A job file that outlives its job is just what a kill can leave, so `status` has to mention it.
  if right.job is not none { commands.push("status people") }
  for command in commands {
    put_back(right)
    expected = (run_command(command), contents())
    for job in jobs {
      wrong = Backup { file: right.file, job }
      put_back(wrong)
      got = run_command(command)
      was_refused = got.exit_code == 4 and got.stdout == "" and back_up() == wrong
      if not was_refused { expect got == expected.0 and contents() == expected.1 }
    }
  }
}

data KilledMove { is_forward: Bool, stop: Stop, operation: u8 }

type KilledMoves = List<KilledMove> where 1 <= it.size <= 4
type Damages = List<u32> where it.size <= 3

test "no job file from another moment misleads a command, whatever the stretches and the damage" (
  runs: Runs,
  stretch_size: u16,
  moves: KilledMoves,
  damages: Damages,
) with scenarios {
  set_time_limit(120s)
  records = samples.records(runs) + samples.mixed()
  count = records.size.ceil_div(max(Int(stretch_size) / samples.width, 1))
  go_on = "convert people --layout layout --stretch {stretch_size} --allowance 1M"
  with_records(records, () => {
    expect run_command("{go_on} --stop-at 0").exit_code == 0
    var jobs: List<List<u8>> = [job_file()]
    for move in moves {
      command = "{if move.is_forward { go_on } else { go_back }} --stop-at {move.stop * count / 10}"
      _ = kill_at(1 + Int(move.operation), command)
      if read_file_bytes("people.job") is some(job) { jobs.push(job) }
    }

    for at in damages { flip_byte("people", Int(at) * 1021 % contents().size) }
    expect_job_files_not_to_mislead(back_up(), jobs, go_on, records)
  })
}

test "no job file that a kill leaves misleads a command about a file that another kill leaves"
    with scenarios {
  set_time_limit(120s)
  (stretch, records) = each(
    ("12K"[..], samples.mixed()),
    ("3K"[..], samples.records([(:sparse, 6), (:zeros, 6), (:sparse, 3)])),
    ("1K"[..], samples.records([(:sparse, 2)])),
  )
  go_on = "convert people --layout layout --stretch {stretch} --allowance 1M"
  with_records(records, () => {
    var backups = List<Backup>(), jobs = List<List<u8>>()
    for backup in back_up_after_each_kill(go_on) + back_up_after_each_kill(go_back) {
      job = backup.job.map(page => without_serial(page))
      backups.push_unique(Backup { file: backup.file, job })
      if job is some(page) { jobs.push_unique(page) }
    }

    for backup in backups {
      expect_job_files_not_to_mislead(backup, jobs, go_on, records)
    }
  })
}
