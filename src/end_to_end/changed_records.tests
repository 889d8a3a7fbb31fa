// Another program changes a record that isn't converted yet.
import server/scenarios { CommandResult, run_command, write_file }
import /src/pages
import /src/samples { Runs }
import ./helpers/checks { expect_no_change, is_original }
import ./helpers/commands { flat, get_all, go_back, has_changed, paged, refusal, start }
import ./helpers/kills {
  Operation, back_up_after_each_kill, kill_at, kill_once_grown, operation_limit,
}
import ./helpers/machine { Backup, back_up, contents, put_back, with_records }
import ./helpers/tampering { flip_byte, forge_stage, without_serial }

test "a record that another program changes isn't converted, or undone" with scenarios {
  with_records(samples.mixed(), () => {
    expect run_command("{start} --stop-at 2").exit_code == 0
    flip_byte("people", 40 * samples.width)
    expect run_command(start)
      == refusal(4, "another program has changed the file since it was measured")

    expect run_command(go_back) == flat
    flip_byte("people", 40 * samples.width)
    expect is_original(samples.mixed())
  })
}

test "a changed record at the frontier isn't blamed on the stamps" with scenarios {
  with_records(samples.mixed(), () => {
    stop = each(1..5)
    expect run_command(start) == paged
    expect run_command("{go_back} --stop-at {stop}").exit_code == 0
    flip_byte("people", 12 * stop * samples.width)
    expect run_command(go_back) == flat
    flip_byte("people", 12 * stop * samples.width)
    expect is_original(samples.mixed())
  })
}

test "a reverse that's killed before its cut can finish, though the last record was changed"
    with scenarios {
  with_records(samples.mixed(), () => {
    expect run_command("{start} --stop-at 0").exit_code == 0
    flip_byte("people", 53 * samples.width)
    forge_stage(:flat)
    expect run_command(go_back) == flat
  })
}

test "reverse keeps changes to unconverted records, wherever it's killed" with scenarios {
  set_time_limit(120s)
  with_records(samples.mixed(), () => {
    expect run_command("{start} --stop-at 2").exit_code == 0
    var changed = samples.mixed().join("").into_bytes()
    for index in 24..54 {
      flip_byte("people", index * samples.width)
      changed[index * samples.width] ^= 1
    }

    if not kill_at(each(1..=operation_limit), go_back) { return }
    expect run_command(get_all(samples.mixed())).stdout.bytes == changed
    expect run_command(go_back) == flat and contents() == changed
  })
}

// Changes the bytes from a record that isn't converted on, within its stretch of 12. `get` has to
// show that, `verify` to report it and `reverse` to keep it.
fn expect_change_to_be_kept(records: [Text], index: Int, replacement: [u8]) {
  var changed = records.join("").into_bytes(), file = contents()
  changed[index * samples.width..][..replacement.size].copy_from(replacement)
  file[index * samples.width..][..replacement.size].copy_from(replacement)
  if file == contents() { return }
  write_file("people", file)

  // A test sees what's printed as text.
  expect run_command(get_all(records)) == CommandResult { stdout: changed.utf8_lossy() }
  before = index / 12 * 12
  line = "stretch {index / 12 + 1}, records {before + 1} to {min(before + 12, records.size)}"
  listed = CommandResult {
    ..refusal(4, "found damage in 1 of the stretches"),
    stdout: "{line}: it has changed\n",
  }

  expect_no_change("verify people", if file.size == changed.size { has_changed } else { listed })
  expect run_command(go_back) == flat and back_up() == Backup { file: changed, job: none }
}

test "a change to the last record is kept, after a kill as the working space is filled"
    with scenarios {
  with_records(samples.mixed(), () => {
    kill_once_grown(start)
    expect_change_to_be_kept(samples.mixed(), 53, "X")
  })
}

test "a change is kept, though a reverse has paused at records that are all zeros" with scenarios {
  records = samples.records([(:sparse, 36), (:zeros, 4), (:sparse, 20)])
  with_records(records, () => {
    expect run_command(start) == paged and run_command("{go_back} --stop-at 3").exit_code == 0
    expect_change_to_be_kept(records, 46, "X")
  })
}

// Three stretches. No change of one page leaves any of them all zeros, which a job can do too.
fn three_stretches(runs: [(samples.Shape, samples.RunLength)]) -> List<Text> {
  var records = samples.records(runs) + samples.records([(:zeros, 36)])
  records.truncate(36)
  for index in 5..36 by 6 { records[index] = samples.record(index + 1, :sparse) }
  records
}

// How many stretches are converted, if there's a job file and the job hasn't passed its last one.
fn converted_stretches() -> Int? {
  state = run_command("status people").stdout
  if not state.contains("unfinished") { return none }
  if state.contains("with no stretch") { 0 } else { state.words().get(3)?.to_int() }
}

// Tries each kind of change at the frontier, `distance` records after it and at the file's end.
fn expect_changes_to_be_kept(records: [Text], left: Backup, distance: Int) {
  put_back(left)
  first = 12 * (converted_stretches() else return)
  if first == records.size { return }
  var replacements: List<List<u8>> = [copy "X".bytes, List.filled(pages.size, u8(0))]

  // With no working space, a page at either end is all that there is to go by.
  if left.file.size > records.size * samples.width {
    replacements.push(pages.seal(7, 1, "another file's"))
  }

  for replacement in replacements {
    for index in [
      first,
      first + distance,
      records.size - replacement.size.ceil_div(samples.width),
    ] {
      put_back(left)
      expect_change_to_be_kept(records, index, replacement)
    }
  }
}

test "a changed record is shown, reported and kept, wherever a job was killed" with scenarios {
  set_time_limit(120s)
  records = three_stretches([(each(samples.Shape.all), 36)])
  with_records(records, () => {
    var backups = List<Backup>()
    for backup in back_up_after_each_kill(start) + back_up_after_each_kill(go_back) {
      if backup.job is some(job) {
        backups.push_unique(Backup { ..backup, job: without_serial(job) })
      }
    }

    for backup in backups { expect_changes_to_be_kept(records, backup, 4) }
  })
}

test "a changed record is shown, reported and kept, whatever it and its neighbors hold" (
  runs: Runs,
  is_forward: Bool,
  operation: Operation,
  choice: u8,
) with scenarios {
  set_time_limit(120s)
  records = three_stretches(runs)
  with_records(records, () => {
    if not is_forward { expect run_command(start) == paged }
    _ = kill_at(operation, "{if is_forward { start } else { go_back }} --stop-at {1 + choice % 2}")
    expect_changes_to_be_kept(records, back_up(), choice % 9)
  })
}
