// The permissions of the job file and the ecc file.
import file_details
import sim
import server/scenarios { main_host, run_command }
import /src/samples
import ./helpers/checks { expect_no_change, is_original }
import ./helpers/commands { flat, go_back, paged, protect_people, protected, start }
import ./helpers/kills { Operation }
import ./helpers/machine {
  before_job, make_link, set_access, with_finished_file, with_protected, with_records,
}

// The mode and the group, if the file is there.
fn access_to(path: Path) -> (Int, Int)? {
  found = try main_host()
    .run_function(() => file_details.metadata(path, follow: true) catch e { panic("{e}") })
  (found.mode, found.group)
}

test "other users can read the job file, whatever the umask" with scenarios {
  with_records(samples.mixed(), () => {
    set_access("people", 0o644, 0)
    main_host().edit_disk(disk => { disk.default_umask = 0o077 })
    expect run_command("{start} --stop-at 3").exit_code == 0
    expect access_to("people.job") == (0o644, 0)
  })
}

type Mode = Int where 0 <= it <= 0o777

test "the job file has the file's read and write bits and its group, whenever it's there" (
  mode: Mode,
  umask: Mode,
  group: u8,
  is_forward: Bool,
  operation: Operation,
) with scenarios {
  before_job(is_forward, command => {
    // Whoever runs a job has to be able to write the file.
    set_access("people", mode | 0o600, group)
    main_host().edit_disk(disk => { disk.default_umask = umask })
    expected = ((mode | 0o600) & 0o666, Int(group))
    (result, seen) = sim.pause_at_file_operation(
      operation,
      1m,
      () => run_command("{command} --stop-at 3"),
      _ => access_to("people.job") else expected,
    )
    expect result.exit_code == 0 and (seen else expected) == expected
    expect access_to("people.job") == expected
  })
}

test "a job runs where the group or the mode can't be set" with scenarios {
  with_records(samples.mixed(), () => {
    set_access("people", 0o664, 50)
    main_host()
      .run_function(() => file_details.chown("people", 1000, none) catch e { panic("{e}") })
    fixed_mode = each(none, 0o777)
    main_host().edit_disk(disk => {
      (disk.user, disk.group, disk.default_umask, disk.fixed_mode) = (1000, 1000, 0o077, fixed_mode)
    })

    expect run_command("{start} --stop-at 3").exit_code == 0
    expect access_to("people.job") == (fixed_mode else 0o664, 1000)
    expect run_command(go_back) == flat and is_original(samples.mixed())
  })
}

test "the ecc file is beside the file, with its read and write bits and its group" with scenarios {
  with_finished_file(() => {
    mode = each(0o644, 0o600, 0o775)
    set_access("people", mode, 50)
    main_host().edit_disk(disk => { disk.default_umask = 0o077 })
    make_link("people", "link")
    expect run_command("protect link --allowance 1M") == protected
    expect access_to("people.ecc") == (mode & 0o666, 50)
  })
}

test "a command with nothing to do succeeds in a folder that it can't change" with scenarios {
  with_protected(samples.mixed(), () => {
    set_access(".", 0o555, 0)
    expect_no_change(protect_people, protected)
    expect_no_change("reverse people --stop-at 5", paged)
  })
}
