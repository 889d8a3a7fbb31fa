// Tests of `protect`.
import sim
import server/scenarios {
  CommandResult, main_host, power_loss, read_file_bytes, remove_file, run_command,
}
import /src/pages
import /src/samples { paged_size, protected_size }
import ./helpers/checks { expect_no_change }
import ./helpers/commands {
  flat, go_back, missing_ecc_file, not_finished, paged, protect_people, protected, refusal,
  repair_people, start,
}
import ./helpers/kills { kill_at, operation_limit }
import ./helpers/machine {
  all_files, contents, ecc_file, file_names, space_taken, with_finished_file, with_records,
  with_tiny_records,
}
import ./helpers/tampering { flip_byte }

test "protect saves an ecc file, keeps a sound one, and never changes the file" with scenarios {
  with_finished_file(() => {
    before = contents()
    expect run_command(protect_people) == protected
    power_loss()
    expect contents() == before and before.size + ecc_file().size == protected_size
    expect_no_change("protect people --allowance {before.size}", protected)
  })
}

test "protect needs an allowance that has room for both files" with scenarios {
  with_finished_file(() => {
    expect run_command("protect people").exit_code == 2
    (short, enough) = each(("127103"[..], "127104"[..]), ("+72827"[..], "+72828"[..]))
    expect_no_change(
      "protect people --allowance {short}",
      refusal(3, "the file needs 127104 bytes to be protected, and the allowance is 127103"),
    )
    main_host().edit_disk(disk => { disk.free_bytes = protected_size - paged_size })
    expect run_command("protect people --allowance {enough}") == protected
  })
}

test "protect refuses a file until its job has finished" with scenarios {
  set_time_limit(120s)
  with_records(samples.mixed(), () => {
    _ = kill_at(each(1..=operation_limit), start)
    if run_command("status people").stdout.starts_with(paged.stdout) {
      expect run_command(protect_people) == protected
    } else {
      expect_no_change(protect_people, not_finished)
    }
  })
}

test "protect refuses a damaged file" with scenarios {
  with_finished_file(() => {
    if each(false, true) { expect run_command(protect_people) == protected }
    flip_byte("people", each(0..13) * pages.size + 30)
    before = all_files()
    expect run_command(protect_people).exit_code == 4 and all_files() == before
  })
}

test "four tiny records are protected, and then reversed" with scenarios {
  with_tiny_records(() => {
    expect run_command("convert people --layout layout --allowance 1M") == paged
    expect run_command("protect people --allowance 12K")
      == refusal(3, "the file needs 86144 bytes to be protected, and the allowance is 12288")
    expect run_command("protect people --allowance 141K") == protected
    expect run_command("verify people")
      == CommandResult { stdout: "no damage in 4 records\nprotected\n" }
    expect run_command(repair_people) == CommandResult { stdout: "0 repaired, 0 lost\n" }
    expect run_command(go_back) == flat
    expect run_command(repair_people) == missing_ecc_file
    expect run_command(protect_people) == not_finished
  })
}

test "a kill, a power cut or a disk failure leaves a whole ecc file or none" with scenarios {
  set_time_limit(120s)
  with_finished_file(() => {
    before = contents()
    result = simulate(() => run_command(protect_people))
    left = read_file_bytes("people.ecc")
    expect space_taken() <= protected_size and (left is not none or result.exit_code != 0)

    expect run_command(protect_people) == protected
    power_loss()
    expect left is none or left == ecc_file()
    expect contents() == before and file_names() == ["layout", "people", "people.ecc"]
  })
}

test "a disk that's too full for the ecc file is left as it was" with scenarios {
  with_finished_file(() => {
    (before, room) = (all_files(), each(0, 5000, protected_size - paged_size - 1))
    main_host().edit_disk(disk => { disk.free_bytes = room })
    expect run_command(protect_people).exit_code == 1 and all_files() == before
  })
}

// Kills protect just before its draft would get its name.
fn leave_ecc_draft() {
  var operation = 1
  while space_taken() < protected_size {
    expect kill_at(operation, protect_people)
    operation += 1
  }

  expect read_file_bytes("people.ecc") is none
}

test "the next protect or reverse clears a leftover, even if it does nothing else" with scenarios {
  with_finished_file(() => {
    leave_ecc_draft()
    (command, exit_code) = each(
      ("protect people --allowance 1"[..], 3),
      ("reverse people"[..], 2),
      ("reverse people --stop-at 5"[..], 0),
      (go_back, 0),
    )
    expect run_command(command).exit_code == exit_code
    power_loss()
    expect file_names() == ["layout", "people"]
  })
}

test "protect is within its allowance at each file operation, even after a kill" with scenarios {
  set_time_limit(120s)
  with_finished_file(() => {
    leave_ecc_draft()
    left = all_files()
    for operation in 1..=operation_limit {
      main_host().edit_disk(disk => {
        for name, file in left { disk.write_file(name, file) }
      })

      (result, taken) = sim.pause_at_file_operation(
        operation,
        1m,
        () => run_command("protect people --allowance {protected_size}"),
        _ => space_taken(),
      )
      expect result == protected and space_taken() == protected_size
      if taken is some(bytes) {
        expect bytes <= protected_size and operation < operation_limit
      }

      remove_file("people.ecc")
    }
  })
}
