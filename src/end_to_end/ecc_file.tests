// An ecc file that's damaged or another file's.
import server/scenarios { CommandResult, read_file, run_command, write_file }
import /src/samples
import ./helpers/checks { expect_no_change, reads_back }
import ./helpers/commands { bad_ecc_file, ecc_checkers, flat, go_back, mixed_summary, paged, start }
import ./helpers/machine { ecc_file, with_protected, with_records }
import ./helpers/tampering { UnusableEcc, flip_byte, make_ecc_unusable }

test "an ecc file that isn't this file's is refused, and left alone" with scenarios {
  with_protected(samples.mixed(), () => {
    make_ecc_unusable(each(UnusableEcc.all))
    for command in ecc_checkers { expect_no_change(command, bad_ecc_file) }
  })
}

test "an ecc file with any byte changed is refused, and left alone" (position: u32) with scenarios {
  with_protected(samples.mixed(), () => {
    flip_byte("people.ecc", Int(position) * 1021 % ecc_file().size)
    for command in ecc_checkers { expect_no_change(command, bad_ecc_file) }
  })
}

test "an ecc file that's cut short or added to is refused, and left alone" with scenarios {
  with_protected(samples.mixed(), () => {
    write_file("people.ecc", (ecc_file() + [0]).first_items(ecc_file().size + each(-1, 1)))
    for command in ecc_checkers { expect_no_change(command, bad_ecc_file) }
  })
}

test "the ecc file is ignored by the other commands, and until the file is finished"
    with scenarios {
  with_records(samples.mixed(), () => {
    name = each("people.ecc", "people.ecc/kept")
    write_file(name, "x")
    expect run_command(go_back) == flat
    expect run_command("{start} --stop-at 3").exit_code == 0
    expect run_command("verify people") == CommandResult { stdout: "no damage in 54 records\n" }
    expect run_command(go_back) == flat and run_command(start) == paged
    expect run_command(start) == paged and reads_back(samples.mixed())
    expect run_command("plan people") == CommandResult { stdout: mixed_summary }
    expect run_command("status people") == CommandResult { stdout: paged.stdout + mixed_summary }
    expect read_file(name) == "x"
  })
}
