// Tests of `verify`, and what the other commands make of the damage that it finds.
import server/scenarios { CommandResult, run_command }
import /src/pages
import /src/samples
import ./helpers/checks { expect_no_change }
import ./helpers/commands { get_all, go_back, paged, refusal, start }
import ./helpers/machine { contents, slot_of, with_protected, with_records }
import ./helpers/tampering { flip_byte, replace_slot }

test "verify lists the damage on both sides of the frontier" with scenarios {
  with_records(samples.mixed(), () => {
    expect run_command("verify people") == refusal(2, "a flat file has no checksums to verify")
    expect run_command("{start} --stop-at 3").exit_code == 0
    expect run_command("verify people") == CommandResult { stdout: "no damage in 54 records\n" }

    flip_byte("people", pages.size + 100)
    flip_byte("people", 50 * samples.width)
    expect run_command("verify people") == CommandResult {
      ..refusal(4, "found damage in 2 of the stretches"),
      stdout: """
        stretch 2, records 13 to 24: page 6 is damaged
        stretch 5, records 49 to 54: it has changed

        """,
    }
  })
}

test "damage to any page is reported, and never passed off as records" with scenarios {
  with_records(samples.mixed(), () => {
    expect run_command(start) == paged
    flip_byte("people", each(0..13) * pages.size + each(0, 20, pages.size - 1))
    expect run_command("verify people").exit_code == 4

    got = run_command(get_all(samples.mixed()))
    expect got.exit_code == 4 and samples.mixed().join("").starts_with(got.stdout)
    expect run_command(go_back).exit_code == 4
  })
}

test "sound pages that have changed places are reported" with scenarios {
  with_records(samples.mixed(), () => {
    expect run_command(start) == paged

    // Each is a whole stretch of 12 records, so only its number gives it away.
    before = contents()
    replace_slot(1, slot_of(before, 2))
    replace_slot(2, slot_of(before, 1))
    expect run_command("get people 13") == refusal(4, "page 6 is damaged")
    expect run_command("verify people").stdout == """
      stretch 2, records 13 to 24: page 6 is damaged
      stretch 3, records 25 to 36: page 7 is damaged

      """
    expect run_command(go_back) == refusal(4, "page 6 is damaged")
  })
}

const verified = CommandResult { stdout: "no damage in 54 records\nprotected\n" }

test "verify says that a file is protected" with scenarios {
  with_protected(samples.mixed(), () => expect_no_change("verify people", verified))
}
