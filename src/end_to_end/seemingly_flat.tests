// A damaged page file isn't taken for a flat one, nor a flat one for a damaged one.
import server/scenarios {
  CommandResult, check_concurrent, read_file_bytes, remove_file, run_command, write_file,
}
import /src/pages
import /src/samples { paged_size }
import ./helpers/checks { expect_every_command_to_refuse, expect_no_change, reads_back }
import ./helpers/commands {
  flat, flat_file_users, get_all, get_edges, needs_repair, paged, protect_people, refusal,
  repair_people, start,
}
import ./helpers/machine {
  all_files, before_job, contents, set_access, with_protected, with_records,
}
import ./helpers/tampering { UnusableEcc, blank_slots, flip_byte, make_ecc_unusable }

test "a page file that's cut short or added to isn't taken for a flat one" with scenarios {
  with_records(samples.mixed(), () => {
    expect run_command(start) == paged
    write_file(
      "people",
      (contents() + [0]).first_items(each(pages.size, paged_size - 1, paged_size + 1)),
    )
    expect_every_command_to_refuse(refusal(4, "the page file should have 53248 bytes"))
  })
}

test "an incomplete copy of a partly converted file isn't taken for a flat one" with scenarios {
  with_records(samples.mixed(), () => {
    expect run_command("{start} --stop-at 3").exit_code == 0
    write_file("people", contents()[..50_000])
    remove_file("people.job")
    expect_every_command_to_refuse(refusal(4, "page 0 is damaged"))
  })
}

test "a file that has lost its label and its job file never shows its pages as records"
    with scenarios {
  set_time_limit(120s)
  before_job(each(true, false), command => {
    expect run_command("{command} --stop-at {each(1..=5)}").exit_code == 0
    if read_file_bytes("people.job") is none {
      flip_byte("people", 20)
    } else {
      remove_file("people.job")
    }

    write_file("people", (contents() + [0]).first_items(each(2 * pages.size, 30_000, 90_000)))
    records = samples.mixed().first_items(min(contents().size / samples.width, 53))
    got = run_command(get_all(records))
    expect got == CommandResult { stdout: records.join("") }
      or (got.exit_code == 4 and got.stdout == "")
  })
}

test "a protected file that has lost both its ends isn't taken for a flat one" with scenarios {
  with_protected(samples.mixed(), () => {
    blank_slots([0, 1, 12])
    expect_no_change(each("verify people", protect_people), refusal(4, "page 0 is damaged"))
  })
}

test "every command refuses a protected file that seems flat, until it's repaired" with scenarios {
  with_protected(samples.mixed(), () => {
    blank_slots([0, 1, 12])
    if each(false, true) { flip_byte("people.ecc", 30) }
    for command in flat_file_users { expect_no_change(command, needs_repair) }
    expect run_command(repair_people).exit_code == 0 and reads_back(samples.mixed())
  })
}

test "one sound page is enough to tell a protected file from a flat one" with scenarios {
  with_protected(samples.mixed(), () => {
    sound = each(2..12)
    blank_slots(List.filled_by(13, slot => slot).filter(slot => slot != sound))
    expect run_command("verify people") == refusal(4, "page 0 is damaged")
    for command in flat_file_users { expect_no_change(command, needs_repair) }

    blank_slots([sound])
    expect run_command("verify people") == refusal(2, "a flat file has no checksums to verify")
    expect run_command("status people") == flat
  })
}

test "an ecc file that doesn't know the file is ignored" with scenarios {
  with_protected(samples.mixed(), () => {
    make_ecc_unusable(each(UnusableEcc.all))
    blank_slots([0, 1, 12])
    expect run_command("status people") == flat and run_command(start) == paged
  })
}

test "a flat file that's put back beside its ecc file is flat, even at the same size"
    with scenarios {
  records = samples.records([(:sparse, 12)])
  with_protected(records, () => {
    expect contents().size == records.join("").size
    write_file("people", records.join(""))
    set_access("people.ecc", each(0o644, 0), 0)
    expect run_command("status people") == flat and reads_back(records)
    expect run_command("plan people --layout layout").exit_code == 0
    expect run_command(start) == paged
  })
}

test "no disk failure lets a protected file pass for a flat one" with scenarios {
  with_protected(samples.mixed(), () => {
    blank_slots([0, 1, 12])
    (before, command) = (all_files(), each(start, get_edges))
    result = simulate(() => run_command(command))
    expect result.exit_code != 0 and result.stdout == "" and all_files() == before
  })
}

test "a reader doesn't take a file for a flat one when a repair overtakes it" with scenarios {
  with_protected(samples.mixed(), () => {
    blank_slots([0, 1, 12])
    check_concurrent(each("get people 1 --layout layout", "status people"), repair_people)
  })
}
