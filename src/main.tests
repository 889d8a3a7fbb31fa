// These tests run the real main on a simulated machine.
import codec
import crc
import server/scenarios {
  CommandResult, check_concurrent, read_file, read_file_bytes, remove_file, run_command, write_file,
}
import ./samples { paged_size }
import ./end_to_end/helpers/checks { expect_every_command_to_refuse, expect_no_change, reads_back }
import ./end_to_end/helpers/commands {
  bad_ecc_file, ecc_checkers, flat, flat_file_users, get_all, get_edges, go_back, mixed_summary,
  needs_repair, paged, protect_people, refusal, repair_people, start,
}
import ./end_to_end/helpers/machine {
  Backup, all_files, before_job, contents, ecc_file, put_back, set_access, with_protected,
  with_records,
}
import ./end_to_end/helpers/tampering { UnusableEcc, blank_slots, flip_byte, make_ecc_unusable }

const old_format =
  refusal(4, "the file is in an older format: reverse it with the repage that converted it")

test "a page file that's cut short or added to isn't taken for a flat one" with scenarios {
  with_records(samples.mixed(), () => {
    expect run_command(start) == paged
    write_file(
      "people",
      (contents() + [0]).first_items(each(pages.size, paged_size - 1, paged_size + 1)),
    )
    expect_every_command_to_refuse(refusal(4, "the page file should have 53248 bytes"))
  })
}

test "an incomplete copy of a partly converted file isn't taken for a flat one" with scenarios {
  with_records(samples.mixed(), () => {
    expect run_command("{start} --stop-at 3").exit_code == 0
    write_file("people", contents()[..50_000])
    remove_file("people.job")
    expect_every_command_to_refuse(refusal(4, "page 0 is damaged"))
  })
}

test "a file that has lost its label and its job file never shows its pages as records"
    with scenarios {
  set_time_limit(120s)
  before_job(each(true, false), command => {
    expect run_command("{command} --stop-at {each(1..=5)}").exit_code == 0
    if read_file_bytes("people.job") is none {
      flip_byte("people", 20)
    } else {
      remove_file("people.job")
    }

    write_file("people", (contents() + [0]).first_items(each(2 * pages.size, 30_000, 90_000)))
    records = samples.mixed().first_items(min(contents().size / samples.width, 53))
    got = run_command(get_all(records))
    expect got == CommandResult { stdout: records.join("") }
      or (got.exit_code == 4 and got.stdout == "")
  })
}

// A page as it was written before pages had owners.
fn old_page(number: u64, hex: Str) -> List<u8> {
  var page = concat([[0x89], "PG1", number.le_bytes(), codec.from_hex(hex) else panic("it's hex")])
  page.grow_to(pages.size - 4, 0)
  page.put_le32(crc.crc32c(0, page))
  page
}

// These are the bytes that such a build left, for four records in two stretches.
test "a file in the older format is refused, and isn't taken for a flat one" with scenarios {
  label_hex = "844223bb3e0495fcaf1b9d9c0f6d1bc658b96a1842839a125e9913a403041820"
  label = old_page(0, label_hex)
  catalog = old_page(
    1,
    "83e9b43eb64ed802582269642033206469676974730a6e616d65203420746578740a656e64696e67206c660a"
      + "a2032f3e87ab50b7011bf1b4867900011bf07c358d01",
  )
  first = old_page(2, "10000000000000001e0000000000000000013103416e6e00013203426f62")
  second = old_page(3, "100000000000000020000000000000000108307833437920200a000134024469")
  blank = List.filled(pages.size, u8(0))

  with_records([], () => {
    if each(true, false) {
      write_file("people", concat([label, catalog, first, second]))
    } else {
      write_file("people", concat([
        samples.tiny,
        blank[samples.tiny.size..],
        catalog,
        first,
        blank,
        label,
      ]))
      if each(true, false) {
        write_file("people.job", old_page(0, "837712b4166ae1c1ec30011f48c68fb12a06f37d{label_hex}"))
      }
    }

    expect_every_command_to_refuse(old_format)
  })
}

test "an ecc file that isn't this file's is refused, and left alone" with scenarios {
  with_protected(samples.mixed(), () => {
    make_ecc_unusable(each(UnusableEcc.all))
    for command in ecc_checkers { expect_no_change(command, bad_ecc_file) }
  })
}

test "an ecc file with any byte changed is refused, and left alone" (position: u32) with scenarios {
  with_protected(samples.mixed(), () => {
    flip_byte("people.ecc", Int(position) * 1021 % ecc_file().size)
    for command in ecc_checkers { expect_no_change(command, bad_ecc_file) }
  })
}

test "an ecc file that's cut short or added to is refused, and left alone" with scenarios {
  with_protected(samples.mixed(), () => {
    write_file("people.ecc", (ecc_file() + [0]).first_items(ecc_file().size + each(-1, 1)))
    for command in ecc_checkers { expect_no_change(command, bad_ecc_file) }
  })
}

test "the ecc file is ignored by the other commands, and until the file is finished"
    with scenarios {
  with_records(samples.mixed(), () => {
    name = each("people.ecc", "people.ecc/kept")
    write_file(name, "x")
    expect run_command(go_back) == flat
    expect run_command("{start} --stop-at 3").exit_code == 0
    expect run_command("verify people") == CommandResult { stdout: "no damage in 54 records\n" }
    expect run_command(go_back) == flat and run_command(start) == paged
    expect run_command(start) == paged and reads_back(samples.mixed())
    expect run_command("plan people") == CommandResult { stdout: mixed_summary }
    expect run_command("status people") == CommandResult { stdout: paged.stdout + mixed_summary }
    expect read_file(name) == "x"
  })
}

test "a protected file that has lost both its ends isn't taken for a flat one" with scenarios {
  with_protected(samples.mixed(), () => {
    blank_slots([0, 1, 12])
    expect_no_change(each("verify people", protect_people), refusal(4, "page 0 is damaged"))
  })
}

test "every command refuses a protected file that seems flat, until it's repaired" with scenarios {
  with_protected(samples.mixed(), () => {
    blank_slots([0, 1, 12])
    if each(false, true) { flip_byte("people.ecc", 30) }
    for command in flat_file_users { expect_no_change(command, needs_repair) }
    expect run_command(repair_people).exit_code == 0 and reads_back(samples.mixed())
  })
}

test "one sound page is enough to tell a protected file from a flat one" with scenarios {
  with_protected(samples.mixed(), () => {
    sound = each(2..12)
    blank_slots(List.filled_by(13, slot => slot).filter(slot => slot != sound))
    expect run_command("verify people") == refusal(4, "page 0 is damaged")
    for command in flat_file_users { expect_no_change(command, needs_repair) }

    blank_slots([sound])
    expect run_command("verify people") == refusal(2, "a flat file has no checksums to verify")
    expect run_command("status people") == flat
  })
}

test "an ecc file that doesn't know the file is ignored" with scenarios {
  with_protected(samples.mixed(), () => {
    make_ecc_unusable(each(UnusableEcc.all))
    blank_slots([0, 1, 12])
    expect run_command("status people") == flat and run_command(start) == paged
  })
}

test "a flat file that's put back beside its ecc file is flat, even at the same size"
    with scenarios {
  records = samples.records([(:sparse, 12)])
  with_protected(records, () => {
    expect contents().size == records.join("").size
    write_file("people", records.join(""))
    set_access("people.ecc", each(0o644, 0), 0)
    expect run_command("status people") == flat and reads_back(records)
    expect run_command("plan people --layout layout").exit_code == 0
    expect run_command(start) == paged
  })
}

test "no disk failure lets a protected file pass for a flat one" with scenarios {
  with_protected(samples.mixed(), () => {
    blank_slots([0, 1, 12])
    (before, command) = (all_files(), each(start, get_edges))
    result = simulate(() => run_command(command))
    expect result.exit_code != 0 and result.stdout == "" and all_files() == before
  })
}

test "a reader doesn't take a file for a flat one when a repair overtakes it" with scenarios {
  with_protected(samples.mixed(), () => {
    blank_slots([0, 1, 12])
    check_concurrent(each("get people 1 --layout layout", "status people"), repair_people)
  })
}

// These are the bytes that the last build with CRCs left, for four records in two stretches.
test "files whose checksums are all CRCs are refused, and left alone" with scenarios {
  (no_owner, owner) = ("0000000000000000", "c658b96afb45056e")
  label_hex = "844223bb3e0495fcaf1b9d9c0f6d1fc658b96afb45056e1842839a125e9913a403041820"
  label = old_page(0, no_owner + label_hex)
  catalog = old_page(
    1,
    "{owner}83e9b43eb64ed802582269642033206469676974730a6e616d65203420746578740a656e64696e67206c660a"
      + "a2032f3e87ab50b7011bf1b4867900011bf07c358d01",
  )
  first = old_page(2, "{owner}10000000000000001e0000000000000000013103416e6e00013203426f62")
  second = old_page(3, "{owner}100000000000000020000000000000000108307833437920200a000134024469")
  stamp = old_page(0, "{no_owner}8277126ae1c1ec3001{label_hex}")
  job = old_page(0, "{no_owner}83b416241f6ae11fae3e6b22844d5857e0{label_hex}")
  blank = List.filled(pages.size, u8(0))
  unfinished =
    concat([samples.tiny, blank[samples.tiny.size..], catalog, first, blank, stamp, stamp, label])

  with_records([], () => {
    for backup in [
      Backup { file: unfinished, job },
      Backup { file: unfinished, job: none },
      Backup { file: concat([label, catalog, first, second]), job: none },
    ] {
      put_back(backup)
      expect_every_command_to_refuse(old_format)
    }

    // Only its ecc file tells this from a flat one.
    write_file("people", concat([blank, blank, first, blank]))
    write_file("people.ecc", old_page(0, "{no_owner}81296c{label_hex}"))
    for command in flat_file_users + ecc_checkers + [repair_people] {
      expect_no_change(
        command,
        refusal(4, "the .ecc file is in an older format: use the repage that made it"),
      )
    }

    write_file("people", samples.tiny)
    expect run_command(start) == paged
  })
}
