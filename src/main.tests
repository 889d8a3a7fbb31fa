// These tests run the real main on a simulated machine.
import codec
import crc
import xxh
import server/scenarios {
  CommandResult, check_concurrent, read_file, read_file_bytes, remove_file, run_command, write_file,
}
import ./samples { Runs, many_records, paged_size }
import ./end_to_end/helpers/checks {
  expect_every_command_to_refuse, expect_no_change, reads_back, repair_report,
}
import ./end_to_end/helpers/commands {
  Stop, bad_ecc_file, ecc_checkers, flat, flat_file_users, get_all, get_edges, go_back, has_changed,
  mixed_summary, needs_repair, paged, paged_and_protected, protect_people, refusal, repair_people,
  start, start_protected, start_whole,
}
import ./end_to_end/helpers/machine {
  Backup, all_files, back_up, before_job, contents, ecc_file, put_back, set_access, slot_of,
  with_finished_file, with_protected, with_records,
}
import ./end_to_end/helpers/tampering {
  UnusableEcc, another_file, blank_slots, flip_byte, make_ecc_unusable, nearly, replace_slot,
  with_people_and_parsons,
}

const old_format =
  refusal(4, "the file is in an older format: reverse it with the repage that converted it")

test "a page file that's cut short or added to isn't taken for a flat one" with scenarios {
  with_records(samples.mixed(), () => {
    expect run_command(start) == paged
    write_file(
      "people",
      (contents() + [0]).first_items(each(pages.size, paged_size - 1, paged_size + 1)),
    )
    expect_every_command_to_refuse(refusal(4, "the page file should have 53248 bytes"))
  })
}

test "an incomplete copy of a partly converted file isn't taken for a flat one" with scenarios {
  with_records(samples.mixed(), () => {
    expect run_command("{start} --stop-at 3").exit_code == 0
    write_file("people", contents()[..50_000])
    remove_file("people.job")
    expect_every_command_to_refuse(refusal(4, "page 0 is damaged"))
  })
}

test "a file that has lost its label and its job file never shows its pages as records"
    with scenarios {
  set_time_limit(120s)
  before_job(each(true, false), command => {
    expect run_command("{command} --stop-at {each(1..=5)}").exit_code == 0
    if read_file_bytes("people.job") is none {
      flip_byte("people", 20)
    } else {
      remove_file("people.job")
    }

    write_file("people", (contents() + [0]).first_items(each(2 * pages.size, 30_000, 90_000)))
    records = samples.mixed().first_items(min(contents().size / samples.width, 53))
    got = run_command(get_all(records))
    expect got == CommandResult { stdout: records.join("") }
      or (got.exit_code == 4 and got.stdout == "")
  })
}

// Starts with the finished sample, which has one page of a file that differs only in record 13.
fn with_foreign_page(slot: Int, scene: fn()) {
  with_finished_file(() => {
    other = another_file(samples.mixed().join("").replace("Name 13", "Nome 13")).file
    replace_slot(slot, slot_of(other, slot))
    scene()
  })
}

test "another file's records aren't printed, even from a page with the right number"
    with scenarios {
  with_foreign_page(1, () => {
    expect run_command("get people 13") == refusal(4, "page 6 is damaged")
  })
}

test "another file's records aren't restored, even from a page with the right number"
    with scenarios {
  with_foreign_page(1, () => {
    expect run_command("verify people").stdout == "stretch 2, records 13 to 24: page 6 is damaged\n"
    expect run_command(go_back) == refusal(4, "page 6 is damaged")
  })
}

test "other records aren't restored, even from a page that passes for this file's" with scenarios {
  with_foreign_page(1, () => {
    owner_in = [1, 2].map(slot => slot_of(contents(), slot).load_le64(12))
    replace_slot(
      1,
      pages.seal(owner_in[1], 6, pages.unseal(owner_in[0], 6, slot_of(contents(), 1)) catch _ {
        panic("it's sound")
      }),
    )
    expect run_command("verify people").stdout == "stretch 2, records 13 to 24: it has changed\n"
    expect run_command(go_back)
      == refusal(4, "stretch 2 doesn't have the records that were measured")
  })
}

test "no page of another file is taken for this one's, however little the files differ" (
  runs: Runs,
  stretch_size: u16,
  stop: Stop?,
  changed_at: u32,
  choice: u16,
) with scenarios {
  set_time_limit(120s)
  records = samples.records(runs) + samples.mixed()
  stop_option = if stop is some(count) { "--stop-at {count}" } else { "" }
  command = "convert people --layout layout --stretch {stretch_size} --allowance 1M {stop_option}"
  with_records(records, () => {
    flip_byte("people", Int(changed_at) % contents().size)
    expect run_command(command).exit_code == 0
    other = contents()
    expect run_command(go_back) == flat
    write_file("people", records.join(""))
    expect run_command(command).exit_code == 0

    own = contents()
    slots = List.filled_by(min(own.size, other.size) / pages.size, slot => slot).filter(slot => {
      pages.is_page(slot_of(own, slot))
        and pages.is_page(slot_of(other, slot))
        and slot_of(own, slot) != slot_of(other, slot)
    })

    if slots.is_empty() { return }
    slot = slots[Int(choice) % slots.size]
    replace_slot(slot, slot_of(other, slot))

    got = run_command(get_all(records))
    expect records.join("").starts_with(got.stdout)
    expect got.exit_code == if got.stdout == records.join("") { 0 } else { 4 }

    // The label says whose the other pages are, so there's nothing to tell that it's the odd one.
    number = slot_of(own, slot).load_le64(4)
    if number == 0 { return }
    checked = run_command("verify people")
    expect got.exit_code == 4 and checked.exit_code == 4
    expect (checked.stdout + checked.stderr).contains("page {number} is damaged")
  })
}

test "another file's catalog is refused" with scenarios {
  with_foreign_page(8, () => {
    expect_every_command_to_refuse(refusal(4, "page 1 is damaged"))
  })
}

// A page as it was written before pages had owners.
fn old_page(number: u64, hex: Str) -> List<u8> {
  var page = concat([[0x89], "PG1", number.le_bytes(), codec.from_hex(hex) else panic("it's hex")])
  page.grow_to(pages.size - 4, 0)
  page.put_le32(crc.crc32c(0, page))
  page
}

// These are the bytes that such a build left, for four records in two stretches.
test "a file in the older format is refused, and isn't taken for a flat one" with scenarios {
  label_hex = "844223bb3e0495fcaf1b9d9c0f6d1bc658b96a1842839a125e9913a403041820"
  label = old_page(0, label_hex)
  catalog = old_page(
    1,
    "83e9b43eb64ed802582269642033206469676974730a6e616d65203420746578740a656e64696e67206c660a"
      + "a2032f3e87ab50b7011bf1b4867900011bf07c358d01",
  )
  first = old_page(2, "10000000000000001e0000000000000000013103416e6e00013203426f62")
  second = old_page(3, "100000000000000020000000000000000108307833437920200a000134024469")
  blank = List.filled(pages.size, u8(0))

  with_records([], () => {
    if each(true, false) {
      write_file("people", concat([label, catalog, first, second]))
    } else {
      write_file("people", concat([
        samples.tiny,
        blank[samples.tiny.size..],
        catalog,
        first,
        blank,
        label,
      ]))
      if each(true, false) {
        write_file("people.job", old_page(0, "837712b4166ae1c1ec30011f48c68fb12a06f37d{label_hex}"))
      }
    }

    expect_every_command_to_refuse(old_format)
  })
}

test "an ecc file that isn't this file's is refused, and left alone" with scenarios {
  with_protected(samples.mixed(), () => {
    make_ecc_unusable(each(UnusableEcc.all))
    for command in ecc_checkers { expect_no_change(command, bad_ecc_file) }
  })
}

test "an ecc file with any byte changed is refused, and left alone" (position: u32) with scenarios {
  with_protected(samples.mixed(), () => {
    flip_byte("people.ecc", Int(position) * 1021 % ecc_file().size)
    for command in ecc_checkers { expect_no_change(command, bad_ecc_file) }
  })
}

test "an ecc file that's cut short or added to is refused, and left alone" with scenarios {
  with_protected(samples.mixed(), () => {
    write_file("people.ecc", (ecc_file() + [0]).first_items(ecc_file().size + each(-1, 1)))
    for command in ecc_checkers { expect_no_change(command, bad_ecc_file) }
  })
}

test "the ecc file is ignored by the other commands, and until the file is finished"
    with scenarios {
  with_records(samples.mixed(), () => {
    name = each("people.ecc", "people.ecc/kept")
    write_file(name, "x")
    expect run_command(go_back) == flat
    expect run_command("{start} --stop-at 3").exit_code == 0
    expect run_command("verify people") == CommandResult { stdout: "no damage in 54 records\n" }
    expect run_command(go_back) == flat and run_command(start) == paged
    expect run_command(start) == paged and reads_back(samples.mixed())
    expect run_command("plan people") == CommandResult { stdout: mixed_summary }
    expect run_command("status people") == CommandResult { stdout: paged.stdout + mixed_summary }
    expect read_file(name) == "x"
  })
}

test "a protected file that has lost both its ends isn't taken for a flat one" with scenarios {
  with_protected(samples.mixed(), () => {
    blank_slots([0, 1, 12])
    expect_no_change(each("verify people", protect_people), refusal(4, "page 0 is damaged"))
  })
}

test "every command refuses a protected file that seems flat, until it's repaired" with scenarios {
  with_protected(samples.mixed(), () => {
    blank_slots([0, 1, 12])
    if each(false, true) { flip_byte("people.ecc", 30) }
    for command in flat_file_users { expect_no_change(command, needs_repair) }
    expect run_command(repair_people).exit_code == 0 and reads_back(samples.mixed())
  })
}

test "one sound page is enough to tell a protected file from a flat one" with scenarios {
  with_protected(samples.mixed(), () => {
    sound = each(2..12)
    blank_slots(List.filled_by(13, slot => slot).filter(slot => slot != sound))
    expect run_command("verify people") == refusal(4, "page 0 is damaged")
    for command in flat_file_users { expect_no_change(command, needs_repair) }

    blank_slots([sound])
    expect run_command("verify people") == refusal(2, "a flat file has no checksums to verify")
    expect run_command("status people") == flat
  })
}

test "an ecc file that doesn't know the file is ignored" with scenarios {
  with_protected(samples.mixed(), () => {
    make_ecc_unusable(each(UnusableEcc.all))
    blank_slots([0, 1, 12])
    expect run_command("status people") == flat and run_command(start) == paged
  })
}

test "a flat file that's put back beside its ecc file is flat, even at the same size"
    with scenarios {
  records = samples.records([(:sparse, 12)])
  with_protected(records, () => {
    expect contents().size == records.join("").size
    write_file("people", records.join(""))
    set_access("people.ecc", each(0o644, 0), 0)
    expect run_command("status people") == flat and reads_back(records)
    expect run_command("plan people --layout layout").exit_code == 0
    expect run_command(start) == paged
  })
}

test "no disk failure lets a protected file pass for a flat one" with scenarios {
  with_protected(samples.mixed(), () => {
    blank_slots([0, 1, 12])
    (before, command) = (all_files(), each(start, get_edges))
    result = simulate(() => run_command(command))
    expect result.exit_code != 0 and result.stdout == "" and all_files() == before
  })
}

test "a reader doesn't take a file for a flat one when a repair overtakes it" with scenarios {
  with_protected(samples.mixed(), () => {
    blank_slots([0, 1, 12])
    check_concurrent(each("get people 1 --layout layout", "status people"), repair_people)
  })
}

// 5,000 records that each end in their own CRC-32C. Their binary flag makes them malformed.
fn payroll(pay: Int) -> List<u8> {
  var records = List<u8>()
  for id in 1..=5000 {
    row = "{id.zero_pad(5)}{pay.zero_pad(6)}\u{0}"
    records.extend(row)
    records.put_le32(crc.crc32c(0, row))
  }

  records
}

const payroll_layout = "id 5 digits\npay 6 digits\nflag 1 text\ncrc 4 text\n"

test "another file's page is damage, though each record ends in its own CRC-32C" with scenarios {
  with_records([], () => {
    write_file("layout", payroll_layout)
    other = another_file(payroll(9999), start_whole).file
    write_file("people", payroll(1111))
    expect run_command("{start_whole} --protect") == paged_and_protected
    whole = contents()

    replace_slot(3, slot_of(other, 3))
    expect run_command("get people 1300") == refusal(4, "page 8 is damaged")
    expect run_command("verify people").stdout
      == "stretch 1, records 1 to 5000: page 8 is damaged\n"
    expect_no_change(go_back, needs_repair)
    expect run_command(repair_people) == repair_report(whole, [3])
    expect run_command(go_back) == flat and contents() == payroll(1111)
  })
}

test "a changed record is noticed, though it ends in its own CRC-32C" with scenarios {
  with_records([], () => {
    write_file("layout", payroll_layout)
    write_file("people", payroll(1111))
    expect run_command("{start_whole} --stop-at 0").exit_code == 0
    write_file("people", concat([payroll(9999)[..16], contents()[16..]]))
    expect run_command("verify people").stdout == "stretch 1, records 1 to 5000: it has changed\n"
    expect run_command(start_whole) == has_changed
  })
}

type Carried = crc32c | crc32 | crc64 | both_crc32s | sum | xxh32 | xxh64

// A malformed record of 1,024 bytes, with a checksum of all that's before it.
fn self_checked(number: Int, pay: u32, carried: Carried) -> List<u8> {
  var record = concat([[0], "Record {number}".pad_end(1000), pay.le_bytes()])
  match carried {
    :crc32c => record.put_le32(crc.crc32c(0, record))
    :crc32 => record.put_le32(crc.crc32(0, record))
    :crc64 => record.put_le64(crc.crc64(0, record))
    :both_crc32s => {
      record.put_le32(crc.crc32(0, record))
      record.put_le32(crc.crc32c(0, record))
    }
    :sum => record.push(u8.wrap(-record.sum(byte => Int(byte))))
    :xxh32 => record.put_le32(xxh.xxh32(record))
    :xxh64 => record.put_le64(xxh.xxh64(record))
  }

  record.grow_to(samples.width, 0)
  record
}

test "no checksum that records carry lets one pass for another, in a page or out of one" (
  pay: u32,
  difference: u32,
) with scenarios {
  carried = each(Carried.all)
  own = List.filled_by(12, index => self_checked(index + 1, pay, carried)).join([])
  stranger = self_checked(1, pay ^ max(difference, 1), carried)
  with_records([], () => {
    other = another_file(concat([stranger, own[samples.width..]])).file
    write_file("people", own)
    expect run_command("{start} --stop-at 0").exit_code == 0
    begun = back_up()
    write_file("people", concat([stranger, contents()[samples.width..]]))
    expect run_command("verify people").exit_code == 4 and run_command(start) == has_changed

    put_back(begun)
    expect run_command(start_protected) == paged_and_protected
    whole = contents()
    at = whole.find_bytes(own[..samples.width]) else panic("it's kept verbatim")
    slot = at / pages.size

    // The stranger comes by itself, and then with its whole page.
    for (from, to) in [(at, at + samples.width), (slot * pages.size, (slot + 1) * pages.size)] {
      write_file("people", concat([whole[..from], other[from..to], whole[to..]]))
      expect run_command("get people 1") == refusal(4, "page 2 is damaged")
      expect run_command(repair_people) == repair_report(whole, [slot]) and contents() == whole
    }
  })
}

// These are the bytes that the last build with CRCs left, for four records in two stretches.
test "files whose checksums are all CRCs are refused, and left alone" with scenarios {
  (no_owner, owner) = ("0000000000000000", "c658b96afb45056e")
  label_hex = "844223bb3e0495fcaf1b9d9c0f6d1fc658b96afb45056e1842839a125e9913a403041820"
  label = old_page(0, no_owner + label_hex)
  catalog = old_page(
    1,
    "{owner}83e9b43eb64ed802582269642033206469676974730a6e616d65203420746578740a656e64696e67206c660a"
      + "a2032f3e87ab50b7011bf1b4867900011bf07c358d01",
  )
  first = old_page(2, "{owner}10000000000000001e0000000000000000013103416e6e00013203426f62")
  second = old_page(3, "{owner}100000000000000020000000000000000108307833437920200a000134024469")
  stamp = old_page(0, "{no_owner}8277126ae1c1ec3001{label_hex}")
  job = old_page(0, "{no_owner}83b416241f6ae11fae3e6b22844d5857e0{label_hex}")
  blank = List.filled(pages.size, u8(0))
  unfinished =
    concat([samples.tiny, blank[samples.tiny.size..], catalog, first, blank, stamp, stamp, label])

  with_records([], () => {
    for backup in [
      Backup { file: unfinished, job },
      Backup { file: unfinished, job: none },
      Backup { file: concat([label, catalog, first, second]), job: none },
    ] {
      put_back(backup)
      expect_every_command_to_refuse(old_format)
    }

    // Only its ecc file tells this from a flat one.
    write_file("people", concat([blank, blank, first, blank]))
    write_file("people.ecc", old_page(0, "{no_owner}81296c{label_hex}"))
    for command in flat_file_users + ecc_checkers + [repair_people] {
      expect_no_change(
        command,
        refusal(4, "the .ecc file is in an older format: use the repage that made it"),
      )
    }

    write_file("people", samples.tiny)
    expect run_command(start) == paged
  })
}

const wrong_label = refusal(4, "the file is damaged: its label seems to be another file's")

test "another file's records aren't printed, though its label and catalog came too" with scenarios {
  with_people_and_parsons(10_000, parsons => {
    (whole, saved) = (contents(), ecc_file())
    expect whole.size == 59 * pages.size
    for slot in 0..3 { replace_slot(slot, slot_of(parsons.file, slot)) }
    if each(false, true) { remove_file("people.ecc") }
    for command in ["get people 1", "status people"] { expect_no_change(command, wrong_label) }

    write_file("people.ecc", saved)
    expect run_command(repair_people) == repair_report(whole, [0, 1, 2]) and contents() == whole
  })
}

// The slots of a finished file's label and catalog, and of its first page of records.
fn leading_slots(file: [u8]) -> List<Int> {
  label = store.unseal_single<Label>(slot_of(file, 0)) else panic("the file is finished")
  count = 2 + pages.needed_for(label.catalog_size)
  List.filled_by(count, page => Int(label.geometry.slot(:settled, page)))
}

test "no command answers for another file, when up to a quarter of the pages are that one's" (
  runs: Runs,
  stretch_size: u16,
  position: u16,
  length: u8,
) with scenarios {
  set_time_limit(120s)
  records = many_records() + samples.records(runs)
  go_on = "convert people --layout layout --stretch {stretch_size} --allowance 8M"
  with_records(records, () => {
    other = another_file(nearly(records), go_on).file
    expect run_command(go_on) == paged
    status = run_command("status people")

    count = other.size / pages.size
    first = Int(position) % count
    run = List.filled_by(min(Int(length) % (count / 4 - 3), count - first), index => first + index)
    for slot in run { replace_slot(slot, slot_of(other, slot)) }
    leading = leading_slots(other)
    if not leading.any(slot => run.has(slot)) { expect run_command("status people") == status }

    for slot in leading { replace_slot(slot, slot_of(other, slot)) }
    for command in [
      "get people 1",
      "status people",
      "plan people",
      go_on,
      "reverse people --allowance 8M",
    ] {
      expect_no_change(command, wrong_label)
    }

    expect run_command("verify people").stdout.contains("is damaged")
  })
}
