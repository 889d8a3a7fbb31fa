// Another file's pages never pass for this one's.
import server/scenarios { remove_file, run_command, write_file }
import /src/catalog { Label }
import /src/formats
import /src/pages
import /src/samples { Runs, many_records }
import ./helpers/checks { expect_every_command_to_refuse, expect_no_change, repair_report }
import ./helpers/commands { Stop, flat, get_all, go_back, paged, refusal, start, repair_people }
import ./helpers/kills { back_up_after_each_kill }
import ./helpers/machine {
  contents, ecc_file, file_names, put_back, slot_of, with_finished_file, with_records,
}
import ./helpers/tampering {
  another_file, flip_byte, nearly, replace_slot, with_people_and_parsons,
}

// Starts with the finished sample, which has one page of a file that differs only in record 13.
fn with_foreign_page(slot: Int, scene: fn()) {
  with_finished_file(() => {
    other = another_file(samples.mixed().join("").replace("Name 13", "Nome 13")).file
    replace_slot(slot, slot_of(other, slot))
    scene()
  })
}

test "another file's records aren't printed, even from a page with the right number"
    with scenarios {
  with_foreign_page(1, () => {
    expect run_command("get people 13") == refusal(4, "page 6 is damaged")
  })
}

test "another file's records aren't restored, even from a page with the right number"
    with scenarios {
  with_foreign_page(1, () => {
    expect run_command("verify people").stdout == "stretch 2, records 13 to 24: page 6 is damaged\n"
    expect run_command(go_back) == refusal(4, "page 6 is damaged")
  })
}

test "other records aren't restored, even from a page that passes for this file's" with scenarios {
  with_foreign_page(1, () => {
    owner_in = [1, 2].map(slot => slot_of(contents(), slot).load_le64(12))
    replace_slot(
      1,
      pages.seal(owner_in[1], 6, pages.unseal(owner_in[0], 6, slot_of(contents(), 1)) catch _ {
        panic("it's sound")
      }),
    )
    expect run_command("verify people").stdout == "stretch 2, records 13 to 24: it has changed\n"
    expect run_command(go_back)
      == refusal(4, "stretch 2 doesn't have the records that were measured")
  })
}

test "no page of another file is taken for this one's, however little the files differ" (
  runs: Runs,
  stretch_size: u16,
  stop: Stop?,
  changed_at: u32,
  choice: u16,
) with scenarios {
  set_time_limit(120s)
  records = samples.records(runs) + samples.mixed()
  stop_option = if stop is some(count) { "--stop-at {count}" } else { "" }
  command = "convert people --layout layout --stretch {stretch_size} --allowance 1M {stop_option}"
  with_records(records, () => {
    flip_byte("people", Int(changed_at) % contents().size)
    expect run_command(command).exit_code == 0
    other = contents()
    expect run_command(go_back) == flat
    write_file("people", records.join(""))
    expect run_command(command).exit_code == 0

    own = contents()
    slots = List.filled_by(min(own.size, other.size) / pages.size, slot => slot).filter(slot => {
      pages.is_page(slot_of(own, slot))
        and pages.is_page(slot_of(other, slot))
        and slot_of(own, slot) != slot_of(other, slot)
    })

    if slots.is_empty() { return }
    slot = slots[Int(choice) % slots.size]
    replace_slot(slot, slot_of(other, slot))

    got = run_command(get_all(records))
    expect records.join("").starts_with(got.stdout)
    expect got.exit_code == if got.stdout == records.join("") { 0 } else { 4 }

    // The label says whose the other pages are, so there's nothing to tell that it's the odd one.
    number = slot_of(own, slot).load_le64(4)
    if number == 0 { return }
    checked = run_command("verify people")
    expect got.exit_code == 4 and checked.exit_code == 4
    expect (checked.stdout + checked.stderr).contains("page {number} is damaged")
  })
}

test "another file's catalog is refused" with scenarios {
  with_foreign_page(8, () => {
    expect_every_command_to_refuse(refusal(4, "page 1 is damaged"))
  })
}

const wrong_label = refusal(4, "the file is damaged: its label seems to be another file's")

test "another file's records aren't printed, though its label and catalog came too" with scenarios {
  with_people_and_parsons(10_000, parsons => {
    (whole, saved) = (contents(), ecc_file())
    expect whole.size == 59 * pages.size
    for slot in 0..3 { replace_slot(slot, slot_of(parsons.file, slot)) }
    if each(false, true) { remove_file("people.ecc") }
    for command in ["get people 1", "status people"] { expect_no_change(command, wrong_label) }

    write_file("people.ecc", saved)
    expect run_command(repair_people) == repair_report(whole, [0, 1, 2]) and contents() == whole
  })
}

// The slots of a finished file's label and catalog, and of its first page of records.
fn leading_slots(file: [u8]) -> List<Int> {
  label = formats.unseal_single<Label>(slot_of(file, 0)) else panic("the file is finished")
  count = 2 + pages.needed_for(label.catalog_size)
  List.filled_by(count, page => Int(label.geometry.slot(:settled, page)))
}

test "no command answers for another file, when up to a quarter of the pages are that one's" (
  runs: Runs,
  stretch_size: u16,
  position: u16,
  length: u8,
) with scenarios {
  set_time_limit(120s)
  records = many_records() + samples.records(runs)
  go_on = "convert people --layout layout --stretch {stretch_size} --allowance 8M"
  with_records(records, () => {
    other = another_file(nearly(records), go_on).file
    expect run_command(go_on) == paged
    status = run_command("status people")

    count = other.size / pages.size
    first = Int(position) % count
    run = List.filled_by(min(Int(length) % (count / 4 - 3), count - first), index => first + index)
    for slot in run { replace_slot(slot, slot_of(other, slot)) }
    leading = leading_slots(other)
    if not leading.any(slot => run.has(slot)) { expect run_command("status people") == status }

    for slot in leading { replace_slot(slot, slot_of(other, slot)) }
    for command in [
      "get people 1",
      "status people",
      "plan people",
      go_on,
      "reverse people --allowance 8M",
    ] {
      expect_no_change(command, wrong_label)
    }

    expect run_command("verify people").stdout.contains("is damaged")
  })
}

test "convert --protect checks its allowance and tidies a job away before it doubts the label"
    with scenarios {
  with_records(samples.mixed(), () => {
    backups = back_up_after_each_kill(start)
    put_back(backups.last_where(left => left.job is not none) else panic("a job has a job file"))
    (own, other) = (contents(), another_file(nearly(samples.mixed())).file)
    write_file("people", other)
    for slot in leading_slots(own) { replace_slot(slot, slot_of(own, slot)) }

    expect_no_change(
      "convert people --protect --allowance 1K",
      refusal(3, "converting and protecting needs 127104 bytes, and the allowance is 1024"),
    )
    expect run_command("{start} --protect") == wrong_label and file_names() == ["layout", "people"]
  })
}
