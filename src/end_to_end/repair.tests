// Tests of `repair`: what it mends, what it refuses, and how it survives being interrupted.
import server/scenarios {
  CommandResult, main_host, power_loss, remove_file, run_command, write_file,
}
import /src/pages
import /src/samples { Runs, many_records, paged_size }
import ./helpers/checks { expect_no_change, is_original, repair_report }
import ./helpers/commands {
  bad_ecc_file, flat, go_back, has_a_job, missing_ecc_file, refusal, repair_people,
}
import ./helpers/kills { kill_at }
import ./helpers/machine { contents, ecc_file, slot_of, with_protected }
import ./helpers/tampering {
  UnusableEcc, another_file, blank_slots, flip_byte, make_ecc_unusable, nearly, replace_slot,
  with_people_and_parsons,
}

type Harm = flipped(at: u16) | blank | misplaced(from: u8) | foreign
type Harms = List<Harm> where it.size <= 16

const wrong_ecc_file = refusal(4, "the .ecc file seems to be another file's")

test "any run of up to 16 damaged pages is repaired, and the original comes back" (
  runs: Runs,
  position: u8,
  harms: Harms,
) with scenarios {
  set_time_limit(120s)
  records = samples.records(runs) + samples.mixed()
  with_protected(records, () => {
    (whole, other) = (contents(), another_file(nearly(records)).file)
    count = whole.size / pages.size
    first = Int(position) % count
    var damaged = List<Int>()
    for slot in first..min(first + harms.size, count) {
      match harms[slot - first] {
        :flipped(at) => flip_byte("people", slot * pages.size + Int(at) % pages.size)
        :blank => blank_slots([slot])
        :misplaced(from) => replace_slot(slot, slot_of(whole, Int(from) % count))
        :foreign => replace_slot(slot, slot_of(other, slot))
      }

      if slot_of(contents(), slot) != slot_of(whole, slot) { damaged.push(slot) }
    }

    // A file isn't repaired if it's half another's, or has no sound page at all.
    if count - damaged.size <= damaged.count(slot => harms[slot - first] == :foreign) {
      expect_no_change(repair_people, wrong_ecc_file)
      return
    }

    main_host().edit_disk(disk => { disk.free_bytes = 0 })
    expect run_command(repair_people) == repair_report(whole, damaged) and contents() == whole
    main_host().edit_disk(disk => { disk.free_bytes = 1 << 20 })
    expect run_command(go_back) == flat and is_original(records)
  })
}

test "a run of just 16 pages is repaired wherever it lies" with scenarios {
  set_time_limit(120s)
  with_protected(many_records(), () => {
    whole = contents()
    expect whole.size == 43 * pages.size
    for first in 0..=43 - 16 {
      slots = List.filled_by(16, index => first + index)
      blank_slots(slots)
      expect run_command(repair_people) == repair_report(whole, slots) and contents() == whole
    }
  })
}

test "with worse damage, repair mends what it can and leaves the rest" with scenarios {
  with_protected(many_records(), () => {
    whole = contents()
    for slot in 5..=21 { flip_byte("people", slot * pages.size + 30) }
    expect run_command(repair_people)
      == repair_report(whole, List.filled_by(15, index => 6 + index), lost: [5, 21])
    expect_no_change(repair_people, repair_report(whole, [], lost: [5, 21]))

    for slot in [5, 21] { flip_byte("people", slot * pages.size + 30) }
    expect contents() == whole
  })
}

test "a destroyed label is mended whatever else is damaged, but another file's isn't"
    with scenarios {
  with_protected(many_records(), () => {
    (whole, other) = (contents(), another_file(nearly(many_records())).file)
    blank_slots([0, 16])
    expect run_command(repair_people) == repair_report(whole, [0, 16]) and contents() == whole

    // This is the other file, with one stray page of the protected one's.
    write_file("people", other)
    replace_slot(7, slot_of(whole, 7))
    expect_no_change(repair_people, wrong_ecc_file)
  })
}

// What may happen to an ecc file. A shift by 4,104 bytes puts a parity in the next one's place.
type EccHarm =
  | flip(at: u32)
  | zero(at: u32, size: u16)
  | splice(at: u32, size: u16)
  | shift(at: u32, parities: u8)
  | cut(at: u32)

fn harmed(take saved: List<u8>, harm: EccHarm, foreign: [u8]) -> List<u8> {
  :flip(position)
    | :zero(position, _)
    | :splice(position, _)
    | :shift(position, _)
    | :cut(position) = harm
  at = Int(position) * 1021 % saved.size
  match harm {
    :flip(_) => saved[at] ^= 1
    :zero(_, size) => saved[at..min(at + size, saved.size)].fill(0)
    :splice(_, size) => for index in at..min(at + size, saved.size) {
      saved[index] = foreign[index]
    }
    :shift(_, parities) => {
      from = min(at + Int(parities % 16) * 4104, saved.size)
      saved.copy_items(from, at, saved.size - from)
    }
    :cut(_) => saved.truncate(at + 1)
  }

  saved
}

type EccHarms = List<EccHarm> where it.size <= 4

test "whatever happens to either file, repair writes just the right pages, and says which" (
  damaged: List<u8>,
  forged: u8?,
  harms: EccHarms,
  is_small: Bool,
) with scenarios {
  set_time_limit(120s)
  records = if is_small { samples.mixed() } else { many_records() }
  with_protected(records, () => {
    (whole, foreign) = (contents(), another_file(nearly(records)).ecc)
    slots = List.filled_by(whole.size / pages.size, slot => slot)
    for harm in harms { write_file("people.ecc", harmed(ecc_file(), harm, foreign)) }
    if forged is some(choice) {
      slot = 1 + Int(choice) % (slots.size - 1)
      own = slot_of(whole, slot)
      replace_slot(slot, pages.seal(own.load_le64(12), Size(own.load_le64(4)), "forged"))
    }

    blanked = slots.filter(slot => damaged.any(choice => Int(choice) % slots.size == slot))
    blank_slots(blanked)
    (before, saved) = (contents(), ecc_file())
    result = run_command(repair_people)
    after = contents()
    written = slots.filter(slot => slot_of(after, slot) != slot_of(before, slot))
    expect after.size == before.size and ecc_file() == saved
    expect written.all(slot => blanked.has(slot) and slot_of(after, slot) == slot_of(whole, slot))
    if result.stdout == "" {
      expect result.exit_code == 4 and written.is_empty()
      expect not harms.is_empty() or blanked == slots
    } else {
      expect result == repair_report(whole, written, blanked.filter(slot => not written.has(slot)))
    }
  })
}

test "damage to a part of the ecc file loses only the pages that need that part" with scenarios {
  with_protected(samples.mixed(), () => {
    (whole, foreign) = (contents(), another_file(nearly(samples.mixed())).ecc)
    (own, last) = (ecc_file(), ecc_file().size - pages.size)
    (saved, lost) = each(
      (concat(["x", own[1..]]), List<Int>()),
      (concat([foreign[..pages.size], own[pages.size..]]), List<Int>()),
      (concat([own[..last], foreign[last..]]), List<Int>()),
      (
        concat([
          own[..3 * pages.size],
          foreign[3 * pages.size..5 * pages.size],
          own[5 * pages.size..],
        ]),
        List.filled(1, 2),
      ),
      (copy own[..8 * pages.size], List.filled(1, 12)),
    )
    write_file("people.ecc", saved)
    blank_slots([0, 2, 12])
    expect run_command(repair_people)
      == repair_report(whole, [0, 2, 12].filter(slot => not lost.has(slot)), lost)
  })
}

test "repair refuses a file that has a job file, or no ecc file" with scenarios {
  with_protected(samples.mixed(), () => {
    saved = ecc_file()
    remove_file("people.ecc")
    expect_no_change(repair_people, missing_ecc_file)

    expect run_command("{go_back} --stop-at 3").exit_code == 0
    write_file("people.ecc", saved)
    if each(false, true) { write_file("people.job", "x") }
    expect_no_change(repair_people, has_a_job)
  })
}

test "repair refuses an ecc file that it can't use" with scenarios {
  with_protected(samples.mixed(), () => {
    how = each(UnusableEcc.all)
    make_ecc_unusable(how)
    blank_slots([each(0, 3)])
    expect_no_change(repair_people, if how == :foreign { wrong_ecc_file } else { bad_ecc_file })
  })
}

test "repair refuses a file that has the wrong size, or no sound page" with scenarios {
  with_protected(samples.mixed(), () => {
    blank_slots([3])
    write_file("people", (contents() + [0]).first_items(each(0, 12 * pages.size, paged_size + 1)))
    expect_no_change(
      repair_people,
      refusal(
        4,
        "the .ecc file seems to be another file's, unless this one's size should be 53248 bytes",
      ),
    )

    write_file("people", "x".repeat(paged_size))
    expect_no_change(repair_people, wrong_ecc_file)
  })
}

test "one page of another file's doesn't let its ecc file repair this one" with scenarios {
  with_people_and_parsons(4000, parsons => {
    replace_slot(20, slot_of(parsons.file, 20))
    write_file("people.ecc", parsons.ecc)
    expect_no_change(repair_people, wrong_ecc_file)
    expect run_command("get people 2000").stdout == samples.example(2000)[1999]
    expect run_command("verify people") == CommandResult {
      exit_code: 4,
      stdout: "stretch 1, records 1 to 4000: page 20 is damaged\n",
      stderr: wrong_ecc_file.stderr + "repage: found damage in 1 of the stretches\n",
    }
  })
}

// Runs of slots that each come from one of three files, or are blank.
type Origin = Int where 0 <= it <= 2

type Patches = List<(Origin?, u8, u8)> where it.size <= 6

test "repair writes only to a file that's more the ecc file's than any other's" (
  patches: Patches,
  protected_one: Origin,
) with scenarios {
  set_time_limit(120s)
  records = samples.records([(:dense, 36)]) + samples.mixed()
  with_protected(records, () => {
    files =
      ["Name", "Nome", "Nume"].map(word => { another_file(records.join("").replace("Name", word)) })

    count = contents().size / pages.size
    var origins: List<Origin?> = List.filled_by(count, _ => Origin.of(0))
    for (origin, position, length) in patches {
      first = Int(position) % count
      for slot in first..min(first + 1 + Int(length) % count, count) {
        origins[slot] = origin
        if origin is some(from) {
          replace_slot(slot, slot_of(files[from].file, slot))
        } else {
          blank_slots([slot])
        }
      }
    }

    write_file("people.ecc", files[protected_one].ecc)
    shares = [0, 1, 2].map(file => origins.count(origin => origin is some(from) and from == file))
    if shares.count(share => share >= shares[protected_one]) == 1 {
      expect run_command(repair_people).stdout.ends_with(" lost\n")
      expect not run_command("verify people").stderr.contains(".ecc")
      return
    }

    expect_no_change(repair_people, wrong_ecc_file)
    if run_command("status people") == flat { return }
    checked = run_command("verify people")
    expect checked.exit_code == 4 and checked.stderr.contains(".ecc")
  })
}

test "a file that's just half another's isn't repaired, and one with a page less is"
    with scenarios {
  records = samples.records([(:dense, 24)])
  with_protected(records, () => {
    (whole, other) = (contents(), another_file(nearly(records)).file)
    expect whole.size == 10 * pages.size
    first = each(0, 3, 5)
    slots = List.filled_by(5, index => first + index)
    for slot in slots { replace_slot(slot, slot_of(other, slot)) }
    expect_no_change(repair_people, wrong_ecc_file)

    replace_slot(slots[4], slot_of(whole, slots[4]))
    expect run_command(repair_people) == repair_report(whole, slots[..4]) and contents() == whole
  })
}

test "after a kill, a power cut or a disk failure, repair mends just as much" with scenarios {
  set_time_limit(120s)
  with_protected(many_records(), () => {
    blank_slots([5, 21])
    mended = contents()
    blank_slots([0, 1, 16, 42])
    _ = simulate(() => run_command(repair_people))

    // A page whose sync failed reads as sound for as long as the system has it in memory, and
    // repair mustn't write over that.
    main_host().edit_disk(disk => if disk.has_lost_writes() { disk.drop_cache() })
    expect run_command(repair_people).stdout.ends_with(" 2 lost\n")
    power_loss()
    expect contents() == mended
  })
}

test "a repair that's run again after a kill survives a power cut" with scenarios {
  set_time_limit(120s)
  with_protected(samples.mixed(), () => {
    (whole, operation) = (contents(), each(1..=50))
    blank_slots([0, 1, 12])
    power_loss()
    expect not kill_at(operation, repair_people) or operation < 50
    expect run_command(repair_people).exit_code == 0
    power_loss()
    expect contents() == whole
  })
}
