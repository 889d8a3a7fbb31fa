// Tests of `reverse`, of a plain file and then of a protected one.
import server/scenarios { main_host, read_file_bytes, run_command, write_file }
import /src/pages
import /src/samples { many_records, peak_size }
import ./helpers/checks { expect_no_change, is_original }
import ./helpers/commands { flat, go_back, needs_repair, one_byte_short, paged, refusal, start }
import ./helpers/machine {
  all_files, contents, file_names, slot_of, space_taken, with_protected, with_records,
}
import ./helpers/tampering { another_file, blank_slots, flip_byte, replace_slot }

test "reverse restores the original from wherever the frontier stands" with scenarios {
  with_records(samples.mixed(), () => {
    expect run_command("{start} --stop-at {each(0..=5)}").exit_code == 0
    expect run_command(go_back) == flat and is_original(samples.mixed())
    expect run_command(go_back) == flat and is_original(samples.mixed())
  })
}

test "a job can turn around, and still makes the same page file" with scenarios {
  with_records(samples.mixed(), () => {
    expect run_command(start) == paged
    expected = contents()
    expect run_command("{go_back} --stop-at 5") == paged

    stop = each(1..5)
    expect run_command("{go_back} --stop-at {stop}").stdout
      .contains("unfinished, with {stop} stretch")
    expect run_command("convert people") == paged and contents() == expected
  })
}

test "an empty file and a tiny one go there and back" with scenarios {
  records: List<Text> = [each("", "x")]
  with_records(records, () => {
    expect run_command(start) == paged
    expect run_command(go_back) == flat and is_original(records)
  })
}

test "neither command moves the frontier the other's way" with scenarios {
  with_records(samples.mixed(), () => {
    stopped = run_command("{start} --stop-at 3")
    before = contents()
    expect run_command(each("{start} --stop-at 1", "{go_back} --stop-at 4")) == stopped
    expect stopped.exit_code == 0 and contents() == before
  })
}

test "reverse stops at a damaged page, and goes on once that's repaired" with scenarios {
  with_records(samples.mixed(), () => {
    expect run_command(start) == paged
    flip_byte("people", pages.size + 100)
    expect run_command(go_back) == refusal(4, "page 6 is damaged")
    expect run_command("get people 12 25").stdout == samples.mixed()[11] + samples.mixed()[24]

    flip_byte("people", pages.size + 100)
    expect run_command(go_back) == flat and is_original(samples.mixed())
  })
}

test "reverse changes nothing in a protected file that's damaged" with scenarios {
  with_protected(samples.mixed(), () => {
    (whole, other, slot) = (contents(), another_file(many_records().join("")).file, each(0..13))
    if each(false, true) { flip_byte("people.ecc", 30) }
    for page in [
      slot_of(other, slot),
      slot_of(whole, (slot + 1) % 13),
      "x".repeat(pages.size).bytes,
    ] {
      replace_slot(slot, page)
      expect_no_change(go_back, needs_repair)
    }

    blank_slots([0, 1, 12])
    expect_no_change(go_back, needs_repair)
  })
}

test "a reverse that's refused, or has nothing to do, keeps the ecc file" with scenarios {
  with_protected(samples.mixed(), () => {
    expect_no_change("reverse people", refusal(2, "starting a job needs --allowance"))
    expect_no_change("reverse people --allowance {peak_size - 1}", one_byte_short)
    expect_no_change("{go_back} --stop-at 5", paged)

    write_file("people", samples.mixed().join(""))
    expect_no_change(go_back, flat)
  })
}

test "reverse removes the ecc file before it takes its working space" with scenarios {
  with_protected(samples.mixed(), () => {
    main_host().edit_disk(disk => { disk.free_bytes = 0 })
    expect run_command("reverse people --allowance {peak_size}") == flat
    expect is_original(samples.mixed()) and file_names() == ["layout", "people"]
  })
}

test "a reverse that's interrupted leaves the file protected, or with no ecc file" with scenarios {
  set_time_limit(120s)
  with_protected(samples.mixed(), () => {
    before = all_files()
    _ = simulate(() => run_command(go_back))
    expect all_files() == before
      or (read_file_bytes("people.ecc") is none and space_taken() <= peak_size)
    expect run_command(go_back) == flat and is_original(samples.mixed())
  })
}
