// Tests of `convert`, without `--protect`.
import file_details
import server/scenarios {
  CommandResult, main_host, read_file, read_file_bytes, run_command, write_file,
}
import /src/pages
import /src/samples { paged_size, peak_size }
import ./helpers/checks { edges_read_back, expect_no_change, is_original }
import ./helpers/commands { flat, go_back, mixed_summary, paged, refusal, start }
import ./helpers/machine { contents, with_records, with_tiny_records }

test "convert leaves a page file of the planned size, which stands alone" with scenarios {
  with_records(samples.mixed(), () => {
    expect run_command(start) == paged
    expect contents().size == paged_size
      and contents().chunks(pages.size).all(page => pages.is_page(page))
    expect read_file("people.job") is none
    expect run_command("plan people") == CommandResult { stdout: mixed_summary }

    before = contents()
    expect run_command(start) == paged and contents() == before
  })
}

test "a job that's stopped and resumed makes the same page file" with scenarios {
  with_records(samples.mixed(), () => {
    expect run_command(start) == paged
    expected = contents()

    write_file("people", samples.mixed().join(""))
    stop = each(0..5)
    expect run_command("{start} --stop-at {stop}").stdout
      .contains("unfinished, with {stop} stretch")
    expect contents().size + 2 * pages.size == peak_size
    expect read_file_bytes("people.job")?.size == pages.size
    expect run_command("convert people") == paged and contents() == expected
  })
}

test "starting needs a layout and an allowance, and resuming refuses another layout"
    with scenarios {
  with_records(samples.mixed(), () => {
    expect run_command("convert people --allowance 1M") == refusal(2, "a flat file needs --layout")
    expect run_command("convert people --layout layout")
      == refusal(2, "starting a job needs --allowance")
    expect run_command("{start} --stop-at 1").exit_code == 0
    write_file("layout", "everything 1024 text")
    expect run_command(start) == refusal(2, "the job began with a different layout")
  })
}

test "a job that's started through a link is the file's own job" with scenarios {
  with_records(samples.mixed(), () => {
    main_host().run_function(() => {
      file_details.make_symlink("people", "link") catch _ { panic("the name is free") }
    })

    expect run_command("{start.replace("people", "link")} --stop-at 2").exit_code == 0
    expect edges_read_back()
    expect run_command(go_back) == flat and is_original(samples.mixed())
  })
}

test "four tiny records, in stretches of one" with scenarios {
  with_tiny_records(() => {
    expect run_command("plan layout --layout people")
      == refusal(2, "invalid layout: line 1: expected NAME WIDTH KIND, or `ending` and lf or crlf")

    expect run_command("convert people --layout layout --allowance 1M --stretch 8 --stop-at 2")
      == CommandResult { stdout: "state:      unfinished, with 2 stretches converted\n" }
    expect run_command("get people 4 2 3")
      == CommandResult { stdout: "004Di  \n002Bob \n0x3Cy  \n" }
    expect run_command("reverse people --stop-at 1")
      == CommandResult { stdout: "state:      unfinished, with 1 stretch converted\n" }

    write_file("people", samples.tiny)
    expect run_command("convert people")
      == refusal(4, "the file doesn't match the .job file beside it")
  })
}

test "five records that end in CRLF are planned, converted in two runs and read" with scenarios {
  summary = """
    records:    5 (3 malformed)
    stretches:  3 (0 shrink, 3 grow)
    flat size:  38
    paged size: 20480 (+20442)
    peak space: 40960 (+40922)

    """
  rows = """
    stretch\tflat\tpaged\tchange\tmalformed
    1\t18\t4096\t+4078\t0
    2\t18\t4096\t+4078\t2
    3\t2\t4096\t+4094\t1

    """
  paused = "state:      unfinished, with 1 stretch converted\n"
  no_room = refusal(3, "the job needs 40960 bytes at its peak, and the allowance is 40959")
  with_records(["01 -12 \r\n02     \r\n03   - \r\n04  12x\r\n05"], () => {
    write_file("layout", "id 2 digits\nsum 4 number\nspare 1 filler\nending crlf\n")
    options = "--layout layout --stretch 18"
    expect_no_change("plan people {options} --list", CommandResult { stdout: summary + rows })
    expect_no_change("convert people {options} --allowance +40921", no_room)
    expect run_command("convert people {options} --allowance +40922 --stop-at 1")
      == CommandResult { stdout: paused }
    expect_no_change("status people", CommandResult { stdout: paused + summary })
    expect run_command("convert people --protect") == CommandResult {
      ..refusal(2, "the file needs 94336 bytes to be protected, and that needs --allowance"),
      stdout: paged.stdout,
    }

    expect_no_change("get people 5 1 3", CommandResult { stdout: "0501 -12 \r\n03   - \r\n" })
    expect_no_change("get people 6", refusal(2, "there's no record 6, as the file has 5"))
    expect_no_change("reverse people --allowance 40959", no_room)
  })
}
