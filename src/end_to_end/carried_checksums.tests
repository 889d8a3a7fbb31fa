// Records that carry their own checksums never pass for each other.
import crc
import xxh
import server/scenarios { run_command, write_file }
import /src/pages
import /src/samples
import ./helpers/checks { expect_no_change, repair_report }
import ./helpers/commands {
  flat, go_back, has_changed, needs_repair, paged_and_protected, refusal, repair_people, start,
  start_protected, start_whole,
}
import ./helpers/machine { back_up, contents, put_back, slot_of, with_records }
import ./helpers/tampering { another_file, replace_slot }

// 5,000 records that each end in their own CRC-32C. Their binary flag makes them malformed.
fn payroll(pay: Int) -> List<u8> {
  var records = List<u8>()
  for id in 1..=5000 {
    row = "{id.zero_pad(5)}{pay.zero_pad(6)}\u{0}"
    records.extend(row)
    records.put_le32(crc.crc32c(0, row))
  }

  records
}

const payroll_layout = "id 5 digits\npay 6 digits\nflag 1 text\ncrc 4 text\n"

test "another file's page is damage, though each record ends in its own CRC-32C" with scenarios {
  with_records([], () => {
    write_file("layout", payroll_layout)
    other = another_file(payroll(9999), start_whole).file
    write_file("people", payroll(1111))
    expect run_command("{start_whole} --protect") == paged_and_protected
    whole = contents()

    replace_slot(3, slot_of(other, 3))
    expect run_command("get people 1300") == refusal(4, "page 8 is damaged")
    expect run_command("verify people").stdout
      == "stretch 1, records 1 to 5000: page 8 is damaged\n"
    expect_no_change(go_back, needs_repair)
    expect run_command(repair_people) == repair_report(whole, [3])
    expect run_command(go_back) == flat and contents() == payroll(1111)
  })
}

test "a changed record is noticed, though it ends in its own CRC-32C" with scenarios {
  with_records([], () => {
    write_file("layout", payroll_layout)
    write_file("people", payroll(1111))
    expect run_command("{start_whole} --stop-at 0").exit_code == 0
    write_file("people", concat([payroll(9999)[..16], contents()[16..]]))
    expect run_command("verify people").stdout == "stretch 1, records 1 to 5000: it has changed\n"
    expect run_command(start_whole) == has_changed
  })
}

type Carried = crc32c | crc32 | crc64 | both_crc32s | sum | xxh32 | xxh64

// A malformed record of 1,024 bytes, with a checksum of all that's before it.
fn self_checked(number: Int, pay: u32, carried: Carried) -> List<u8> {
  var record = concat([[0], "Record {number}".pad_end(1000), pay.le_bytes()])
  match carried {
    :crc32c => record.put_le32(crc.crc32c(0, record))
    :crc32 => record.put_le32(crc.crc32(0, record))
    :crc64 => record.put_le64(crc.crc64(0, record))
    :both_crc32s => {
      record.put_le32(crc.crc32(0, record))
      record.put_le32(crc.crc32c(0, record))
    }
    :sum => record.push(u8.wrap(-record.sum(byte => Int(byte))))
    :xxh32 => record.put_le32(xxh.xxh32(record))
    :xxh64 => record.put_le64(xxh.xxh64(record))
  }

  record.grow_to(samples.width, 0)
  record
}

test "no checksum that records carry lets one pass for another, in a page or out of one" (
  pay: u32,
  difference: u32,
) with scenarios {
  carried = each(Carried.all)
  own = List.filled_by(12, index => self_checked(index + 1, pay, carried)).join([])
  stranger = self_checked(1, pay ^ max(difference, 1), carried)
  with_records([], () => {
    other = another_file(concat([stranger, own[samples.width..]])).file
    write_file("people", own)
    expect run_command("{start} --stop-at 0").exit_code == 0
    begun = back_up()
    write_file("people", concat([stranger, contents()[samples.width..]]))
    expect run_command("verify people").exit_code == 4 and run_command(start) == has_changed

    put_back(begun)
    expect run_command(start_protected) == paged_and_protected
    whole = contents()
    at = whole.find_bytes(own[..samples.width]) else panic("it's kept verbatim")
    slot = at / pages.size

    // The stranger comes by itself, and then with its whole page.
    for (from, to) in [(at, at + samples.width), (slot * pages.size, (slot + 1) * pages.size)] {
      write_file("people", concat([whole[..from], other[from..to], whole[to..]]))
      expect run_command("get people 1") == refusal(4, "page 2 is damaged")
      expect run_command(repair_people) == repair_report(whole, [slot]) and contents() == whole
    }
  })
}
