// Files that earlier builds wrote are refused.
import codec
import crc
import server/scenarios { run_command, write_file }
import /src/pages
import /src/samples
import ./helpers/checks { expect_every_command_to_refuse, expect_no_change }
import ./helpers/commands { ecc_checkers, flat_file_users, paged, refusal, repair_people, start }
import ./helpers/machine { Backup, put_back, with_records }

const old_format =
  refusal(4, "the file is in an older format: reverse it with the repage that converted it")

// A page as it was written before pages had owners.
fn old_page(number: u64, hex: Str) -> List<u8> {
  var page = concat([[0x89], "PG1", number.le_bytes(), codec.from_hex(hex) else panic("it's hex")])
  page.grow_to(pages.size - 4, 0)
  page.put_le32(crc.crc32c(0, page))
  page
}

// These are the bytes that such a build left, for four records in two stretches.
test "a file in the older format is refused, and isn't taken for a flat one" with scenarios {
  label_hex = "844223bb3e0495fcaf1b9d9c0f6d1bc658b96a1842839a125e9913a403041820"
  label = old_page(0, label_hex)
  catalog = old_page(
    1,
    "83e9b43eb64ed802582269642033206469676974730a6e616d65203420746578740a656e64696e67206c660a"
      + "a2032f3e87ab50b7011bf1b4867900011bf07c358d01",
  )
  first = old_page(2, "10000000000000001e0000000000000000013103416e6e00013203426f62")
  second = old_page(3, "100000000000000020000000000000000108307833437920200a000134024469")
  blank = List.filled(pages.size, u8(0))

  with_records([], () => {
    if each(true, false) {
      write_file("people", concat([label, catalog, first, second]))
    } else {
      write_file("people", concat([
        samples.tiny,
        blank[samples.tiny.size..],
        catalog,
        first,
        blank,
        label,
      ]))
      if each(true, false) {
        write_file("people.job", old_page(0, "837712b4166ae1c1ec30011f48c68fb12a06f37d{label_hex}"))
      }
    }

    expect_every_command_to_refuse(old_format)
  })
}

// These are the bytes that the last build with CRCs left, for four records in two stretches.
test "files whose checksums are all CRCs are refused, and left alone" with scenarios {
  (no_owner, owner) = ("0000000000000000", "c658b96afb45056e")
  label_hex = "844223bb3e0495fcaf1b9d9c0f6d1fc658b96afb45056e1842839a125e9913a403041820"
  label = old_page(0, no_owner + label_hex)
  catalog = old_page(
    1,
    "{owner}83e9b43eb64ed802582269642033206469676974730a6e616d65203420746578740a656e64696e67206c660a"
      + "a2032f3e87ab50b7011bf1b4867900011bf07c358d01",
  )
  first = old_page(2, "{owner}10000000000000001e0000000000000000013103416e6e00013203426f62")
  second = old_page(3, "{owner}100000000000000020000000000000000108307833437920200a000134024469")
  stamp = old_page(0, "{no_owner}8277126ae1c1ec3001{label_hex}")
  job = old_page(0, "{no_owner}83b416241f6ae11fae3e6b22844d5857e0{label_hex}")
  blank = List.filled(pages.size, u8(0))
  unfinished =
    concat([samples.tiny, blank[samples.tiny.size..], catalog, first, blank, stamp, stamp, label])

  with_records([], () => {
    for backup in [
      Backup { file: unfinished, job },
      Backup { file: unfinished, job: none },
      Backup { file: concat([label, catalog, first, second]), job: none },
    ] {
      put_back(backup)
      expect_every_command_to_refuse(old_format)
    }

    // Only its ecc file tells this from a flat one.
    write_file("people", concat([blank, blank, first, blank]))
    write_file("people.ecc", old_page(0, "{no_owner}81296c{label_hex}"))
    for command in flat_file_users + ecc_checkers + [repair_people] {
      expect_no_change(
        command,
        refusal(4, "the .ecc file is in an older format: use the repage that made it"),
      )
    }

    write_file("people", samples.tiny)
    expect run_command(start) == paged
  })
}
