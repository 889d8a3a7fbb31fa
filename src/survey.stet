// Measures a flat file, by packing every stretch just as the conversion will. It writes nothing.
import cores
import io
import ./catalog { Catalog, Measurement, RecordCount }
import ./layout { Layout }
import ./pages
import ./plan { stretch_numbers }
import ./store
import ./stretch { Packed }

// A stretch has as many records as fit in `stretch_limit` bytes, and at least one.
pub fn measure(file: io.File, flat_size: Size, layout: Layout, stretch_limit: Size) -> Catalog {
  claim if succeeds { result.plan.geometry.flat_size == flat_size }
  claim never uses files except [files.read]

  stretch_records: RecordCount = max(stretch_limit / layout.width, 1)
  stretch_size = stretch_records * layout.width
  stretches = cores.map(stretch_numbers(0, flat_size.ceil_div(stretch_size)), number => {
    start = number * stretch_size
    records = store.read_bytes(file, start, min(stretch_size, flat_size - start))
    measurement(records, stretch.pack(layout, records))
  })

  Catalog.new(
    layout,
    stretch_records,
    stretches,
    flat_size,
    tail_checksum(read_tail(file, flat_size)),
  ) else panic("every stretch was measured")
}

pub fn measurement(records: [u8], packed: Packed) -> Measurement {
  Measurement {
    pages: pages.needed_for(packed.body.size),
    malformed: packed.malformed,
    checksum: pages.digest(records),
  }
}

pub fn tail_checksum(tail: [u8]) -> u32 { u32.wrap(pages.digest(tail)) }

pub fn read_tail(file: io.File, flat_size: Size) -> List<u8> {
  size = min(flat_size, pages.size)
  store.read_bytes(file, flat_size - size, size)
}
