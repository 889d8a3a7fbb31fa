// Sizes as they're written on the command line.
import settings

// A number of bytes, such as 4096, 64K or 1.5G. The units are powers of 1,024.
pub data ByteSize { bytes: Size }

pub ByteSize is Shown, FromText {
  misfit = "must be a size, such as 4096, 64K or 2G"

  fn text(self) -> Text { "{@bytes}" }

  fn read(text: Str) -> ByteSize? {
    ByteSize { bytes: try Size.of(try settings.SizeBase.binary.parse_size(text)) }
  }
}

expect ByteSize.read("64K") == ByteSize { bytes: 65_536 }
expect ByteSize.read("-1") is none
expect ByteSize.read("lots") is none
