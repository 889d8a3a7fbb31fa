// Sizes as they're written on the command line.
import settings

// A number of bytes, such as 4096, 64K or 1.5G. The units are powers of 1,024.
pub data ByteSize { bytes: Size }

pub ByteSize is Shown, FromText {
  misfit = "must be a size, such as 4096, 64K or 2G"

  fn text(self) -> Text { "{@bytes}" }

  fn read(text: Str) -> ByteSize? {
    ByteSize { bytes: try Size.of(try settings.SizeBase.binary.parse_size(text)) }
  }
}

expect ByteSize.read("64K") == ByteSize { bytes: 65_536 }
expect ByteSize.read("-1") is none
expect ByteSize.read("lots") is none

// The most space that a file and its job file or ecc file may take together. With a + before it,
// it's that much more than the flat file's size.
pub data Allowance { size: ByteSize, is_extra: Bool }

pub Allowance is Shown, FromText {
  misfit = "must be a size, such as 900G, or +64M for that much more than the flat file"

  fn text(self) -> Text {
    if @is_extra { "+{@size}" } else { "{@size}" }
  }

  fn read(text: Str) -> Allowance? {
    Allowance { size: try ByteSize.read(text.trim_prefix("+")), is_extra: text.starts_with("+") }
  }
}

pub fn Allowance.total(self, flat_size: Size) -> Int {
  if @is_extra { flat_size + @size.bytes } else { @size.bytes }
}

expect Allowance.read("1K") is some(allowance) and allowance.total(5) == 1024
expect Allowance.read("+1K") is some(allowance) and allowance.total(5) == 1029
