// The field layout of a flat file's records, and the text that describes it.

// How a field is padded. A filler is all padding.
pub table Kind | padding: u8 | is_right_aligned: Bool {
  text         | ' '         | false
  number       | ' '         | true
  digits       | '0'         | true
  filler       | ' '         | false
}

// What follows the last field of each record.
pub table Ending | characters: Str {
  nothing        | ""
  lf             | "\n"
  crlf           | "\r\n"
}

pub type Width = Size where it >= 1
pub data Field { name: Text, width: Width, kind: Kind }

// `width` is the size of a whole record, with its ending.
pub type Layout {
  pub readonly fields: List<Field>,
  pub readonly ending: Ending,
  pub readonly width: Width,
}
  claim @width == @fields.sum(field => field.width) + @ending.characters.size

pub Layout is Equal

// The most bytes that a layout's file may have.
pub const max_size = 1 << 20

pub table Mistake | message: LogLine {
  too_large       | "it's too large, at more than 1,048,576 bytes"
  not_utf8        | "it isn't UTF-8 text"
  bad_line        | "expected NAME WIDTH KIND, or `ending` and lf or crlf"
  bad_width       | "a width is a whole number of bytes, from 1 up"
  bad_kind        | "a kind is text, number, digits or filler"
  repeated_name   | "an earlier field has this name"
  after_ending    | "nothing may follow the ending"
  no_fields       | "there are no fields"
  too_wide        | "the record is wider than any file"
}

pub data Invalid { line_number: Int?, mistake: Mistake }

pub Invalid is Shown {
  fn text(self) -> LogLine {
    if @line_number is some(number) {
      "line {number}: {@mistake.message}"
    } else {
      @mistake.message
    }
  }
}

pub fn decode(contents: [u8]) -> Layout {
  parse(contents.utf8() else fail Invalid { line_number: none, mistake: :not_utf8 })
}

// Reads one field from each line, and perhaps an ending from the last. A # starts a comment.
pub fn parse(description: Str) -> Layout {
  var fields = List<Field>(), names = Set<Text>(), ending = Ending.nothing
  for index, line in description.lines() {
    words = line.cut('#').0.words().list()
    if words.is_empty() { continue }
    {
      if ending != :nothing { fail Mistake.after_ending }
      match words {
        ["ending", "lf"] => ending = :lf
        ["ending", "crlf"] => ending = :crlf
        [name, width, kind] => fields.push(parse_field(name, width, kind, edit names))
        else => fail Mistake.bad_line
      }
    } catch mistake {
      fail Invalid { line_number: index + 1, mistake }
    }
  }

  from_fields(fields, ending) catch mistake { fail Invalid { line_number: none, mistake } }
}

fn parse_field(name: Str, width: Str, kind: Str, edit names: Set<Text>) -> Field {
  bytes = width.parse_digits(10) else fail Mistake.bad_width
  field = Field {
    name,
    width: Width.of(bytes) else fail Mistake.bad_width,
    kind: Kind.from_name(kind) else fail Mistake.bad_kind,
  }

  // Copybooks call every filler by the same name.
  if field.kind != :filler {
    if names.has(name) { fail Mistake.repeated_name }
    names.add(name)
  }

  field
}

fn from_fields(take fields: List<Field>, ending: Ending) -> Layout {
  if fields.is_empty() { fail Mistake.no_fields }
  var width: Size = ending.characters.size
  for field in fields {
    width = Size.of(width + field.width) else fail Mistake.too_wide
  }

  Layout { fields, ending, width }
}

// The text that `parse` reads as this layout.
pub fn Layout.description(self) -> Text {
  var lines = ""
  for field in @fields { lines.add("{field.name} {field.width} {field.kind.name}\n") }
  if @ending != :nothing { lines.add("ending {@ending.name}\n") }

  // A byte order mark is dropped from the first line, so a name that has one starts on the second.
  if lines.starts_with("\u{feff}") { "\n" + lines } else { lines }
}

// A short piece at the end of a file counts as a record.
pub fn Layout.count_records(self, bytes: Size) -> Size { bytes.ceil_div(@width) }

// The record at this index in some flat bytes, or nothing if they have no such record.
pub spec fn Layout.record_at(self, flat: [u8], index: Int) -> [u8] {
  claim result.size <= @width

  start = index * @width
  if 0 <= start < flat.size { flat[start..min(start + @width, flat.size)] } else { [] }
}
