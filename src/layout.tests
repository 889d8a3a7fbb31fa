test "a layout lists its fields in order, and adds up their widths" {
  layout = parse("# People\nid 6 digits\n\n  name\t20 text  # surname first\r\nending crlf\n")
  expect layout.fields == [
    Field { name: "id", width: 6, kind: :digits },
    Field { name: "name", width: 20, kind: :text },
  ]
  expect layout.ending == :crlf and layout.width == 28
}

test "fillers may share a name, and a field may be called ending" {
  expect parse("filler 2 filler\nending 3 text\nfiller 4 filler").width == 9
}

test "a mistake is reported with its line" {
  expect parse("a 1") fails Invalid { line_number: 1, mistake: :bad_line }
  expect parse("a 1 text\nending cr") fails Invalid { line_number: 2, mistake: :bad_line }
  expect parse("a {each("0", "-1", "x", "99999999999999999999")} text") fails Invalid {
    line_number: 1,
    mistake: :bad_width,
  }

  expect parse("a 1 date") fails Invalid { line_number: 1, mistake: :bad_kind }
  expect parse("a 1 text\n\na 2 number") fails Invalid { line_number: 3, mistake: :repeated_name }
  expect parse("ending lf\na 1 text") fails Invalid { line_number: 2, mistake: :after_ending }
  expect parse("# nothing\nending lf") fails Invalid { line_number: none, mistake: :no_fields }
  expect parse("a {1 << 56} text\nb 1 text") fails Invalid { line_number: none, mistake: :too_wide }
}

test "a layout's description reads back the same" (shapes: List<(u16, Kind)>, ending: Ending) {
  var fields: List<Field> = [Field { name: "first", width: 1, kind: :text }]
  for index, (extra, kind) in shapes {
    fields.push(Field { name: "f{index}", width: 1 + Int(extra), kind })
  }

  layout = from_fields(fields, ending)
  expect parse(layout.description()) == layout
}

test "a short piece at the end counts as a record" {
  layout = parse("a 10 text")
  expect [0, 1, 10, 11].map(bytes => layout.count_records(bytes)) == [0, 1, 1, 2]
}

// This is what comes of putting a comment before a file that begins with such a mark.
test "a name that begins with a byte order mark is the same once it's been saved" {
  marked = parse("# A comment\n\u{feff}{each("id", "")} 4 text")
  expect parse(marked.description()) == marked
}
