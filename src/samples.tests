// Flat files for the tests that run whole commands. Their records are wide, so that a few of them
// fill several pages.

pub const layout_text = "id 8 digits\nname 1004 text\nbalance 11 number\nending lf\n"
pub const width = 1024

// With this option, a stretch is 12 records, which is three pages.
pub const small_stretches = "--stretch 12K"

// Sparse records shrink, and the other kinds grow.
pub type Shape = sparse | dense | malformed | zeros

pub fn record(number: Int, shape: Shape) -> Text {
  match shape {
    :sparse => "{number.zero_pad(8)}{"Name {number}".pad_end(1004)}{"-{number}".pad_start(11)}\n"
    :dense => "{(10_000_000 + number)}{"Name {number}".pad_end(1004, '.')}12345678901\n"
    :malformed => "broken {number}".pad_end(width, '?')
    :zeros => "\u{0}".repeat(width)
  }
}

pub type RunLength = Int where 0 <= it <= 40
pub type Runs = List<(Shape, RunLength)> where it.size <= 5

pub fn records(runs: [(Shape, RunLength)]) -> List<Text> {
  var all = List<Text>()
  for (shape, count) in runs {
    for _ in 0..count { all.push(record(all.size + 1, shape)) }
  }

  all
}

// Five stretches. The first grows, later pages take the place of records, and the last record is
// cut short.
pub fn mixed() -> List<Text> {
  records([(:malformed, 12), (:sparse, 24), (:dense, 12), (:sparse, 5)]) + ["0000"]
}

// The sizes of the mixed file: at its job's peak, once it's finished, and then with its ecc file.
pub const peak_size = 98_304
pub const paged_size = 53_248
pub const protected_size = 127_104

// These take 43 pages, so each lane has two or three.
pub fn many_records() -> List<Text> {
  records([(:dense, 40), (:malformed, 40), (:sparse, 40)]) + mixed()
}

// Four tiny records, of which the third is malformed.
pub const tiny = "001Ann \n002Bob \n0x3Cy  \n004Di  \n"
pub const tiny_layout = "id 3 digits\nname 4 text\nending lf\n"

pub const example_layout =
  "id 6 digits\nname 40 text\nbalance 9 number\nspare 8 filler\nending lf\n"

// The first records that example/make-people.sh prints, with this word for "Person".
pub fn example(count: Size, word: Str = "Person") -> List<Text> {
  List.filled_by(count, index => {
    id = index + 1
    "{id.zero_pad(6)}{"{word} {id}".pad_end(40)}{"{id % 977}".pad_start(9)}        \n"
  })
}
