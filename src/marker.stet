// A job takes its working space by writing a marker at the very end of it, where the label goes
// later. So the file itself shows what that space is, from the moment that it's there.
//
//     | tag | the file's size | owner | whether it was flat |
//
// It's far less than a sector, so that a power cut can't leave the file ending partway through it.
import io
import ./catalog { Label }
import ./plan { Stage }

const tag: [u8] = concat([[0x89], "repage at work"])

pub const size = 32

// The marker of a job that starts from this stage.
pub fn of(label: Label, stage: Stage) -> List<u8> {
  claim result.size == size

  file_size = u64(label.geometry.file_size(:working))
  concat([tag, file_size.le_bytes(), label.owner().le_bytes(), [u8(stage == :flat)]])
}

pub fn offset(label: Label) -> Int { label.geometry.file_size(:working) - size }

// Whether the file has this job's marker.
pub fn is_in(file: io.File, label: Label, stage: Stage) -> Bool {
  file.read_exact(offset(label), size) == of(label, stage)
}

// Whether a file of this size ends in a marker, whoever's it is. `tail` is its last bytes.
pub fn is_at_end(tail: [u8], file_size: Size) -> Bool {
  tail.last_items(size).starts_with(concat([tag, u64(file_size).le_bytes()]))
}

// Whether the file has this size because the write of its marker failed partway.
pub fn is_cut_short(file: io.File, label: Label, stage: Stage, file_size: Size) -> Bool {
  claim if succeeds and result { 0 < label.geometry.file_size(:working) - file_size < size }

  length = file_size - offset(label)
  0 < length < size and file.read_exact(offset(label), length) == copy of(label, stage)[..length]
}
