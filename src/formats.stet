// What a job saves of itself, and how any one saved value becomes a page. It touches no file.
import bytes { Anywhere, Bytes }
import ./catalog { Label }
import ./outline { Outline }
import ./pages
import ./plan { Stage }

// What each stamp holds. The file has its own stage, so a restore can't part it from its records.
pub data Stamp { label: Label, stage: Stage }

pub Stamp is Bytes { is_saved = true }

pub type End = Stage where it is :flat | :paged

// What the job file holds. `end` is the stage while the working space is being taken or given back,
// when there may be no stamp, and is none in between. `serial` is different each time it's saved.
pub data JobFile { label: Label, end: End?, serial: u64, outline: Outline? }

pub JobFile is Bytes { is_saved = true }

pub fn job_path(path: Path) -> Path { "{path}.job" }

// A label, a stamp, a job file and an ecc file's header are each a page numbered 0, with one value
// in it. They say who the owner is, so they have none themselves.
pub fn seal_single<T: Bytes<Anywhere>>(value: T) -> List<u8> {
  claim result.size == pages.size

  sealed = pages.seal(pages.format, 0, bytes.encode(value))
  if sealed.size != pages.size { panic("a few numbers fit in a page") }
  sealed
}

pub fn unseal_single<T: Bytes<Anywhere> + Owned>(page: [u8], format: u64 = pages.format) -> T? {
  contents = pages.unseal(format, 0, page) catch _ { return none }
  var at = 0
  bytes.try_decode_at<T>(contents, edit at)
}

// Whether these bytes are this file's page with this number, undamaged. Page 0 is its label.
pub fn is_own_page(page: [u8], label: Label, number: Size) -> Bool {
  if number == 0 { return unseal_single<Label>(page) == label }
  pages.is_page_of(page, label.owner(), number)
}

// Whose page or label this is, if it's an undamaged one.
pub fn owner_of_page_or_label(page: [u8]) -> u64? {
  pages.owner_of(page) else unseal_single<Label>(page)?.owner()
}

pub proof fn label_reads_back(label: Label) {
  claim unseal_single<Label>(seal_single(label)) == label
}

pub proof fn stamp_reads_back(stamp: Stamp) {
  claim unseal_single<Stamp>(seal_single(stamp)) == stamp
}

// This covers only a job file that fits in its page. Every one does, but the prover can't show it.
// It can bound the encoded size of a number, a label or the outline's list of sums, and yet not of
// a record that has such a list among other fields, even given each field's bound. A fixed array
// would change the bytes on disk. So `seal_single` checks the fit on each save, and outline.tests
// tries the largest job file.
pub proof fn job_file_reads_back(job: JobFile) {
  claim if seal_single(job) returns page { unseal_single<JobFile>(page) == job }
}
