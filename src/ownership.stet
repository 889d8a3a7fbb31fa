// Says whose a finished file is. Its label says whose it should be, and so does its ecc file, but
// either may have come from another file. So the pages decide, by one of three standards:
//
//   - One page. A single sound page of the ecc file's file shows that this isn't a flat file.
//     That's enough to refuse a command, and never enough to write.
//   - Most pages. The ecc file's file has more sound pages here than any other. Only then may
//     `repair` write, or the ecc file overrule a sound label.
//   - A sample. A few pages can contradict the label, for a command that doesn't read them all.
import cores
import io
import ./catalog { Label }
import ./ecc
import ./formats
import ./pages
import ./parity
import ./plan { Stage }
import ./problem { Problem }
import ./store { CheckedSlots }

// `own` counts the pages of a label's file that are sound and in their place. `others` has how many
// sound pages each other owner has, wherever they lie.
data Census { own: Int = 0, others: Map<u64, Int> = Map() }

fn Census.of(label: Label, found: CheckedSlots) -> Census {
  var census = Census { own: found.sound_count() }
  for slot in found.damaged {
    page = parity.page_of(found.contents, slot - found.first_slot)
    if formats.owner_of_page_or_label(page) is some(owner) and owner != label.owner() {
      census.others.increment(owner)
    }
  }

  census
}

fn Census.add(edit self, part: Census) {
  @own += part.own
  for owner, count in part.others { @others.get_or_insert(owner, 0) += count }
}

// How many more pages the label's file has than any other.
fn Census.lead(self) -> Int { @own - (@others.values().max() else 0) }

// ## By one page

// Fails if a file that seemed flat is a finished one that has lost both its ends. It doesn't look
// at the label, which a repair may have mended since.
pub fn confirm_flat(file: io.File, path: Path) {
  // Using a flat file takes no permission to read an ecc file.
  label = try_match_by_one_page(file, path) catch io.Error { reason: :denied, .. } { none }
  if label is not none { fail Problem.needs_repair }
}

// Returns none if there's a job file, or no ecc file that matches.
fn try_match_by_one_page(file: io.File, path: Path) -> Label? {
  match_by_one_page(try open_ecc_file_at_rest(path), file) catch Problem(problem) {
    if problem == :old_ecc_file { fail problem }
    return none
  }
}

// Returns the label that the ecc file protects, if this file has its size and any of its pages.
fn match_by_one_page(saved: io.File, file: io.File) -> Label {
  size = file.size()
  labels = ecc.read_headers(saved, pages.format)
  first = labels.first() else {
    is_old = ecc.read_headers(saved, pages.old_format)
      .any(old_label => old_label.geometry.file_size(:settled) == size)
    fail if is_old { Problem.old_ecc_file } else { Problem.bad_ecc_file }
  }

  sized = labels.filter(label => label.geometry.file_size(:settled) == size)
  if sized.is_empty() {
    fail Problem.wrong_size_for_ecc_file(first.geometry.file_size(:settled))
  }

  // If the two headers name different files, and there are pages of both, neither is trusted.
  [label] = sized.filter(label => has_any_page(file, label)) else fail Problem.wrong_ecc_file
  label
}

fn has_any_page(file: io.File, label: Label) -> Bool {
  ecc.groups(label.geometry).any(group => ecc.read_group(file, label, group).sound_count() > 0)
}

// Returns the ecc file, unless there's a job file or it isn't a regular one.
fn open_ecc_file_at_rest(path: Path) -> io.File? {
  if io.exists(formats.job_path(path)) { return none }
  ecc.open(path) catch Problem(_) { none }
}

// ## By most pages

// Returns the label that the ecc file protects, if this file is more that one than any other.
pub fn match_by_most_pages(saved: io.File, file: io.File) -> Label {
  claim if succeeds { has_most_pages(_, result) returned true }

  label = match_by_one_page(saved, file)
  if not has_most_pages(file, label) { fail Problem.wrong_ecc_file }
  label
}

// Returns what `repair` would say, if the ecc file seems to be another file's.
pub fn mismatch_by_most_pages(file: io.File, path: Path) -> Problem? {
  _ = match_by_most_pages(try open_ecc_file_at_rest(path), file) catch Problem(problem) {
    return if problem is :wrong_ecc_file | :wrong_size_for_ecc_file(_) { problem } else { none }
  }

  none
}

// Fails if the ecc file shows that this is a finished file whose label is damaged. By itself, such
// a file may pass for a flat one, a partly converted one or another. One page is enough to show
// that a label was destroyed, but it takes most pages to overrule a sound one.
pub fn check_label_against_ecc_file(file: io.File, path: Path) {
  label = try_match_by_one_page(file, path) else return
  found = formats.unseal_single<Label>(store.read_bytes(file, 0, pages.size))
  if found is none or (found != label and has_most_pages(file, label)) {
    fail pages.Damaged { page: 0 }
  }
}

// Whether the file has more sound pages of this label's than of any other file's. It stops once the
// rest couldn't change that.
fn has_most_pages(file: io.File, label: Label) -> Bool {
  var total = Census {}
  for batch in ecc.groups(label.geometry).chunks(ecc.groups_at_once) {
    parts = cores.map(batch, group => Census.of(label, ecc.read_group(file, label, group)))
    for part in parts { total.add(part) }

    (_, counted) = parity.slots_of(label.geometry.page_count, batch[batch.size - 1])
    if total.lead() > label.geometry.page_count - counted { return true }
  }

  false
}

// ## By a sample

const sample_size = 15

// Fails if the file is finished, and a sample of its pages has at least as many of another file's
// as of its label's. An unfinished file's label has its job file and its stamps to vouch for it.
pub fn check_label_against_sample(file: io.File, label: Label, stage: Stage) {
  if stage != :paged { return }
  var sample = Census {}
  for slot in sample_slots(label.geometry.page_count) {
    sample.add(Census.of(label, store.check_slots(file, label, slot, slot + 1)))
  }

  if not sample.others.is_empty() and sample.lead() <= 0 { fail Problem.wrong_label }
}

// The middle slots of equal parts of the file.
fn sample_slots(slot_count: Size) -> List<Size> {
  parts = min(sample_size, slot_count)
  List.filled_by(parts, part => Size((2 * part + 1) * slot_count / (2 * parts)))
}

expect sample_slots(3) == [0, 1, 2]
expect sample_slots(1500).first_items(3) == [50, 150, 250] and sample_slots(1500).last() == 1450
