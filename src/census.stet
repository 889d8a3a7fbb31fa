// Counts whose pages a finished file has. A label or an ecc file says whose they should be, but
// either may have come from another file.
import io
import ./catalog { Label }
import ./formats
import ./parity
import ./plan { Stage }
import ./problem { Problem }
import ./store { CheckedSlots }

const sample_size = 15

// `own` counts the pages of a label's file that are sound and in their place. `others` has how many
// sound pages each other owner has, wherever they lie.
pub data Census { own: Int = 0, others: Map<u64, Int> = Map() }

pub fn Census.of(label: Label, found: CheckedSlots) -> Census {
  var census = Census { own: found.sound_count() }
  for slot in found.damaged {
    page = parity.page_of(found.contents, slot - found.first_slot)
    if formats.owner_of_page_or_label(page) is some(owner) and owner != label.owner() {
      census.others.increment(owner)
    }
  }

  census
}

pub fn Census.add(edit self, part: Census) {
  @own += part.own
  for owner, count in part.others { @others.get_or_insert(owner, 0) += count }
}

// How many more pages the label's file has than any other.
pub fn Census.lead(self) -> Int { @own - (@others.values().max() else 0) }

// Fails if the file is finished, and a sample of its pages has at least as many of another file's
// as of its label's. It's for the commands that don't check every page first. An unfinished file's
// label has its job file and its stamps to vouch for it.
pub fn check_label(file: io.File, label: Label, stage: Stage) {
  if stage != :paged { return }
  var sample = Census {}
  for slot in sample_slots(label.geometry.page_count) {
    sample.add(Census.of(label, store.check_slots(file, label, slot, slot + 1)))
  }

  if not sample.others.is_empty() and sample.lead() <= 0 { fail Problem.wrong_label }
}

// The middle slots of equal parts of the file.
fn sample_slots(slot_count: Size) -> List<Size> {
  parts = min(sample_size, slot_count)
  List.filled_by(parts, part => Size((2 * part + 1) * slot_count / (2 * parts)))
}

expect sample_slots(3) == [0, 1, 2]
expect sample_slots(1500).first_items(3) == [50, 150, 250] and sample_slots(1500).last() == 1450
