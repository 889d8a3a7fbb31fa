// Counts whose pages a finished file has. A label or an ecc file says whose they should be, but
// either may have come from another file.
import ./catalog { Label }
import ./store

// `own` counts the pages of a label's file that are sound and in their place. `others` has how many
// sound pages each other owner has, wherever they lie.
pub data Census { own: Int = 0, others: Map<u64, Int> = Map() }

pub fn Census.count(edit self, label: Label, slot: Size, page: [u8]) {
  if store.is_sound(page, label, label.geometry.page_in(slot)) {
    @own += 1
  } else if store.owner_of(page) is some(owner) and owner != label.owner() {
    @others.increment(owner)
  }
}

pub fn Census.add(edit self, part: Census) {
  @own += part.own
  for owner, count in part.others { @others.get_or_insert(owner, 0) += count }
}

// How many more pages the label's file has than any other.
pub fn Census.lead(self) -> Int { @own - (@others.values().max() else 0) }
