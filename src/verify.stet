// Checks every stretch against what was measured, on either side of the frontier.
import cores
import io
import ./catalog { Catalog }
import ./outline { Outline, Section }
import ./pages
import ./plan { Stage, stretch_numbers }
import ./problem { Problem }
import ./store

// `page` is the stretch's first damaged page. If it's none, the records just aren't the originals.
pub data Damage { stretch: Size, page: Int? }

pub fn find_damage(file: io.File, loaded: Catalog, stage: Stage) -> List<Damage> {
  claim never uses files except [files.read]

  numbers = stretch_numbers(0, loaded.plan.stretch_count())
  cores
    .map(numbers, number => check_stretch(file, loaded, stage, number))
    .filter_map(damage => damage)
}

fn check_stretch(file: io.File, loaded: Catalog, stage: Stage, stretch: Size) -> Damage? {
  if stage.has_converted(stretch) {
    _ = store.read_stretch(file, loaded, stage.arrangement(), stretch) catch failure {
      return match failure {
        pages.Damaged(e) => Damage { stretch, page: e.page }
        Problem(_) => Damage { stretch, page: none }
        io.Error(e) => fail e
      }
    }

    return none
  }

  if store.is_still_flat(file, loaded, stretch) { return none }
  Damage { stretch, page: none }
}

// Checks a file that's flat, though it has a job.
pub fn find_changes(file: io.File, flat_size: Size, measured: Outline) -> List<Section> {
  claim never uses files except [files.read]

  size = measured.stretch_records * measured.record_width
  measured.find_changes(cores.map(stretch_numbers(0, flat_size.ceil_div(size)), number => {
    pages.digest(store.read_bytes(file, number * size, min(size, flat_size - number * size)))
  }))
}
