// Runs `verify`, which checks every stretch against what was measured, on either side of the
// frontier, and then the ecc file.
import cores
import io
import ./catalog { Catalog }
import ./damage { Damage, Numbering }
import ./ecc
import ./file_state
import ./formats
import ./outline { Outline }
import ./ownership
import ./pages
import ./plan { Stage, stretch_numbers }
import ./problem { Problem }
import ./report
import ./store

// `file` comes from `job.hold_still`.
pub fn run(file: io.File, path: Path) {
  (catalog, stage) = check_records(file, path) catch failure {
    // Damage calls for `repair`, so this says if that would refuse the ecc file.
    is_damage = failure is not io.Error(_) | Problem(:nothing_to_verify)
    if is_damage and ownership.mismatch_by_most_pages(file, path) is some(problem) {
      Log.line("repage: {problem}")
    }

    fail failure
  }

  saved = if stage == :paged { ecc.open(path) } else { none }
  if saved is some(kept) { ecc.check(kept, file, catalog.label) }
  io.write_stdout("no damage in {catalog.record_count().with_noun("record", "records")}\n")
  if saved is not none { io.write_stdout("protected\n") }
}

fn check_records(file: io.File, path: Path) -> (Catalog, Stage) {
  ownership.check_label_against_ecc_file(file, path)
  progress = file_state.read_progress(file, path)
  :cataloged(label, stage) = file_state.inspect(file, progress) else {
    if progress is some(unfinished) { check_flat(file, unfinished.job) }
    fail Problem.nothing_to_verify
  }

  catalog = file_state.load_catalog(file, label, stage, trusts_label: true)
  numbering = Numbering {
    stretch_records: catalog.stretch_records,
    record_count: catalog.record_count(),
  }

  report_damage(find_damage(file, catalog, stage), numbering)
  (catalog, stage)
}

// Fails if a flat file's records have changed since this job measured them.
fn check_flat(file: io.File, saved: formats.JobFile) {
  measured = saved.outline else return
  flat_size = saved.label.geometry.flat_size
  found = find_changes(file, flat_size, measured)

  // With no working space, nothing shows that the job's stretches are this file's.
  if not found.is_empty() and file.size() == flat_size { fail Problem.changed }
  report_damage(found, measured.numbering(flat_size))
}

// Lists the damaged stretches, and fails if there are any.
fn report_damage(found: [Damage], numbering: Numbering) {
  for damage in found { io.write_stdout(report.damage_line(damage, numbering)) }
  if not found.is_empty() { fail Problem.found_damage(found.size) }
}

pub fn find_damage(file: io.File, loaded: Catalog, stage: Stage) -> List<Damage> {
  claim never uses files except [files.read]

  numbers = stretch_numbers(0, loaded.plan.stretch_count())
  cores
    .map(numbers, number => check_stretch(file, loaded, stage, number))
    .filter_map(damage => damage)
}

fn check_stretch(file: io.File, loaded: Catalog, stage: Stage, stretch: Size) -> Damage? {
  changed = Damage { first: stretch, end: stretch + 1 }
  if stage.has_converted(stretch) {
    _ = store.read_stretch(file, loaded, stage.arrangement(), stretch) catch failure {
      return match failure {
        pages.Damaged(e) => Damage { ..changed, page: e.page }
        Problem(_) => changed
        io.Error(e) => fail e
      }
    }

    return none
  }

  if store.is_still_flat(file, loaded, stretch) { none } else { changed }
}

// Checks a file that's flat, though it has a job.
fn find_changes(file: io.File, flat_size: Size, measured: Outline) -> List<Damage> {
  claim never uses files except [files.read]

  size = measured.stretch_records * measured.record_width
  measured.find_changes(cores.map(stretch_numbers(0, flat_size.ceil_div(size)), number => {
    pages.digest(store.read_bytes(file, number * size, min(size, flat_size - number * size)))
  }))
}
