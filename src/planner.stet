// Finds the catalog that a job on a file would follow, by measuring it or by loading its own.
import io
import ./catalog { Catalog }
import ./ecc
import ./file_state { State }
import ./layout { Layout }
import ./problem { Problem }
import ./room
import ./sizes { Allowance }
import ./survey

// `measured` is kept from `check_room_to_protect` for the job, as it took a read of the whole file.
pub type Planner { given: Layout?, stretch_limit: Size, measured: Catalog? }

pub fn Planner.new(take given: Layout?, stretch_limit: Size) -> Planner {
  Planner { given, stretch_limit, measured: none }
}

pub fn Planner.has_layout(self) -> Bool { @given is not none }

pub fn Planner.catalog_for(
  edit self,
  file: io.File,
  state: State,
  trusts_label: Bool = false,
) -> Catalog {
  claim if succeeds {
    match state {
      :flat(size) => result.plan.geometry.flat_size == size
      :cataloged(label, stage) => result.label == label and result.plan.has_stage(stage)
    }
  }

  match state {
    :flat(size) => match @measured.take() {
      some(kept) if kept.plan.geometry.flat_size == size => kept
      else => survey.measure(file, size, @given else fail Problem.needs_layout, @stretch_limit)
    }
    :cataloged(label, stage) => {
      loaded = file_state.load_catalog(file, label, stage, trusts_label)
      loaded.check_layout(@given)
      loaded
    }
  }
}

// Fails if `convert` would finish a job, and then have no room to protect the file.
pub fn Planner.check_room_to_protect(
  edit self,
  file: io.File,
  path: Path,
  allowance: Allowance?,
  stop_at: Size?,
) {
  claim never uses files except [files.read]

  limit = allowance else return
  if io.exists(ecc.path_of(path)) { return }

  progress = file_state.read_progress(file, path)
  state = file_state.inspect(file, progress)
  has_job_to_run = if state is :flat(_) { @has_layout() } else { progress is not none }
  if not has_job_to_run { return }

  planned = @catalog_for(file, state, trusts_label: true)
  room.check_for_job_and_ecc_file(planned, limit, stop_at)
  if state is :flat(_) { @measured = planned }
}
