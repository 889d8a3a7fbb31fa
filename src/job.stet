// Runs `convert` and `reverse`. With its parts in job/, this is the only module that writes.
//
// Each step writes only to bytes that the saved stage doesn't need, syncs them, and then saves the
// next stage in the file's stamps. So wherever a job is cut off, the saved stage is still whole.
part job/drafts, job/ends, job/locks, job/protection, job/repairs, job/steps, job/writes

import cores
import file_changes { PendingFile, SaveOptions }
import file_details
import file_trees
import io
import system { OpenFile }
import ./catalog { Catalog, Label }
import ./ecc
import ./file_state
import ./formats
import ./geometry { Arrangement }
import ./image
import ./marker
import ./outline { Outline }
import ./ownership
import ./pages
import ./parity
import ./plan { Plan, Stage, stretch_numbers }
import ./planner { Planner }
import ./problem { Problem }
import ./room
import ./sizes { Allowance }
import ./store
import ./stretch
import ./survey
import ./verify

// Moves the frontier forward to `stop_at`, or finishes the page file. Returns where it stopped.
// `file` comes from `hold_alone`.
pub fn convert(
  file: io.File,
  path: Path,
  edit planner: Planner,
  allowance: Allowance?,
  stop_at: Size?,
) -> Stage {
  // The job is held to the allowance that was given.
  claim before start(allowance: limit) { allowance == limit }
  claim before resume(allowance: limit) { allowance == limit }

  // It goes on from the stage that the file was found in.
  claim before start(_, _, measured, stage, _) {
    stage == :flat
      and last file_state.inspect returned found
      and found == :flat(measured.plan.geometry.flat_size)
  }

  claim before resume(_, _, loaded, stage, _) {
    last file_state.inspect returned found and found == :cataloged(loaded.label, stage)
  }

  // It never starts on a file without asking the ecc file whether that's a damaged page file.
  claim before start { ownership.confirm_flat returned _ }

  // Each step begins from the stage that was saved last.
  claim before Job.step_forward(running, _, _) {
    last Job.save_stage(_, saved) returned _ and saved == running.stage
  }

  state = recover(file, path)
  var job = match state {
    :flat(_) => {
      ownership.confirm_flat(file, path)
      if not planner.has_layout() { fail Problem.needs_layout }
      limit = allowance else fail Problem.needs_allowance
      start(file, path, planner.catalog_for(file, state), :flat, limit)
    }
    :cataloged(_, stage) => {
      loaded = planner.catalog_for(file, state)
      if stage == :paged { return :paged }
      resume(file, path, loaded, stage, allowance)
    }
  }

  count = job.catalog.plan.stretch_count()
  goal = min(stop_at else count, count)
  while job.stage is :frontier(done) and done < goal {
    invariant job.is_saved()

    job.step_forward(done, job.catalog.plan.next_frontier(done, goal, step_limit))
  }

  if job.stage == :frontier(count) and goal == count { job.end_at(:paged) }

  job.stage
}

// Moves the frontier back to `stop_at`, or to the flat file. Returns where it stopped.
pub fn reverse(path: Path, allowance: Allowance?, stop_at: Size) -> Stage {
  // The job is held to the allowance that was given.
  claim before start(allowance: limit) { allowance == limit }
  claim before resume(allowance: limit) { allowance == limit }

  // It goes on from the stage that the file was found in.
  claim before start(_, _, loaded, stage, _) {
    last file_state.inspect returned found and found == :cataloged(loaded.label, stage)
  }

  claim before resume(_, _, loaded, stage, _) {
    last file_state.inspect returned found and found == :cataloged(loaded.label, stage)
  }

  // Each step begins from the stage that was saved last.
  claim before Job.step_back(running, _, _) {
    last Job.save_stage(_, saved) returned _ and saved == running.stage
  }

  // An ecc file goes only once both files are seen to be sound, and before the job takes its space.
  claim before remove_ecc_file(_, _, limit) {
    check_if_protected returned true and allowance == limit
  }

  claim before start {
    check_if_protected returned false or remove_ecc_file returned _
  }

  file = hold_alone(path)
  clear_ecc_draft(path)
  advise_repair(() => ownership.check_label_against_ecc_file(file, path))
  :cataloged(label, stage) = recover(file, path) else return :flat
  is_protected = stage == :paged and check_if_protected(file, path, label)
  loaded = file_state.load_catalog(file, label, stage)
  if stage == :paged and stop_at > 0 and stop_at >= loaded.plan.stretch_count() { return :paged }

  var job = if stage == :paged {
    limit = allowance else fail Problem.needs_allowance
    if is_protected { remove_ecc_file(path, loaded, limit) }
    start(file, path, loaded, :paged, limit)
  } else {
    resume(file, path, loaded, stage, allowance)
  }

  while job.stage is :frontier(done) and done > stop_at {
    invariant job.is_saved()

    job.step_back(job.catalog.plan.next_frontier(done, stop_at, step_limit), done)
  }

  if job.stage == :frontier(0) and stop_at == 0 { job.end_at(:flat) }

  job.stage
}
