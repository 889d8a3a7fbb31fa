// Saves a finished file's ecc file, and removes it for a reverse.
part of job

// Saves the ecc file, unless there's a sound one already. `file` comes from `hold_alone`.
pub fn protect(file: io.File, path: Path, allowance: Allowance?) {
  // The file never changes.
  claim io.File.write_at never called and io.File.resize never called

  // It succeeds only once it has saved an ecc file, or checked the one that's there.
  claim if succeeds { save_ecc_file returned _ or ecc.check returned _ }

  // It saves at most one ecc file, for a finished file, and only if the allowance has room for
  // both.
  claim save_ecc_file.calls.size <= 1
  claim before save_ecc_file(_, _, protected) {
    last file_state.inspect returned found
      and found == :cataloged(protected, :paged)
      and room.has_room_for_both(allowance, protected.geometry)
  }

  clear_ecc_draft(path)
  ownership.check_label_against_ecc_file(file, path)
  progress = file_state.read_progress(file, path)
  :cataloged(label, :paged) = file_state.inspect(file, progress) else fail Problem.not_finished
  if progress is not none { fail Problem.not_finished }

  saved = ecc.open(path)
  room.check_for_ecc_file(label.geometry, allowance, is_kept: saved is not none)
  check_pages(file, label)
  if saved is some(kept) {
    ecc.check(kept, file, label)

    // The run that saved it may have ended before its name was durable.
    io.sync_parent(path)
  } else {
    save_ecc_file(file, path, label)
  }
}

fn check_pages(file: io.File, label: Label) {
  loaded = file_state.load_catalog(file, label, :paged, trusts_label: true)
  damage = verify.find_damage(file, loaded, :paged)
  if not damage.is_empty() { fail Problem.found_damage(damage.size) }
}

// Returns whether a finished file has an ecc file, and if so, fails unless both are sound. Damage
// to the file comes first, since even a damaged ecc file may mend it.
fn check_if_protected(file: io.File, path: Path, label: Label) -> Bool {
  claim if succeeds and result {
    ecc.check returned _ and last verify.find_damage returned found and found.is_empty()
  }

  saved = ecc.open(path) else return false
  advise_repair(() => check_pages(file, label))
  ecc.check(saved, file, label)
  true
}

fn advise_repair(check: fn() fails io.Error | pages.Damaged | Problem) {
  check() catch failure {
    match failure {
      pages.Damaged(_) | Problem(:bad_catalog | :found_damage(_)) => fail Problem.needs_repair
      else => fail failure
    }
  }
}

// Makes way for a job that's about to start, unless that's going to be refused.
fn remove_ecc_file(path: Path, loaded: Catalog, allowance: Allowance) {
  claim before io.remove(removed, _) {
    removed == ecc.path_of(path) and room.fits(loaded, allowance)
  }

  claim if succeeds { io.remove returned _ }
  claim never uses files except [io.remove]

  room.check_for_job(loaded, allowance)
  io.remove(ecc.path_of(path))
}

fn save_ecc_file(file: io.File, path: Path, label: Label) {
  claim if succeeds { PendingFile.commit returned _ }
  claim before PendingFile.commit { fill_ecc_draft(label: label) returned _ }
  claim before file_details.with_parent(target, _) { target == ecc.path_of(path) }
  claim never uses files except [
    file_details.with_parent,
    file_changes.with_uncommitted_file_in,
    fill_ecc_draft,
    PendingFile.commit,
  ]

  save_by_draft(ecc.path_of(path), draft => fill_ecc_draft(draft, file, label))
}

// Making a draft removes one that a crash has left, and the new one is then dropped. If none can be
// made, that's for a later step to report, as the command may have nothing to do.
fn clear_ecc_draft(path: Path) {
  claim PendingFile.commit never called
  claim never uses files except [
    files.read,
    file_details.with_parent,
    file_changes.with_uncommitted_file_in,
    io.sync_parent,
  ]

  if not may_have_draft(path) { return }
  with_draft(ecc.path_of(path), _ => {}) catch e {
    if e.reason is not :denied | :read_only | :full | :is_folder | :not_file { fail e }
  }

  io.sync_parent(path)
}

fn may_have_draft(path: Path) -> Bool {
  file_details.with_parent(ecc.path_of(path), (folder, _) => {
    folder.list_names("").any(name => file_trees.is_unfinished(name))
  }) catch io.Error { reason: :denied, .. } {
    true
  }
}

fn fill_ecc_draft(draft: OpenFile, file: io.File, label: Label) {
  // The draft never grows beyond the size that the allowance was checked for.
  claim before OpenFile.write_at(_, at, written) {
    at + written.size <= ecc.size_for(label.geometry)
  }

  claim never uses files except [files.read, fill_draft, OpenFile.write_at]

  header = ecc.header_page(label)
  fill_draft(draft, file, header)
  count = parity.group_count(label.geometry.page_count)
  for first in 0..count by ecc.groups_at_once {
    end = min(first + ecc.groups_at_once, count)
    draft.write_at(ecc.offset_of(first), ecc.parities_between(file, label, first, end))
  }

  draft.write_at(ecc.size_for(label.geometry) - pages.size, header)
}
