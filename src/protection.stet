// Saves a finished file's repair data, mends its pages from that, and removes it for a reverse.
part of job

// How many groups or spans are shared out among the cores at a time.
const groups_at_once = 32

// Saves the ecc file, unless there's a sound one already.
pub fn protect(path: Path, allowance: Allowance) {
  file = hold_alone(path)
  clear_ecc_draft(path)
  ecc.check_label(file, path)
  progress = store.read_progress(file, path)
  :cataloged(label, :paged) = store.inspect(file, progress) else fail Problem.not_finished
  if progress is not none { fail Problem.not_finished }

  shape = label.geometry
  saved = ecc.open(path)
  needed = shape.file_size(:settled) + if saved is none { ecc.size_for(shape) } else { 0 }
  limit = allowance.total(shape.flat_size)
  if needed > limit { fail Problem.no_room_to_protect(needed, limit) }

  check_pages(file, label)
  if saved is some(kept) {
    ecc.check(kept, file, label)

    // The run that saved it may have ended before its name was durable.
    io.sync_parent(path)
  } else {
    save_ecc_file(file, path, label)
  }
}

fn check_pages(file: io.File, label: Label) {
  damage = verify.find_damage(file, store.load_catalog(file, label, :paged), :paged)
  if not damage.is_empty() { fail Problem.found_damage(damage.size) }
}

// Returns whether a finished file has an ecc file, and if so, fails unless both are sound. Damage
// to the file comes first, since even a damaged ecc file may mend it.
fn check_if_protected(file: io.File, path: Path, label: Label) -> Bool {
  saved = ecc.open(path) else return false
  advise_repair(() => check_pages(file, label))
  ecc.check(saved, file, label)
  true
}

fn advise_repair(check: fn() fails io.Error | pages.Damaged | Problem) {
  check() catch failure {
    match failure {
      pages.Damaged(_) | Problem(:bad_catalog | :found_damage(_)) => fail Problem.needs_repair
      else => fail failure
    }
  }
}

// Makes way for a job that's about to start, unless that's going to be refused.
fn remove_ecc_file(path: Path, loaded: Catalog, allowance: Allowance) {
  check_room(loaded, allowance)
  io.remove(ecc.path_of(path))
}

// It's written as a hidden draft, and gets its name only once it's whole and durable.
fn save_ecc_file(file: io.File, path: Path, label: Label) {
  with_ecc_draft(path, pending => {
    fill_ecc_draft(pending.file, file, label) catch system.FsError(reason) {
      fail io.error(ecc.path_of(path), reason)
    }

    pending.commit()
  })
}

// Making a draft removes one that a crash has left, and the new one is then dropped. If none can be
// made, that's for a later step to report, as the command may have nothing to do.
fn clear_ecc_draft(path: Path) {
  if not may_have_draft(path) { return }
  with_ecc_draft(path, _ => {}) catch e {
    if e.reason is not :denied | :read_only | :full | :is_folder | :not_file { fail e }
  }

  io.sync_parent(path)
}

fn may_have_draft(path: Path) -> Bool {
  file_details.with_parent(ecc.path_of(path), (folder, _) => {
    folder.list_names("").any(name => file_trees.is_unfinished(name))
  }) catch io.Error { reason: :denied, .. } {
    true
  }
}

fn with_ecc_draft<E>(path: Path, use_draft: fn(PendingFile) fails E | io.Error) {
  file_details.with_parent(ecc.path_of(path), (folder, name) => {
    options = SaveOptions { overwrite: :anything }
    file_changes.with_uncommitted_file_in(folder, name, options, use_draft)
  })
}

fn fill_ecc_draft(draft: OpenFile, file: io.File, label: Label) {
  header = ecc.header_page(label)
  fill_draft(draft, file, header)
  for batch in ecc.groups(label.geometry).chunks(groups_at_once) {
    for index, parities in cores.map(batch, group => ecc.parities(file, label, group)) {
      draft.write_at(ecc.offset_of(batch[index]), parities)
    }
  }

  draft.write_at(ecc.size_for(label.geometry) - pages.size, header)
}

// Mends what it can. It passes `report` each damaged page, in order, once that's durable or lost.
pub fn repair(path: Path, report: fn([ecc.Finding]) fails io.Error) {
  file = hold_alone(path)
  if io.exists(store.job_path(path)) { fail Problem.has_job_file }
  saved = ecc.open(path) else fail Problem.missing_ecc_file
  label = ecc.find_label(saved, file)

  // Every command needs the label, and the header has it, whatever else is damaged. But another
  // file's label may be the true one, so that's replaced only if the rest of its lane agrees.
  if store.unseal_single<Label>(survey.read_flat(file, 0, pages.size)) is none {
    findings = [ecc.Finding { page: 0, rebuilt: store.seal_single(label) }]
    mend(file, label, findings)
    report(findings)
  }

  for batch in ecc.spans(label.geometry).chunks(groups_at_once) {
    findings = cores.map(batch, span => ecc.examine(saved, file, label, span)).join([])
    mend(file, label, findings)
    report(findings)
  }
}

// It syncs even if it writes nothing, since an earlier run may have ended before it could.
fn mend(file: io.File, label: Label, findings: [ecc.Finding]) {
  for finding in findings {
    if finding.rebuilt is some(page) { replace_page(file, label, finding.page, page) }
  }

  file.sync()
}

// Every write that a repair makes goes through here.
fn replace_page(file: io.File, label: Label, number: Size, page: [u8]) {
  require number < label.geometry.page_count, store.is_sound(page, label, number)

  found = store.read_slots(file, label.geometry, :settled, number, number + 1)
  if store.is_sound(found, label, number) { fail Problem.changed }
  file.write_at(label.geometry.slot(:settled, number) * pages.size, page)
}
