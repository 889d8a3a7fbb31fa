// Mends a finished file's pages in place, from its ecc file.
part of job

// Mends what it can. It passes `report` each damaged page, in order, once that's durable or lost.
pub fn repair(path: Path, report: fn([ecc.Finding]) fails io.Error) {
  // It takes no space, and leaves the ecc file as it is.
  claim never uses files except [files.read, hold_alone, replace_page, io.File.sync, report]

  // It writes a file's pages only once it has found more of that file's than of any other's.
  claim before replace_page(_, protected, _, _) {
    ownership.has_most_pages(_, protected) returned true
  }

  file = hold_alone(path)
  if io.exists(formats.job_path(path)) { fail Problem.has_job_file }
  saved = ecc.open(path) else fail Problem.missing_ecc_file
  label = ownership.match_by_most_pages(saved, file)

  // Every command needs the label, and the header has it, whatever else is damaged. But another
  // file's label may be the true one, so that's replaced only if the rest of its lane agrees.
  if formats.unseal_single<Label>(store.read_bytes(file, 0, pages.size)) is none {
    findings = [ecc.Finding { page: 0, rebuilt: formats.seal_single(label) }]
    mend(file, label, findings)
    report(findings)
  }

  for batch in ecc.spans(label.geometry).chunks(ecc.groups_at_once) {
    findings = cores.map(batch, span => ecc.examine(saved, file, label, span)).join([])
    mend(file, label, findings)
    report(findings)
  }
}

// It syncs even if it writes nothing, since an earlier run may have ended before it could.
fn mend(file: io.File, label: Label, findings: [ecc.Finding]) {
  claim if succeeds {
    after replace_page returned _ { io.File.sync returned _ }
  }

  for finding in findings {
    if finding.rebuilt is some(page) { replace_page(file, label, finding.page, page) }
  }

  file.sync()
}

// Every write that a repair makes goes through here.
fn replace_page(file: io.File, label: Label, number: Size, page: [u8]) {
  require number < label.geometry.page_count, page.size == pages.size
  require formats.is_own_page(page, label, number)

  // It writes just this page to its own slot, and only if what it has just read there isn't sound.
  claim before io.File.write_at(target, at, written) {
    target.name == file.name
      and at == label.geometry.slot(:settled, number) * pages.size
      and written == page
      and last store.read_slots(_, label.geometry, :settled, number, number + 1) returned seen
      and not formats.is_own_page(seen, label, number)
  }

  claim if succeeds { io.File.write_at returned _ }
  claim never uses files except [files.read, io.File.write_at]

  found = store.read_slots(file, label.geometry, :settled, number, number + 1)
  if formats.is_own_page(found, label, number) { fail Problem.changed }
  file.write_at(label.geometry.slot(:settled, number) * pages.size, page)
}
