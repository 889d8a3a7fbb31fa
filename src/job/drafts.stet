// Saves the job file and the ecc file, with the permissions of the file that they're beside.
part of job

// Has `fill` write a hidden draft, which gets this name only once it's whole and durable.
fn save_by_draft<E>(path: Path, fill: fn(OpenFile) fails E | io.Error | system.FsError) {
  with_draft(path, pending => {
    fill(pending.file) catch system.FsError(reason) { fail io.error(path, reason) }
    pending.commit()
  })
}

// The draft is dropped, unless `use_draft` commits it.
fn with_draft<E>(path: Path, use_draft: fn(PendingFile) fails E | io.Error) {
  file_details.with_parent(path, (folder, name) => {
    options = SaveOptions { overwrite: :anything }
    file_changes.with_uncommitted_file_in(folder, name, options, use_draft)
  })
}

// Writes a draft's first bytes, and gives it the model's permissions.
fn fill_draft(draft: OpenFile, model: io.File, contents: [u8]) {
  claim before OpenFile.write_at(_, at, written) { at == 0 and written == contents }
  claim if succeeds { OpenFile.write_at returned _ }
  claim never uses files except [
    files.read,
    OpenFile.write_at,
    file_details.copy_permissions,
    file_details.set_metadata,
  ]

  draft.write_at(0, contents)
  if_permitted(() => { _ = file_details.copy_permissions(model, draft, 0o666) })

  // That may leave some bits out, if it can't give the group.
  mode = file_details.metadata_of(model).mode & 0o666
  if_permitted(() => file_details.set_metadata(draft, mode: mode))
}

// A job does without what this user may not set, or this disk can't store.
fn if_permitted(change: fn() fails io.Error) {
  change() catch io.Error { reason: :denied | :unsupported | :invalid, .. } {}
}
