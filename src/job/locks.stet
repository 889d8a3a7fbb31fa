// Keeps commands out of each other's way. None of them waits for another.
part of job

// Opens a file that's to be read from end to end, and keeps jobs out of it until it's closed.
pub fn hold_still(path: Path) -> io.File {
  file = io.open(path)
  lock(file, shared: true)
  file
}

// Opens a file, and keeps out every command but `get` and `status` until it's closed.
pub fn hold_alone(path: Path) -> io.File {
  file = io.open_to_write(path, create: false)
  lock(file, shared: false)
  file
}

fn lock(file: io.File, shared: Bool) {
  file.lock(wait: 0s, shared: shared) catch io.Error { reason: :busy, .. } { fail Problem.busy }
}
