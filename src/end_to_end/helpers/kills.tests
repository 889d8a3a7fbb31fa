// Kills a command partway.
import sim
import server/scenarios { run_command }
import ./machine { Backup, back_up, contents, put_back }

// More file operations than a job or `protect` makes on the mixed file, so a test that tries each
// one up to this has tried them all.
pub const operation_limit = 200

pub type Operation = Int where 1 <= it <= operation_limit

// Returns false if the command ended before this operation.
pub fn kill_at(operation: Int, command: Str) -> Bool {
  (_, killed) = sim.pause_at_file_operation(
    operation,
    1m,
    () => run_command(command),
    caller => sim.kill(caller),
  )
  killed is not none
}

// Kills a command at its first file operation after the file has grown.
pub fn kill_once_grown(command: Str) {
  before = back_up()
  var operation = 1
  while contents().size == before.file.size {
    put_back(before)
    expect kill_at(operation, command)
    operation += 1
  }
}

// Returns what a kill leaves at each of a command's file operations, and then lets it finish.
pub fn back_up_after_each_kill(command: Str) -> List<Backup> {
  before = back_up()
  var backups = List<Backup>()
  while kill_at(backups.size + 1, command) {
    backups.push(back_up())
    put_back(before)
  }

  backups
}
