# Notes

## Rules that must always hold
README.md's [limits](README.md#limits) give the known bugs, and the other cases that these don't cover.

1. Reversing gives me back my original file, byte for byte, malformed records included.
2. Nothing is written over a record before its other copy is safely on disk.
3. The job doesn't start unless its measured peak fits my allowance, and never goes above that peak.
   Protection never takes me over my allowance either.
4. I can read any record by its number wherever the frontier stands, even while the job runs.
5. After a kill, a power cut or a failed write, nothing is lost. A job can go on or go back, the same
   `convert --protect` finishes both its tasks, and `repair` mends just as much. Those, or a full
   disk, leave a whole FILE.ecc or none. A page whose sync failed is never called repaired.
6. Wherever a job is killed, its working space never passes for my records, under any name.
7. No job file from the wrong moment can make a command lose a record or print a wrong one, unless
   FILE's last three pages are all destroyed.
8. A damaged page, or another file's, is reported, and never passed off as my data. No checksum that
   records carry themselves makes different records pass for the same.
9. `protect` never changes FILE. When `convert --protect` prints `protected`, FILE and FILE.ecc are
   byte for byte what `convert` and then `protect` would have left.
10. `repair` never writes over a sound page, and a page that it calls repaired is exactly what the
    conversion wrote, as surely as a checksum can tell, whatever has happened to either file. Unless
    FILE has more sound pages of FILE.ecc's file than of any other, it changes nothing.
11. In a protected file, any run of up to 16 pages that lie side by side is repaired, and so is any
    number of such runs at least 8M apart. Rule 1 then holds again. Rule 10 outranks this, in a file
    that's half another's.

## Other rules that a user would notice

### Records and names
- A record is found by its position alone, so a short or long line shifts the later ones, and makes
  them malformed. A short piece at the end of the flat file is a malformed record too.
- A stretch is a whole number of records, at least one, and takes at least one page. `--stretch`
  counts only while the file is flat.
- FILE's name has to be short enough to take `.job` after it, for every command. If it's a symbolic
  link, the job file goes beside the file that it leads to.

### Jobs and their space
- `convert` never moves the frontier back, and `reverse` never moves it forward. With nothing to do,
  they succeed. A `--stop-at` at the far end finishes the job.
- Starting from a flat or a finished file needs `--allowance`. Resuming doesn't, but refuses one that
  is too small. A `--layout` that differs from the job's is refused too. A refusal to resume leaves
  both files as they were.
- The allowance counts the sizes of FILE and FILE.job at the peak, and not what snapshots, a
  copy-on-write disk or filling a sparse file's holes would add.
- A job takes all its working space at the start. After that, every `convert` or `reverse` needs one
  free page, to replace FILE.job. A kill right then can leave one hidden page beside it, with no
  records in it, until the next job on that file.
- A flat or finished file beside a job file from its job's very start or end is just what a kill can
  leave, so `status` calls it unfinished. The next `convert` or `reverse` gives back any working
  space and removes the job file, even if it's then refused, unless that's `convert --protect`'s
  refusal at once.
- A job, `protect` and `repair` don't run beside `plan` or `verify`. No command waits for another.

### The job file and the stamps
- A partly converted file is refused and left alone if its job file is damaged or another file's, or
  if its frontier is seen not to be where its stamps say. Any file that has a job file is refused
  unless it has just its stage's size or the working size, or ends partway through its marker.
- A FILE.job that's a pipe, a folder or a device counts as damaged, even beside a flat file.
- FILE.job has FILE's read and write bits from the moment that it appears, and its group, owner and
  ACL where that's permitted. If FILE's are changed, it follows when a job next resumes.
- One damaged stamp isn't reported, since a power cut can leave one. The other is used, and the next
  job mends it. A file that has its label and neither stamp is refused.

### Changes and damage
- If another program changes a record that isn't converted yet, `convert` stops there and `verify`
  reports it. `get` shows the change, and `reverse` keeps it and succeeds. But if the job was cut
  off before its first frontier, `convert` measures the file again, and takes the change with the
  rest.
- `verify` exits 2 for a flat file, even one with a job file, unless a record has changed since that
  job measured it. It then lists the stretches, in runs if there are over 256, if FILE has its
  working space. Otherwise it only says that the file has changed.
- Damage to a page of the label or the catalog stops every command but `repair`.
- Another file's label is reported as damage to page 1, since the label says whose the pages are.
  Where FILE.ecc says so, and rule 10 lets it repair the file, it's damage to page 0.

### Files that seem flat
- A file is taken for a flat one unless its first, second or last 4,096 bytes are a valid page, it
  ends in a job's 32-byte marker, or its FILE.ecc knows it: there's no FILE.job, and it has the
  protected file's size and at least one of that file's pages, sound and in its place. In that last
  case `plan`, `convert`, `get`, `status` and `reverse` change nothing, exit 4 and say to run
  `repair`. It's also refused with exit 4 if its FILE.ecc is in the older format, and is for a file
  of just that size.
- `plan`, `get`, `status` and a plain `convert` look at FILE.ecc only if FILE seems flat, and exit 1
  if the disk fails as they read it.

### Protection
- `protect` needs permission to write FILE, though only for its lock. It calls a file unfinished
  whenever `status` does.
- A sound FILE.ecc that's already there is kept, and then only FILE has to fit the allowance.
- A FILE.ecc that's a symbolic link is followed, and `reverse` removes only the link. A link that
  leads nowhere counts as a damaged FILE.ecc.
- `protect` and `reverse` clear the leftover of an interrupted `protect` even if they're then refused.
- `reverse` checks a protected file before it looks at `--allowance` or `--stop-at`.
- `convert --protect` is refused at once if it would finish the job, nothing is named FILE.ecc, and
  the given allowance won't fit both the peak and the two finished files. It prints no result,
  changes nothing and exits 3 with the least allowance that would do. A job is unfinished while it
  has FILE.job.
- Otherwise, if its protecting fails, the conversion stands, its state line is printed, and the exit
  code and the message are `protect`'s. With no `--allowance`, FILE and FILE.ecc may take as much as
  the job's peak, and if they need more, it exits 2 and asks for one. It protects a file that's
  already finished whatever `--stop-at` says.

### Repair
- A page is sound if it passes its own checks. One that was forged to pass them is neither listed nor
  written by `repair`, and no other page is rebuilt from it. `verify` reports its stretch.
- For rule 10, a page of FILE.ecc's file counts only in its place, and another file's counts
  anywhere. Where that rule refuses FILE.ecc, `verify` names it as well as the damage, but ignores
  it beside a flat file.
- `repair` mends a destroyed label whatever else is lost. It replaces another file's label only as it
  would any other page.
- `repair` never changes FILE.ecc, and doesn't report damage to it. `verify` does, once FILE is sound.
- `repair` refuses a file while anything is named FILE.job, even a damaged one.
