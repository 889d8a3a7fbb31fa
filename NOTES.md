# Notes

## Rules that must always hold
1. Reversing gives me back my original file, byte for byte, malformed records included.
2. Nothing is written over a record before its other copy is safely on disk.
3. The job doesn't start unless its measured peak fits my allowance, and never goes above that peak.
4. I can read any record by its number wherever the frontier stands, even while the job runs.
5. After a kill, a power cut or a failed write, I can go on or go back, and nothing is lost.
6. A damaged page, or another file's, is reported, and never passed off as my data. No checksum that
   records carry themselves makes different records pass for the same. The limit is that a
   lookup believes the label if its sample of the pages agrees.
7. No job file from the wrong moment can make a command lose a record or print a wrong one. The
   limit is that this needn't hold once FILE's last three pages are all destroyed.
8. In a protected file, any run of up to 16 pages that lie side by side is repaired, and so is any
   number of such runs at least 8M apart. Reversing then gives me my original, byte for byte. Rule
   14 outranks this, in a file that's half another's.
9. `repair` never writes over a sound page, and a page that it calls repaired is exactly what the
   conversion wrote, as surely as a checksum can tell, whatever has happened to either file.
10. Protection never takes me over my allowance, and `protect` never changes FILE.
11. A kill, a power cut or a full disk leaves a whole FILE.ecc or none. After a kill, a power cut or
    a failed write, running `repair` again mends just as much. The limit is a failed sync, after
    which the page can read as sound from memory. That run exits 1 without calling it repaired, and
    another mends it only after a restart or a remount.
12. When `convert --protect` prints `protected`, FILE and FILE.ecc are byte for byte what `convert`
    and then `protect` would have left.
13. After a kill or a power cut at any point, running the same `convert --protect` again finishes
    both the conversion and the protection.
14. The wrong FILE.ecc never makes `repair` write to a file whose sound pages are mostly mine.
    Unless FILE has more sound pages of FILE.ecc's file than of any other, `repair` changes nothing.
15. Wherever a job is killed, its working space never passes for my records, under any name.

## Other rules that a user would notice
- The allowance counts the sizes of FILE and FILE.job at the peak, and not what snapshots, a
  copy-on-write disk or filling a sparse file's holes would add.
- An unfinished job keeps one page in FILE.job. The peak counts it twice, for the moment when it's
  replaced. The finished page file stands alone.
- A kill while FILE.job is saved can leave one hidden page beside it, with no records in it, until
  the next job on that file.
- Damage to a page of the label or the catalog stops every command but `repair`.
- A record is found by its position alone, so a short or long line shifts the later ones. They're
  malformed, and are kept verbatim.
- A short piece at the end of the flat file is a record, and a malformed one.
- A stretch is a whole number of records, at least one, and takes at least one page. `--stretch`
  counts only while the file is flat.
- Starting from a flat or a finished file needs `--allowance`. Resuming doesn't, but refuses one that
  is too small. A `--layout` that differs from the job's is refused too. A refusal to resume leaves
  both files as they were.
- A job that was cut off before its first frontier or after its last has its working space given
  back by the next `convert` or `reverse`, even one that's then refused, unless that's
  `convert --protect`'s refusal at once.
- A job takes all its working space at the start, and gives it back if the disk hasn't enough.
  After that, every `convert` or `reverse` needs one free page, to replace FILE.job.
- `convert` never moves the frontier back, and `reverse` never moves it forward. With nothing to do,
  they succeed. A `--stop-at` at the far end finishes the job.
- A job, `protect` and `repair` don't run beside each other, or beside `plan` or `verify`. None waits.
- With no FILE.ecc, `reverse` stops at a damaged page, and can go on once that's put right. Other
  stretches stay readable.
- If another program changes a record that isn't converted yet, `convert` stops there and `verify`
  reports it. `get` shows the change, and `reverse` keeps it and succeeds. But if the job was cut
  off before its first frontier, `convert` measures the file again, and takes the change with the
  rest.
- `verify` exits 2 for a flat file, even one with a job file, unless a record has changed since that
  job measured it. It then lists the stretches, in runs if there are over 256, if FILE has its
  working space. Otherwise it only says that the file has changed.
- A partly converted file is refused and left alone if its job file is missing, damaged or another
  file's. So is one whose frontier is seen not to be where its stamps say, as in a copy that was
  made while a job ran. Such a copy can go unnoticed.
- One damaged stamp isn't reported, since a power cut can leave one. The other is used, and the next
  job mends it. A file that has its label and neither stamp is refused.
- A flat or finished file beside a job file from its job's very start or end is just what a kill can
  leave. So `status` calls it unfinished, and the next `convert` or `reverse` removes the job file.
- A file that has a job file is refused unless it has just its stage's size or the working size. So
  bytes that were added to its end are kept, unless they take it to exactly the working size.
- A job doesn't resume past a last page that's damaged, while that stretch's flat records are whole.
- A file is taken for a flat one unless its first, second or last 4,096 bytes are a valid page, it
  ends in a job's 32-byte marker, or its FILE.ecc knows it: there's no FILE.job, and it has the
  protected file's size and at least one of that file's pages, sound and in its place. In that last
  case `plan`, `convert`, `get`, `status` and `reverse` change nothing, exit 4 and say to run
  `repair`.
- `plan`, `get`, `status` and a plain `convert` look at FILE.ecc only if FILE seems flat. They ignore
  one that they have no permission to read, but exit 1 if the disk fails as they read it.
- Another file's label is reported as damage to page 1, since the label says whose the pages are.
  Where FILE.ecc says so, and rule 14 lets it repair the file, it's damage to page 0.
- For rule 14, a page of FILE.ecc's file counts only in its place, and another file's counts
  anywhere. `verify` reports the damage as well as naming FILE.ecc, but ignores that beside a flat
  file.
- A file that seems flat is refused with exit 4 if its FILE.ecc is in the older format, and is for a
  file of just that size.
- FILE.job has FILE's read and write bits from the moment that it appears, and its group, owner and
  ACL where that's permitted. If FILE's are changed, it follows when a job next resumes.
- A FILE.job that's a pipe, a folder or a device counts as damaged, even beside a flat file.
- FILE's name has to be short enough to take `.job` after it, for every command.
- If FILE is a symbolic link, the job file goes beside the file that it leads to.
- A sound FILE.ecc that's already there is kept, and then only FILE has to fit the allowance.
- `convert --protect` keeps its lock from the conversion to the protection. It protects a file that's
  already finished whatever `--stop-at` says. If protecting fails, the conversion stands, its state
  line is printed, and the exit code and the message are `protect`'s.
- `convert --protect` is refused at once if it would finish the job, nothing is named FILE.ecc, and
  the given allowance won't fit both the peak and the two finished files. It prints no result,
  changes nothing and exits 3 with the least allowance that would do. A job is unfinished while it
  has FILE.job.
- With no `--allowance`, `convert --protect` lets FILE and FILE.ecc take as much as the job's peak.
  If they need more, it prints the state line, exits 2 and asks for one.
- `protect` needs permission to write FILE, though only for its lock.
- A page is sound if it passes its own checks. One that was forged to pass them is neither listed nor
  written by `repair`, and no other page is rebuilt from it. `verify` reports its stretch.
- `repair` mends a destroyed label whatever else is lost. It replaces another file's label only as it
  would any other page.
- `repair` stops with exit 1 at a page that the disk won't read, since that may be a sound one.
- `repair` never changes FILE.ecc, and doesn't report damage to it. `verify` does, once FILE is sound.
- `repair` counts anything that's named FILE.job, even a damaged one. `protect` calls a file
  unfinished whenever `status` does.
- `protect` and `reverse` clear the leftover of an interrupted `protect` even if they're then refused.
- `reverse` checks a protected file before it looks at `--allowance` or `--stop-at`. If the disk then
  hasn't room for the working space, FILE.ecc has already gone.
- A FILE.ecc that's a symbolic link is followed, and `reverse` removes only the link. A link that
  leads nowhere counts as a damaged FILE.ecc.
