# Notes

## Open questions about the spec
- **How much damage must rule 7 stand?** A file with no stamps and no label looks like one whose job
  has only just begun. So if its last three pages are all destroyed, and FILE.job is from the instant
  of a job's start or end, it's told only by the pages and records that are left, and damage to those
  too can hide it. To be certain would take a read of the whole file, even for a lookup.

## Rules that must always hold
1. Reversing gives me back my original file, byte for byte, malformed records included.
2. Nothing is written over a record before its other copy is safely on disk.
3. The job doesn't start unless its measured peak fits my allowance, and never goes above that peak.
4. I can read any record by its number wherever the frontier stands, even while the job runs.
5. After a kill, a power cut or a failed write, I can go on or go back, and nothing is lost.
6. A damaged page, or another file's, is reported, and never passed off as my data.
7. No job file from the wrong moment can make a command lose a record or print a wrong one.

## Other rules that a user would notice
- The allowance counts the sizes of FILE and FILE.job at the peak, and not what snapshots, a
  copy-on-write disk or filling a sparse file's holes would add.
- An unfinished job keeps one page in FILE.job. The peak counts it twice, for the moment when it's
  replaced. The finished page file stands alone.
- A kill while FILE.job is saved can leave one hidden page beside it, with no records in it, until
  the next job on that file.
- The label and the catalog have no spare copy, so damage to one of their pages stops every command.
- A record is found by its position alone, so a short or long line shifts the later ones. They're
  malformed, and are kept verbatim.
- A short piece at the end of the flat file is a record, and a malformed one.
- A stretch is a whole number of records, at least one, and takes at least one page. `--stretch`
  counts only while the file is flat.
- Starting from a flat or a finished file needs `--allowance`. Resuming doesn't, but refuses one that
  is too small. A `--layout` that differs from the job's is refused too. A refusal to resume leaves
  both files as they were.
- A job that was cut off before its first frontier or after its last has its working space given
  back by the next `convert` or `reverse`, even one that's then refused.
- A job takes all its working space at the start, and gives it back if the disk hasn't enough.
  After that, every `convert` or `reverse` needs one free page, to replace FILE.job.
- `convert` never moves the frontier back, and `reverse` never moves it forward. With nothing to do,
  they succeed. A `--stop-at` at the far end finishes the job.
- `plan` and `verify` don't run beside a job, nor a job beside them or another job. None of them waits.
- `reverse` stops at a damaged page, and can go on once that's repaired. Other stretches stay readable.
- If another program changes a record that isn't converted yet, `convert` stops there and `verify`
  reports it. `get` shows the change, and `reverse` keeps it and succeeds.
- A partly converted file is refused and left alone if its job file is missing, damaged or another
  file's. So is one whose frontier is seen not to be where its stamps say, as in a copy that was
  made while a job ran. Such a copy can go unnoticed.
- One damaged stamp isn't reported, since a power cut can leave one. The other is used, and the next
  job mends it. A file that has its label and neither stamp is refused.
- A flat or finished file beside a job file from its job's very start or end is just what a kill can
  leave. So `status` calls it unfinished, and the next `convert` or `reverse` removes the job file.
- A file that has a job file is refused unless it has just its stage's size or the working size. So
  bytes that were added to its end are kept, unless they take it to exactly the working size.
- A job doesn't resume past a last page that's damaged, while that stretch's flat records are whole.
- A file is taken for a flat one unless its first, second or last 4,096 bytes are a valid page.
- Another file's label is reported as damage to page 1, since the label says whose the pages are.
- A finished or partly converted file from before pages named their file is refused with exit 4. The
  build that converted it can reverse it.
- FILE.job has FILE's read and write bits from the moment that it appears, and its group, owner and
  ACL where that's permitted. If FILE's are changed, it follows when a job next resumes.
- A FILE.job that's a pipe, a folder or a device counts as damaged, even beside a flat file.
- FILE's name has to be short enough to take `.job` after it, for every command.
- If FILE is a symbolic link, the job file goes beside the file that it leads to.
