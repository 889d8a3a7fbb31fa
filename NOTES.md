# Notes

## Open questions about the spec
- **What does the allowance count?** Here it's all the space that the file and its job file take
  together at the peak, by their sizes. So it doesn't see what snapshots, a copy-on-write disk or
  filling a sparse file's holes would add.
- **May the job keep a second file?** Here it keeps one page in FILE.job while it's unfinished,
  since a flat file has no spare byte in which to say that a job has begun. The peak counts that
  page twice, for the moment when it's replaced. The finished page file stands alone.
- **Does a short or long line shift the records after it?** Here it does. A record is found by its
  position alone, so those records are malformed. They're kept verbatim, and nothing is lost.
- **Must `get` notice a page from another file?** Here it doesn't, if that page is sound and has the
  right number, as after a repair from the wrong backup. `verify` and `reverse` do. For `get` to,
  each page would have to name its file, which changes the format.

## Rules that must always hold
1. Reversing gives me back my original file, byte for byte, malformed records included.
2. Nothing is written over a record before its other copy is safely on disk.
3. The job doesn't start unless its measured peak fits my allowance, and never goes above that peak.
4. I can read any record by its number wherever the frontier stands, even while the job runs.
5. After a kill, a power cut or a failed write, I can go on or go back, and nothing is lost.
6. A damaged page is reported, and never passed off as my data.

## Other rules that a user would notice
- A short piece at the end of the flat file is a record, and a malformed one.
- A stretch is a whole number of records, at least one, and takes at least one page. `--stretch`
  counts only while the file is flat.
- Starting from a flat or a finished file needs `--allowance`. Resuming doesn't, but refuses one that
  is too small. A `--layout` that differs from the job's is refused too. A refusal to resume leaves
  both files as they were.
- A job that was cut off before its first frontier or after its last has its working space given
  back by the next `convert` or `reverse`, even one that's then refused.
- A kill while FILE.job is first saved can leave a hidden file of one page beside it. The next job
  on that file removes it.
- A job takes all its working space at the start, and gives it back if the disk hasn't enough.
- `convert` never moves the frontier back, and `reverse` never moves it forward. With nothing to do,
  they succeed. A `--stop-at` at the far end finishes the job.
- `plan` and `verify` don't run beside a job, nor a job beside them or another job. None of them waits.
- `reverse` stops at a damaged page, and can go on once that's repaired. Other stretches stay readable.
- If another program changes a record that isn't converted yet, `convert` stops there and `verify`
  reports it. `get` shows the change, and `reverse` keeps it.
- A partly converted file is refused and left alone if its job file is missing, damaged or another
  file's, or if bytes were added to its end.
- A file that begins or ends with a valid page is never taken for a flat file.
- If FILE is a symbolic link, the job file goes beside the file that it leads to.
