# Notes

## Open questions about the spec
- **What does the allowance count?** Here it's all the space that the file and its job file take
  together at the peak. `+SIZE` gives it as an amount beyond the flat file's size.
- **May the job keep a second file?** Here it keeps one page in FILE.job while it's unfinished,
  since a flat file has no spare byte in which to say that a job has begun. That page is counted
  in the peak, and the finished page file stands alone.
- **Does a short or long line shift the records after it?** Here it does. A record is found by its
  position alone, so those records are malformed. They're kept verbatim, and nothing is lost.

## Rules that must always hold
1. Reversing gives me back my original file, byte for byte, malformed records included.
2. Nothing is written over a record before its other copy is safely on disk.
3. The job doesn't start unless its measured peak fits my allowance, and never goes above that peak.
4. I can read any record by its number wherever the frontier stands, even while the job runs.
5. After a kill, a power cut or a failed write, I can go on or go back, and nothing is lost.
6. A damaged page is reported, and never passed off as my data.
