# repage

`repage` is for a huge file of padded, fixed-width records that you have no room to duplicate. It
converts that *flat* file to a checksummed, indexed *page file* in the same space, and can turn it
back again byte for byte. You can read any record by its number while that goes on, and a job that
was stopped or killed can go on or turn back. You can also protect a finished file, so that damage
to it can be repaired.

Read the [limits](#limits) before you use it on records that matter.

## Try it

Run these commands from the top of the project. They build the program, make a file of 100,000
records, convert it, read one record and turn the file back.

    mkdir -p out && stet build -o out/repage
    cd out
    ../example/make-people.sh > people

    ./repage plan people --layout ../example/people.layout
    ./repage convert people --layout ../example/people.layout --allowance +1M
    ./repage get people 7
    ./repage verify people
    ./repage reverse people --allowance +1M
    ../example/make-people.sh | cmp - people    # prints nothing, as they're the same

The *layout* lists a record's fields. `plan` measures the file in pieces called *stretches*, changes
nothing, and prints this:

    records:    100000 (4 malformed)
    stretches:  7 (7 shrink, 0 grow)
    flat size:  6400000
    paged size: 2535424 (-3864576)
    peak space: 6819840 (+419840)

A job needs some *working space* at the end of the file, which it gives back when it finishes. The
*allowance* is how much space you'll let it take, here 1M more than the flat file. The job starts
only if its peak fits.

### Stop and resume

A job converts the stretches in order, and the *frontier* is the boundary between those that are
pages and those that are still flat. These commands pause a job after three stretches.

    ./repage convert people --layout ../example/people.layout --allowance +1M --stop-at 3
    ./repage status people
    ./repage get people 7 75000    # one from a page, and one that's still flat
    ./repage verify people
    ./repage convert people        # resumes

An unfinished job keeps a second file, `FILE.job`, beside the FILE that it's converting. Keep the two
together, and don't let another program use FILE until `FILE.job` has gone. After a kill or a power
cut, run the same command again, or run `reverse`.

### Protect and repair

`protect` saves repair data for a finished file in `FILE.ecc`, which takes at most 2% of FILE's size
plus 128K. These commands go on from those above.

    ./repage protect people --allowance 3M    # the allowance counts both files
    printf oops | dd of=people bs=1 seek=409700 conv=notrunc
    ./repage reverse people --allowance +1M   # changes nothing, and says to run repair
    ./repage repair people
    ./repage verify people                    # ends with "protected"

`repair` rebuilds pages in place, with no extra space, and prints this. It exits 4 if any is lost.

    page 197 repaired
    1 repaired, 0 lost

It mends any run of up to 16 pages (64K) that lie side by side, and any number of such runs that are
at least 8M apart. With worse damage, or a partly damaged `FILE.ecc`, it mends what it can and leaves
the rest untouched. If it's interrupted, run it again.

`protect`, `verify` and `reverse` refuse a `FILE.ecc` that's damaged or another file's. If FILE is
damaged too, run `repair` first. Then remove `FILE.ecc`, and run `protect` again.

One command can also convert and protect. It prints the file's state, and then `protected`.

    ./repage reverse people --allowance +1M
    ./repage convert people --layout ../example/people.layout --allowance +1M --protect

## Options and exit codes

- `--layout` is needed only while the file is flat, so give it to a `get` that should work at any
  time. `get` counts from 1, and prints each record's original bytes.
- `--allowance` is the most space to take in all (`900G`), or beyond the flat file's size (`+64M`).
  Its units are powers of 1,024.
- `--stretch` is how much of the flat file each stretch has, which is 1M by default.
- `--list` has `plan` add a row for each stretch.
- `--stop-at N` pauses `convert` or `reverse` when N stretches are converted.
- `--protect` works whether `convert` starts, resumes or has already finished. It isn't remembered,
  so give it again when you resume, and it does nothing if the job stops short of the end. The
  allowance has to fit the job's peak, and then FILE and `FILE.ecc` together, which can be more if
  the file is small or hardly shrinks.

The exit code is 1 if the disk failed, 2 for a mistake in the command or the layout, 3 if the
allowance is too small, 4 for damaged or changed data, and 5 if another command has the file.
[NOTES.md](NOTES.md) has the finer rules.

## The layout

Each line is `NAME WIDTH KIND`, as in [example/people.layout](example/people.layout). The last may
be `ending lf` or `ending crlf`, and `#` starts a comment. A record that doesn't match is
*malformed*, and is kept verbatim. A layout may have up to 1,048,576 bytes, and may come from a
pipe.

| Kind | Holds | Padded with |
|-|-|-|
| text | any bytes but ASCII control characters | spaces, on the right |
| number | digits, perhaps after a minus sign, or nothing | spaces, on the left |
| digits | digits | zeros, on the left |
| filler | nothing | spaces |

## How it works

The first pass packs each stretch in memory, to learn how many 4,096-byte pages its index and its
unpadded records need. The *catalog* keeps the layout and each stretch's size and checksum. The
*label* is the page that says how to find the catalog, and whose the other pages should be.

Pages are then laid down from the front of the file, behind the frontier. The first pages have no
room there yet, so the plan parks just enough of them in the working space that no later page
catches up with the frontier. A job takes that space by writing a *marker* at its very end, so that
it isn't mistaken for records.

    working    | | later pages ... gap ... unread records | parked pages | stamps | label |
    finished   | label | later pages | parked pages |

Each step writes only where nothing is needed, syncs, and then saves the new frontier in each of two
*stamps* in turn. So there's no journal, and going back is the same steps in the other order. A
lookup takes no lock: it goes from the catalog to a stretch, and from that stretch's index to a
group of 32 records, and reads again if the frontier moved meanwhile.

To protect a file, each group of 960 pages is dealt out to 16 *lanes*, and `FILE.ecc` has the XOR of
each lane, between two copies of the label. So one damaged page in each lane can be rebuilt. The
last group also takes the pages that are left over.

On four cores, a 2 GB file of 31 million records took 2.5 s to convert and 3 s to reverse, with
400 KB of extra disk and about 30 MB of memory. A `get` took a millisecond. With a million
stretches, as in a terabyte, it takes 80 ms and 60 MB to load the catalog. An 800 MB page file took
0.6 s to protect, and `repair` checked it in 0.1 s. `repair` reads a file about one and a half
times, as it first counts whose the pages are.

## Limits

`repage` assumes a disk that honors a sync, and on which a write that's cut short harms no bytes
outside that write. Its checksums are for accidents, and not for forgers.

A file that was converted while the checksums were CRCs is in an older format, and is refused
untouched with exit 4, finished or not. Reverse it with the `repage` that converted it, and then
convert it with this one.

### These can lose or expose records

- **Name FILE by its own path, and never as `/dev/stdin`.** This is a known bug: as root,
  `convert /dev/stdin < FILE` puts the job file in /dev, which a restart empties. If you've done
  that, move /dev/stdin.job to `FILE.job` at once.
- **Copy or back up FILE and `FILE.job` only while no job is running.** A copy that was made during
  a job can lack records, and yet `convert` may finish it with no warning. Run `verify` on any copy
  before you rely on it.
- **Run `verify` before you resume a job.** `convert` doesn't check the pages that it made earlier,
  so it can write over or cut off the last good copy of a damaged page's records, and still succeed.
  If `verify` names a damaged page, don't resume. Restore a backup, or first copy out whatever is
  left of that stretch at its old place in FILE.
- **Never append to FILE while `FILE.job` is there.** After a kill at a job's very start or end,
  added records that take FILE to exactly its working size are cut off with no warning. Run
  `reverse` before another program uses the file. If one already has, first save what it added.
- **Don't lose `FILE.job`.** No command remakes it, and without it a paused job can't be read,
  resumed or reversed. One appended record locks the job up too. Put `FILE.job` back from a backup
  of the same job. Or save the appended bytes elsewhere, and cut FILE to its working size, which is
  the planned peak less 8,192 bytes. The refusal doesn't give that size, so keep what `plan` printed.
- **Guard `FILE.ecc` as you do FILE.** Records can be read in it, and nearly all of a small file's.
  It gets FILE's permissions only when it's saved, so change both files' together. If `protect`
  can't give it FILE's group, your own group gets that group's rights, so check it afterward.
- **After a power cut or a failed write, run `convert` or `reverse` before you rename FILE** or use
  another of its names. At a job's very start, either can leave the working space with no marker,
  and then only `FILE.job` tells that space from records.
- **Run `verify` after you restore a backup.** `get`, `status`, `plan`, `convert` and `reverse` check
  a finished file's label against 15 evenly spaced pages, and exit 4 if another file has at least as
  many of those. If a wrong restore got past halfway, or none of the 15 is sound, the label is
  believed, and `get` can print the other file's records. A file that's mostly another's counts as
  that file, whose `FILE.ecc` would have `repair` write over what's left of yours.

### What can't be repaired

- Without `FILE.ecc`, damage is found and can't be repaired. `reverse` stops at a damaged page, which
  leaves the job unfinished, and can't go past until that page is put right. The other stretches
  stay readable, and `convert` can finish the file again.
- An unfinished job isn't protected, in either direction. If a paused job's last page is damaged,
  it can go neither way, even though that stretch's flat records are whole.
- `reverse` checks every page of a protected file, and then removes `FILE.ecc` to make room. If the
  disk then has no room for the working space, it exits 1 without saying that `FILE.ecc` has gone.
  `convert --protect` also exits 1 unprotected, if it can't print the file's state. Run `protect`
  after either, and whenever you convert a file again.
- 64K of damage is too much unless it begins at a page's edge, since it otherwise touches 17 pages.
- `repair` needs FILE to have its right size, and more sound pages of `FILE.ecc`'s file than of any
  other. Otherwise it changes nothing, exits 4 and says that `FILE.ecc` seems to be another file's.
- `repair` exits 1 at the first sector of either file that the disk won't read, and names no page.
- If `repair` stopped because the disk failed, restart the machine or remount the disk before you
  run it again. Until then, a page that never reached the disk may read as sound.

### What can be mistaken for something else

- A protected file that has lost both its ends is told from a flat one only by its `FILE.ecc`. It
  passes for flat if it also has the wrong size, if none of its pages is sound, or if you may not
  read `FILE.ecc`. `get` then prints the damaged bytes as records, and succeeds.
- Another program's change to a record that isn't converted is normally kept. But the file is
  refused, until the change is undone, where it could as well be a bad copy or another file:
  - The job's own pages were put at the frontier or at either end, or any page was put at either end
    of a file that has no working space.
  - The whole stretch at the frontier was zeroed while its pages are there, as in a paused `reverse`.
  - The last 4,096 bytes of records were changed, after a power cut or a failed write lost the marker.

### What can be slow

Lookups are slow while the frontier stands at records that are all zeros, in a paused `reverse` or
`convert`. This is a known bug: the answers are right, but each one reads that whole stretch. That
took ten times as long with the default stretch, and a larger stretch is worse. Pause somewhere else.

## What's proved

Each of these is about one step or one read. No one proof joins them over a whole job or across a
crash, and none says that a job finishes. They all take it that the stamps are the ones that were
saved last for this file.

- **The round trip.** For any layout, records that are packed into pages come back byte for byte,
  even if they're malformed or cut short. A label, a stamp or a job file that fits in its page comes
  back from it too.
- **Writes do no harm.** A job never writes on a flat record or a page that's still needed, in
  either direction, and no two pages overlap. Whatever becomes of the other bytes, as in a torn
  write, the file still has every record.
- **Nothing is left out.** Before a job saves how far it has got, which is its *place*, it has
  written and synced every page and record that's needed there. Each page is written where it
  belongs, and a stretch's pages are made from its own records. Each move of the frontier starts
  from the place that was saved last. The file is cut only once the job's end has been saved, and
  only if it has just the size that the job gave it, or ends where the job's marker goes.
- **The job's place.** A new place is written to both stamps, and each is synced. A stamp overrules
  the job file, and only a stamp can say where the frontier is.
- **Space.** FILE stays within the planned peak, with two pages to spare for the one-page job file
  and its replacement. A job whose peak is above your allowance is refused before it writes, whether
  it starts or resumes, and one that fits isn't refused for that. But a job that was cut off at its
  very start or end is tidied away first, whatever the allowance.
- **Lookups.** If the file has your records where its catalog and the frontier say, and stays as it
  is during the read, a record that `get` prints has exactly its original bytes. It prints just the
  records that were asked for, in order, each only after checking that the job hasn't moved.
- **Damage.** A page of records or of the catalog is accepted exactly when it's whole, and has its
  own number, the right checksum and the label's *owner*, which is a checksum of the catalog. So a
  page with any other owner is refused.
- **Rebuilding.** Runs of up to 16 pages that begin at least 8M apart never have two pages in one
  lane. A page comes back exactly from its lane's XOR and the rest of that lane, however it was
  damaged.
- **Repair's writes.** `repair` writes nothing but whole pages, each where it belongs, and only where
  what it has just read there fails its check. It writes only after its count has found more pages
  of `FILE.ecc`'s file than of any other.
- **Protection's space.** `protect` never writes to FILE. It saves `FILE.ecc` only if both files fit
  your allowance, or the job's peak if you gave none. It writes no XOR beyond the size that it
  counted for `FILE.ecc`, which is at most 2% of FILE's plus 128K.
- **Converting and protecting.** `convert` protects only with `--protect`, only a finished file, and
  within the allowance that you gave. With that flag and a finished file, it succeeds only once
  `FILE.ecc` has been saved or checked. When it checks the allowance for both ahead of the job, that
  comes before any change. It then refuses just if the job would finish and the peak or the two
  files wouldn't fit, and gives the least that would do.
- **Giving up protection.** `reverse` removes `FILE.ecc` only once both files have passed their
  checks and the job fits its allowance, and before the job starts.

## What's checked on every run

- Each stretch is unpacked and compared with its records before its pages are written.
- Each page has to pass its checksum before its contents are used, and each whole stretch has to
  match the checksum that was measured before it's converted or reversed. A stretch's and the
  catalog's are XXH64, and a page's is 32 bits of one.
- A label, a stamp or a job file has to fit in its page before it's saved.
- Before `repair` writes a page, that has to have its own number, owner and checksum, and match an
  XXH64 that was rebuilt with it. A destroyed label comes from a copy that has passed its CRC-32C.

## What's only tested

Power cuts and failing disks are only simulated.

- **Whole jobs.** A conversion and its reversal give back the original, and `get` gives the right
  bytes in between, on generated files and moves. The layout survives being saved in the catalog.
- **Interruptions.** Nothing is lost after a kill, a power cut or a disk failure at any file
  operation, even at a job's very start or end, when there are no stamps. Real kills are tried on a
  200 MB file. After a kill, a file with working space is refused under another name, a changed
  record is shown, reported and kept, and only a marker's own bytes pass for a half-written one.
- **A file's state.** The commands read the stamps and the catalog rightly, tell a flat file from a
  converted or a damaged one, and don't refuse a good one. They leave alone a file that's in the
  older format, or that doesn't match its job file. With a job file from another moment, each one
  refuses or does as it would with the right one.
- **Commands side by side.** A lookup notices every move of a running job. Jobs, `protect` and
  `repair` each have the file to themselves, as `convert --protect` does throughout, and `get` and
  `status` work beside them.
- **Space.** A size such as `+64M` is read rightly, and replacing the job file takes only one more
  page. A job that the disk has no room for gives its space back.
- **Damage and other files.** The commands report damage, `verify` names a damaged page, and
  `reverse` finds damage to a protected file or its `FILE.ecc`. Different files have different
  owners. Another file's label and catalog aren't believed, with up to a quarter of that file's
  pages in one run. Records that carry their own CRC, sum or xxHash don't pass for each other.
- **Protecting.** `protect` saves the right XORs. If it's interrupted, it leaves a whole `FILE.ecc`
  or none, and the next one clears what was left. `convert --protect` checks its allowance ahead
  whenever it should. It leaves the same bytes as `convert` and then `protect`, even if it's run
  again after a kill or a power cut at any file operation.
- **Repairing.** Damage within the bounds is found and repaired, and `reverse` then gives back the
  original, on generated files and on one of 160 MB. With worse damage to either file, `repair`
  writes only the right pages, and an interrupted one can be run again. It counts pages rightly, so
  in any mix of three files' pages, only the `FILE.ecc` of the one that has the most can repair it.
- **Permissions.** `FILE.job` and `FILE.ecc` get FILE's read and write bits and its group, whatever
  the umask.

## Finding your way in the code

| To learn | Read, in src/ |
|-|-|
| the commands and what they print | main.stet, report.stet, problem.stet |
| why no write harms a record | plan.stet, geometry.stet, and image.stet for the proofs |
| how a job is measured and allowed | planner.stet, survey.stet, room.stet |
| everything that writes | job.stet, and its parts in job/ |
| what's saved | pages.stet, stretch.stet, cells.stet, catalog.stet, formats.stet, marker.stet |
| how it's read | store.stet, lookup.stet, verify.stet |
| what state a file is in, and which evidence outranks which | file_state.stet |
| whose file it is | ownership.stet |
| the repair data | parity.stet, ecc.stet |

The tests in src/end_to_end/ run whole commands on a simulated machine. There's a file for each
command, and one for each subject that spans several, with what they share in helpers/. The scripts
in test/ run the built program. `stet prove --thorough` checks the proofs, and
`stet test --thorough --scripts` runs every test.
