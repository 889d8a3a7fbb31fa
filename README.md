# repage

Converts a flat file of fixed-width records to a checksummed, indexed page file in the same space,
and back again byte for byte. Any record can be read by its number while that goes on, and a job
that was stopped or killed can go on or turn back. A finished file can be protected, so that damage
to it can be repaired.

## Try it

    mkdir -p out && stet build -o out/repage
    cd out
    ../example/make-people.sh > people

    ./repage plan people --layout ../example/people.layout
    ./repage convert people --layout ../example/people.layout --allowance +1M --stop-at 3
    ./repage get people 7 75000    # one from a page, and one that's still flat
    ./repage status people
    ./repage convert people        # resumes
    ./repage verify people
    ./repage reverse people --allowance +1M
    ../example/make-people.sh | cmp - people

`plan` changes nothing, and prints this. With `--list` it adds a row for each stretch.

    records:    100000 (4 malformed)
    stretches:  7 (7 shrink, 0 grow)
    flat size:  6400000
    paged size: 2535424 (-3864576)
    peak space: 6819840 (+419840)

- `--allowance` is the most space that the job may take in all (`900G`), or beyond the flat file's
  size (`+64M`). Units are powers of 1,024.
- `--stretch` is how much of the flat file is measured and packed as one piece, 1M by default.
- `get` counts from 1, and prints each record's original bytes. It needs `--layout` only while the
  file is flat, so pass that to a lookup that should work at any time.
- An unfinished job has a second file, `FILE.job`. Keep the two together, and don't let another
  program use FILE until `FILE.job` has gone. After a kill, run the same command again, or run
  `reverse`. Back them up only while no job is running. FILE keeps the job's place itself, so a
  `FILE.job` from another moment of the same job either works as the right one does, or is refused.
- Without its `FILE.job`, as under another name, a file that has working space is refused. It's
  known by a marker at its end, which is the job's first write to it. **The limit:** a power cut or
  a failed write at the job's very start can leave that space with no marker. Then only `FILE.job`
  tells it from records, so run `convert` or `reverse` before you rename the file or use another of
  its names.
- If another program has changed a record that isn't converted, `get` shows the change, and
  `reverse` keeps it and succeeds. Run `verify` first to learn of that. **The limit:** the file is
  refused, until the change is undone, where the bytes could as well be a bad copy or another file.
  That's if:
  - the job's own pages were put at the frontier or at either end, or any page at either end of a
    file that has no working space;
  - the whole stretch at the frontier was zeroed while its pages are there, as in a paused `reverse`;
  - the last 4,096 bytes of records were changed, after a power cut or a failed write lost the marker.
- A finished file's first page, its label, says whose the others should be, but may itself have come
  from another file. So `get`, `status`, `plan`, `convert` and `reverse` read 15 evenly spaced
  pages, and exit 4 if another file has at least as many of those as the label's has. **The limit:**
  if more are the label's, as after a wrong restore that got past halfway, or none is sound, the
  label is believed, and `get` can print that file's records. `verify` reads every page.

The exit code is 1 if the disk failed, 2 for a mistake in the command or the layout, 3 if the
allowance is too small, 4 for damaged or changed data, and 5 if another command has the file.

**A file that was converted while the checksums were CRCs is in an older format.** It's refused
untouched with exit 4, finished or not. Reverse it with the repage that converted it, and then
convert it with this one.

## Protect and repair

    ./repage convert people --layout ../example/people.layout --allowance +1M
    ./repage protect people --allowance 3M    # saves people.ecc
    printf oops | dd of=people bs=1 seek=409700 conv=notrunc
    ./repage reverse people --allowance +1M   # changes nothing, and says to run repair
    ./repage repair people
    ./repage verify people                    # ends with "protected"

`repair` rebuilds pages in place, with no extra space, and prints this. It exits 4 if any is lost.

    page 197 repaired
    1 repaired, 0 lost

- It mends any run of up to 16 pages (64K) that lie side by side, even the label and the catalog,
  and any number of such runs that are at least 8M apart. With worse damage, or a partly damaged
  `FILE.ecc`, it mends what it can and leaves the rest untouched. FILE has to have its right size,
  and at least one sound page.
- Unless FILE has more sound pages of `FILE.ecc`'s file than of any other, `repair` changes nothing,
  exits 4 and says that `FILE.ecc` seems to be another file's. `verify` then names it too. **The
  limit:** a file that's half another's can't be repaired, and one that's mostly another's counts as
  that file, whose `FILE.ecc` would then write over what's left of yours.
- `FILE.ecc` takes at most 2% of FILE's size, plus 128K. `protect`'s allowance counts both files.
- **An unfinished job isn't protected,** in either direction. `reverse` checks every page first, and
  then removes `FILE.ecc` to make room. If you convert the file again, protect it again.
- `protect`, `verify` and `reverse` refuse a `FILE.ecc` that's damaged or another file's. If FILE is
  damaged too, run `repair` first. Then remove `FILE.ecc`, and run `protect` again.
- If a repair is interrupted, run it again. If it stopped because the disk failed, restart the
  machine first, since until then a page that never reached the disk may read as sound.
- A protected file that has lost both its ends is known by its `FILE.ecc`, and isn't taken for a flat
  one. `plan`, `convert`, `get` and `status` change nothing, exit 4 and say to run `repair`.

## Convert and protect in one command

    ./repage reverse people --allowance +1M
    ./repage convert people --layout ../example/people.layout --allowance +1M --protect

That has the file to itself throughout, and prints this. If it's interrupted, run it again.

    state:      paged
    protected

- `--protect` works whether the job starts, resumes or has already finished. It isn't remembered, so
  give it again when you resume. If `--stop-at` stops short of the end, nothing is protected.
- The allowance has to fit the job's peak, and then FILE and `FILE.ecc` together, which can be more
  if the file is small or hardly shrinks. With no `--allowance`, they may take as much as the peak.
- If it would finish the job, there's no `FILE.ecc` yet and your allowance is too small, it changes
  nothing, exits 3 and says the least that would do. A `--stop-at` short of the end needs only the
  peak.
- If only protecting is refused, the conversion stands and just the state line is printed. It exits
  3 if a finished file's allowance is too small, 2 if one is needed, and 4 for a `FILE.ecc` that you
  have to remove.

## The layout

Each line is `NAME WIDTH KIND`, as in [example/people.layout](example/people.layout). The last may
be `ending lf` or `ending crlf`, and `#` starts a comment. A record that doesn't match is
*malformed*, and is kept verbatim. A layout may have up to 1,048,576 bytes, and may come from a
pipe.

| Kind | Holds | Padded with |
|-|-|-|
| text | any bytes but ASCII control characters | spaces, on the right |
| number | digits, perhaps after a minus sign, or nothing | spaces, on the left |
| digits | digits | zeros, on the left |
| filler | nothing | spaces |

## How it works

The first pass packs each stretch in memory, to learn how many 4,096-byte pages its index and its
unpadded records need. Pages are then laid down from the front of the file, behind the *frontier*
between converted and unread stretches. The first pages have no room there yet, so the plan parks
just enough of them after the end of the file that no later page catches up with the frontier.

    working    | | later pages ... gap ... unread records | parked pages | stamps | label |
    finished   | label | later pages | parked pages |

Each step writes only where nothing is needed, syncs, and then saves the new frontier in each of two
*stamps* in turn, so there's no journal, and going back is the same steps in the other order. A
lookup takes no lock: it goes from the catalog to a stretch, and from that stretch's index to a
group of 32 records, and reads again if the frontier moved meanwhile. Start reading at src/plan.stet
and src/job.stet. For the proofs, src/image.stet says what it means for the file to have your
records.

To protect a file, each group of 960 pages is dealt out to 16 *lanes*, and `FILE.ecc` has the XOR of
each lane, between two copies of the label. So one damaged page in each lane can be rebuilt. The
last group also takes the pages that are left over. Start at src/parity.stet and src/protection.stet.

On four cores, a 2 GB file of 31 million records took 2.5 s to convert and 3 s to reverse, with
400 KB of extra disk and under 30 MB of memory. A `get` took a millisecond. With a million
stretches, as in a terabyte, it takes 80 ms and 60 MB to load the catalog. An 800 MB page file took
0.6 s to protect, and `repair` checked it in 0.1 s, also in under 30 MB. `repair` reads a file about
one and a half times, as it first counts whose the pages are.

## How far to trust it

The *catalog* has the layout and each stretch's size and checksum, and the *label* is the page that
says how to find it. A job's *place* is how far it has got.

**Proved**

Each of these is about one step or one read. No one proof joins them over a whole job or across a
crash, and none says that a job finishes. They all take it that the stamps are the ones that were
saved last for this file. Working out what state a file is in is only tested: reading the stamps and
the catalog, telling a flat file from a converted one, and not refusing a good one.
[REVIEWS.md](REVIEWS.md) has the known bugs and gaps.

- **The round trip.** For any layout, records that are packed into pages come back byte for byte,
  even if they're malformed or cut short. The label, the stamps and the job file come back from
  their pages too. That the job file fits in its page is checked each time that it's saved. That
  the layout survives being saved in the catalog is only tested.
- **Writes do no harm.** A job never writes on a flat record or a page that's still needed, in
  either direction, and no two pages overlap. Whatever becomes of the other bytes, as in a torn
  write, the file still has every record.
- **Nothing is left out.** Before a job saves a new place, it has written and synced every page and
  record that's needed there. Each page is written where it belongs, and a stretch's pages are made
  from its own records. Each move of the frontier starts from the place that was saved last. The
  file is cut only once the job's end has been saved, and only if it has just the size that the job
  gave it, or ends inside the job's marker. That the bytes there are the marker's is only tested.
- **The job's place.** A new place is written to both stamps, and each is synced. A stamp overrules
  the job file, and only a stamp can say where the frontier is. What happens at a job's very start
  or end, when there are no stamps, is only tested.
- **Space.** FILE stays within the planned peak, with two pages to spare for the one-page job file
  and its replacement. A job whose peak is above your allowance is refused before it writes, whether
  it starts or resumes, and one that fits isn't refused for that. But a job that was cut off at its
  very start or end is tidied away first, whatever the allowance. That replacing the job file takes
  only one more page is only tested, and so is reading a size such as `+64M`.
- **Lookups.** If the file has your records where its catalog and the frontier say, and stays as it
  is during the read, a record that `get` prints has exactly its original bytes. It prints just the
  records that were asked for, in order, each only after checking that the job hasn't moved. That
  this check notices every move is only tested.
- **Damage.** A page of records or of the catalog is accepted exactly when it's whole, and has its
  own number, the right checksum and this file's *owner*, which is a checksum of the catalog. That
  `verify` names a damaged page is only tested. Another file's page has to be refused too, but
  that's proved only if the owners differ. That they do is only tested, and so is that the label,
  which gives the owner, is this file's.
- **Rebuilding.** Runs of up to 16 pages that begin at least 8M apart never have two pages in one
  lane. (64K that begins partway through a page touches 17.) A page comes back exactly from its
  lane's XOR and the rest of that lane, however it was damaged. That `protect` saves the right XORs
  is only tested, and so is that `repair` finds every damaged page and reads the right XOR for it.
- **Repair's writes.** It writes nothing but whole pages, each where it belongs, and only where what
  it has just read there fails its check. It writes only after its count has found more pages of
  FILE.ecc's file than of any other. That the count is right is only tested.
- **Protection's space.** `protect` never writes to FILE. It saves FILE.ecc only if both files fit
  your allowance, or the job's peak if you gave none. It writes no XOR beyond the size that it
  counted for FILE.ecc, which is at most 2% of FILE's plus 128K. That it first clears what an
  interrupted `protect` left is only tested.
- **Converting and protecting.** `convert` protects only with `--protect`, only a finished file, and
  within the allowance that you gave. With that flag and a finished file, it succeeds only once
  FILE.ecc has been saved or checked. That it has the file to itself throughout is only tested. Its
  early check of the allowance comes before any change, refuses just if the job would finish and the
  peak or the two files wouldn't fit, and gives the least that would do. That it makes this check
  whenever it should is only tested.
- **Giving up protection.** `reverse` removes FILE.ecc only once both files have passed their checks
  and the job fits its allowance, and before the job starts. What those checks find is only tested.

**Checked on every run**
- Each stretch is unpacked and compared with its records before its pages are written.
- Each page has to pass its checksum before its contents are used, and each whole stretch has to
  match the checksum that was measured before it's converted or restored. A stretch's and the
  catalog's are XXH64, and a page's is 32 bits of one. They're for accidents, and not for forgers.
- Before `repair` writes a page, that has to have its own number, owner and checksum, and match an
  XXH64 that was rebuilt with it. A destroyed label comes from a copy that has passed its CRC-32C.

**Only tested**
- A whole conversion and its reversal give back the original, and `get` gives the right bytes in
  between, on generated files and moves.
- Nothing is lost after a kill, a power cut or a disk failure at any file operation, in simulation,
  or after real kills on a 200 MB file.
- Lookups are right while a job runs, and two jobs exclude each other.
- FILE.job has FILE's read and write bits and its group, whatever the umask.
- A job that the disk has no room for gives its space back.
- The commands report damage, and leave alone a file that doesn't match its job file.
- With a job file from another moment, each command refuses or does as it would with the right one,
  for any stretch size, for damaged or all-zero stretches, and after a kill at any file operation.
- Damage within the bounds is repaired, and `reverse` then gives back the original, on generated
  files and on one of 160 MB. With worse damage to either file, `repair` writes only the right pages.
- An interrupted `protect` leaves a whole FILE.ecc or none, and an interrupted `repair` can be run
  again. Each has the file to itself, and `get` and `status` work beside them.
- FILE.ecc has FILE's read and write bits and its group.
- `convert --protect` leaves the same bytes as `convert` and then `protect`, even if it's run again
  after a kill or a power cut at any file operation. `get` and `status` work beside it.
- A protected file that has lost both its ends isn't taken for a flat one, and a flat one isn't
  taken for a damaged one, even while a repair or a job runs.
- In any mix of three files' pages, only the FILE.ecc of the one that has the most can repair it.
- Records that carry their own CRC, sum or xxHash don't pass for each other, flat or in a page.
- A file in the older format is refused, and left alone.
- After a kill at any file operation, a file with working space is refused under another name, and a
  changed record is shown, reported and kept.
- Another file's label and catalog aren't believed, with up to a quarter of that file's pages in one
  run.

All of this assumes a disk that honors a sync, and on which a write that's cut short harms no bytes
outside that write. Without FILE.ecc, damage is found and can't be repaired.
