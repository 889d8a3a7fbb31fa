# repage

Converts a flat file of fixed-width records to a checksummed, indexed page file in the same space,
and back again byte for byte. Any record can be read by its number while that goes on, and a job
that was stopped or killed can go on or turn back.

## Try it

    mkdir -p out && stet build -o out/repage
    cd out
    ../example/make-people.sh > people

    ./repage plan people --layout ../example/people.layout
    ./repage convert people --layout ../example/people.layout --allowance +1M --stop-at 3
    ./repage get people 7 75000    # one from a page, and one that's still flat
    ./repage status people
    ./repage convert people        # resumes
    ./repage verify people
    ./repage reverse people --allowance +1M
    ../example/make-people.sh | cmp - people

`plan` changes nothing, and prints this. With `--list` it adds a row for each stretch.

    records:    100000 (4 malformed)
    stretches:  7 (7 shrink, 0 grow)
    flat size:  6400000
    paged size: 2514944 (-3885056)
    peak space: 6811648 (+411648)

- `--allowance` is the most space that the job may take in all (`900G`), or beyond the flat file's
  size (`+64M`). Units are powers of 1,024.
- `--stretch` is how much of the flat file is measured and packed as one piece, 1M by default.
- `get` counts from 1, and prints each record's original bytes. It needs `--layout` only while the
  file is flat, so pass that to a lookup that should work at any time.
- An unfinished job keeps its place in `FILE.job`. Keep the two files together, and don't let
  another program use FILE until `FILE.job` has gone. After a kill, run the same command again, or
  run `reverse`.

The exit code is 1 if the disk failed, 2 for a mistake in the command or the layout, 3 if the peak
doesn't fit the allowance, 4 for damaged or changed data, and 5 if another command has the file.

## The layout

Each line is `NAME WIDTH KIND`, as in [example/people.layout](example/people.layout). The last may
be `ending lf` or `ending crlf`, and `#` starts a comment. A record that doesn't match is
*malformed*, and is kept verbatim.

| Kind | Holds | Padded with |
|-|-|-|
| text | any bytes but ASCII control characters | spaces, on the right |
| number | digits, perhaps after a minus sign, or nothing | spaces, on the left |
| digits | digits | zeros, on the left |
| filler | nothing | spaces |

## How it works

The first pass packs each stretch in memory, to learn how many 4,096-byte pages its index and its
unpadded records need. Pages are then laid down from the front of the file, behind the *frontier*
between converted and unread stretches. The first pages have no room there yet, so the plan parks
just enough of them after the end of the file that no later page catches up with the frontier.

    working    | | later pages ... gap ... unread records | parked pages | label |
    finished   | label | later pages | parked pages |

Each step writes only where nothing is needed, syncs, and then saves the new frontier, so there's no
journal, and going back is the same steps in the other order. A lookup takes no lock: it goes from
the catalog to a stretch, and from that stretch's index to a group of 32 records, and reads again if
the frontier moved meanwhile. Start reading at src/plan.stet and src/job.stet.

On four cores, a 2 GB file of 10 million records took 2.4 s to convert and 1.9 s to reverse, with
400 KB of extra disk and under 30 MB of memory. A `get` took a millisecond. With a million
stretches, as in a terabyte, it takes 80 ms and 60 MB to load the catalog.

## How far to trust it

**Proved**
- No write lands on a flat record or a page that's needed where the job stands, in either direction,
  and no two pages share a place.
- The job's place is saved only after the file is synced. Each move of the frontier starts from the
  place that was saved last, and the file is cut only once the end has been saved. That setting up
  the parked pages and putting them away come at the right moment is only tested.
- A job whose planned peak is above the allowance is refused before it writes, and no write goes
  beyond the file's planned size. That the job file stays within its share is only tested.
- For any frontier, each record's number leads to its place in a converted stretch or to flat bytes
  that haven't been given up. Reading it from there is only tested.

**Checked on every run**
- Each stretch is unpacked and compared with its records before its pages are written.
- Each page has to pass its CRC-32C before its contents are used, and each whole stretch has to
  match the CRC-32C that was measured before it's converted or restored.

**Only tested**
- Reversing gives back the original, and `get` gives the right bytes, on generated files and moves.
- Nothing is lost after a kill, a power cut or a disk failure at any file operation, in simulation,
  or after real kills on a 200 MB file.
- Lookups are right while a job runs, two jobs exclude each other, and damage is reported.

All of this assumes a disk that honors a sync, and on which a write that's cut short harms no bytes
outside that write. Checksums find damage, and can't repair it.
