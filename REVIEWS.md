# Reviews

Bugs 4 and 8 are open, and the others are fixed. The gaps stand, apart from the allowance in gap 6.

## 2027-01-08, of 7d1a45f

Below, `p` is what example/make-people.sh prints, and `$L` is `--layout example/people.layout`.

### What was tried
- About 5,300 generated files and layouts, from empty ones to records wider than a page. Each was
  converted, turned around, protected, damaged, repaired and reversed by the built program. About
  11,900 runs were killed or failed at a write or a sync, and `get` and `status` ran beside others.
  Every record came back, and `convert --protect` always left what the two commands do.
- Long and non-UTF-8 names, chains of links, a folder of a million files, eight kinds of FILE.ecc
  that isn't one, closed and full output, odd sizes, a plan of 40 million stretches, a page file
  inside a flat one, and a file that's replaced during its job. None showed a bug.
- Not tried: real power cuts, a really full disk, or a second user.

### Bugs, worst first

**1. Another file's page passes for mine, if each record ends in its own CRC-32C.** This makes two
files that differ in every record. Their binary flag makes each record malformed.

```python
def crc32c(data, c=0xffffffff):
    for byte in data:
        c ^= byte
        for _ in range(8): c = c >> 1 ^ 0x82f63b78 * (c & 1)
    return (c ^ 0xffffffff).to_bytes(4, 'little')

for name, pay in ('a', 1111), ('b', 9999):
    rows = (b'%05d%06d\0' % (i, pay) for i in range(1, 5001))
    open(name, 'wb').write(b''.join(row + crc32c(row) for row in rows))
```

    printf 'id 5 digits\npay 6 digits\nflag 1 text\ncrc 4 text\n' > l
    for f in a b; do repage convert $f --layout l --allowance +1M --protect; done
    dd if=b of=a bs=4096 skip=3 seek=3 count=1 conv=notrunc
    repage get a 1300

- Right: exit 4 for a damaged page, which `repair` then mends (NOTES.md, rules 6 and 8).
- Seen: it prints b's record, `01300009999…`, and exits 0. `repair` says `0 repaired, 0 lost`.
  `verify` blames the sound a.ecc. Once that's removed and made again, as README.md advises,
  `verify` says `no damage`, and `reverse` exits 0 with 226 of b's records in a.
- README.md called this "as sure as those checksums", but nothing here was searched for or forged.
  `get` printed b's records for each of the 22 pages of records that were tried. A pair with
  different numbers of malformed records was told apart.

**2. One changed record locks up a paused reverse, if the frontier stands at all-zero records.**

    dd if=/dev/zero of=p bs=4096 seek=768 count=1 conv=notrunc    # 64 unused records
    repage convert p $L --allowance +1M
    repage reverse p --allowance +1M --stop-at 3
    printf X | dd of=p bs=1 seek=3840006 conv=notrunc             # record 60,001, which is flat

- Right: "`get` shows the change, and `reverse` keeps it and succeeds" (NOTES.md), and the other
  records can be read (rule 4). That's what happens without the first line.
- Seen: `get p 1`, `status`, `verify`, `convert` and `reverse` all exit 4 with `the frontier isn't
  where the file says, as if it was copied during a job`. Putting the byte back frees the file, but
  no command says that a record has changed, or where.

**3. After an early kill, a hard link takes the working space for records.**

    ln p h
    strace -f -o /dev/null -e trace=pwrite64 -e inject=pwrite64:signal=KILL:when=2 \
      repage convert p $L --allowance +1M    # killed as it fills its working space
    repage get h 100001 $L
    repage convert h $L --allowance +1M --protect

- Right: refuse h, as it does later in the job, or answer as for p, which has 100,000 records.
  Reversing has to give the original 6,400,000 bytes (rules 1 and 5).
- Seen: `get` prints a record of zeros, and `convert` prints `protected`. `verify h` says `no damage
  in 106,432 records`, and `reverse h` leaves 6,811,648 bytes. All exit 0. The extra records also
  appear if p is renamed without p.job after the kill.

**4. Lookups are up to a thousand times slower while the frontier stands at all-zero records.**

    for i in $(seq 30); do cat p; done > q
    dd if=/dev/zero of=q bs=4096 seek=16384 count=1 conv=notrunc
    repage convert q $L --allowance +100M --stretch 64M --stop-at 1
    repage get q $(seq 3000)

- Right: about 0.06 s, which the same lookup takes after `--stop-at 2`.
- Seen: 65 s, with the right records. With the default stretch it's milder: 9 s in place of 1.4 s,
  for 100,000 records.

### Known gaps that could hurt, for the owner to decide
README.md or NOTES.md allows each of these, and each was tried.

1. **A ruined protected file can still pass for a flat one.** Zero the first 8K of a protected p,
   and cut 100 bytes off its end. `status` and `reverse` say `flat`, and `get $L` prints zeros as
   record 1, all with exit 0. `repair` refuses it for its size, though only three pages are harmed.
   A small protected file that's wholly zeroed passes for flat too, and the ticket's "first and last
   64K" is the whole of any file up to 128K.
2. **64K of damage is too much unless it begins at a page's edge.** Zeroing 65,536 bytes from byte
   410,112 touches 17 pages, and gives `15 repaired, 2 lost`.
3. **A damaged last page stops a paused job in both directions,** though that stretch's flat records
   are whole. After `--stop-at 3`, flip a bit at byte 835,684. `convert` and `reverse` exit 4, and
   `repair` doesn't take an unfinished job.
4. **A copy that was made during a job can finish with no warning.** With its first 1M from
   `--stop-at 1` and the rest from `--stop-at 6`, `convert` says `paged` and exits 0. Only `verify`
   shows that three stretches are damaged.
5. **With no FILE.ecc, one damaged page stops `reverse` halfway,** and leaves a finished file
   unfinished. There's no way to reverse past it, though `convert` can finish the file again.
6. **`convert --protect` can end unprotected for want of allowance,** which it could have known at
   the start (the open questions in NOTES.md). Ten records with `--allowance 40K` convert, and exit
   3. It also ends unprotected, with exit 1, if the state line can't be written to a full log.

## 2027-01-08, a second review, of c76821a

The code hasn't changed since the review above, so its bugs stand, and the numbers go on from there.
`p` and `$L` are as above, and `$A` is `--allowance +1M`. Bugs 5 and 6 each start from this pair:

    pair() {
      head -n $1 p > a; sed s/Person/Parson/ a > b
      for f in a b; do repage convert $f $L $A --protect; done
    }

### What was tried
- About 7,100 runs that each had one other kind of system call fail, such as a read, an open, a
  rename, a cut or a lock. Only an ecc file that may not be read misled a command (gap 12).
- About 1,000 jobs that were killed, and then had an unconverted record changed. That showed bug 7.
- A 4.6 GB file, repaired with 64K zeroed in every 8M, a single stretch of 2.3 GB, 3,000 layouts
  with odd characters, the widest records, odd record numbers, paths with `..` through links, limits
  on file size and open files, a FILE that another user owns, and six jobs with six readers in one
  folder. None showed a bug.
- Not tried: real power cuts, bad sectors or full disks, or running as a second user. The failures
  were injected by `strace`.

### Bugs, worst first

**5. `get` prints another file's records, if its label and catalog came with them.** These two files
have different owners, so this isn't bug 1.

    pair 10000                                     # 59 pages each
    dd if=b of=a bs=4096 count=3 conv=notrunc      # as when a restore of the wrong file is stopped
    repage get a 1

- Right: print nothing, and exit 4 (rule 6). It's one run of three pages, and the other 56 are a's.
  `verify` calls it damage, and `repair` mends just those three.
- Seen: `000001Parson 1`, with exit 0. `status` says `paged`, also with exit 0.
- A file of 3,370 pages, made with `--stretch 64K`, did the same with b's first page and last 16.

**6. `repair` writes over sound pages, given the wrong FILE.ecc and one page of that file's.**

    pair 4000                                      # 25 pages each
    dd if=b of=a bs=4096 skip=20 seek=20 count=1 conv=notrunc
    cp b.ecc a.ecc
    repage get a 2000                              # prints Person 2000
    repage repair a

- Right: leave a's 24 sound pages alone, which include its label and catalog. `repair` "never writes
  over a sound page … whatever has happened to either file" (rule 9).
- Seen: it replaces eight of them with b's, prints `8 repaired, 16 lost` and exits 4. About 1,500
  records that could be read are gone, 2000 among them. Beforehand, `verify` blames a's sound label,
  and not a.ecc, so `repair` is the natural thing to run.

**7. After an early kill, a change to one of the last records locks up the file.** Unlike bug 2, this
needs no all-zero records.

    strace -f -o /dev/null -e trace=pwrite64 -e inject=pwrite64:signal=KILL:when=2 \
      repage convert p $L $A                       # killed as it fills its working space
    printf X | dd of=p bs=1 seek=6399950 conv=notrunc    # record 100,000

- Right: "`get` shows the change, and `reverse` keeps it and succeeds" (NOTES.md, and rules 4 and 5).
  That's what happens if the change is before the last 4,096 bytes.
- Seen: `get p 1 $L`, `status`, `verify`, `convert` and `reverse` all exit 4 with `the file doesn't
  match the .job file beside it`. If p.job is then removed, p passes for 106,432 records.

**8. `convert /dev/stdin` puts the job file in /dev, which a restart empties.** This was run as root.

    repage convert /dev/stdin $L $A --stop-at 3 < p

- Right: refuse it, as it does /dev/fd/7, or save p.job. "If FILE is a symbolic link, the job file
  goes beside the file that it leads to" (NOTES.md).
- Seen: it exits 0, with p partly converted and a new /dev/stdin.job. `get`, `status`, `convert` and
  `reverse` then refuse p with exit 4. `mv /dev/stdin.job p.job` frees it, but after a power cut
  there'd be nothing to move (rule 5, and gap 10).

**9. A changed record goes unnoticed, if it ends in its own CRC-32C.** This has bug 1's `a`, `b` and
`l`, but breaks another rule, and no page of b's is involved.

    repage convert a --layout l $A --stop-at 0
    dd if=b of=a bs=16 count=1 conv=notrunc        # record 1's pay goes from 1111 to 9999

- Right: "`convert` stops there and `verify` reports it" (NOTES.md).
- Seen: `verify` says `no damage in 5,000 records`, and `convert` says `paged`. Both exit 0.

### Known gaps that could hurt, for the owner to decide
README.md or NOTES.md allows each of these, and each was tried.

7. **An unreadable sector stops `repair`.** With one read of FILE failing, it exits 1, names no page
   and doesn't mend p's damaged one. So it does if only FILE.ecc's first page won't read, though
   that page has a second copy.
8. **`convert` can cut off the last good copy of a damaged page's records.** After `--stop-at 6`,
   put an X at byte 1,400,000, in a page of stretch 5, whose flat records are still whole. `convert`
   says `paged` and exits 0, and the file can't be reversed. Only `verify` would have warned of it.
9. **Added records can be cut off with no warning.** Kill `convert` at its first `ftruncate`, and
   append just 6,432 records, which takes p to its working size. The next `convert` exits 0 with
   100,000 records.
10. **A paused job is locked up by losing FILE.job, or by one appended record.** `get`, `convert` and
    `reverse` exit 4, though FILE has every record and its own stamps. No command remakes FILE.job,
    and the message for an appended record doesn't say what size FILE should have.
11. **FILE.ecc can show records to people who may not read FILE.** For a file of 2,000 records,
    `grep` finds 1,999 names in it. After `chmod 600 p`, `protect` keeps p.ecc at mode 644. And if
    FILE's group can't be given, FILE.ecc gives that group's rights to the user's own group.
12. **A user who may not read FILE.ecc gets zeros for records,** from a protected file that has lost
    both its ends. `get p 1 $L` exits 0.
13. **A `reverse` with no room for its working space leaves the file unprotected.** Under
    `ulimit -f 6300` it exits 1 with `it's too large`, and doesn't say that p.ecc has gone.
