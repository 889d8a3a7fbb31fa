# Reviews

## 2027-01-08, of 7d1a45f

Below, `p` is what example/make-people.sh prints, and `$L` is `--layout example/people.layout`.

### What was tried
- About 5,300 generated files and layouts, from empty ones to records wider than a page. Each was
  converted, turned around, protected, damaged, repaired and reversed by the built program. About
  11,900 runs were killed or failed at a write or a sync, and `get` and `status` ran beside others.
  Every record came back, and `convert --protect` always left what the two commands do.
- Long and non-UTF-8 names, chains of links, a folder of a million files, eight kinds of FILE.ecc
  that isn't one, closed and full output, odd sizes, a plan of 40 million stretches, a page file
  inside a flat one, and a file that's replaced during its job. None showed a bug.
- Not tried: real power cuts, a really full disk, or a second user.

### Bugs, worst first

**1. Another file's page passes for mine, if each record ends in its own CRC-32C.** This makes two
files that differ in every record. Their binary flag makes each record malformed.

```python
def crc32c(data, c=0xffffffff):
    for byte in data:
        c ^= byte
        for _ in range(8): c = c >> 1 ^ 0x82f63b78 * (c & 1)
    return (c ^ 0xffffffff).to_bytes(4, 'little')

for name, pay in ('a', 1111), ('b', 9999):
    rows = (b'%05d%06d\0' % (i, pay) for i in range(1, 5001))
    open(name, 'wb').write(b''.join(row + crc32c(row) for row in rows))
```

    printf 'id 5 digits\npay 6 digits\nflag 1 text\ncrc 4 text\n' > l
    for f in a b; do repage convert $f --layout l --allowance +1M --protect; done
    dd if=b of=a bs=4096 skip=3 seek=3 count=1 conv=notrunc
    repage get a 1300

- Right: exit 4 for a damaged page, which `repair` then mends (NOTES.md, rules 6 and 8).
- Seen: it prints b's record, `01300009999…`, and exits 0. `repair` says `0 repaired, 0 lost`.
  `verify` blames the sound a.ecc. Once that's removed and made again, as README.md advises,
  `verify` says `no damage`, and `reverse` exits 0 with 226 of b's records in a.
- README.md called this "as sure as those checksums", but nothing here was searched for or forged.
  `get` printed b's records for each of the 22 pages of records that were tried. A pair with
  different numbers of malformed records was told apart.

**2. One changed record locks up a paused reverse, if the frontier stands at all-zero records.**

    dd if=/dev/zero of=p bs=4096 seek=768 count=1 conv=notrunc    # 64 unused records
    repage convert p $L --allowance +1M
    repage reverse p --allowance +1M --stop-at 3
    printf X | dd of=p bs=1 seek=3840006 conv=notrunc             # record 60,001, which is flat

- Right: "`get` shows the change, and `reverse` keeps it and succeeds" (NOTES.md), and the other
  records can be read (rule 4). That's what happens without the first line.
- Seen: `get p 1`, `status`, `verify`, `convert` and `reverse` all exit 4 with `the frontier isn't
  where the file says, as if it was copied during a job`. Putting the byte back frees the file, but
  no command says that a record has changed, or where.

**3. After an early kill, a hard link takes the working space for records.**

    ln p h
    strace -f -o /dev/null -e trace=pwrite64 -e inject=pwrite64:signal=KILL:when=2 \
      repage convert p $L --allowance +1M    # killed as it fills its working space
    repage get h 100001 $L
    repage convert h $L --allowance +1M --protect

- Right: refuse h, as it does later in the job, or answer as for p, which has 100,000 records.
  Reversing has to give the original 6,400,000 bytes (rules 1 and 5).
- Seen: `get` prints a record of zeros, and `convert` prints `protected`. `verify h` says `no damage
  in 106,432 records`, and `reverse h` leaves 6,811,648 bytes. All exit 0. The extra records also
  appear if p is renamed without p.job after the kill.

**4. Lookups are up to a thousand times slower while the frontier stands at all-zero records.**

    for i in $(seq 30); do cat p; done > q
    dd if=/dev/zero of=q bs=4096 seek=16384 count=1 conv=notrunc
    repage convert q $L --allowance +100M --stretch 64M --stop-at 1
    repage get q $(seq 3000)

- Right: about 0.06 s, which the same lookup takes after `--stop-at 2`.
- Seen: 65 s, with the right records. With the default stretch it's milder: 9 s in place of 1.4 s,
  for 100,000 records.

### Known gaps that could hurt, for the owner to decide
README.md or NOTES.md allows each of these, and each was tried.

1. **A ruined protected file can still pass for a flat one.** Zero the first 8K of a protected p,
   and cut 100 bytes off its end. `status` and `reverse` say `flat`, and `get $L` prints zeros as
   record 1, all with exit 0. `repair` refuses it for its size, though only three pages are harmed.
   A small protected file that's wholly zeroed passes for flat too, and the ticket's "first and last
   64K" is the whole of any file up to 128K.
2. **64K of damage is too much unless it begins at a page's edge.** Zeroing 65,536 bytes from byte
   410,112 touches 17 pages, and gives `15 repaired, 2 lost`.
3. **A damaged last page stops a paused job in both directions,** though that stretch's flat records
   are whole. After `--stop-at 3`, flip a bit at byte 835,684. `convert` and `reverse` exit 4, and
   `repair` doesn't take an unfinished job.
4. **A copy that was made during a job can finish with no warning.** With its first 1M from
   `--stop-at 1` and the rest from `--stop-at 6`, `convert` says `paged` and exits 0. Only `verify`
   shows that three stretches are damaged.
5. **With no FILE.ecc, one damaged page stops `reverse` halfway,** and leaves a finished file
   unfinished. There's no way to reverse past it, though `convert` can finish the file again.
6. **`convert --protect` can end unprotected for want of allowance,** which it could have known at
   the start (the open questions in NOTES.md). Ten records with `--allowance 40K` convert, and exit
   3. It also ends unprotected, with exit 1, if the state line can't be written to a full log.
