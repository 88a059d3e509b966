# Reviews

## 2027-01-08, at db1bbe4

Four bugs, of which only the first can mislead anyone about their data. I found no panic, no
overwritten original, and no wrong suspect list.

### What I tried
- About 2,500 random archives from 1 + 1 to 254 + 1, with the search and without, and windows of 1
  to 70,000. They had bursts of noise, zeros, 0xff or another disc's bytes, stray bits, and short,
  empty and long shards. My own script checked the parity, the copy against the true bytes, the
  map's ranges and counts, the totals, the suspect list and the exit code.
- Swapped discs, links, pipes, edited manifests and maps, and odd `--out` and `--window` values.
- Signals, a long pause, a shard replaced or cut mid-run, a full output, limits on file size and
  open files, a reader that stalls for two minutes, and a map changed while it's being listed.

Commands below begin from these, with `wrongdisc` for the built program:

    seq 200000 | head -c 1000000 > scans
    wrongdisc encode scans --out discs

### Bugs, worst first
**1. A failed copy is reported as repaired once its map has been saved in another text format.**

    cp -r discs u; rm u/data-* u/parity-00[012]
    wrongdisc repair u --out failed
    iconv -t utf-16 failed/damage-map.tsv > m; mv m failed/damage-map.tsv
    wrongdisc repair failed --out again

- Right: exit 2 and no copy. The map still lists unrepaired damage (NOTES.md, rule 7), and a map
  that can't be read is meant to stop the run too.
- Did: "All damage was within the ordinary limit, and has been repaired.", and exit 0. The new copy
  is all zeros, even in the three shards that had survived. `age` accepts the folder too.
- The same happens if the status is in double quotes, or the lines end in CR alone. It takes a user
  who saves the map again, as from a spreadsheet. CR LF and a UTF-8 byte order mark are fine.

**2. A burst that begins just before a short shard ends loses its first column.**

    wrongdisc age discs data-000 data-001 data-002 data-003 --start 4999 --length 1000 --out b
    truncate -s 5000 b/parity-005
    wrongdisc repair b --out b-fixed

- Right: the exact file, and exit 3. NOTES.md says that a window is pooled with columns from each
  side of it, and gives no exception here. With parity-005 removed altogether, that's the result.
- Did: left column 4999 unresolved, with four wrong bytes of the file, and exit 1. The loss is
  reported. The slow model expects the same, so if it's wanted, NOTES.md should say so.

**3. The total of unresolved columns can be split over two lines that look alike.**

    wrongdisc age discs data-00{0..6} --start 100 --length 50 --out a
    truncate -s 99000 a/data-00[0-6]
    wrongdisc repair a --out a-fixed

- Right: `unknown: 1,050 unresolved columns, unrepaired`, as every other shard, fault and status
  gets one total.
- Did: printed `unknown: 50 unresolved columns, unrepaired`, and then the same line with 1,000.

**4. `repair --help` says that `--window` is "at least 0".** It should say 1, since `--window 0` is
refused with "has to be at least 1".

### Gaps that could hurt, for the owner to decide
README.md or NOTES.md allows each of these. The code is 10 + 6 unless another is given.

1. **Zeroed sectors can lose data with exit 0.** Zero the same 2,048 bytes of 13 shards. The other
   three are "repaired" to zeros, and 20,480 bytes of the file are gone. Where the file is mostly
   zeros, four discs are enough: with only data-000 nonzero, I zeroed a sector of it and of three
   parity shards. Should a repair that leaves whole columns zero be less certain?
2. **Repairing a copy again doesn't check it,** though README.md says that it does. Spoil 1,000
   bytes of data-000, and remove all the parity. The first run says `unchecked`, with exit 3. A run
   on its copy says "No damage was found.", with exit 0, and the 1,000 bytes are still wrong.
3. **A failed copy whose map was cut short is taken for an original.** In bug 1, empty the map or
   keep its first 60 bytes, and the result is the same: all zeros, and exit 0.
4. **Light damage beside a burst isn't always put back,** against SPEC.md's "always". I put a column
   with three wrong bytes five columns after a burst on four other discs. It came out wrong 39 times
   in 1,000. Those are `less-certain`, so `--list-suspect` leaves them out.
5. **A column beyond repair can get a wrong `less-certain` answer.** With four wholly bad discs, 77
   of 2,097 columns with two more wrong bytes did. They aren't listed as suspect either.
6. **Heavy damage can be labeled `repaired` at the usual window.** At 253 + 2, aging data-001 and
   data-002 with `--start 100 --length 20` gives exit 0, sound discs blamed, and 60 wrong bytes. At
   10 + 4, aging data-001 to data-003 with `--start 4000 --length 97 --seed 643` leaves column 4096
   wrong, and the map calls it `repaired` and blames two sound discs.
7. **A wrong `content_bytes` passes.** With 999991 for 1000000, it's "No damage was found.", and
   cutting the copy to that size drops nine bytes.
8. **An archive whose shards are all a byte short, or all padded, is refused,** though nearly all
   or all of it could be had. The message gives no way forward.
9. **The search can take minutes.** At 127 + 128, an 8 MB file with one wrong byte in each column,
   spread over 100 discs, and one hopeless column in each window took 110 s. `--whole-windows` took
   1.5 s, and left as many columns unresolved. At 223 + 32, 15 MB took 2.4 s against 0.2 s.
10. **A lost suspect list doesn't change the exit code.** With standard output on a full disk, it's
    still 1, and only a line on standard error tells.

## 2027-01-08, at 63385b5

I found no new bug, and five more gaps. The code hasn't changed since the review above, so its four
bugs still stand.

### What I tried
- 12,700 random archives against my own model of NOTES.md, on codes wider than the slow model's,
  from 3 + 7 to 247 + 8. They had overlapping bursts that vary little, stray bits and short shards.
  The copy's bytes and the map's statuses always agreed with it.
- Content like a real scan's, with white paper and runs of one shade, on zeroed and shuffled discs.
  The search took up to 4.4 times as long as `--whole-windows`, which is near the limit of 5.
- Shards of 4.3 GB, with damage across offsets 2^31 and 2^32, and the largest numbers for options.
- Folder names in Mongolian script, with odd characters or not in UTF-8, paths through links and
  `..`, one archive inside another, neighboring seeds for `age`, and README.md's examples.

Commands below begin from `scans` and `discs` as above, and from a page that's nine tenths white:

    python3 -c 'import random as r, sys; r.seed(1); sys.stdout.buffer.write(bytes(
      255 if r.random() < .9 else r.randrange(255) for _ in range(10**6)))' > page
    wrongdisc encode page --out white

### Gaps that could hurt, for the owner to decide
**1. On a white page, the search takes lost bytes off the suspect list.** The worst of the five.

    cp -r white z
    for f in z/data-00[0-5]; do dd if=/dev/zero of=$f bs=2048 seek=4 count=1 conv=notrunc; done
    wrongdisc repair z --out z-fixed --list-suspect

- Six bad discs are beyond repair, but 252 columns get a wrong `less-certain` answer. So 1,764 wrong
  bytes aren't listed, and 252 of them are in data-006, which was sound. With `--whole-windows`,
  every wrong byte is listed.
- With seven wholly zeroed discs, up to 19% of the columns were wrong and unlisted. With five, and
  500 stray bits, up to 1,642 columns were, so most of those had no stray bit.
- With only 16 bytes zeroed on six or seven discs, 14 runs in 300 gave a wrong file and exit 3. One
  is the above with `bs=1 seek=32483 count=16`.
- This follows NOTES.md, since those stretches agree by chance. But README.md only warns that the
  search can *miss* damage that varies little, and its 4% is for single columns amid noise. Should
  a stretch need an equation to spare, or should the list have the search's answers too?

**2. A shard that came out as zeros is called `doubtful`,** which README.md's table explains as
"was repaired". The table gives zeros for missing bytes only under `unrepaired`.

    wrongdisc age discs data-00{1..5} --out m; rm m/data-000
    wrongdisc repair m --out m-fixed

It prints `data-000: 100,000 missing bytes, doubtful`, and all but two of those bytes are zeros. The
unresolved columns have their own line, and the exit code is 1. The tests expect this label.

**3. One wrong bit in archive.json makes a sound archive look ruined.** Change `parity_shards` from
6 to 2 in `discs`. The repair finds 95,139 unresolved columns, changes 4,050 sound bytes of the file
as `doubtful`, and leaves parity-002 to parity-005 out of the copy. It exits with 1, but nothing
says that the folder has more shards than the manifest, so the user would blame the discs.

**4. The copy of a private archive can be read by anyone.** After `chmod -R go= discs`, and with the
usual umask, the copy's folder has mode 755 and its shards have 644.

**5. `encode` trusts the size that a file reports.** `encode /proc/version` makes an empty archive,
with exit 0. No file of scans is likely to be like that.
