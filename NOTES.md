# Notes

A *column* is the byte at one offset of every shard, and a *window* is a run of neighboring columns.
A column is within the *ordinary limit* if twice its wrong bytes, plus its missing bytes, come to no
more than the number of parity shards. It's *lone* if no other column of its window within 2 ×
parity columns of it shows wrong bytes. Missing bytes alone don't count, nor do columns of other
windows.

## Open questions
- **Should `age` refuse a copy from a failed repair too?** Only `repair` does. `age` leaves the map
  out of its own copy, so `repair` takes that one for an original.

## Rules that must always hold
1. My original shards are never overwritten.
2. A column within the ordinary limit is put back exactly, however many discs the damage is
   scattered over, unless its window is less certain and it isn't lone.
3. Beyond that limit, I'm offered a repair only if the pooled equations have one solution and every
   column then checks. Rule 2 comes first: where pooling fails, each column that looks within the
   limit is still repaired, and since some may only look so, those changes are labeled doubtful.
4. Such a repair is always labeled as less certain.
5. The damage map accounts for every byte that was changed, and every column that still fails.
6. A larger archive takes no more memory.
7. A copy whose map lists unrepaired damage is never reported as sound or repaired.

## Other rules
- An archive is in the program's own format, and has at most 255 shards. The field's polynomial is
  0x11d, the generator's roots are 1, 2, 4 and so on, and data-000 has each column's highest term,
  as in a QR code.
- "One solution" means one with the fewest culprits. Adding an innocent shard to those would always
  give another. If the equations leave several, no repair is offered.
- Beyond the ordinary limit, a window's equations are pooled with columns from each side of it,
  twice as many as there are parity shards. If those have no answer, the window is pooled alone.
- If every column of a window looks within the ordinary limit, each gets its own answer, even one
  that's really the end of a burst. Otherwise the pooled answer wins, except in a lone column that
  looks within the limit. That gets its own answer, which is labeled less certain like the rest of
  its window. It still takes part in pooling, so it can add culprits, or leave pooling with no
  answer.
- A shard with no file is missing, and a short one is missing from where it ends. A new window
  starts there. Bytes past a shard's proper size are left out of the copy, and mapped as surplus.
- A shard that's there but can't be read stops the run. Without that file, it's rebuilt as missing.
- A shard, archive.json or map that's a link out of the archive's folder stops the run with 2, and
  the only message says to copy the file in. A link that stays inside is followed. An absolute one
  only counts as inside if it begins with the folder's real path, or with the absolute path that was
  given for it.
- A damage-map.tsv that's there but can't be read stops `repair`, even if it's a link to nothing. A
  line's status is its sixth field, and lines that have none are passed over. `age` ignores the map.
- An archive is refused if no shard has the size that archive.json implies, or if more shards share
  one longer size, as when most were padded. Missing and empty shards don't count against that size.
- The repaired copy has every shard, even the sound ones. It can't be inside the archive.
- `age` gives each shard its own wrong values, even in separate runs with one seed. Aging a shard
  again leaves it spoiled, though a few of its bytes come right by chance.
