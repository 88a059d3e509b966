# Notes

README.md says what a column, a window, the ordinary limit and a suspect byte are. These notes use a
few more terms.
- A column is *damaged* if it shows wrong bytes. Missing bytes alone don't count.
- It's *lone* if no other column of its window within 2 × parity columns of it is damaged.
- A window's *margins* are the 2 × parity columns on each side of it.
- A *stretch* is a run of neighboring columns that begins and ends with a damaged one, and has
  exactly 2 × parity damaged ones. It *agrees* if its own pooled equations have one solution, and
  all its columns then check.

## Open questions
None.

## Rules that must always hold
1. My original shards are never overwritten.
2. A column within the ordinary limit is put back exactly, however many discs the damage is
   scattered over, unless it's labeled less certain and isn't lone.
3. Beyond that limit, I'm offered a repair only if the pooled equations of a window or a stretch
   have one solution, and all of its columns then check. It's always labeled less certain, and it's
   the only way for the search to give a column other bytes than `--whole-windows` would. Rule 2
   comes first: where pooling fails, each column that looks within the limit is still repaired.
   Since some may only look so, those changes are labeled doubtful, or less certain after a search.
4. The search never leaves a column unresolved that `--whole-windows` would resolve, and never
   labels one `repaired`.
5. The damage map accounts for every byte that was changed, and every column that still fails. It
   labels a missing byte `unrepaired` exactly when it wasn't rebuilt.
6. The totals have one line for each shard, fault and status, equal to the sum of the map's counts.
7. `--list-suspect` lists every suspect byte exactly once, and no other byte.
8. A folder's map is accepted only if it can be read through, and lists no unrepaired damage. So a
   copy whose map lists some is never reported as sound or repaired.
9. A larger archive takes no more memory.

## Other rules

### Pooling
- "One solution" means one with the fewest culprits. Adding an innocent shard to those would always
  give another. If the equations leave several, no repair is offered.
- Beyond the ordinary limit, a window takes the first of these poolings that has an answer, with or
  without `--whole-windows`.
  1. It's pooled with its margins, which stop where a shard ends.
  2. It's pooled alone.
  3. If a shard's end cut the margins short, it's pooled with all of them, and the shards that end
     in them count as missing throughout. Any byte that the answer changes in those shards is
     `wrong`. They don't count as missing in deciding whether a column is lone or looks within the
     limit, since rule 2 goes by what it really lacks.
- If every column of a window looks within the ordinary limit, each gets its own answer, even one
  that's really the end of a burst. Otherwise the pooled answer wins, except in a lone column that
  looks within the limit. That gets its own answer, which is labeled less certain like the rest of
  its window. It still takes part in pooling, so it can add culprits, or leave pooling with no
  answer.

### The search
- A window isn't searched if too many shards are missing. Its stretches overlap, and may reach into
  its margins, where the shards that it lacks count as missing too. They stop where another shard
  ends. Only the window is changed.
- A stretch counts even if only one column needs one of its culprits, since that's how a stray bit
  gets repaired.
- A column that looks within the limit keeps its own answer if it's lone, or if no agreeing stretch
  has columns on both sides of it. Any other takes, from the agreeing stretches that hold it, the
  answer that changes the fewest of its bytes, not counting missing ones. If there's none, or
  different answers tie, it gets its own answer or stays unresolved.
- A column is *confirmed* if it ends with the answer of an agreeing stretch that holds it. It's then
  less certain, missing bytes included, and so is all of a searched window with no unresolved column
  left. No `doubtful` or `unrepaired` line spans a confirmed column.

### What's written
- Each line of the map begins and ends at a byte that it counts, so a shard's `doubtful` and
  `unrepaired` lines may overlap.
- Each unbroken run of suspect bytes gets one line, in the file's order, even if it crosses from one
  shard into the next. They're read back from the finished copy's map, and if that fails, the run
  stops with 2 and no closing sentence, so that part of a list can't pass for all of it.
- `age` gives each shard its own wrong values, even in separate runs with one seed. Aging a shard
  again leaves it spoiled, though a few of its bytes come right by chance.

### What's read
- The field's polynomial is 0x11d, the generator's roots are 1, 2, 4 and so on, and data-000 has
  each column's highest term, as in a QR code.
- A shard with no file is missing, and a short one is missing from where it ends. A new window
  starts there.
- A shard that's there but can't be read stops the run. Without that file, it's rebuilt as missing.

### What's refused
In each of these cases, `repair` and `age` exit with 2 and create nothing.
- A shard, archive.json or map is a link out of the archive's folder. The only message says to copy
  the file in. A link that stays inside is followed. An absolute one only counts as inside if it
  begins with the folder's real path, or with the absolute path that was given for it.
- The folder can't be listed, or holds a name that's exactly `data-` or `parity-` and three digits,
  which archive.json doesn't count. Even an empty file, a folder or a link to nothing counts, and
  other names are ignored. The first in alphabetical order is named, before the shards' sizes or the
  map are looked at.
- No shard has the size that archive.json implies, or more shards share one longer size, as when
  most were padded. Missing and empty shards don't count against that size.
- The folder has a damage-map.tsv that can't be opened or read, even a link to nothing, or that
  isn't accepted. Its first line has to begin with the header's six fields, and every later line
  that isn't empty has to have `repaired`, `less-certain`, `unchecked` or `doubtful` as its sixth.
  Further fields, CR LF, a UTF-8 byte order mark and a missing last newline are fine. A further
  field may hold a CR. But if six or more fields follow one, they count as a line too, since a map
  with a column of notes and CR line ends would otherwise be all header (rule 8).
