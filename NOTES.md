# Notes

A *column* is the byte at one offset of every shard, and a *window* is a run of neighboring columns.
A column is within the *ordinary limit* if twice its wrong bytes, plus its missing bytes, come to no
more than the number of parity shards. It's *lone* if no other column of its window within 2 ×
parity columns of it shows wrong bytes. Missing bytes alone don't count, nor do columns of other
windows.

A column is *damaged* if it shows wrong bytes. A *stretch* is a run of neighboring columns that
begins and ends with a damaged one, and has exactly 2 × parity damaged ones. It *agrees* if its own
pooled equations have one solution, and all its columns then check.

*My file* is the data shards, joined in order and cut to `content_bytes`. A byte of it is *suspect*
if its column is from `start` up to `end` of any `doubtful` or `unrepaired` line of the map that the
run writes, whatever shard or `count` that line gives.

## Open questions
None.

## Rules that must always hold
1. My original shards are never overwritten.
2. A column within the ordinary limit is put back exactly, however many discs the damage is
   scattered over, unless it's labeled less certain and isn't lone.
3. Beyond that limit, I'm offered a repair only if the pooled equations of a window or a stretch
   have one solution, and all of its columns then check. Rule 2 comes first: where pooling fails,
   each column that looks within the limit is still repaired, and since some may only look so, those
   changes are labeled doubtful, or less certain after a search.
4. Such a repair is always labeled as less certain.
5. The damage map accounts for every byte that was changed, and every column that still fails.
6. A larger archive takes no more memory.
7. A folder's map is accepted only if it can be read through, and lists no unrepaired damage. So a
   copy whose map lists some is never reported as sound or repaired.
8. The search never leaves a column unresolved that `--whole-windows` would resolve, and never
   labels one `repaired`.
9. It gives a column other bytes than `--whole-windows` would only if they're an agreeing stretch's
   answer, and labels them less certain.
10. `--list-suspect` lists every suspect byte exactly once, and no other byte.
11. That option only adds its lines. The copy, the map, the exit code and the rest of the output
    stay as they are.
12. The totals have one line for each shard, fault and status, equal to the sum of the map's counts.
13. A missing byte is labeled `unrepaired` exactly when it wasn't rebuilt.

## Other rules
- An archive is in the program's own format, and has at most 255 shards. The field's polynomial is
  0x11d, the generator's roots are 1, 2, 4 and so on, and data-000 has each column's highest term,
  as in a QR code.
- "One solution" means one with the fewest culprits. Adding an innocent shard to those would always
  give another. If the equations leave several, no repair is offered.
- Beyond the ordinary limit, a window's equations are pooled with columns from each side of it,
  twice as many as there are parity shards. If those have no answer, the window is pooled alone.
- Those columns stop where a shard ends. If that left some out, and neither pooling has an answer,
  the window is pooled once more, with all of them, and with the shards that end among them counted
  as missing throughout. That comes before the search, and is done with `--whole-windows` too. Any
  byte that its answer changes in those shards is `wrong`. They don't count as missing in deciding
  whether a column is lone or looks within the limit, since rule 2 goes by what it really lacks.
- If every column of a window looks within the ordinary limit, each gets its own answer, even one
  that's really the end of a burst. Otherwise the pooled answer wins, except in a lone column that
  looks within the limit. That gets its own answer, which is labeled less certain like the rest of
  its window. It still takes part in pooling, so it can add culprits, or leave pooling with no
  answer.
- A window that would be left with unresolved columns is searched, unless too many shards are
  missing or `--whole-windows` is given. Its stretches overlap, and may reach into the columns that
  it's pooled with, where the shards that it lacks count as missing too. They stop where another
  shard ends. Only the window is changed.
- A stretch counts even if only one column needs one of its culprits, since that's how a stray bit
  gets repaired.
- In a search, a column that looks within the limit keeps its own answer if it's lone, or if no
  agreeing stretch has columns on both sides of it. Any other takes, from the agreeing stretches
  that hold it, the answer that changes the fewest of its bytes, not counting missing ones. If
  there's none, or different answers tie, it gets its own answer or stays unresolved.
- A column is *confirmed* if it ends with the answer of an agreeing stretch that holds it. It's then
  less certain, missing bytes included, and so is all of a searched window with no unresolved column
  left. No `doubtful` or `unrepaired` line spans a confirmed column.
- At 10 + 6, the search may make a repair take at most five times as long, for five bad discs and
  500 stray bits in 2,097,152 columns, and for seven wholly wrong discs.
- The suspect lines come after the totals, just before the closing sentence. If no byte is suspect,
  nothing is added. They're read back from the finished copy's map, and if that fails, the run stops
  with 2 and no closing sentence, so that part of a list can't pass for all of it.
- A shard with no file is missing, and a short one is missing from where it ends. A new window
  starts there. Bytes past a shard's proper size are left out of the copy, and mapped as surplus.
- A shard that's there but can't be read stops the run. Without that file, it's rebuilt as missing.
- A shard, archive.json or map that's a link out of the archive's folder stops the run with 2, and
  the only message says to copy the file in. A link that stays inside is followed. An absolute one
  only counts as inside if it begins with the folder's real path, or with the absolute path that was
  given for it.
- A damage-map.tsv that's there but can't be opened or read is refused like a spoiled one, even if
  it's a link to nothing.
- A further field of a map may hold a CR. But if six or more fields follow one, they count as a line
  too, since a map with a column of notes and CR line ends would otherwise be all header (rule 7).
- A name that archive.json doesn't count is refused even if it's an empty file, a folder or a link
  to nothing, and before the shards' sizes or the map are looked at. So an archive's folder has to
  be one that can be listed.
- An archive is refused if no shard has the size that archive.json implies, or if more shards share
  one longer size, as when most were padded. Missing and empty shards don't count against that size.
- The repaired copy has every shard, even the sound ones. It can't be inside the archive.
- `age` gives each shard its own wrong values, even in separate runs with one seed. Aging a shard
  again leaves it spoiled, though a few of its bytes come right by chance.
