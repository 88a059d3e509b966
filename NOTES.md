# Notes

A *column* is the byte at one offset of every shard, and a *window* is a run of neighboring columns.
A column is within the *ordinary limit* if twice its wrong bytes, plus its missing bytes, come to no
more than the number of parity shards.

## Open questions
- **What format does the real archive have?** The spec speaks of simulated shards and names no
  format, so the program has its own, with the usual Reed-Solomon code over GF(256).
- **Which wins when one column's own answer disagrees with the pooled one?** Heavy damage makes a few
  columns look like light damage to other discs, and the bytes can't tell the two apart. If every
  column of a window looks within the limit, the ordinary answer wins. Otherwise the pooled one
  does, for the whole window, which is labeled less certain.
- **What if pooling fails in a window that also has light damage?** Light damage must always be
  repaired, so each column that looks within the limit is. Some may only look so, and all of those
  changes are labeled doubtful.

## Rules that must always hold
1. My original shards are never overwritten.
2. Damage within the ordinary limit is always repaired, however many discs it's scattered over.
3. Beyond that limit, I'm offered a repair only if the pooled equations have one solution and every
   column then checks.
4. Such a repair is always labeled as less certain.
5. The damage map accounts for every byte that was changed, and every column that still fails.
6. A larger archive takes no more memory.
