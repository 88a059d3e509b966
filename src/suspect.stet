// Works out which bytes of the archived file are in the columns that a repair couldn't vouch for.
import ./archive { Manifest }

// The offsets from `start` up to `end`.
pub data Run { start: Size, end: Size } where start < end

// The bytes of the file that a data shard has in these columns, or none if they're all padding.
pub fn bytes_in(manifest: Manifest, shard: Size, columns: Run) -> Run? {
  shard_start = shard * manifest.shard_bytes()
  start = shard_start + columns.start
  end = min(shard_start + columns.end, manifest.content_bytes)
  if start < end { Run { start, end } } else { none }
}

// Sorts runs, and joins those that touch or overlap, while holding no more than `capacity` of them.
// So they have to come nearly in order: in groups of at most that many, where no run begins before
// the end of one from an earlier group.
pub type Joiner { capacity: Size, released_end: Int = -1, pub readonly held: List<Run> = [] }

pub fn Joiner.new(capacity: Size) -> Joiner { Joiner { capacity } }

// Returns the earliest run if there's no room left for it. By then it can't grow any more.
pub fn Joiner.add(edit self, run: Run) -> Run? {
  require run.start > @released_end

  at = @held.partition_point(other => other.end < run.start)
  var joined = run
  while at < @held.size and @held[at].start <= joined.end {
    other = @held.remove(at)
    joined = Run { start: min(joined.start, other.start), end: max(joined.end, other.end) }
  }

  @held.insert(at, joined)
  if @held.size <= @capacity { return none }

  earliest = @held.remove(0)
  @released_end = earliest.end
  earliest
}
