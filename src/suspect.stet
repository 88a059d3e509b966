// Lists the bytes of the archived file whose columns are on a doubtful or unrepaired line of a map.
import io
import ./archive { Manifest }
import ./map_file
import ./region

// The offsets from `start` up to `end`.
data Run { start: Size, end: Size } where start < end

spec fn holds(run: Run?, offset: Int) -> Bool {
  run is some(within) and within.start <= offset < within.end
}

// The list goes through the columns once for each data shard, and may be as long as the map. So to
// keep it out of memory, the finished copy's map is read back for each of them.
pub fn print_list(manifest: Manifest, copy_folder: Path) {
  // Listing can't change the copy or its map.
  claim never uses files except [files.read]

  map = io.open("{copy_folder}/{map_file.name}")

  // The map's regions are in order, but the lines of one region aren't.
  var joiner = Joiner(region.max_lines(manifest.code))
  map.fail_if_changed(
    () => for shard in 0..manifest.code.data_shards {
      map.each_line(line => {
        if not is_suspect(line) { return }
        columns = columns_of(line, manifest.shard_bytes()) else fail map.error(:changed)
        bytes = bytes_in(manifest, shard, columns) else return
        if not joiner.can_add(bytes) { fail map.error(:changed) }
        if joiner.add(bytes) is some(complete) { print(complete) }
      })
    }
  )

  for run in joiner.held { print(run) }
}

fn is_suspect(line: [u8]) -> Bool {
  map_file.has_status(line, :doubtful) or map_file.has_status(line, :unrepaired)
}

fn columns_of(line: [u8], shard_bytes: Size) -> Run? {
  (start, end) = try map_file.offsets_of(line)
  if start < end <= shard_bytes { Run { start, end } } else { none }
}

fn print(run: Run) { Console.print("suspect: {run.start} up to {run.end}") }

// The bytes of the file that a data shard has in these columns, or none if they're all padding.
fn bytes_in(manifest: Manifest, shard: Size, columns: Run) -> Run? {
  proved require columns.end <= manifest.shard_bytes()
  claim every offset: Int {
    holds(result, offset)
      == (0 <= offset < manifest.content_bytes
        and offset / manifest.shard_bytes() == shard
        and holds(columns, offset % manifest.shard_bytes()))
  }

  shard_start = shard * manifest.shard_bytes()
  start = shard_start + columns.start
  end = min(shard_start + columns.end, manifest.content_bytes)
  if start < end { Run { start, end } } else { none }
}

// Sorts runs, and joins those that touch or overlap, while holding no more than `capacity` of them.
// So they have to come nearly in order: in groups of at most that many, where no run begins before
// the end of one from an earlier group.
type Joiner { capacity: Size, released_end: Int = -1, held: List<Run> = [] }
  claim @held.size <= @capacity
  // The runs are in order, and there's a gap before each, so no offset comes out twice.
  claim every run in @held { run.start > @released_end }
  claim is_spaced(@held)

spec fn is_spaced(runs: [Run]) -> Bool {
  every i in 0..runs.size {
    every j in i + 1..runs.size { runs[i].end < runs[j].start }
  }
}

spec fn any_holds(runs: [Run], offset: Int) -> Bool {
  any run in runs { holds(run, offset) }
}

fn Joiner.new(capacity: Size) -> Joiner { Joiner { capacity } }

fn Joiner.can_add(self, run: Run) -> Bool { run.start > @released_end }

// Returns the earliest run if there's no room left for it. By then it can't grow any more.
fn Joiner.add(edit self, run: Run) -> Run? {
  proved require @can_add(run)

  // No offset is lost, and none is made up.
  claim every offset: Int {
    (holds(result, offset) or any_holds(@held, offset))
      == (holds(run, offset) or any_holds(old @held, offset))
  }

  claim if result is some(released) {
    released.start > old @released_end and @released_end == released.end
  } else {
    @released_end == old @released_end
  }

  at = @held.partition_point(other => other.end < run.start)
  var joined = run
  while at < @held.size and @held[at].start <= joined.end {
    // The new run belongs at `at`, and only runs from there on can touch it.
    invariant every i, kept in @held {
      kept.start > @released_end
        and if i < at { kept.end < joined.start } else { kept.end >= joined.start }
    }

    other = @held.remove(at)
    joined = Run { start: min(joined.start, other.start), end: max(joined.end, other.end) }
  }

  @held.insert(at, joined)
  if @held.size <= @capacity { return none }

  earliest = @held.remove(0)
  @released_end = earliest.end
  earliest
}
