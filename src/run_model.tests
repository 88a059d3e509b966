// A slow model of a whole repair, from README.md and NOTES.md. It holds the whole archive, has no
// stripes, and calls none of the program's code.
import ./model { mended, pooled_answer, smallest_explanations }

// A file that's empty stands for one that's missing.
pub data Archive { parity: Int, shard_bytes: Int, files: List<List<u8>> }

pub data Outcome { exit_code: Int, shards: List<List<u8>>, map_lines: List<Text> }

pub data Window {
  start: Int,
  missing: List<Int>,
  status: Text,
  columns: List<List<u8>>,  // as they're written
  unresolved: List<Int> = [],
  used_margins: Bool = false,

  // The light columns whose own answer isn't the pooled one, by whether they kept it.
  lone: List<Int> = [],
  overruled: List<Int> = [],
}

data Finding { shard: Text, fault: Text, status: Text, offsets: List<Int> }

pub fn Archive.name_of(self, shard: Int) -> Text {
  data_shards = @files.size - @parity
  if shard < data_shards { "data-00{shard}" } else { "parity-00{shard - data_shards}" }
}

fn Archive.columns(self, start: Int, end: Int) -> List<List<u8>> {
  numbers(start, end).map(offset => @files.map(file => file.get(offset) else 0))
}

fn numbers(start: Int, end: Int) -> List<Int> { List.filled_by(end - start, i => start + i) }

pub fn Archive.windows(self, width: Int) -> List<Window> {
  var windows = List<Window>(), start = 0
  while start < @shard_bytes {
    ends = @files.map(file => Int(file.size)).filter(size => size > start) + [@shard_bytes]
    next_cut = ends.sorted()[0]
    end = min(start + width, next_cut)
    windows.push(@decode(start, end, next_cut))
    start = end
  }

  windows
}

fn Archive.decode(self, start: Int, end: Int, next_cut: Int) -> Window {
  missing = numbers(0, @files.size).filter(shard => @files[shard].size <= start)
  found = @columns(start, end)
  var window = Window { start, missing, status: "unrepaired", columns: found }
  if missing.size > @parity { return Window { ..window, unresolved: numbers(start, end) } }

  for index, column in found {
    alone = copy smallest_explanations([column], @parity, missing)[0]
    if 2 * alone.size + missing.size <= @parity {
      window.columns[index] = mended(alone + missing, column, @parity)
    } else {
      window.unresolved.push(start + index)
    }
  }

  if missing.size == @parity { return Window { ..window, status: "unchecked" } }
  if window.unresolved.is_empty() { return Window { ..window, status: "repaired" } }

  own_answer = pooled_answer(found, @parity, missing)
  wider = @columns(max(start - 2 * @parity, 0), min(end + 2 * @parity, next_cut))
  answer = pooled_answer(wider, @parity, missing) else own_answer
  culprits = answer else return Window { ..window, status: "doubtful" }
  var columns = found.map(column => mended(culprits + missing, column, @parity))
  var overruled = List<Int>(), lone = List<Int>()
  for index, own in window.columns {
    if window.unresolved.has(start + index) or own == columns[index] { continue }
    if @is_lone(found, missing, index) {
      columns[index] = own
      lone.push(start + index)
    } else {
      overruled.push(start + index)
    }
  }

  used_margins = own_answer is none
  Window { start, missing, status: "less-certain", columns, used_margins, lone, overruled }
}

fn Archive.is_lone(self, found: [List<u8>], missing: [Int], index: Int) -> Bool {
  numbers(0, found.size)
    .filter(other => 1 <= (other - index).abs() <= 2 * @parity)
    .all(other => smallest_explanations([found[other]], @parity, missing) == [[]])
}

fn Archive.findings_in(self, window: Window) -> List<Finding> {
  offsets = numbers(window.start, window.start + window.columns.size)
  var findings = List<Finding>()
  for shard, file in @files {
    is_missing = window.missing.has(shard)
    findings.push(Finding {
      shard: @name_of(shard),
      fault: if is_missing { "missing" } else { "wrong" },
      status: window.status,
      offsets: offsets.filter(at => file.get(at) != window.columns[at - window.start][shard]),
    })
  }

  unresolved = window.unresolved
  findings.push(Finding {
    shard: "unknown",
    fault: "unresolved",
    status: "unrepaired",
    offsets: unresolved,
  })

  findings.filter(finding => not finding.offsets.is_empty())
}

pub fn Archive.is_refused(self) -> Bool {
  var tally = Map<Int, Int>()
  for file in @files { tally.increment(file.size) }
  tally.any((size, count) => size > @shard_bytes and count > tally[@shard_bytes])
}

pub fn Archive.repair(self, width: Int) -> Outcome {
  windows = @windows(width)

  // Neighboring windows share their lines if those differ only in their offsets.
  var findings = List<Finding>()
  by_window = windows.map(window => @findings_in(window))
  for run in by_window.chunks_by(
    found => found.map(one => "{one.shard} {one.fault} {one.status}")
  ) {
    for index, first in run[0] {
      findings.push(Finding { ..first, offsets: run.flat_map(found => found[index].offsets) })
    }
  }

  for shard, file in @files {
    if file.size > @shard_bytes {
      offsets = numbers(@shard_bytes, file.size)
      findings.push(Finding {
        shard: @name_of(shard),
        fault: "surplus",
        status: "repaired",
        offsets,
      })
    }
  }

  columns = windows.flat_map(window => window.columns)
  Outcome {
    exit_code: exit_code_for(findings.map(finding => finding.status)),
    shards: numbers(0, @files.size).map(shard => columns.map(column => column[shard])),
    map_lines: findings.map(finding => finding.line()),
  }
}

fn Finding.line(self) -> Text {
  "{@shard} {@offsets[0]} {@offsets[@offsets.size - 1] + 1} {@offsets.size} {@fault} {@status}"
}

fn exit_code_for(statuses: [Text]) -> Int {
  if statuses.any(status => status is "doubtful" | "unrepaired") { return 1 }
  if statuses.any(status => status is "less-certain" | "unchecked") { 3 } else { 0 }
}
