// A slow model of a whole repair, from README.md and NOTES.md. It holds the whole archive, has no
// stripes, and calls none of the program's code.
import ./model { mended, pooled_answer, smallest_explanations }

// A file that's empty stands for one that's missing.
pub data Archive { parity: Int, shard_bytes: Int, files: List<List<u8>>, padding: Int = 0 }

pub data Outcome { exit_code: Int, shards: List<List<u8>>, map_lines: List<Text> }

pub data Window {
  start: Int,
  missing: List<Int>,
  status: Text,
  columns: List<List<u8>>,  // as they're written
  unresolved: List<Int> = [],
  used_margins: Bool = false,
  ending: List<Int> = [],  // the shards that had to count as missing for pooling to answer

  // The light columns whose own answer isn't the pooled one, by whether they kept it.
  lone: List<Int> = [],
  overruled: List<Int> = [],

  // What a search did, if there was one.
  is_searched: Bool = false,
  confirmed: List<Int> = [],
  tied: List<Int> = [],
}

// One that agrees. Its columns are those from `first` to `last`, inclusive.
data Stretch { first: Int, last: Int, culprits: List<Int> }

data Finding { shard: Text, fault: Text, status: Text, offsets: List<Int> }

const all_statuses: List<Text> = ["repaired", "less-certain", "unchecked", "doubtful", "unrepaired"]

pub fn Archive.name_of(self, shard: Int) -> Text {
  data_shards = @files.size - @parity
  if shard < data_shards { "data-00{shard}" } else { "parity-00{shard - data_shards}" }
}

pub fn Archive.content_bytes(self) -> Int { (@files.size - @parity) * @shard_bytes - @padding }

fn Archive.columns(self, start: Int, end: Int) -> List<List<u8>> {
  numbers(start, end).map(offset => @files.map(file => file.get(offset) else 0))
}

fn numbers(start: Int, end: Int) -> List<Int> { List.filled_by(end - start, i => start + i) }

pub fn Archive.windows(self, width: Int, may_search: Bool) -> List<Window> {
  var windows = List<Window>(), start = 0
  while start < @shard_bytes {
    ends = @files.map(file => Int(file.size)).filter(size => size > start) + [@shard_bytes]
    next_cut = ends.sorted()[0]
    end = min(start + width, next_cut)
    whole = @decode(start, end, next_cut)
    is_searched = may_search and not whole.unresolved.is_empty() and whole.missing.size <= @parity
    windows.push(if is_searched { @search(whole, next_cut) } else { whole })
    start = end
  }

  windows
}

fn Archive.decode(self, start: Int, end: Int, next_cut: Int) -> Window {
  missing = numbers(0, @files.size).filter(shard => @files[shard].size <= start)
  found = @columns(start, end)
  var window = Window { start, missing, status: "unrepaired", columns: found }
  if missing.size > @parity { return Window { ..window, unresolved: numbers(start, end) } }

  for index, column in found {
    alone = copy smallest_explanations([column], @parity, missing)[0]
    if 2 * alone.size + missing.size <= @parity {
      window.columns[index] = mended(alone + missing, column, @parity)
    } else {
      window.unresolved.push(start + index)
    }
  }

  if missing.size == @parity { return Window { ..window, status: "unchecked" } }
  if window.unresolved.is_empty() { return Window { ..window, status: "repaired" } }

  own_answer = pooled_answer(found, @parity, missing)
  wider = @columns(max(start - 2 * @parity, 0), min(end + 2 * @parity, next_cut))
  var answer = pooled_answer(wider, @parity, missing) else own_answer
  var ending = List<Int>()
  if answer is none {
    full_end = min(end + 2 * @parity, @shard_bytes)
    ending = numbers(0, @files.size).filter(shard => end <= @files[shard].size < full_end)
    if not ending.is_empty() and missing.size + ending.size < @parity {
      full = @columns(max(start - 2 * @parity, 0), full_end)
      answer = pooled_answer(full, @parity, missing + ending)
    }
  }

  culprits = answer else return Window { ..window, status: "doubtful" }
  var columns = found.map(column => mended(culprits + missing + ending, column, @parity))
  var overruled = List<Int>(), lone = List<Int>()
  for index, own in window.columns {
    if window.unresolved.has(start + index) or own == columns[index] { continue }
    if @is_lone(found, missing, index) {
      columns[index] = own
      lone.push(start + index)
    } else {
      overruled.push(start + index)
    }
  }

  used_margins = own_answer is none and ending.is_empty()
  Window { start, missing, status: "less-certain", columns, used_margins, ending, lone, overruled }
}

fn Archive.agreeing_stretches(self, start: Int, end: Int, missing: [Int]) -> List<Stretch> {
  damaged = numbers(start, end)
    .filter(at => smallest_explanations(@columns(at, at + 1), @parity, missing) != [[]])
  var stretches = List<Stretch>()
  for first in damaged {
    for last in damaged {
      if damaged.count(at => first <= at <= last) != 2 * @parity { continue }
      culprits = pooled_answer(@columns(first, last + 1), @parity, missing) else continue
      stretches.push(Stretch { first, last, culprits })
    }
  }

  stretches
}

fn Archive.search(self, whole: Window, next_cut: Int) -> Window {
  (start, end, missing) = (whole.start, whole.start + whole.columns.size, whole.missing)
  found = @columns(start, end)
  stretches =
    @agreeing_stretches(max(start - 2 * @parity, 0), min(end + 2 * @parity, next_cut), missing)
  var window = Window { ..whole, is_searched: true }
  for index, column in found {
    at = start + index
    holding = stretches.filter(stretch => stretch.first <= at <= stretch.last)
    answers = Set.of(holding.map(stretch => stretch.culprits + missing))
      .map(unknown => mended(unknown, column, @parity))
    fewest = answers.filter(answer => answers.all(other => {
      change_count(column, answer, missing) <= change_count(column, other, missing)
    }))

    is_light = not whole.unresolved.has(at)
    is_inside = holding.any(stretch => stretch.first < at < stretch.last)
    if is_light and (not is_inside or @is_lone(found, missing, index)) {
      if is_inside and not answers.has(whole.columns[index]) { window.lone.push(at) }
    } else if Set.of(fewest).size == 1 {
      if is_light and fewest[0] != whole.columns[index] { window.overruled.push(at) }
      window.columns[index] = fewest[0]
      window.unresolved.retain(other => other != at)
    } else if not fewest.is_empty() {
      window.tied.push(at)
    }

    if answers.has(window.columns[index]) { window.confirmed.push(at) }
  }

  if window.unresolved.is_empty() { window.status = "less-certain" }
  window
}

fn change_count(before: [u8], after: [u8], missing: [Int]) -> Int {
  numbers(0, before.size).count(shard => before[shard] != after[shard] and not missing.has(shard))
}

fn Window.status_at(self, at: Int) -> Text {
  if @confirmed.has(at) { "less-certain" } else { @status }
}

fn Window.byte_status_at(self, at: Int) -> Text {
  if @unresolved.has(at) { "unrepaired" } else { @status_at(at) }
}

fn Archive.is_lone(self, found: [List<u8>], missing: [Int], index: Int) -> Bool {
  numbers(0, found.size)
    .filter(other => 1 <= (other - index).abs() <= 2 * @parity)
    .all(other => smallest_explanations([found[other]], @parity, missing) == [[]])
}

// Returns the findings of each run of the window's columns that have the same status.
fn Archive.findings_by_run(self, window: Window) -> List<List<Finding>> {
  numbers(window.start, window.start + window.columns.size)
    .chunks_by(at => window.status_at(at))
    .map(offsets => @findings_in(window, offsets))
}

fn Archive.findings_in(self, window: Window, offsets: [Int]) -> List<Finding> {
  var findings = List<Finding>()
  for shard, file in @files {
    is_missing = window.missing.has(shard)
    altered = offsets.filter(at => file.get(at) != window.columns[at - window.start][shard])
    (name, fault) = (@name_of(shard), if is_missing { "missing" } else { "wrong" })
    for status in all_statuses {
      labeled = altered.filter(at => status == window.byte_status_at(at))
      findings.push(Finding { shard: name, fault, status, offsets: labeled })
    }
  }

  unresolved = window.unresolved.filter(at => offsets.has(at))
  findings.push(Finding {
    shard: "unknown",
    fault: "unresolved",
    status: "unrepaired",
    offsets: unresolved,
  })

  findings.filter(finding => not finding.offsets.is_empty())
}

pub fn Archive.is_refused(self) -> Bool {
  var tally = Map<Int, Int>()
  for file in @files { tally.increment(file.size) }
  tally.any((size, count) => size > @shard_bytes and count > tally[@shard_bytes])
}

pub fn Archive.report(self, windows: [Window]) -> Outcome {
  // Neighboring runs share their lines if those differ only in their offsets.
  var findings = List<Finding>()
  by_run = windows.flat_map(window => @findings_by_run(window))
  for run in by_run.chunks_by(part => part.map(one => "{one.shard} {one.fault} {one.status}")) {
    for index, first in run[0] {
      findings.push(Finding { ..first, offsets: run.flat_map(part => part[index].offsets) })
    }
  }

  for shard, file in @files {
    if file.size > @shard_bytes {
      offsets = numbers(@shard_bytes, file.size)
      findings.push(Finding {
        shard: @name_of(shard),
        fault: "surplus",
        status: "repaired",
        offsets,
      })
    }
  }

  columns = windows.flat_map(window => window.columns)
  Outcome {
    exit_code: exit_code_for(findings.map(finding => finding.status)),
    shards: numbers(0, @files.size).map(shard => columns.map(column => column[shard])),
    map_lines: findings.map(finding => finding.line()),
  }
}

fn Finding.line(self) -> Text {
  "{@shard} {@offsets[0]} {@offsets[@offsets.size - 1] + 1} {@offsets.size} {@fault} {@status}"
}

// The totals of a run that wrote this map, in the order of the shards and then of README.md's
// table.
pub fn totals_of(map_lines: [Text]) -> List<Text> {
  var sums = Map<(Text, Text, Text), Int>()
  for line in map_lines {
    [shard, _, _, count, fault, status] = line.words().list() else panic("a line has six fields")
    sums.get_or_insert((shard, fault, status), 0) += number_in(count)
  }

  sums.entry_list()
    .sorted_by(sum => (copy sum.key.0, all_statuses.find(sum.key.2) else panic("it's a status")))
    .map(sum => {
      (shard, fault, status) = sum.key
      unit = (if shard == "unknown" { "column" } else { "byte" })
        + if sum.value > 1 { "s" } else { "" }
      "{shard}: {sum.value.with_commas()} {fault} {unit}, {status}"
    })
}

// What --list-suspect adds to the output of a run that wrote this map.
pub fn Archive.suspect_lines(self, map_lines: [Text]) -> List<Text> {
  var columns = Set<Int>()
  for line in map_lines {
    if line.words().list() is [_, start, end, _, _, "doubtful" | "unrepaired"] {
      columns.extend(numbers(number_in(start), number_in(end)))
    }
  }

  numbers(0, @content_bytes())
    .chunks_by(at => columns.has(at % @shard_bytes))
    .filter(run => columns.has(run[0] % @shard_bytes))
    .map(run => "suspect: {run[0]} up to {run[0] + run.size}")
}

fn number_in(word: Str) -> Int { word.to_int() else panic("the field is a number") }

fn exit_code_for(statuses: [Text]) -> Int {
  if statuses.any(status => status is "doubtful" | "unrepaired") { return 1 }
  if statuses.any(status => status is "less-certain" | "unchecked") { 3 } else { 0 }
}
