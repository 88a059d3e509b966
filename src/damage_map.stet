// The damage map, which has a line for each shard that's at fault in each damaged region.
import io
import ./archive { shard_name }
import ./code { Code, Shard, max_shards }
import ./matrix { Matrix, is_rising }
import ./parity { is_among }
import ./window { Repair, Verdict }

pub const file_name = "damage-map.tsv"
pub const header = "shard\tstart\tend\tcount\tfault\tstatus"

pub type Fault =
  | wrong(Shard)    // bytes that the repair changed
  | missing(Shard)  // bytes that the shard's file doesn't have
  | surplus(Shard)  // bytes past where the shard should end, which the copy leaves out
  | unresolved      // columns that couldn't be made to check, with no shard to blame

table status_of(fault: Fault, verdict: Verdict) -> Str {
  :unresolved | _             => "unrepaired"
  _           | :repaired     => "repaired"
  _           | :less_certain => "less-certain"
  _           | :unchecked    => "unchecked"
  _           | :doubtful     => "doubtful"
  _           | :lost         => "unrepaired"
}

// No line says "repaired" of anything but a repair within the ordinary limit.
claim every fault: Fault {
  every verdict: Verdict {
    if status_of(fault, verdict) == "repaired" { verdict is :repaired and fault is not :unresolved }
  }
}

// The fault is at `count` of the offsets from `start` up to `end`, including the first and last.
data Entry { fault: Fault, start: Size, end: Size, count: Size }

// One window or a part of one, or a run of those that have the same faults and verdict.
pub type Region { start: Size, end: Size, pub readonly verdict: Verdict, entries: List<Entry> }
  claim @start <= @end
  claim every entry in @entries { @start <= entry.start <= entry.end <= @end }

// A region has up to one line for each shard, and one for its unresolved columns.
pub fn max_region_lines(code: Code) -> Size { code.shard_count() + 1 }

// Whether a line of the region has this fault, and this offset in its range.
pub spec fn Region.covers(self, fault: Fault, offset: Int) -> Bool {
  is_covered(@entries, fault, offset)
}

spec fn is_covered(entries: [Entry], fault: Fault, offset: Int) -> Bool {
  any entry in entries { entry.fault == fault and entry.start <= offset < entry.end }
}

// How many times the region's lines say that this fault was found.
pub spec fn Region.count_of(self, fault: Fault) -> Int { count_in(@entries, fault) }

spec fn count_in(entries: [Entry], fault: Fault) -> Int {
  entries.sum(entry => if entry.fault == fault { entry.count } else { 0 })
}

spec fn differences(before: [u8], after: [u8]) -> Int {
  range_list(0, before.size).count(i => before.get(i) != after.get(i))
}

// How many times a window's repair really has this fault.
spec fn true_count(fault: Fault, missing: [Shard], found: Matrix, repair: Repair) -> Int {
  match fault {
    :wrong(shard) if shard < found.height and not is_among(shard, missing) =>
      differences(found.across(shard), repair.shards.across(shard))
    :missing(shard) if shard < found.height and is_among(shard, missing) => found.width
    :unresolved => repair.failing_columns.size
    else => 0
  }
}

// Whether the region covers each byte of one shard that's missing or was changed.
pub spec fn Region.covers_shard(
  self,
  shard: Shard,
  missing: [Shard],
  offset: Int,
  before: u8,
  after: u8,
) -> Bool {
  covers_byte(@entries, shard, missing, offset, before, after)
}

spec fn covers_byte(
  entries: [Entry],
  shard: Shard,
  missing: [Shard],
  offset: Int,
  before: u8,
  after: u8,
) -> Bool {
  if is_among(shard, missing) { return is_covered(entries, :missing(shard), offset) }
  before == after or is_covered(entries, :wrong(shard), offset)
}

spec fn is_before(fault: Fault, end: Int) -> Bool {
  fault is :wrong(shard) | :missing(shard) and shard < end
}

// Describes the columns that begin at `start`. It goes by the bytes themselves, and not by what the
// decoder says that it did, so no change can go unreported.
pub fn Region.of_repair(start: Size, missing: [Shard], found: Matrix, repair: Repair) -> Region {
  proved require repair.shards.has_shape_of(found) and found.height <= max_shards
  proved require is_rising(repair.failing_columns)
  proved require every column in repair.failing_columns { column < found.width }
  claim result.verdict == repair.verdict

  // Every byte that's missing or was changed is on a line, and so is every column that fails.
  claim every shard in 0..found.height {
    every column in 0..found.width {
      result.covers_shard(
        Shard(shard),
        missing,
        start + column,
        found.at(shard, column),
        repair.shards.at(shard, column),
      )
    }
  }

  claim every column in repair.failing_columns { result.covers(:unresolved, start + column) }

  // The counts are exact, so no sound shard is blamed.
  claim every fault: Fault {
    result.count_of(fault) == true_count(fault, missing, found, repair)
  }

  end = start + found.width
  var entries = List<Entry>()
  for shard in 0..found.height {
    invariant every fault: Fault {
      count_in(entries, fault)
        == if is_before(fault, shard) { true_count(fault, missing, found, repair) } else { 0 }
    }

    proof matrix.row_holds(found, shard)
    if missing.has(Shard(shard)) {
      entries.push(Entry { fault: :missing(shard), start, end, count: found.width })
    } else if found.row(shard) != repair.shards.row(shard) {
      entries.push(changes_to(shard, start, found.row(shard), repair.shards.row(shard)))
    }
  }

  failing = repair.failing_columns
  if failing.first() is some(first) and failing.last() is some(last) {
    entries.push(Entry {
      fault: :unresolved,
      start: start + first,
      end: start + last + 1,
      count: failing.size,
    })
  }

  Region { start, end, verdict: repair.verdict, entries }
}

pub fn Region.of_surplus(shard: Shard, start: Size, end: Size) -> Region {
  entry = Entry { fault: :surplus(shard), start, end, count: end - start }
  Region { start, end, verdict: :repaired, entries: [entry] }
}

// The two rows have to differ somewhere.
simd fn changes_to(shard: Shard, start: Size, before: [u8], after: [u8]) -> Entry {
  require before.size == after.size
  claim result.fault == :wrong(shard) and result.count == differences(before, after)
  claim start <= result.start < result.end <= start + before.size
  claim every i in 0..before.size {
    before[i] == after[i] or result.start <= start + i < result.end
  }

  var first = 0, last = before.size - 1, count = 0
  while before[first] == after[first] { first += 1 }
  while before[last] == after[last] { last -= 1 }
  for i, byte in before { count += Int(byte != after[i]) }
  Entry { fault: :wrong(shard), start: start + first, end: start + last + 1, count }
}

fn Region.is_continued_by(self, next: Region) -> Bool {
  claim if result {
    @end == next.start
      and @verdict == next.verdict
      and @entries.size == next.entries.size
      and every i, entry in @entries { entry.fault == next.entries[i].fault }
  }

  @end == next.start
    and @verdict == next.verdict
    and @entries.map(entry => entry.fault) == next.entries.map(entry => entry.fault)
}

fn Region.extend(edit self, next: Region) {
  proved require @is_continued_by(next)
  claim @verdict == (old self).verdict
  claim every fault: Fault {
    @count_of(fault) == (old self).count_of(fault) + next.count_of(fault)
  }

  claim every fault: Fault {
    every offset: Int {
      if (old self).covers(fault, offset) or next.covers(fault, offset) { @covers(fault, offset) }
    }
  }

  @end = next.end
  for index, entry in next.entries {
    invariant @start == (old self).start and @end == next.end and @verdict == next.verdict
    invariant @entries.size == next.entries.size
    invariant every i, was in (old self).entries {
      @entries[i].fault == was.fault
        and @entries[i].start == was.start
        and @entries[i].end == (if i < index { next.entries[i].end } else { was.end })
        and @entries[i].count == was.count + if i < index { next.entries[i].count } else { 0 }
    }

    invariant every fault: Fault {
      @count_of(fault) == (old self).count_of(fault) + count_in(next.entries[..index], fault)
    }

    @entries[index].end = entry.end
    @entries[index].count += entry.count
  }
}

// A map that's being written. It holds only totals and the latest region, which may yet grow.
pub type DamageMap {
  code: Code,
  pub readonly latest: Region? = none,
  totals: Map<(Fault, Verdict), Size> = Map(),
}

pub fn DamageMap.new(code: Code) -> DamageMap { DamageMap { code } }

spec fn covers_as(region: Region?, verdict: Verdict, fault: Fault, offset: Int) -> Bool {
  region is some(lines) and lines.verdict == verdict and lines.covers(fault, offset)
}

spec fn count_as(region: Region?, verdict: Verdict, fault: Fault) -> Int {
  if region is some(lines) and lines.verdict == verdict { lines.count_of(fault) } else { 0 }
}

spec fn DamageMap.total(self, verdict: Verdict, fault: Fault) -> Int {
  @totals.get((fault, verdict)) else 0
}

// Takes the regions in order, and returns the latest one once it can't grow any more.
pub fn DamageMap.add(edit self, take region: Region) -> Region? {
  // Joining regions loses no offset, changes no count and changes no verdict.
  claim every verdict: Verdict {
    every fault: Fault {
      every offset: Int {
        if covers_as(old @latest, verdict, fault, offset)
            or covers_as(old region, verdict, fault, offset) {
          covers_as(result, verdict, fault, offset) or covers_as(@latest, verdict, fault, offset)
        }
      }
    }
  }

  claim every verdict: Verdict {
    every fault: Fault {
      count_as(result, verdict, fault) + count_as(@latest, verdict, fault)
        == count_as(old @latest, verdict, fault) + count_as(old region, verdict, fault)
    }
  }

  // The summary and the exit code go by the same faults as the lines.
  claim every verdict: Verdict {
    every fault: Fault {
      @total(verdict, fault)
        == (old self).total(verdict, fault) + count_as(old region, verdict, fault)
    }
  }

  claim every verdict: Verdict {
    @has(verdict)
      == ((old self).has(verdict)
        or (verdict == (old region).verdict and not (old region).entries.is_empty()))
  }

  for index, entry in region.entries {
    invariant every verdict: Verdict {
      every fault: Fault {
        @total(verdict, fault)
          == (old self).total(verdict, fault)
            + if verdict == region.verdict { count_in(region.entries[..index], fault) } else { 0 }
      }
    }

    invariant every verdict: Verdict {
      @has(verdict) == ((old self).has(verdict) or (verdict == region.verdict and index > 0))
    }

    @totals.get_or_insert((entry.fault, region.verdict), 0) += entry.count
  }

  if edit @latest is some(latest) and latest.is_continued_by(region) {
    latest.extend(region)
    return none
  }

  replace(edit @latest, region)
}

pub fn DamageMap.lines_of(self, region: Region) -> Text {
  var lines = ""
  for entry in region.entries {
    (shard, fault) = @words_for(entry.fault)
    status = status_of(entry.fault, region.verdict)
    lines.add("{shard}\t{entry.start}\t{entry.end}\t{entry.count}\t{fault}\t{status}\n")
  }

  lines
}

// Why a map's file doesn't show that its folder is free of unrepaired damage.
pub table Objection | message: LogLine {
  unrepaired        | "lists unrepaired damage"
  unreadable        | "can't be read as a damage map"
}

// Fails with an Objection unless the whole file is understood, and lists no unrepaired damage.
pub fn check_file(file: io.File) {
  var has_header = false
  file.each_line(line => {
    if not has_header {
      if line.strip_prefix(header) is not some([] | ['\t', ..]) { fail Objection.unreadable }
      has_header = true
    } else if not line.is_empty() {
      check_status(status_in(line) else fail Objection.unreadable)
    }

    // If the lines end in CR alone, all the others would pass for the first one's further fields.
    rest = line.cut('\r').1 else return
    for hidden in rest.split('\r') {
      if status_in(hidden) is some(status) { check_status(status) }
    }
  })

  if not has_header { fail Objection.unreadable }
}

fn status_in(line: [u8]) -> [u8]? { line.split('\t').get(5) }

fn check_status(status: [u8]) {
  match status {
    "repaired" | "less-certain" | "unchecked" | "doubtful" => {}
    "unrepaired" => fail Objection.unrepaired
    else => fail Objection.unreadable
  }
}

// Whether a line that `lines_of` wrote has the status "doubtful" or "unrepaired".
pub fn is_suspect(line: [u8]) -> Bool {
  line.ends_with("\tdoubtful") or line.ends_with("\tunrepaired")
}

// The `start` and `end` of a line of a map's file.
pub fn offsets_of(line: [u8]) -> (Size, Size)? { (try number_in(line, 1), try number_in(line, 2)) }

fn number_in(line: [u8], field: Size) -> Size? {
  digits = try line.split('\t').get(field)
  Size.of(try digits.parse_digits(10))
}

pub fn DamageMap.has(self, verdict: Verdict) -> Bool { @totals.any((key, _) => key.1 == verdict) }

// Returns a line for each total, in the order of the shards.
pub fn DamageMap.summary(self) -> Text {
  var lines = ""
  for key in @totals.keys().sorted_by(((fault, verdict)) => (place_of(fault), Int(verdict))) {
    (shard, fault) = @words_for(key.0)
    unit = if key.0 is :unresolved { "column" } else { "byte" }
    amount = @totals[key].with_noun("{fault} {unit}", "{fault} {unit}s")
    lines.add("{shard}: {amount}, {status_of(key.0, key.1)}\n")
  }

  lines
}

fn DamageMap.words_for(self, fault: Fault) -> (Text, Text) {
  match fault {
    :wrong(shard) => (shard_name(@code, shard), "wrong")
    :missing(shard) => (shard_name(@code, shard), "missing")
    :surplus(shard) => (shard_name(@code, shard), "surplus")
    :unresolved => ("unknown", "unresolved")
  }
}

fn place_of(fault: Fault) -> Int {
  match fault {
    :wrong(shard) | :missing(shard) | :surplus(shard) => shard
    :unresolved => max_shards
  }
}
