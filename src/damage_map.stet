// The damage map, which has a line for each shard that's at fault in each damaged region.
import ./archive { shard_name }
import ./code { Code, Shard, max_shards }
import ./matrix { Matrix }
import ./window { Repair, Verdict }

pub const file_name = "damage-map.tsv"
pub const header = "shard\tstart\tend\tcount\tfault\tstatus\n"

pub type Fault =
  | wrong(Shard)    // bytes that the repair changed
  | missing(Shard)  // bytes that the shard's file doesn't have
  | surplus(Shard)  // bytes past where the shard should end, which the copy leaves out
  | unresolved      // columns that couldn't be made to check, with no shard to blame

table status_of(fault: Fault, verdict: Verdict) -> Str {
  :unresolved | _             => "unrepaired"
  _           | :repaired     => "repaired"
  _           | :less_certain => "less-certain"
  _           | :unchecked    => "unchecked"
  _           | :doubtful     => "doubtful"
  _           | :lost         => "unrepaired"
}

// The fault is at `count` of the offsets from `start` up to `end`, including the first and last.
data Entry { fault: Fault, start: Size, end: Size, count: Size }

// One window, or a run of them that have the same faults and verdict.
pub type Region { start: Size, end: Size, verdict: Verdict, entries: List<Entry> }

// Describes the window that begins at `start`. It goes by the bytes themselves, and not by what the
// decoder says that it did, so no change can go unreported.
pub fn Region.of_repair(start: Size, missing: [Shard], found: Matrix, repair: Repair) -> Region {
  claim result.verdict == repair.verdict

  end = start + found.width
  var entries = List<Entry>()
  for shard in 0..found.height {
    if missing.has(Shard(shard)) {
      entries.push(Entry { fault: :missing(shard), start, end, count: found.width })
    } else if found.row(shard) != repair.shards.row(shard) {
      entries.push(changes_to(shard, start, found.row(shard), repair.shards.row(shard)))
    }
  }

  failing = repair.failing_columns
  if failing.first() is some(first) and failing.last() is some(last) {
    entries.push(Entry {
      fault: :unresolved,
      start: start + first,
      end: start + last + 1,
      count: failing.size,
    })
  }

  Region { start, end, verdict: repair.verdict, entries }
}

pub fn Region.of_surplus(shard: Shard, start: Size, end: Size) -> Region {
  entry = Entry { fault: :surplus(shard), start, end, count: end - start }
  Region { start, end, verdict: :repaired, entries: [entry] }
}

// The two rows have to differ somewhere.
simd fn changes_to(shard: Shard, start: Size, before: [u8], after: [u8]) -> Entry {
  require before.size == after.size

  var first = 0, last = before.size - 1, count = 0
  while before[first] == after[first] { first += 1 }
  while before[last] == after[last] { last -= 1 }
  for i, byte in before { count += Int(byte != after[i]) }
  Entry { fault: :wrong(shard), start: start + first, end: start + last + 1, count }
}

fn Region.is_continued_by(self, next: Region) -> Bool {
  @end == next.start
    and @verdict == next.verdict
    and @entries.map(entry => entry.fault) == next.entries.map(entry => entry.fault)
}

fn Region.extend(edit self, next: Region) {
  @end = next.end
  for index, entry in next.entries {
    @entries[index].end = entry.end
    @entries[index].count += entry.count
  }
}

// A map that's being written. It holds only totals and the latest region, which may yet grow.
pub type DamageMap {
  code: Code,
  latest: Region? = none,
  totals: Map<(Fault, Verdict), Size> = Map(),
}

pub fn DamageMap.new(code: Code) -> DamageMap { DamageMap { code } }

// Takes the regions in order, and returns any lines that are now complete.
pub fn DamageMap.add(edit self, take region: Region) -> Text {
  for entry in region.entries {
    @totals.get_or_insert((entry.fault, region.verdict), 0) += entry.count
  }

  if edit @latest is some(latest) and latest.is_continued_by(region) {
    latest.extend(region)
    return ""
  }

  lines = @last_lines()
  @latest = region
  lines
}

// The lines that `add` hasn't returned yet.
pub fn DamageMap.last_lines(self) -> Text {
  region = @latest else return ""
  var lines = ""
  for entry in region.entries {
    (shard, fault) = @words_for(entry.fault)
    status = status_of(entry.fault, region.verdict)
    lines.add("{shard}\t{entry.start}\t{entry.end}\t{entry.count}\t{fault}\t{status}\n")
  }

  lines
}

pub fn DamageMap.has(self, verdict: Verdict) -> Bool { @totals.any((key, _) => key.1 == verdict) }

// Returns a line for each total, in the order of the shards.
pub fn DamageMap.summary(self) -> Text {
  var lines = ""
  for key in @totals.keys().sorted_by(((fault, verdict)) => (place_of(fault), Int(verdict))) {
    (shard, fault) = @words_for(key.0)
    unit = if key.0 is :unresolved { "column" } else { "byte" }
    amount = @totals[key].with_noun("{fault} {unit}", "{fault} {unit}s")
    lines.add("{shard}: {amount}, {status_of(key.0, key.1)}\n")
  }

  lines
}

fn DamageMap.words_for(self, fault: Fault) -> (Text, Text) {
  match fault {
    :wrong(shard) => (shard_name(@code, shard), "wrong")
    :missing(shard) => (shard_name(@code, shard), "missing")
    :surplus(shard) => (shard_name(@code, shard), "surplus")
    :unresolved => ("unknown", "unresolved")
  }
}

fn place_of(fault: Fault) -> Int {
  match fault {
    :wrong(shard) | :missing(shard) | :surplus(shard) => shard
    :unresolved => max_shards
  }
}
