// The damage map, which joins neighboring regions and keeps their totals.
import io
import ./archive { shard_name }
import ./code { Code, max_shards }
import ./region { Entry, Fault, Label, Region, count_in }
import ./status { Status }

pub const file_name = "damage-map.tsv"
pub const header = "shard\tstart\tend\tcount\tfault\tstatus"

// A map that's being written. It holds only totals and the latest region, which may yet grow.
pub type DamageMap {
  code: Code,
  pub readonly latest: Region? = none,
  totals: Map<Label, Size> = Map(),
}

pub fn DamageMap.new(code: Code) -> DamageMap { DamageMap { code } }

spec fn is_covered_by(region: Region?, label: Label, offset: Int) -> Bool {
  region is some(lines) and lines.covers(label, offset)
}

spec fn counted_by(region: Region?, label: Label) -> Int {
  if region is some(lines) { lines.count_of(label) } else { 0 }
}

spec fn DamageMap.total(self, label: Label) -> Int { @totals.get(label) else 0 }

// Takes the regions in order, and returns the latest one once it can't grow any more.
pub fn DamageMap.add(edit self, take region: Region) -> Region? {
  // Joining regions loses no offset, changes no count and changes no status.
  claim every label: Label {
    every offset: Int {
      if is_covered_by(old @latest, label, offset) or (old region).covers(label, offset) {
        is_covered_by(result, label, offset) or is_covered_by(@latest, label, offset)
      }
    }
  }

  claim every label: Label {
    counted_by(result, label) + counted_by(@latest, label)
      == counted_by(old @latest, label) + (old region).count_of(label)
  }

  // The summary and the exit code go by the same labels as the lines.
  claim every label: Label {
    @total(label) == (old self).total(label) + (old region).count_of(label)
  }

  claim every status: Status {
    @has(status) == ((old self).has(status) or has_status((old region).entries, status))
  }

  for index, entry in region.entries {
    invariant every label: Label {
      @total(label) == (old self).total(label) + count_in(region.entries[..index], label)
    }

    invariant every status: Status {
      @has(status) == ((old self).has(status) or has_status(region.entries[..index], status))
    }

    @totals.get_or_insert(entry.label, 0) += entry.count
  }

  if edit @latest is some(latest) and latest.is_continued_by(region) {
    latest.extend(region)
    return none
  }

  replace(edit @latest, region)
}

spec fn has_status(entries: [Entry], status: Status) -> Bool {
  any entry in entries { entry.label.status == status }
}

pub fn DamageMap.lines_of(self, region: Region) -> Text {
  var lines = ""
  for entry in region.entries {
    (shard, fault) = @words_for(entry.label.fault)
    status = entry.label.status.word
    lines.add("{shard}\t{entry.start}\t{entry.end}\t{entry.count}\t{fault}\t{status}\n")
  }

  lines
}

// Why a map's file doesn't show that its folder is free of unrepaired damage.
pub table Objection | message: LogLine {
  unrepaired        | "lists unrepaired damage"
  unreadable        | "can't be read as a damage map"
}

// Fails with an Objection unless the whole file is understood, and lists no unrepaired damage.
pub fn check_file(file: io.File) {
  var has_header = false
  file.each_line(line => {
    if not has_header {
      if line.strip_prefix(header) is not some([] | ['\t', ..]) { fail Objection.unreadable }
      has_header = true
    } else if not line.is_empty() {
      check_status(status_in(line) else fail Objection.unreadable)
    }

    // If the lines end in CR alone, all the others would pass for the first one's further fields.
    rest = line.cut('\r').1 else return
    for hidden in rest.split('\r') {
      if status_in(hidden) is some(status) { check_status(status) }
    }
  })

  if not has_header { fail Objection.unreadable }
}

fn status_in(line: [u8]) -> [u8]? { line.split('\t').get(5) }

fn check_status(word: [u8]) {
  status = Status.all.first_where(known => known.word.bytes == word) else fail Objection.unreadable
  if status is :unrepaired { fail Objection.unrepaired }
}

// Whether a line that `lines_of` wrote has the status "doubtful" or "unrepaired".
pub fn is_suspect(line: [u8]) -> Bool {
  line.ends_with("\tdoubtful") or line.ends_with("\tunrepaired")
}

// The `start` and `end` of a line of a map's file.
pub fn offsets_of(line: [u8]) -> (Size, Size)? { (try number_in(line, 1), try number_in(line, 2)) }

fn number_in(line: [u8], field: Size) -> Size? {
  digits = try line.split('\t').get(field)
  Size.of(try digits.parse_digits(10))
}

pub fn DamageMap.has(self, status: Status) -> Bool {
  @totals.any((label, _) => label.status == status)
}

// Returns a line for each total, in the order of the shards.
pub fn DamageMap.summary(self) -> Text {
  var lines = ""
  for label in @totals.keys().sorted_by(key => (place_of(key.fault), Int(key.status))) {
    (shard, fault) = @words_for(label.fault)
    unit = if label.fault is :unresolved { "column" } else { "byte" }
    amount = @totals[label].with_noun("{fault} {unit}", "{fault} {unit}s")
    lines.add("{shard}: {amount}, {label.status.word}\n")
  }

  lines
}

fn DamageMap.words_for(self, fault: Fault) -> (Text, Text) {
  match fault {
    :wrong(shard) => (shard_name(@code, shard), "wrong")
    :missing(shard) => (shard_name(@code, shard), "missing")
    :surplus(shard) => (shard_name(@code, shard), "surplus")
    :unresolved => ("unknown", "unresolved")
  }
}

fn place_of(fault: Fault) -> Int {
  match fault {
    :wrong(shard) | :missing(shard) | :surplus(shard) => shard
    :unresolved => max_shards
  }
}
