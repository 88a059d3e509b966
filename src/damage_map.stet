// The damage map, which joins neighboring regions and keeps their totals.
import ./code { Code, max_shards }
import ./region { Entry, Fault, Label, Region, count_in }
import ./status { Status }

// A map that's being written. It holds only totals and the latest region, which may yet grow.
pub type DamageMap {
  pub readonly code: Code,
  pub readonly latest: Region? = none,
  totals: Map<Label, Size> = Map(),
}

pub fn DamageMap.new(code: Code) -> DamageMap { DamageMap { code } }

spec fn is_covered_by(region: Region?, label: Label, offset: Int) -> Bool {
  region is some(lines) and lines.covers(label, offset)
}

spec fn counted_by(region: Region?, label: Label) -> Int {
  if region is some(lines) { lines.count_of(label) } else { 0 }
}

spec fn DamageMap.total(self, label: Label) -> Int { @totals.get(label) else 0 }

// Takes the regions in order, and returns the latest one once it can't grow any more.
pub fn DamageMap.add(edit self, take region: Region) -> Region? {
  // Joining regions loses no offset, changes no count and changes no status.
  claim every label: Label {
    every offset: Int {
      if is_covered_by(old @latest, label, offset) or (old region).covers(label, offset) {
        is_covered_by(result, label, offset) or is_covered_by(@latest, label, offset)
      }
    }
  }

  claim every label: Label {
    counted_by(result, label) + counted_by(@latest, label)
      == counted_by(old @latest, label) + (old region).count_of(label)
  }

  // The summary and the exit code go by the same labels as the lines.
  claim every label: Label {
    @total(label) == (old self).total(label) + (old region).count_of(label)
  }

  claim every status: Status {
    @has(status) == ((old self).has(status) or has_status((old region).entries, status))
  }

  for index, entry in region.entries {
    invariant every label: Label {
      @total(label) == (old self).total(label) + count_in(region.entries[..index], label)
    }

    invariant every status: Status {
      @has(status) == ((old self).has(status) or has_status(region.entries[..index], status))
    }

    @totals.get_or_insert(entry.label, 0) += entry.count
  }

  if edit @latest is some(latest) and latest.is_continued_by(region) {
    latest.extend(region)
    return none
  }

  replace(edit @latest, region)
}

spec fn has_status(entries: [Entry], status: Status) -> Bool {
  any entry in entries { entry.label.status == status }
}

pub fn DamageMap.has(self, status: Status) -> Bool {
  @totals.any((label, _) => label.status == status)
}

// Returns a line for each total, in the order of the shards.
pub fn DamageMap.summary(self) -> Text {
  var lines = ""
  for label in @totals.keys().sorted_by(key => (place_of(key.fault), Int(key.status))) {
    (shard, fault) = label.fault.words(@code)
    unit = if label.fault is :unresolved { "column" } else { "byte" }
    amount = @totals[label].with_noun("{fault} {unit}", "{fault} {unit}s")
    lines.add("{shard}: {amount}, {label.status.word}\n")
  }

  lines
}

fn place_of(fault: Fault) -> Int {
  match fault {
    :wrong(shard) | :missing(shard) | :surplus(shard) => shard
    :unresolved => max_shards
  }
}
