// Streams an archive through the decoder, and writes a repaired copy with its damage map.
import cores
import io
import ./archive { Draft, Source, stripe_columns }
import ./code { Code, Shard }
import ./damage_map { DamageMap, Region }
import ./window

pub type WindowColumns = Size where it >= 1, "has to be at least 1"

// The columns that one core reads, repairs and writes at a time. They all lack the same shards.
data Stripe { start: Size, end: Size, missing: List<Shard> }

pub fn repair_archive(source: Source, window_columns: WindowColumns, out: Path) -> DamageMap {
  draft = Draft.create(out, source.manifest)
  var map_file = cores.fold_stream(
    Size(0),
    (edit offset) => next_stripe(source, window_columns, edit offset),
    :in_order,
    MapFile.create(draft, source.manifest.code),
    stripe => repair_stripe(source, stripe, window_columns, draft),
    (edit file, take regions) => {
      for region in take regions { file.add(region) }
    },
  ).0

  shard_bytes = source.manifest.shard_bytes()
  for shard, size in source.sizes {
    if size > shard_bytes { map_file.add(Region.of_surplus(shard, shard_bytes, size)) }
  }

  map = map_file.finish()
  draft.finish()
  map
}

// A stripe is a whole number of windows, unless it's cut where a shard's file ends.
fn next_stripe(source: Source, window_columns: WindowColumns, edit offset: Size) -> Stripe? {
  start = offset
  shard_bytes = source.manifest.shard_bytes()
  if start >= shard_bytes { return none }

  var end = min(start + stripe_columns.round_up(window_columns), shard_bytes)
  var missing = List<Shard>()
  for shard, size in source.sizes {
    if size <= start { missing.push(shard) } else { end = min(end, size) }
  }

  offset = end
  Stripe { start, end, missing }
}

fn repair_stripe(
  source: Source,
  stripe: Stripe,
  window_columns: WindowColumns,
  draft: Draft,
) -> List<Region> {
  checks = source.manifest.code.checks(stripe.missing)
  var shards = source.read(stripe.start, stripe.end), regions = List<Region>()
  for start in 0..shards.width by window_columns {
    found = shards.columns(start, min(start + window_columns, shards.width))
    outcome: window.Repair? = if checks is some(left) {
      window.repair(left, found)
    } else {
      window.give_up(found)
    }

    repair = outcome else continue
    shards.set_columns(start, repair.shards)
    regions.push(Region.of_repair(stripe.start + start, stripe.missing, found, repair))
  }

  draft.write(stripe.start, shards)
  regions
}

type MapFile { map: DamageMap, file: io.File, size: Size = 0 }

fn MapFile.create(draft: Draft, code: Code) -> MapFile {
  var created = MapFile { map: DamageMap(code), file: draft.create_file(damage_map.file_name) }
  created.write(damage_map.header)
  created
}

fn MapFile.add(edit self, take region: Region) {
  lines = @map.add(region)
  @write(lines)
}

fn MapFile.finish(take self) -> DamageMap {
  @write(@map.last_lines())
  @file.sync()
  @map
}

fn MapFile.write(edit self, lines: Str) {
  if lines.is_empty() { return }
  @file.write_at(@size, lines)
  @size += lines.size
}
