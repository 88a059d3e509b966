// Streams an archive through the decoder, and writes a repaired copy with its damage map.
import cores
import io
import ./archive { Draft, Source, stripe_columns }
import ./code { Code, Shard }
import ./damage_map { DamageMap, Region }
import ./window

pub type WindowColumns = Size where it >= 1, "has to be at least 1"

// The columns that one core reads, repairs and writes at a time. They all lack the same shards,
// and the others can be read as far as `readable_end`.
data Stripe { start: Size, end: Size, missing: List<Shard>, readable_end: Size }

pub fn repair_archive(source: Source, window_columns: WindowColumns, out: Path) -> DamageMap {
  draft = Draft.create(out, source.manifest)
  var map_file = cores.fold_stream(
    Size(0),
    (edit offset) => next_stripe(source, window_columns, edit offset),
    :in_order,
    MapFile.create(draft, source.manifest.code),
    stripe => repair_stripe(source, stripe, window_columns, draft),
    (edit file, take regions) => {
      for region in take regions { file.add(region) }
    },
  ).0

  shard_bytes = source.manifest.shard_bytes()
  for shard, size in source.sizes {
    if size > shard_bytes { map_file.add(Region.of_surplus(shard, shard_bytes, size)) }
  }

  map = map_file.finish()
  draft.finish()
  map
}

// A stripe is a whole number of windows, unless it's cut where a shard's file ends.
fn next_stripe(source: Source, window_columns: WindowColumns, edit offset: Size) -> Stripe? {
  start = offset
  shard_bytes = source.manifest.shard_bytes()
  if start >= shard_bytes { return none }

  var missing = List<Shard>(), readable_end = shard_bytes
  for shard, size in source.sizes {
    if size <= start { missing.push(shard) } else { readable_end = min(readable_end, size) }
  }

  offset = min(start + stripe_columns.round_up(window_columns), readable_end)
  Stripe { start, end: offset, missing, readable_end }
}

fn repair_stripe(
  source: Source,
  stripe: Stripe,
  window_columns: WindowColumns,
  draft: Draft,
) -> List<Region> {
  code = source.manifest.code
  checks = code.checks(stripe.missing)

  // Pooling needs up to one independent column for each culprit, so this leaves some to spare.
  margin = 2 * code.parity_shards
  read_start = max(stripe.start - margin, 0)
  original = source.read(read_start, min(stripe.end + margin, stripe.readable_end))

  // From here on, columns are counted from `read_start`.
  (stripe_start, stripe_end) = (stripe.start - read_start, stripe.end - read_start)
  var repaired = original.columns(stripe_start, stripe_end), regions = List<Region>()
  for start in stripe_start..stripe_end by window_columns {
    end = min(start + window_columns, stripe_end)
    found = original.columns(start, end)
    repair = if checks is some(remaining) {
      (wider_start, wider_end) = (max(start - margin, 0), min(end + margin, original.width))
      window.repair(remaining, found, () => original.columns(wider_start, wider_end)) else continue
    } else {
      window.give_up(found)
    }

    repaired.set_columns(start - stripe_start, repair.shards)
    regions.push(Region.of_repair(read_start + start, stripe.missing, found, repair))
  }

  draft.write(stripe.start, repaired)
  regions
}

type MapFile { map: DamageMap, file: io.File, size: Size = 0 }

fn MapFile.create(draft: Draft, code: Code) -> MapFile {
  var created = MapFile { map: DamageMap(code), file: draft.create_file(damage_map.file_name) }
  created.write(damage_map.header)
  created
}

fn MapFile.add(edit self, take region: Region) {
  if @map.add(region) is some(complete) { @write(@map.lines_of(complete)) }
}

fn MapFile.finish(take self) -> DamageMap {
  if @map.latest is some(last) { @write(@map.lines_of(last)) }
  @file.sync()
  @map
}

fn MapFile.write(edit self, lines: Str) {
  @file.write_at(@size, lines)
  @size += lines.size
}
