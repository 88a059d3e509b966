// Streams an archive through the decoder, and writes a repaired copy with its damage map.
import cores
import ./archive { Draft, Source, stripe_columns }
import ./code { Code, Shard }
import ./damage_map { DamageMap }
import ./map_file { MapFile }
import ./matrix { Matrix }
import ./parity { is_among }
import ./region { Region, unresolved }
import ./search { Search }
import ./status { Status }
import ./window { FullMargins }

pub type WindowColumns = Size where it >= 1, "has to be at least 1"

// Each window may have regions, and a stripe's regions wait in memory until its turn in the map.
pub const max_windows_per_stripe = 1024

// The columns that one core reads, repairs and writes at a time. They all lack the same shards,
// and the others can be read as far as `readable_end`. `sizes` says where each shard ends.
data Stripe { start: Size, end: Size, missing: List<Shard>, readable_end: Size, sizes: List<Size> }
  where start < end <= readable_end

pub fn repair_archive(
  source: Source,
  window_columns: WindowColumns,
  may_search: Bool,
  out: Path,
) -> DamageMap {
  draft = Draft.create(out, source.manifest)
  var map_file = cores.fold_stream(
    Size(0),
    (edit offset) => next_stripe(source, window_columns, edit offset),
    :in_order,
    MapFile.create(draft, source.manifest.code),
    stripe => repair_stripe(source, stripe, window_columns, may_search, draft),
    (edit file, take regions) => {
      for region in take regions { file.add(region) }
    },
  ).0

  shard_bytes = source.manifest.shard_bytes()
  for shard, size in source.sizes {
    if size > shard_bytes { map_file.add(Region.of_surplus(shard, shard_bytes, size)) }
  }

  map = map_file.finish()
  draft.finish()
  map
}

// A stripe is a whole number of windows, unless it's cut where a shard's file ends.
fn next_stripe(source: Source, window_columns: WindowColumns, edit offset: Size) -> Stripe? {
  // The stripes leave out no column, and call a byte missing just if its shard's file lacks it.
  claim (result is none) == (old offset >= source.manifest.shard_bytes())
  claim if result is some(stripe) {
    stripe.start == old offset
      and stripe.end == offset
      and offset <= source.manifest.shard_bytes()
      and every shard, size in source.sizes {
        if is_among(shard, stripe.missing) {
          size <= stripe.start
        } else {
          size >= stripe.readable_end
        }
      }
  }

  start = offset
  shard_bytes = source.manifest.shard_bytes()
  if start >= shard_bytes { return none }

  var missing = List<Shard>(), readable_end = shard_bytes
  for shard, size in source.sizes {
    invariant start < readable_end <= shard_bytes and every listed in missing { listed < shard }

    if size <= start { missing.push(shard) } else { readable_end = min(readable_end, size) }
  }

  windows = min(stripe_columns.ceil_div(window_columns), max_windows_per_stripe)
  offset = min(start + windows * window_columns, readable_end)
  Stripe { start, end: offset, missing, readable_end, sizes: source.sizes }
}

// Either a column was sound and is copied as it was, or a region says truly what became of it.
spec fn is_accounted_for(
  code: Code,
  missing: [Shard],
  regions: [Region],
  offset: Int,
  before: [u8],
  after: [u8],
  is_lone: Bool,
) -> Bool {
  (missing.is_empty() and code.is_sound(before) and after == before) or any region in regions {
    any status: Status {
      describes(region, status, code, missing, offset, before, after, is_lone)
    }
  }
}

spec fn describes(
  region: Region,
  status: Status,
  code: Code,
  missing: [Shard],
  offset: Int,
  before: [u8],
  after: [u8],
  is_lone: Bool,
) -> Bool {
  status.fits(code, missing, before, after)
    and status.restores(code, missing, before, after, is_lone)
    and (code.is_sound(after) or region.covers(unresolved, offset))
    and every shard: Shard {
      shard >= min(before.size, after.size)
        or region.covers_shard(
          status,
          shard,
          missing,
          offset,
          before[shard],
          after[shard],
          not code.is_sound(after),
        )
    }
}

// Whether one of the stripe's columns is lone in its window. `original` begins at `read_start`.
spec fn Stripe.is_lone(
  self,
  code: Code,
  window_columns: WindowColumns,
  original: Matrix,
  read_start: Int,
  column: Int,
) -> Bool {
  first = @start - read_start
  start = first + column / window_columns * window_columns
  end = min(start + window_columns, @end - read_start)
  code.is_lone(original, @missing, start, end, first + column)
}

// The first `count` of the stripe's columns are accounted for. `original` begins at `read_start`.
spec fn Stripe.is_mapped(
  self,
  code: Code,
  window_columns: WindowColumns,
  original: Matrix,
  read_start: Int,
  repaired: Matrix,
  regions: [Region],
  count: Int,
) -> Bool {
  repaired.height == original.height
    and repaired.width == @end - @start
    and every column in 0..count {
      is_accounted_for(
        code,
        @missing,
        regions,
        @start + column,
        original.down(@start - read_start + column),
        repaired.down(column),
        @is_lone(code, window_columns, original, read_start, column),
      )
    }
}

fn repair_stripe(
  source: Source,
  stripe: Stripe,
  window_columns: WindowColumns,
  may_search: Bool,
  draft: Draft,
) -> List<Region> {
  require stripe.end <= source.manifest.shard_bytes()

  // It writes the stripe once, and its regions account for every column, from read to write.
  claim Draft.write.calls.size <= 1
  claim if succeeds {
    any Source.read(_, read_start, _) returned original {
      any Draft.write(_, start, repaired) returned _ {
        start == stripe.start
          and stripe.is_mapped(
            source.manifest.code,
            window_columns,
            original,
            read_start,
            repaired,
            result,
            stripe.end - start,
          )
      }
    }
  }

  code = source.manifest.code
  read_start = max(stripe.start - margin_of(code), 0)
  read_end = min(stripe.end + margin_of(code), source.manifest.shard_bytes())
  original = source.read(read_start, read_end)
  (repaired, regions) =
    repair_windows(code, stripe, original, read_start, window_columns, may_search)
  draft.write(stripe.start, repaired)
  regions
}

// Pooling needs up to one independent column for each culprit, so this leaves some to spare.
fn margin_of(code: Code) -> Size { 2 * code.parity_shards }

// Leaves out the shards that the stripe already lacks.
fn Stripe.shards_ending_before(self, offset: Size) -> List<Shard> {
  List
    .filled_by(@sizes.size, shard => Shard(shard))
    .filter(shard => @start < @sizes[shard] < offset)
}

fn repair_windows(
  code: Code,
  stripe: Stripe,
  original: Matrix,
  read_start: Size,
  window_columns: WindowColumns,
  may_search: Bool,
) -> (Matrix, List<Region>) {
  proved require original.height == code.shard_count()
  proved require read_start <= stripe.start and stripe.end <= read_start + original.width
  claim stripe.is_mapped(
    code,
    window_columns,
    original,
    read_start,
    result.0,
    result.1,
    stripe.end - stripe.start,
  )

  checks = code.checks(stripe.missing)
  margin = margin_of(code)

  // From here on, columns are counted from `read_start`.
  (stripe_start, stripe_end) = (stripe.start - read_start, stripe.end - read_start)
  var repaired = original.columns(stripe_start, stripe_end), regions = List<Region>()
  var next = stripe_start
  while next < stripe_end {
    invariant stripe.is_mapped(
      code,
      window_columns,
      original,
      read_start,
      repaired,
      regions,
      next - stripe_start,
    )
    invariant next == stripe_end or (next - stripe_start) % window_columns == 0
    invariant every column in next - stripe_start..repaired.width {
      repaired.down(column) == original.down(stripe_start + column)
    }

    (start, end) = (next, min(next + window_columns, stripe_end))
    next = end
    found = original.columns(start, end)
    prove every column in start - stripe_start..end - stripe_start {
      stripe.is_lone(code, window_columns, original, read_start, column)
        == code.is_lone(found, stripe.missing, 0, found.width, stripe_start + column - start)
    }

    (wider_start, full_end) = (max(start - margin, 0), min(end + margin, original.width))
    wider_end = min(full_end, stripe.readable_end - read_start)
    repair = if checks is some(remaining) {
      window.repair(
        remaining,
        found,
        () => original.columns(wider_start, wider_end),
        () => {
          if wider_end == full_end { return none }
          ending = stripe.shards_ending_before(read_start + full_end)
          FullMargins { shards: original.columns(wider_start, full_end), ending }
        },
      ) else continue
    } else {
      window.give_up(found)
    }

    if may_search and repair.status is :doubtful and checks is some(remaining) {
      wider = original.columns(wider_start, wider_end)
      searched = search.repair(remaining, found, repair, wider, start - wider_start)
      repaired.set_columns(start - stripe_start, searched.shards)
      regions.append(regions_of(code, read_start + start, stripe.missing, found, searched))
    } else {
      repaired.set_columns(start - stripe_start, repair.shards)
      regions.push(region_of(code, read_start + start, stripe.missing, found, repair))
    }
  }

  (repaired, regions)
}

inline fn region_of(
  code: Code,
  start: Size,
  missing: [Shard],
  found: Matrix,
  repair: window.Repair,
) -> Region {
  proved require found.height == code.shard_count()
    and repair.is_labeled_truly(code, missing, found)
  proved require repair.restores_light_damage(code, missing, found)
  proved require matrix.is_rising(repair.failing_columns)
    and every column in repair.failing_columns { column < found.width }
  proved require every column in 0..found.width {
    repair.failing_columns.has(column)
      == (repair.status is :unrepaired or not code.is_sound(repair.shards.down(column)))
  }

  claim every column in 0..found.width {
    (before, after) = (found.down(column), repair.shards.down(column))
    is_lone = code.is_lone(found, missing, 0, found.width, column)
    describes(result, repair.status, code, missing, start + column, before, after, is_lone)
  }

  Region.of_repair(start, missing, found, repair)
}

// Each of the first `count` columns of a searched window is in a region that has its status.
spec fn describe_columns(
  regions: [Region],
  code: Code,
  start: Int,
  missing: [Shard],
  found: Matrix,
  searched: Search,
  count: Int,
) -> Bool {
  every column in 0..count {
    (before, after) = (found.down(column), searched.shards.down(column))
    is_lone = code.is_lone(found, missing, 0, found.width, column)
    any region in regions {
      searched.statuses.get(column) is some(status)
        and describes(region, status, code, missing, start + column, before, after, is_lone)
    }
  }
}

// Each run of one status gets its own region, so that no doubtful line spans a confirmed column.
fn regions_of(
  code: Code,
  start: Size,
  missing: [Shard],
  found: Matrix,
  searched: Search,
) -> List<Region> {
  proved require found.height == code.shard_count()
    and searched.is_labeled_truly(code, missing, found)
  proved require searched.restores_light_damage(code, missing, found)
  claim describe_columns(result, code, start, missing, found, searched, found.width)

  var regions = List<Region>(), done: Size = 0
  while done < found.width {
    invariant done <= found.width
      and describe_columns(regions, code, start, missing, found, searched, done)

    part = searched.part_from(done)
    end = done + part.shards.width
    regions.push(Region.of_repair(start + done, missing, found.columns(done, end), part))
    done = end
  }

  regions
}
