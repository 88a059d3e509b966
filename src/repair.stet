// Streams an archive through the decoder, and writes a repaired copy with its damage map.
import cores
import ./archive { Draft, Source, stripe_columns }
import ./code { Checks, Code, Shard, max_shards }
import ./damage_map { DamageMap }
import ./map_file { MapFile }
import ./matrix { Matrix }
import ./neighbors { Excerpt, Neighbors, margin_of }
import ./parity { is_among }
import ./region { Region, unresolved }
import ./search { Search }
import ./status { Status }
import ./window { Repair }

pub type WindowColumns = Size where it >= 1, "has to be at least 1"

// Each window may have regions, and a stripe's regions wait in memory until its turn in the map.
pub const max_windows_per_stripe = 1024

// The columns that one core reads, repairs and writes at a time. They all lack the same shards.
data Stripe { start: Size, end: Size, missing: List<Shard> } where start < end

// Some columns of the copy, and the regions that the map gets for them.
data Piece { shards: Matrix, regions: List<Region> }

pub fn repair_archive(
  source: Source,
  window_columns: WindowColumns,
  may_search: Bool,
  out: Path,
) -> DamageMap {
  draft = Draft.create(out, source.manifest)
  var map_file = cores.fold_stream(
    Size(0),
    (edit offset) => next_stripe(source, window_columns, edit offset),
    :in_order,
    MapFile.create(draft, source.manifest.code),
    stripe => repair_stripe(source, stripe, window_columns, may_search, draft),
    (edit file, take regions) => {
      for region in take regions { file.add(region) }
    },
  ).0

  shard_bytes = source.manifest.shard_bytes()
  for shard, size in source.sizes {
    if size > shard_bytes { map_file.add(Region.of_surplus(shard, shard_bytes, size)) }
  }

  map = map_file.finish()
  draft.finish()
  map
}

// A stripe is a whole number of windows, unless it's cut where a shard's file ends.
fn next_stripe(source: Source, window_columns: WindowColumns, edit offset: Size) -> Stripe? {
  // The stripes leave out no column, and call a byte missing just if its shard's file lacks it.
  claim (result is none) == (old offset >= source.manifest.shard_bytes())
  claim if result is some(stripe) {
    stripe.start == old offset
      and stripe.end == offset
      and offset <= source.manifest.shard_bytes()
      and every shard, size in source.sizes {
        if is_among(shard, stripe.missing) { size <= stripe.start } else { size >= stripe.end }
      }
  }

  start = offset
  shard_bytes = source.manifest.shard_bytes()
  if start >= shard_bytes { return none }

  var missing = List<Shard>(), readable_end = shard_bytes
  for shard, size in source.sizes {
    invariant start < readable_end <= shard_bytes and every listed in missing { listed < shard }

    if size <= start { missing.push(shard) } else { readable_end = min(readable_end, size) }
  }

  windows = min(stripe_columns.ceil_div(window_columns), max_windows_per_stripe)
  offset = min(start + windows * window_columns, readable_end)
  Stripe { start, end: offset, missing }
}

// Either a column was sound and is copied as it was, or a region says truly what became of it.
spec fn is_accounted_for(
  code: Code,
  missing: [Shard],
  regions: [Region],
  offset: Int,
  before: [u8],
  after: [u8],
  is_lone: Bool,
) -> Bool {
  (missing.is_empty() and code.is_sound(before) and after == before) or any region in regions {
    any status: Status {
      describes(region, status, code, missing, offset, before, after, is_lone)
    }
  }
}

spec fn describes(
  region: Region,
  status: Status,
  code: Code,
  missing: [Shard],
  offset: Int,
  before: [u8],
  after: [u8],
  is_lone: Bool,
) -> Bool {
  status.fits(code, missing, before, after)
    and status.restores(code, missing, before, after, is_lone)
    and (code.is_sound(after) or region.covers(unresolved, offset))
    and every shard: Shard {
      shard >= min(before.size, after.size)
        or region.covers_shard(
          status,
          shard,
          missing,
          offset,
          before[shard],
          after[shard],
          not code.is_sound(after),
        )
    }
}

// Whether one of the stripe's columns is lone in its window. `original` begins at `read_start`.
spec fn Stripe.is_lone(
  self,
  code: Code,
  window_columns: WindowColumns,
  original: Matrix,
  read_start: Int,
  column: Int,
) -> Bool {
  first = @start - read_start
  start = first + column / window_columns * window_columns
  end = min(start + window_columns, @end - read_start)
  code.is_lone(original, @missing, start, end, first + column)
}

// The first `count` of the stripe's columns are accounted for. `original` begins at `read_start`.
spec fn Stripe.is_mapped(
  self,
  code: Code,
  window_columns: WindowColumns,
  original: Matrix,
  read_start: Int,
  repaired: Matrix,
  regions: [Region],
  count: Int,
) -> Bool {
  repaired.height == original.height
    and repaired.width == @end - @start
    and every column in 0..count {
      is_accounted_for(
        code,
        @missing,
        regions,
        @start + column,
        original.down(@start - read_start + column),
        repaired.down(column),
        @is_lone(code, window_columns, original, read_start, column),
      )
    }
}

fn repair_stripe(
  source: Source,
  stripe: Stripe,
  window_columns: WindowColumns,
  may_search: Bool,
  draft: Draft,
) -> List<Region> {
  require stripe.end <= source.manifest.shard_bytes()

  // It writes the stripe once, and its regions account for every column, from read to write.
  claim Draft.write.calls.size <= 1
  claim if succeeds {
    any Source.read(_, read_start, _) returned original {
      any Draft.write(_, start, repaired) returned _ {
        start == stripe.start
          and stripe.is_mapped(
            source.manifest.code,
            window_columns,
            original,
            read_start,
            repaired,
            result,
            stripe.end - start,
          )
      }
    }
  }

  code = source.manifest.code
  read_start = max(stripe.start - margin_of(code), 0)
  read_end = min(stripe.end + margin_of(code), source.manifest.shard_bytes())
  shards = source.read(read_start, read_end)
  excerpt = Excerpt { code, sizes: source.sizes, start: read_start, shards }
  piece = repair_windows(stripe, excerpt, window_columns, may_search)
  draft.write(stripe.start, piece.shards)
  take piece.regions
}

fn repair_windows(
  stripe: Stripe,
  excerpt: Excerpt,
  window_columns: WindowColumns,
  may_search: Bool,
) -> Piece {
  proved require excerpt.shards.height == excerpt.code.shard_count()
  proved require excerpt.start <= stripe.start
    and stripe.end <= excerpt.start + excerpt.shards.width
  claim stripe.is_mapped(
    excerpt.code,
    window_columns,
    excerpt.shards,
    excerpt.start,
    result.shards,
    result.regions,
    stripe.end - stripe.start,
  )

  checks = excerpt.code.checks(stripe.missing)
  var shards = excerpt.columns(stripe.start, stripe.end), regions = List<Region>()
  var next = stripe.start
  while next < stripe.end {
    invariant stripe.is_mapped(
      excerpt.code,
      window_columns,
      excerpt.shards,
      excerpt.start,
      shards,
      regions,
      next - stripe.start,
    )
    invariant next == stripe.end or (next - stripe.start) % window_columns == 0
    invariant every column in next - stripe.start..shards.width {
      shards.down(column) == excerpt.shards.down(stripe.start - excerpt.start + column)
    }

    (start, end) = (next, min(next + window_columns, stripe.end))
    next = end
    found = excerpt.columns(start, end)
    prove every column in start - stripe.start..end - stripe.start {
      stripe.is_lone(excerpt.code, window_columns, excerpt.shards, excerpt.start, column)
        == excerpt.code.is_lone(
          found,
          stripe.missing,
          0,
          found.width,
          stripe.start + column - start,
        )
    }

    neighbors = Neighbors { excerpt, start, end }
    piece = repair_window(stripe.missing, checks, found, neighbors, may_search) else continue
    shards.set_columns(start - stripe.start, piece.shards)
    regions.append(take piece.regions)
  }

  Piece { shards, regions }
}

// Tries these in order, and returns none if the window is sound.
// 1. If too many shards are missing to leave any checks, the window stays as it was found.
// 2. It's repaired whole, by pooling it or else a column at a time.
// 3. If that leaves unresolved columns, it's searched for the edges of its bursts.
fn repair_window(
  missing: [Shard],
  checks: Checks?,
  found: Matrix,
  neighbors: Neighbors,
  may_search: Bool,
) -> Piece? {
  spec code = neighbors.excerpt.code
  proved require found.height == code.shard_count() and neighbors.surround(found)
  proved require match checks {
    some(remaining) => remaining.code == code and remaining.missing == missing
    none => missing.size > code.parity_shards
  }

  claim match result {
    some(piece) => piece.describes_window(code, neighbors.start, missing, found)
    none => missing.is_empty() and code.fails_just(found, [])
  }

  remaining =
    checks else return Piece.of_whole(neighbors.start, missing, found, window.give_up(found))
  whole = try window.repair(remaining, found, neighbors)
  if not may_search or whole.status is not :doubtful {
    return Piece.of_whole(neighbors.start, missing, found, whole)
  }

  searched = search.repair(remaining, found, neighbors, whole)
  regions = regions_of(remaining.code, neighbors.start, missing, found, searched)
  Piece { shards: take searched.shards, regions }
}

// Each column of the window that begins at `start` is in a region that says what became of it.
spec fn Piece.describes_window(
  self,
  code: Code,
  start: Int,
  missing: [Shard],
  found: Matrix,
) -> Bool {
  @shards.has_shape_of(found) and every column in 0..found.width {
    (before, after) = (found.down(column), @shards.down(column))
    is_lone = code.is_lone(found, missing, 0, found.width, column)
    any region in @regions {
      any status: Status {
        describes(region, status, code, missing, start + column, before, after, is_lone)
      }
    }
  }
}

// A window that wasn't searched has one status, and so one region.
fn Piece.of_whole(start: Size, missing: [Shard], found: Matrix, take repair: Repair) -> Piece {
  proved require repair.shards.has_shape_of(found) and found.height <= max_shards
  proved require matrix.is_rising(repair.failing_columns)
    and every column in repair.failing_columns { column < found.width }

  region = Region.of_repair(start, missing, found, repair)
  Piece { shards: take repair.shards, regions: [region] }
}

// Each of the first `count` columns of a searched window is in a region that has its status.
spec fn describe_columns(
  regions: [Region],
  code: Code,
  start: Int,
  missing: [Shard],
  found: Matrix,
  searched: Search,
  count: Int,
) -> Bool {
  every column in 0..count {
    (before, after) = (found.down(column), searched.shards.down(column))
    is_lone = code.is_lone(found, missing, 0, found.width, column)
    any region in regions {
      searched.statuses.get(column) is some(status)
        and describes(region, status, code, missing, start + column, before, after, is_lone)
    }
  }
}

// Each run of one status gets its own region, so that no doubtful line spans a confirmed column.
fn regions_of(
  code: Code,
  start: Size,
  missing: [Shard],
  found: Matrix,
  searched: Search,
) -> List<Region> {
  proved require found.height == code.shard_count()
    and searched.is_labeled_truly(code, missing, found)
  proved require searched.restores_light_damage(code, missing, found)
  claim describe_columns(result, code, start, missing, found, searched, found.width)

  var regions = List<Region>(), done: Size = 0
  while done < found.width {
    invariant done <= found.width
      and describe_columns(regions, code, start, missing, found, searched, done)

    part = searched.part_from(done)
    end = done + part.shards.width
    regions.push(Region.of_repair(start + done, missing, found.columns(done, end), part))
    done = end
  }

  regions
}
