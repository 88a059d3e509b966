// A window's neighbors are the columns in a margin on each side of it. Pooling and the search both
// look at them, though only the window is changed. Offsets here count from the start of a shard.
import ./code { Code, Shard }
import ./matrix { Matrix }

// Pooling needs up to one independent column for each culprit, so this leaves some to spare.
pub fn margin_of(code: Code) -> Size { 2 * code.parity_shards }

// The columns that were read, from `start` on. `sizes` says where each shard's file ends, past
// which its bytes were read as zeros.
pub data Excerpt { code: Code, sizes: List<Size>, start: Size, shards: Matrix }

pub fn Excerpt.end(self) -> Size { @start + @shards.width }

pub fn Excerpt.columns(self, start: Size, end: Size) -> Matrix {
  claim result.height == @shards.height and result.width == end - start
  claim every column in 0..result.width {
    result.down(column) == @shards.down(start - @start + column)
  }

  @shards.columns(start - @start, end - @start)
}

// The neighbors of the window from `start` up to `end`. Most windows don't need theirs, so nothing
// is copied until it's asked for.
pub data Neighbors { excerpt: read Excerpt, start: Size, end: Size }
  where excerpt.start <= start <= end <= excerpt.end()

pub spec fn Neighbors.surround(self, found: Matrix) -> Bool {
  found.width == @end - @start and every column in 0..found.width {
    found.down(column) == @excerpt.shards.down(@start - @excerpt.start + column)
  }
}

// How many of them come before the window.
pub fn Neighbors.lead(self) -> Size { min(margin_of(@excerpt.code), @start - @excerpt.start) }

fn Neighbors.margin_end(self) -> Size { min(@end + margin_of(@excerpt.code), @excerpt.end()) }

// The shards that have the window's columns, but not all of those that follow it.
pub fn Neighbors.ending_shards(self) -> List<Shard> {
  var ending = List<Shard>()
  for shard, size in @excerpt.sizes {
    if @end <= size < @margin_end() { ending.push(shard) }
  }

  ending
}

// The window and its neighbors, as far as the first of those shards ends.
pub fn Neighbors.up_to_shard_end(self) -> Matrix {
  // None of its bytes is missing from a shard that the window has.
  claim every size in @excerpt.sizes { size < @end or size >= @start - @lead() + result.width }
  claim result.width >= @lead() + @end - @start and every column in 0..result.width {
    result.down(column) == @excerpt.shards.down(@start - @lead() - @excerpt.start + column)
  }

  var end = @margin_end()
  for size in @excerpt.sizes {
    if @end <= size < end { end = size }
  }

  @excerpt.columns(@start - @lead(), end)
}

// The window and all of its neighbors, with zeros where those shards have ended.
pub fn Neighbors.in_full(self) -> Matrix { @excerpt.columns(@start - @lead(), @margin_end()) }
