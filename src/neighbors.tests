// Columns 100 up to 130 of three shards, whose bytes are their own offsets. A margin has two.
fn numbered(sizes: List<Size>) -> Excerpt {
  var shards = Matrix.zeros(3, 30)
  for shard in 0..3 {
    shards.row(shard).copy_from(List.filled_by(30, at => u8(100 + at)))
  }

  Excerpt { code: Code { data_shards: 2, parity_shards: 1 }, sizes, start: 100, shards }
}

test "a window has a margin on each side, as far as the columns that were read" {
  (start, end, first, last) = each((110, 120, 108, 122), (101, 129, 100, 130), (100, 130, 100, 130))
  excerpt = numbered([130, 130, 500])
  neighbors = Neighbors { excerpt, start, end }
  expect neighbors.lead() == start - first and neighbors.ending_shards() == []
  expect neighbors.in_full().row(0) == List.filled_by(last - first, at => u8(first + at))
  expect neighbors.up_to_shard_end() == neighbors.in_full()
}

test "a shard that ends in the margin cuts it short, and one that's missing doesn't" {
  size = each(120, 121, 122)
  excerpt = numbered([110, size, 130])
  neighbors = Neighbors { excerpt, start: 110, end: 120 }
  expect neighbors.ending_shards() == if size < 122 { [1] } else { [] }
  expect neighbors.up_to_shard_end() == excerpt.columns(108, size)
  expect neighbors.in_full() == excerpt.columns(108, 122)
}
