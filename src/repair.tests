import random
import ./samples { sound_shards }

// Repairs all of the columns as one stripe, with no shard missing.
fn repaired_in_windows(code: Code, found: Matrix, window_columns: WindowColumns) -> Matrix {
  stripe = Stripe { start: 0, end: found.width, missing: [], readable_end: found.width }
  repair_windows(code, stripe, found, 0, window_columns).0
}

// Without their neighbors, the last two columns look like zeros with four wrong parity shards.
test "the tail of a burst isn't blamed on sound discs when its neighbors show the real culprits" {
  var rng = random.new(1)
  code = Code { data_shards: 10, parity_shards: 6 }
  var sound = sound_shards(code, 34, edit rng)
  for shard in 0..7 { sound.row(shard)[32..].fill(0) }
  code.encode(edit sound)

  var found = copy sound
  for shard in 7..12 { found.row(shard).fill(0) }
  expect repaired_in_windows(code, found, 32).columns(32, 34) == sound.columns(32, 34)
}
