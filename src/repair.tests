import random
import ./ordinary
import ./samples { checks_of, excerpt_of, shuffled_shards, sound_shards, spoil_column }

// Repairs all of the columns as one stripe, with no shard missing, and no search to fall back on.
fn repaired_in_windows(code: Code, found: Matrix, window_columns: WindowColumns) -> Matrix {
  stripe = Stripe { start: 0, end: found.width, missing: [] }
  repair_windows(stripe, excerpt_of(code, found), window_columns, may_search: false).shards
}

// Without their neighbors, the last two columns look like zeros with four wrong parity shards.
test "the tail of a burst isn't blamed on sound discs when its neighbors show the real culprits" {
  var rng = random.new(1)
  code = Code { data_shards: 10, parity_shards: 6 }
  var sound = sound_shards(code, 34, edit rng)
  for shard in 0..7 { sound.row(shard)[32..].fill(0) }
  code.encode(edit sound)

  var found = copy sound
  for shard in 7..12 { found.row(shard).fill(0) }
  expect repaired_in_windows(code, found, 32).columns(32, 34) == sound.columns(32, 34)
}

// With 255 shards, a few columns often have a wrong answer that names real shards.
test "a long burst is put back exactly, wherever the windows' edges fall" (seed: u32) {
  var rng = random.new(seed)
  parity_shards = rng.between(3, 8)
  code = Code { data_shards: 255 - parity_shards, parity_shards }
  sound = sound_shards(code, 60, edit rng)
  bad = shuffled_shards(code, edit rng)[..rng.between(parity_shards / 2 + 1, parity_shards - 1)]
  var found = copy sound
  for column in rng.below(20)..60 - rng.below(20) {
    spoil_column(edit found, bad, column, edit rng)
  }

  checks = checks_of(code)
  for width in 1..=4 {
    repaired = repaired_in_windows(code, found, width)
    for start in 0..60 by width {
      // The ordinary answer has to win in a window whose columns all look within the limit.
      syndromes = checks.syndromes(found.columns(start, start + width))
      damaged = syndromes.nonzero_columns()
      if damaged.any(column => ordinary.corrections(checks, syndromes.column(column)) is none) {
        expect repaired.columns(start, start + width) == sound.columns(start, start + width)
      }
    }
  }
}

test "bursts that meet at a window's edge each keep their own culprits" {
  var rng = random.new(2)
  code = Code { data_shards: 10, parity_shards: 6 }
  sound = sound_shards(code, 40, edit rng)
  var found = copy sound
  for column in 0..20 { spoil_column(edit found, [0, 1, 2, 3, 4], column, edit rng) }
  for column in 20..40 { spoil_column(edit found, [8, 9, 10, 11], column, edit rng) }
  expect repaired_in_windows(code, found, 20) == sound
}
