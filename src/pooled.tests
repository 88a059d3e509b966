import random
import ./code { Code }
import ./model
import ./ordinary
import ./samples { SmallCode, checks_of, shuffled_shards, sound_shards, spoiled }

const ten_and_six = Code { data_shards: 10, parity_shards: 6 }

fn culprits_in(checks: Checks, shards: Matrix) -> List<Shard>? {
  culprits(checks, checks.syndromes(shards))
}

test "pooling exposes five bad discs where no column alone exposes any" {
  var rng = random.new(1)
  checks = checks_of(ten_and_six)
  shards = spoiled(sound_shards(ten_and_six, 32, edit rng), [0, 3, 4, 9, 15], edit rng)
  syndromes = checks.syndromes(shards)
  for column in 0..32 {
    expect ordinary.corrections(checks, syndromes.column(column)) is none
  }

  expect culprits(checks, syndromes) == [0, 3, 4, 9, 15]
}

test "varied damage is located while a check is left over" (small: SmallCode, seed: u32) {
  var rng = random.new(seed)
  code = small.code()
  order = shuffled_shards(code, edit rng)
  checks = checks_of(code, order.last_items(rng.below(code.parity_shards)))
  sound = sound_shards(code, 24, edit rng)
  for count in 0..=code.shard_count() - checks.missing.size {
    found = culprits_in(checks, spoiled(sound, order[..count], edit rng))
    if count < checks.count() {
      expect found == order[..count].sorted()
    } else {
      expect found is none
    }
  }
}

test "a few columns locate more shards than there are columns" {
  var rng = random.new(2)
  code = Code { data_shards: 215, parity_shards: 40 }
  bad = shuffled_shards(code, edit rng)[..29].sorted()
  expect culprits_in(checks_of(code), spoiled(Matrix.zeros(255, 3), bad, edit rng)) == bad
}

test "columns that repeat the same damage leave many solutions, and none is chosen" {
  var shards = Matrix.zeros(16, 64)
  for shard in [1, 2, 5, 8] { shards.row(shard).fill(0xff) }
  checks = checks_of(ten_and_six)
  expect solve(independent_columns(checks.syndromes(shards)), 6, 4) is :many
  expect culprits_in(checks, shards) is none
}

// With 255 shards, a guess at the one free unknown would often name real shards.
test "one equation too few gives no answer, and one more column gives the right one" {
  var rng = random.new(each(0..40))
  checks = checks_of(Code { data_shards: 252, parity_shards: 3 })
  bad = shuffled_shards(checks.code, edit rng)[..2].sorted()
  shards = spoiled(Matrix.zeros(255, 2), bad, edit rng)
  expect culprits_in(checks, shards.columns(0, 1)) is none
  expect culprits_in(checks, shards) == bad
}

test "the shortest equations that can be solved may still have many solutions" {
  var syndromes = Matrix.zeros(6, 1)
  syndromes.row(3)[0] = 1
  expect shortest_solutions([syndromes.column(0)], 6) is :many
  expect culprits(checks_of(ten_and_six), syndromes) is none
}

// Few columns and few values make for equations that are often too few, or depend on each other.
test "culprits are always the only smallest explanation" (seed: u32) {
  var rng = random.new(seed)
  code = Code { data_shards: 2, parity_shards: 5 }
  var shards = Matrix.zeros(7, 1 + rng.below(4))
  for shard in shuffled_shards(code, edit rng)[..rng.below(6)] {
    for edit byte in shards.row(shard) { byte = u8(rng.below(4)) }
  }

  columns = List.filled_by(shards.width, column => shards.column(column))
  explanations = model.smallest_explanations(columns, 5, [])
  if culprits_in(checks_of(code), shards) is some(found) {
    expect explanations == [found.map(shard => Int(shard))]
  } else {
    expect explanations[0].size > 2
  }
}
