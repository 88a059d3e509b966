import random
import ./code { Code }
import ./samples { SmallCode, checks_of, shuffled_shards, sound_shards, spoil_column }

const ten_and_six = Code { data_shards: 10, parity_shards: 6 }

test "a stray bit cuts a burst in two, and each part has its answer" {
  var rng = random.new(1)
  checks = checks_of(ten_and_six)
  sound = sound_shards(ten_and_six, 60, edit rng)
  var found = copy sound
  for column in 5..50 { spoil_column(edit found, [0, 1, 2, 3, 4], column, edit rng) }
  found.row(12)[30] ^= 1
  bursts = find_all(checks, found)
  expect bursts == [
    Burst { start: 5, end: 30, culprits: [0, 1, 2, 3, 4] },
    Burst { start: 31, end: 50, culprits: [0, 1, 2, 3, 4] },
  ]

  expect bursts[1].answer(checks, found) == sound.columns(31, 50)
}

test "a burst needs twice as many damaged columns as there's parity, however far apart" {
  var rng = random.new(2)
  count = each(11, 12)
  var found = Matrix.zeros(16, 100)
  for index in 0..count { spoil_column(edit found, [0, 1, 2, 3], 7 * index, edit rng) }
  expect find_all(checks_of(ten_and_six, [9]), found)
    == if count == 12 { [Burst { start: 0, end: 78, culprits: [0, 1, 2, 3] }] } else { [] }
}

test "the bursts are what pooling every stretch afresh finds" (small: SmallCode, seed: u32) {
  var rng = random.new(seed)
  code = small.code()
  checks = checks_of(code, shuffled_shards(code, edit rng)[..rng.below(2)])
  var found = sound_shards(code, 120, edit rng)
  for _ in 0..rng.below(6) {
    (start, odds, values) = (rng.below(120), rng.float(), [2, 256][rng.below(2)])
    end = min(start + [1, 20, 60][rng.below(3)], 120)
    for shard in shuffled_shards(code, edit rng)[..rng.below(code.parity_shards)] {
      for edit byte in found.row(shard)[start..end] {
        if rng.chance(odds) { byte ^= u8(rng.below(values)) }
      }
    }
  }

  syndromes = checks.syndromes(found)
  damaged = syndromes.nonzero_columns()
  length = 2 * code.parity_shards
  stretches = List.filled_by(max(damaged.size + 1 - length, 0), first => {
    (start, end) = (damaged[first], damaged[first + length - 1] + 1)
    (start, end, pooled.culprits(checks, syndromes.columns(start, end)))
  })

  var expected = List<Burst>()
  for run in stretches.chunks_by(stretch => copy stretch.2) {
    culprits = run[0].2 else continue
    expected.push(Burst { start: run[0].0, end: run[run.size - 1].1, culprits })
  }

  expect find_all(checks, found) == expected
  for burst in expected {
    expect code.failing_columns(burst.answer(checks, found)) == []
  }
}
