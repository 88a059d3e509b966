import random
import ./code { Code }
import ./matrix { Matrix }
import ./samples { SmallCode, checks_of, shuffled_shards }

fn syndromes_of(checks: Checks, damage: [Correction]) -> List<u8> {
  var column = Matrix.zeros(checks.code.shard_count(), 1)
  for wrong in damage { column.row(wrong.shard)[0] = wrong.difference }
  checks.syndromes(column).column(0)
}

fn expect_found(code: Code, missing: Size, wrong: Size, edit rng: random.Rng) {
  order = shuffled_shards(code, edit rng)
  checks = checks_of(code, order.last_items(missing))
  culprits = order[..wrong].sorted()
  damage = culprits.map(shard => Correction { shard, difference: u8(1 + rng.below(255)) })
  expect corrections(checks, syndromes_of(checks, damage)) == damage
}

test "damage within the limit is found exactly" (small: SmallCode, seed: u32) {
  var rng = random.new(seed)
  for missing in 0..small.parity_shards {
    for wrong in 0..=(small.parity_shards - missing) / 2 {
      expect_found(small.code(), missing, wrong, edit rng)
    }
  }
}

test "the largest codes are decoded up to their limit" {
  var rng = random.new(1)
  parity_shards = each(2, 128, 254)
  code = Code { data_shards: 255 - parity_shards, parity_shards }
  expect_found(code, 0, parity_shards / 2, edit rng)
}

// With this many shards, about half of all syndromes are those of some damage within the limit.
test "any corrections are within the limit, and account for the syndromes" (syndromes: [u8; 4]) {
  checks = checks_of(Code { data_shards: 250, parity_shards: 5 }, [7])
  if corrections(checks, syndromes) is some(found) {
    expect found.size <= 2 and syndromes_of(checks, found) == syndromes
  }
}

test "a spare check always exposes one wrong byte too many" (first: u8, second: u8) {
  checks = checks_of(Code { data_shards: 252, parity_shards: 3 })
  damage = [Correction { shard: 0, difference: first }, Correction { shard: 9, difference: second }]
  expect (corrections(checks, syndromes_of(checks, damage)) is none) == (first != 0 and second != 0)
}
