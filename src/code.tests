import random
import ./samples { SmallCode, checks_of, shuffled_shards, sound_shards, spoil_column, spoiled }

test "the parity is that of the well-known QR code for HELLO WORLD" {
  message: [u8] = [32, 91, 11, 120, 209, 114, 220, 77, 67, 64, 236, 17, 236, 17, 236, 17]
  var shards = Matrix.zeros(26, 1)
  for shard, byte in message { shards.row(shard)[0] = byte }
  Code { data_shards: 16, parity_shards: 10 }.encode(edit shards)
  parity = List.filled_by(10, index => shards.row(16 + index)[0])
  expect parity == [196, 35, 39, 119, 235, 215, 231, 226, 93, 23]
}

test "any shards can be rebuilt, up to the number of parity shards" (small: SmallCode, seed: u32) {
  var rng = random.new(seed)
  code = small.code()
  sound = sound_shards(code, 40, edit rng)
  for count in 0..=code.parity_shards {
    unknown = copy shuffled_shards(code, edit rng)[..count]
    var shards = spoiled(sound, unknown, edit rng)
    code.rebuild(edit shards, unknown)
    expect shards == sound
  }
}

test "checks ignore missing shards, and notice one wrong byte each" (small: SmallCode, seed: u32) {
  var rng = random.new(seed)
  code = small.code()
  order = shuffled_shards(code, edit rng)
  checks = checks_of(code, order[..rng.below(code.parity_shards)])
  var shards = spoiled(sound_shards(code, 9, edit rng), checks.missing, edit rng)
  spoil_column(edit shards, order.last_items(checks.count()), 4, edit rng)
  expect checks.syndromes(shards).nonzero_columns() == [4]
}

test "a locator has to name different shards that are present" {
  code = Code { data_shards: 2, parity_shards: 4 }    // Its points are 32, 16, 8, 4, 2 and 1.
  expect checks_of(code).locate([2, 3, 1]) == [4, 5]  // (x + 2)(x + 1)
  expect checks_of(code, [5]).locate([2, 3, 1]) is none
  expect checks_of(code).locate([4, 0, 1]) is none  // (x + 2)(x + 2)
  expect checks_of(code).locate([64, 1]) is none
}
