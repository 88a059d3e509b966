// Makes shards and damages them, for the other modules' tests.
import random
import ./code { Checks, Code, Shard }
import ./matrix { Matrix }
import ./neighbors { Excerpt }

pub type FewShards = Int where 1 <= it <= 9
pub data SmallCode { data_shards: FewShards, parity_shards: FewShards }

pub fn SmallCode.code(self) -> Code {
  Code { data_shards: @data_shards, parity_shards: @parity_shards }
}

pub fn checks_of(code: Code, missing: [Shard] = []) -> Checks {
  code.checks(missing) else panic("too many shards are missing")
}

// These columns, as the whole of an archive whose shards all end together.
pub fn excerpt_of(code: Code, shards: Matrix) -> Excerpt {
  Excerpt { code, sizes: List.filled(shards.height, shards.width), start: 0, shards }
}

pub fn sound_shards(code: Code, width: Size, edit rng: random.Rng) -> Matrix {
  var shards = Matrix.zeros(code.shard_count(), width)
  for shard in 0..code.data_shards { shards.row(shard).copy_from(rng.bytes(width)) }
  code.encode(edit shards)
  shards
}

pub fn shuffled_shards(code: Code, edit rng: random.Rng) -> List<Shard> {
  var shards = List.filled_by(code.shard_count(), shard => Shard(shard))
  rng.shuffle(edit shards)
  shards
}

pub fn spoil_column(edit shards: Matrix, culprits: [Shard], column: Size, edit rng: random.Rng) {
  for shard in culprits { shards.row(shard)[column] ^= u8(1 + rng.below(255)) }
}

// Returns a copy in which every byte of the culprits is wrong.
pub fn spoiled(take shards: Matrix, culprits: [Shard], edit rng: random.Rng) -> Matrix {
  for column in 0..shards.width { spoil_column(edit shards, culprits, column, edit rng) }
  shards
}
