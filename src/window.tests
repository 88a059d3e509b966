import random
import ./code { Code }
import ./model
import ./samples {
  SmallCode, checks_of, excerpt_of, shuffled_shards, sound_shards, spoil_column, spoiled,
}

const ten_and_four = Code { data_shards: 10, parity_shards: 4 }

fn repair_of(checks: Checks, found: Matrix) -> Repair? {
  excerpt = excerpt_of(checks.code, found)
  repair(checks, found, Neighbors { excerpt, start: 0, end: found.width })
}

test "damage within the limit is repaired, however it's scattered" (small: SmallCode, seed: u32) {
  var rng = random.new(seed)
  code = small.code()
  missing = copy shuffled_shards(code, edit rng)[..rng.below(code.parity_shards)]
  limit = (code.parity_shards - missing.size) / 2
  sound = sound_shards(code, 1 + rng.below(40), edit rng)
  var found = spoiled(sound, missing, edit rng)
  for column in 0..found.width {
    present = shuffled_shards(code, edit rng).filter(shard => not missing.has(shard))
    spoil_column(edit found, present[..rng.below(limit + 1)], column, edit rng)
  }

  expected: Repair? = if found == sound {
    none
  } else {
    Repair { status: :repaired, shards: sound }
  }

  expect repair_of(checks_of(code, missing), found) == expected
}

test "shared damage beyond the limit is repaired, and labeled less certain" {
  var rng = random.new(1)
  code = Code { data_shards: 10, parity_shards: 6 }
  missing = List.filled_by(each(0..=3), shard => Shard(shard))
  sound = sound_shards(code, 50, edit rng)
  found = spoiled(sound, [0, 1, 2, 7, 14], edit rng)
  expect repair_of(checks_of(code, missing), found)
    == Repair { status: :less_certain, shards: sound }
}

test "where pooling fails, light damage is repaired and the rest is left alone" {
  var rng = random.new(2)
  var heavy = sound_shards(ten_and_four, 8, edit rng)
  for column in 2..7 { spoil_column(edit heavy, [0, 5, 6, 11], column, edit rng) }
  var found = copy heavy
  spoil_column(edit found, [3, 13], 0, edit rng)
  expect repair_of(checks_of(ten_and_four), found)
    == Repair { status: :doubtful, shards: heavy, failing_columns: [2, 3, 4, 5, 6] }
}

test "a rebuild that leaves no check says so" {
  var rng = random.new(3)
  sound = sound_shards(ten_and_four, 8, edit rng)
  checks = checks_of(ten_and_four, [1, 2, 3, 12])
  expect repair_of(checks, spoiled(sound, checks.missing, edit rng))
    == Repair { status: :unchecked, shards: sound }
}

// Returns a column that's two wrong bytes from all zeros, in shards 12 and 13, and three from
// another sound column, in shards 9 to 11.
fn two_faced_column() -> Matrix {
  var column = Matrix.zeros(14, 1)
  column.row(9)[0] = 1
  ten_and_four.encode(edit column)
  for shard in 9..=11 { column.row(shard)[0] = 0 }
  column
}

test "the ordinary answer beats the pooled one if every column is within the limit" {
  checks = checks_of(ten_and_four)
  var found = Matrix.zeros(14, 4)
  for column in 0..3 { found.row(9 + column)[column] = 7 }
  found.set_columns(3, two_faced_column())
  expect pooled.culprits(checks, checks.syndromes(found)) == [9, 10, 11]
  expect repair_of(checks, found) == Repair { status: :repaired, shards: Matrix.zeros(14, 4) }
}

test "among heavy damage, a column that only looks light is repaired like its neighbors" {
  var rng = random.new(4)
  var found = spoiled(Matrix.zeros(14, 9), [9, 10, 11], edit rng)
  found.set_columns(3, two_faced_column())
  offered = repair_of(checks_of(ten_and_four), found) else panic("the window is damaged")
  expect offered.status is :less_certain and offered.shards.row(9) == [0, 0, 0, 1, 0, 0, 0, 0, 0]
}

test "whatever the damage, the status and the changes agree with the model" (seed: u32) {
  var rng = random.new(seed)
  code = Code { data_shards: 1 + rng.below(3), parity_shards: 2 + rng.below(4) }
  order = shuffled_shards(code, edit rng)
  checks = checks_of(code, order.last_items(rng.below(2)))
  var found = sound_shards(code, 1 + rng.below(8), edit rng)
  bad = order[..rng.below(code.parity_shards + 2)]
  for column in 0..found.width {
    for shard in bad {
      if rng.chance(0.7) { spoil_column(edit found, [shard], column, edit rng) }
    }
  }

  missing = checks.missing.map(shard => Int(shard))
  columns = List.filled_by(found.width, column => found.column(column))
  shared = model.smallest_explanations(columns, code.parity_shards, missing)
  offered = repair_of(checks, found) else {
    expect shared == [[]] and missing.is_empty()
    return
  }

  var beyond_limit = List<Size>()
  for index, column in columns {
    alone = model.smallest_explanations([column], code.parity_shards, missing)[0]
    is_light = 2 * alone.size + missing.size <= code.parity_shards
    if not is_light { beyond_limit.push(index) }

    after = offered.shards.column(index)
    changed = List
      .filled_by(column.size, shard => Int(shard))
      .filter(shard => after[shard] != column[shard] and not missing.has(shard))
    is_sound = model.smallest_explanations([after], code.parity_shards, []) == [[]]
    if offered.status is :less_certain {
      expect is_sound and shared.size == 1 and changed.all(shard => shared[0].has(shard))
    } else if is_light {
      expect is_sound and changed == alone
    } else {
      expect after == column
    }
  }

  expect (offered.status is :repaired) == beyond_limit.is_empty()
  if offered.status is not :less_certain { expect offered.failing_columns == beyond_limit }
}
