// What the parity checks mean, for the claims. It's about one column, and none of it runs.
import ./code { Shard }
import ./field { power, product }

// The last shard's point is 1, the one before it has 2, and so on.
pub spec fn point(shard_count: Int, shard: Int) -> u8 { power(2, shard_count - 1 - shard) }

// The sum of a column's first `count` bytes, each times this power of its shard's point.
pub spec fn partial_sum(column: [u8], check: Int, count: Int) -> u8 {
  if not 0 < count <= column.size { return 0 }
  last = count - 1
  partial_sum(column, check, last) ^ product(power(point(column.size, last), check), column[last])
}

pub spec fn check_sum(column: [u8], check: Int) -> u8 { partial_sum(column, check, column.size) }

// A sound column passes all of the checks, of which there's one for each parity shard.
pub spec fn is_sound(column: [u8], parity_shards: Int) -> Bool {
  every check in 0..parity_shards { check_sum(column, check) == 0 }
}

// How many of a column's bytes differ, other than those of the missing shards.
pub spec fn changes(before: [u8], after: [u8], missing: [Shard]) -> Int {
  range_list(0, before.size)
    .count(shard => before.get(shard) != after.get(shard) and not is_among(shard, missing))
}

pub spec fn is_among(shard: Int, shards: [Shard]) -> Bool {
  any listed in shards { listed == shard }
}

// A wrong byte takes two parity shards to repair, and a missing byte takes one.
pub spec fn is_within_limit(
  before: [u8],
  after: [u8],
  missing: [Shard],
  parity_shards: Int,
) -> Bool {
  2 * changes(before, after, missing) + missing.size <= parity_shards
}

// No more shards can pass a test than are in a list that has all that do.
pub proof fn count_is_at_most(shard_count: Int, passes: fn(Int) -> Bool, listed: [Shard]) {
  require every shard in 0..shard_count {
    if passes(shard) { is_among(shard, listed) }
  }

  claim range_list(0, shard_count).count(passes) <= listed.size

  prove every end in 0..=shard_count {
    range_list(0, end).count(passes) <= listed.count(shard => shard < end)
  } by {
    if end > 0 { one_more_listed(listed, end - 1) }
  }
}

proof fn one_more_listed(listed: [Shard], next: Int) {
  claim listed.count(shard => shard < next + 1)
    >= listed.count(shard => shard < next) + Int(is_among(next, listed))
}

pub proof fn changes_are_at_most(before: [u8], after: [u8], missing: [Shard], culprits: [Shard]) {
  require before.size == after.size
  require every shard in 0..before.size {
    before[shard] == after[shard] or is_among(shard, missing) or is_among(shard, culprits)
  }

  claim changes(before, after, missing) <= culprits.size

  count_is_at_most(
    before.size,
    shard => before.get(shard) != after.get(shard) and not is_among(shard, missing),
    culprits,
  )
}

// What a shard's bytes are multiplied by, to leave the first `count` missing shards out of a check.
pub spec fn scale(shard_count: Int, shard: Int, missing: [Shard], count: Int) -> u8 {
  if not 0 < count <= missing.size { return 1 }
  product(
    scale(shard_count, shard, missing, count - 1),
    point(shard_count, shard) ^ point(shard_count, missing[count - 1]),
  )
}

pub spec fn scaled(column: [u8], missing: [Shard], count: Int) -> [u8] {
  opaque

  claim result.size == column.size
  claim every shard in 0..column.size {
    result[shard] == product(scale(column.size, shard, missing, count), column[shard])
  }

  range_list(0, column.size)
    .map(shard => product(scale(column.size, shard, missing, count), column.get(shard) else 0))
}

pub proof fn missing_scale_is_zero(shard_count: Int, shard: Int, missing: [Shard], count: Int) {
  require 0 <= count <= missing.size, any i in 0..count { missing[i] == shard }
  claim scale(shard_count, shard, missing, count) == 0

  last = count - 1
  field.product_is_zero(
    scale(shard_count, shard, missing, last),
    point(shard_count, shard) ^ point(shard_count, missing[last]),
  )
  if missing[last] != shard { missing_scale_is_zero(shard_count, shard, missing, last) }
}

pub proof fn next_weight(x: u8, check: Int, factor: u8) {
  require check >= 0
  claim product(power(x, check + 1), factor) == product(product(power(x, check), factor), x)

  field.product_associates(power(x, check), x, factor)
  field.product_commutes(x, factor)
}

pub proof fn dot_is_check_sum(
  weights: [u8],
  column: [u8],
  missing: [Shard],
  check: Int,
  count: Int,
) {
  require weights.size == column.size, 0 <= count <= column.size
  require every shard in 0..column.size {
    weights[shard] == product(
      power(point(column.size, shard), check),
      scale(column.size, shard, missing, missing.size),
    )
  }

  claim field.dot(weights, column, count)
    == partial_sum(scaled(column, missing, missing.size), check, count)

  if count > 0 {
    last = count - 1
    dot_is_check_sum(weights, column, missing, check, last)
    field.product_associates(
      power(point(column.size, last), check),
      scale(column.size, last, missing, missing.size),
      column[last],
    )
  }
}

pub proof fn nothing_to_scale(column: [u8], missing: [Shard]) {
  claim scaled(column, missing, 0) == column

  prove every shard in 0..column.size { scaled(column, missing, 0)[shard] == column[shard] } by {
    field.product_by_one(column[shard])
  }
}
