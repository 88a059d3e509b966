// What the parity checks mean, for the claims. It's about one column, and none of it runs.
import ./field { power, product }

// The last shard's point is 1, the one before it has 2, and so on.
pub spec fn point(shard_count: Int, shard: Int) -> u8 { power(2, shard_count - 1 - shard) }

// The sum of a column's first `count` bytes, each times this power of its shard's point.
pub spec fn partial_sum(column: [u8], check: Int, count: Int) -> u8 {
  if not 0 < count <= column.size { return 0 }
  last = count - 1
  partial_sum(column, check, last) ^ product(power(point(column.size, last), check), column[last])
}

pub spec fn check_sum(column: [u8], check: Int) -> u8 { partial_sum(column, check, column.size) }

// A sound column passes all of the checks, of which there's one for each parity shard.
pub spec fn is_sound(column: [u8], parity_shards: Int) -> Bool {
  every check in 0..parity_shards { check_sum(column, check) == 0 }
}

pub proof fn dot_is_check_sum(weights: [u8], column: [u8], check: Int) {
  require weights.size == column.size
  require every shard in 0..column.size {
    weights[shard] == power(point(column.size, shard), check)
  }

  claim field.dot(weights, column, column.size) == check_sum(column, check)

  prove every count in 0..=column.size {
    field.dot(weights, column, count) == partial_sum(column, check, count)
  }
}
