// Proves that two sound columns differ in more bytes than there are parity shards. That's why a
// repair within the ordinary limit can only give back the original. None of this runs.
import ./code { Shard, max_shards }
import ./field { power, product }
import ./parity {
  changes, check_sum, is_among, is_sound, is_within_limit, partial_sum, point, scaled,
}

pub spec fn nonzero_count(column: [u8]) -> Int {
  range_list(0, column.size).count(shard => (column.get(shard) else 0) != 0)
}

pub spec fn difference(a: [u8], b: [u8]) -> [u8] {
  opaque

  require a.size == b.size
  claim result.size == a.size and every shard in 0..a.size { result[shard] == a[shard] ^ b[shard] }

  range_list(0, a.size).map(shard => (a.get(shard) else 0) ^ (b.get(shard) else 0))
}

// Multiplies each byte by the difference between its shard's point and `root`.
pub spec fn eliminated(column: [u8], root: u8) -> [u8] {
  opaque

  claim result.size == column.size
  claim every shard in 0..column.size {
    result[shard] == product(point(column.size, shard) ^ root, column[shard])
  }

  range_list(0, column.size)
    .map(shard => product(point(column.size, shard) ^ root, column.get(shard) else 0))
}

pub proof fn points_differ(shard_count: Int, a: Int, b: Int) {
  require shard_count <= max_shards, 0 <= a < shard_count, 0 <= b < shard_count
  claim (point(shard_count, a) ^ point(shard_count, b) == 0) == (a == b)

  if a != b {
    field.powers_differ(shard_count - 1 - a, shard_count - 1 - b)
  }
}

pub proof fn present_scale_is_nonzero(shard_count: Int, shard: Int, missing: [Shard], count: Int) {
  require shard_count <= max_shards, 0 <= shard < shard_count, 0 <= count <= missing.size
  require every other in missing { other < shard_count and other != shard }
  claim parity.scale(shard_count, shard, missing, count) != 0

  if count > 0 {
    last = count - 1
    present_scale_is_nonzero(shard_count, shard, missing, last)
    points_differ(shard_count, shard, missing[last])
    field.product_is_zero(
      parity.scale(shard_count, shard, missing, last),
      point(shard_count, shard) ^ point(shard_count, missing[last]),
    )
  }
}

pub proof fn sums_add(a: [u8], b: [u8], check: Int, count: Int) {
  require a.size == b.size, 0 <= count <= a.size
  claim partial_sum(difference(a, b), check, count)
    == partial_sum(a, check, count) ^ partial_sum(b, check, count)

  if count > 0 {
    sums_add(a, b, check, count - 1)
    field.product_distributes(power(point(a.size, count - 1), check), a[count - 1], b[count - 1])
  }
}

// Multiplying each byte by its point moves on to the next check.
pub proof fn sums_shift(a: [u8], factor: u8, b: [u8], mixed: [u8], check: Int, count: Int) {
  require a.size == mixed.size, b.size == mixed.size, check >= 0, 0 <= count <= a.size
  require every shard in 0..a.size {
    mixed[shard] == product(point(a.size, shard), a[shard]) ^ product(factor, b[shard])
  }

  claim partial_sum(mixed, check, count)
    == partial_sum(a, check + 1, count) ^ product(factor, partial_sum(b, check, count))

  if count == 0 {
    field.product_is_zero(factor, 0)
  } else {
    last = count - 1
    x = point(a.size, last)
    weight = power(x, check)
    sums_shift(a, factor, b, mixed, check, last)
    field.product_distributes(weight, product(x, a[last]), product(factor, b[last]))
    field.product_associates(weight, x, a[last])
    field.factors_swap(weight, factor, b[last])
    field.product_distributes(factor, partial_sum(b, check, last), product(weight, b[last]))
    prove product(weight, mixed[last])
      == product(power(x, check + 1), a[last]) ^ product(factor, product(weight, b[last]))
    prove partial_sum(mixed, check, count)
      == partial_sum(mixed, check, last) ^ product(weight, mixed[last])
    prove partial_sum(a, check + 1, count)
      == partial_sum(a, check + 1, last) ^ product(power(x, check + 1), a[last])
    prove partial_sum(b, check, count) == partial_sum(b, check, last) ^ product(weight, b[last])
  }
}

// Eliminating a root costs one check.
pub proof fn elimination_is_sound(column: [u8], root: u8, checks: Int) {
  require is_sound(column, checks)
  claim is_sound(eliminated(column, root), checks - 1)

  rest = eliminated(column, root)
  prove every shard in 0..column.size {
    rest[shard] == product(point(column.size, shard), column[shard]) ^ product(root, column[shard])
  } by {
    field.sum_times(point(column.size, shard), root, column[shard])
  }

  field.product_is_zero(root, 0)
  prove every check in 0..checks - 1 { check_sum(rest, check) == 0 } by {
    sums_shift(column, root, column, rest, check, column.size)
  }
}

// The check sums of a column that's zero, except perhaps in one shard.
pub proof fn sum_of_one(column: [u8], only: Int, check: Int, count: Int) {
  require 0 <= count <= column.size,
    every shard in 0..column.size { shard == only or column[shard] == 0 }
  claim partial_sum(column, check, count)
    == if 0 <= only < count {
      product(power(point(column.size, only), check), column[only])
    } else {
      0
    }

  if count > 0 {
    sum_of_one(column, only, check, count - 1)
    field.product_is_zero(power(point(column.size, count - 1), check), column[count - 1])
  }
}

// A column that passes as many checks as it has nonzero bytes has none. If it had one, eliminating
// that would leave a smaller case, so it would be the only one, and would fail the first check.
pub proof fn sparse_is_zero(column: [u8], checks: Int) {
  require column.size <= max_shards, is_sound(column, checks), nonzero_count(column) <= checks
  claim every byte in column { byte == 0 }
  decreases checks

  size = column.size
  if column.find_where(byte => byte != 0) is some(first) {
    rest = eliminated(column, point(size, first))
    prove every shard in 0..size {
      (rest[shard] == 0) == (shard == first or column[shard] == 0)
    } by {
      points_differ(size, shard, first)
      field.product_is_zero(point(size, shard) ^ point(size, first), column[shard])
    }

    // The smaller case has one check fewer, and one nonzero byte fewer.
    prove nonzero_count(rest) == nonzero_count(column) - 1
    elimination_is_sound(column, point(size, first), checks)
    sparse_is_zero(rest, checks - 1)
    sum_of_one(column, first, 0, size)
    field.product_by_one(column[first])

    // This contradicts the column's being sound.
    prove check_sum(column, 0) != 0
  }
}

// Damage to no more bytes than there are parity shards never goes unnoticed.
pub proof fn sound_columns_are_far_apart(a: [u8], b: [u8], missing: [Shard], parity_shards: Int) {
  require a.size == b.size,
    a.size <= max_shards,
    is_sound(a, parity_shards),
    is_sound(b, parity_shards)
  claim a == b or changes(a, b, missing) + missing.size > parity_shards

  errors = difference(a, b)
  prove every check in 0..parity_shards { check_sum(errors, check) == 0 } by {
    sums_add(a, b, check, a.size)
  }

  parity.count_is_at_most(a.size, shard => is_among(shard, missing), missing)
  count_of_either(
    a.size,
    shard => (errors.get(shard) else 0) != 0,
    shard => a.get(shard) != b.get(shard) and not is_among(shard, missing),
    shard => is_among(shard, missing),
  )
  if nonzero_count(errors) <= parity_shards { sparse_is_zero(errors, parity_shards) }
}

// At most one sound column is within the ordinary limit of what was found.
pub proof fn original_is_unique(
  found: [u8],
  a: [u8],
  b: [u8],
  missing: [Shard],
  parity_shards: Int,
) {
  require a.size == found.size, b.size == found.size, found.size <= max_shards
  require is_sound(a, parity_shards), is_within_limit(found, a, missing, parity_shards)
  require is_sound(b, parity_shards), is_within_limit(found, b, missing, parity_shards)
  claim a == b

  count_of_either(
    found.size,
    shard => a.get(shard) != b.get(shard) and not is_among(shard, missing),
    shard => found.get(shard) != a.get(shard) and not is_among(shard, missing),
    shard => found.get(shard) != b.get(shard) and not is_among(shard, missing),
  )
  sound_columns_are_far_apart(a, b, missing, parity_shards)
}

pub proof fn count_of_either(
  size: Int,
  f: fn(Int) -> Bool,
  g: fn(Int) -> Bool,
  h: fn(Int) -> Bool,
) {
  require every i in 0..size {
    if f(i) { g(i) or h(i) }
  }

  claim range_list(0, size).count(f) <= range_list(0, size).count(g) + range_list(0, size).count(h)
}

// Each missing shard that's left out costs one check.
pub proof fn scaling_is_sound(column: [u8], missing: [Shard], count: Int, checks: Int) {
  require is_sound(column, checks), 0 <= count <= missing.size
  claim is_sound(scaled(column, missing, count), checks - count)

  if count == 0 {
    parity.nothing_to_scale(column, missing)
  } else {
    before = scaled(column, missing, count - 1)
    root = point(column.size, missing[count - 1])
    scaling_is_sound(column, missing, count - 1, checks)
    elimination_is_sound(before, root, checks - (count - 1))
    prove every shard in 0..column.size {
      scaled(column, missing, count)[shard] == eliminated(before, root)[shard]
    } by {
      (factor, scale) =
        (point(column.size, shard) ^ root, parity.scale(column.size, shard, missing, count - 1))
      field.product_associates(factor, scale, column[shard])
      field.product_commutes(factor, scale)
    }
  }
}
