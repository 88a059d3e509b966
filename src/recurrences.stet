// The facts about recurrences that the ordinary decoder rests on. None of this runs.
//
// A recurrence's `taps` begin with 1. Read as a polynomial, with its highest term first, they're a
// locator.
import ./code { max_shards }
import ./distance { nonzero_count }
import ./field { power, product }
import ./parity { check_sum, is_sound, point }

pub spec fn item(bytes: [u8], index: Int) -> u8 { bytes.get(index) else 0 }

// Applies the first `count` taps to the syndromes, going back from `at`.
pub spec fn applied(taps: [u8], count: Int, syndromes: [u8], at: Int) -> u8 {
  if count <= 0 { return 0 }
  last = count - 1
  applied(taps, last, syndromes, at) ^ product(item(taps, last), item(syndromes, at - last))
}

// Whether the syndromes before `end` follow the recurrence, which has no taps past its length.
pub spec fn generates(taps: [u8], length: Int, syndromes: [u8], end: Int) -> Bool {
  0 <= length
    and item(taps, 0) == 1
    and (every i in length + 1..taps.size { taps[i] == 0 })
    and every at in length..end { applied(taps, length + 1, syndromes, at) == 0 }
}

// The value at `x` of the polynomial whose terms are the first `count` taps.
pub spec fn value_at(taps: [u8], count: Int, x: u8) -> u8 {
  if count <= 0 {
    0
  } else {
    product(x, value_at(taps, count - 1, x)) ^ item(taps, count - 1)
  }
}

// Whether these errors, which have a byte for each shard, would give these syndromes.
pub spec fn explains(errors: [u8], syndromes: [u8]) -> Bool {
  errors.size <= max_shards
    and every check in 0..syndromes.size { check_sum(errors, check) == syndromes[check] }
}

// Whether `sum` is `taps`, plus `factor` times the first `count` of `other`, moved along by
// `shift`.
pub spec fn is_shifted_sum(
  sum: [u8],
  taps: [u8],
  factor: u8,
  other: [u8],
  count: Int,
  shift: Int,
) -> Bool {
  sum.size == taps.size
    and 0 <= shift
    and 0 <= count
    and (count == 0 or shift + count <= taps.size)
    and every i in 0..taps.size {
      sum[i]
        == if shift <= i < shift + count {
          taps[i] ^ product(factor, item(other, i - shift))
        } else {
          taps[i]
        }
    }
}

pub proof fn applied_is_linear(
  sum: [u8],
  taps: [u8],
  factor: u8,
  other: [u8],
  other_count: Int,
  shift: Int,
  count: Int,
  syndromes: [u8],
  at: Int,
) {
  require is_shifted_sum(sum, taps, factor, other, other_count, shift), count >= 0
  claim applied(sum, count, syndromes, at)
    == applied(taps, count, syndromes, at)
      ^ product(factor, applied(other, min(count - shift, other_count), syndromes, at - shift))

  field.product_is_zero(factor, 0)
  if count > 0 {
    last = count - 1
    syndrome = item(syndromes, at - last)
    applied_is_linear(sum, taps, factor, other, other_count, shift, last, syndromes, at)
    own = applied(taps, last, syndromes, at)
    added = applied(other, min(last - shift, other_count), syndromes, at - shift)
    own_term = product(item(taps, last), syndrome)
    if shift <= last < shift + other_count {
      tap = item(other, last - shift)
      field.sum_times(item(taps, last), product(factor, tap), syndrome)
      field.product_associates(factor, tap, syndrome)
      field.product_distributes(factor, added, product(tap, syndrome))
      field.sums_regroup(
        own,
        product(factor, added),
        own_term,
        product(factor, product(tap, syndrome)),
      )
      prove product(item(sum, last), syndrome) == own_term ^ product(factor, product(tap, syndrome))
    } else {
      field.sums_regroup(own, product(factor, added), own_term, 0)
      prove applied(other, min(count - shift, other_count), syndromes, at - shift) == added
      prove item(sum, last) == item(taps, last)
    }

    prove applied(sum, count, syndromes, at)
      == applied(sum, last, syndromes, at) ^ product(item(sum, last), syndrome)
    prove applied(taps, count, syndromes, at) == own ^ own_term
  }
}

pub proof fn zero_taps_add_nothing(taps: [u8], length: Int, count: Int, syndromes: [u8], at: Int) {
  require 0 <= length < count, every i in length + 1..taps.size { taps[i] == 0 }
  claim applied(taps, count, syndromes, at) == applied(taps, length + 1, syndromes, at)

  if count > length + 1 {
    zero_taps_add_nothing(taps, length, count - 1, syndromes, at)
    field.product_is_zero(0, item(syndromes, at - (count - 1)))
  }
}

pub proof fn same_taps(a: [u8], b: [u8], count: Int, syndromes: [u8], at: Int) {
  require every i in 0..count { item(a, i) == item(b, i) }
  claim applied(a, count, syndromes, at) == applied(b, count, syndromes, at)
}

// Each error, times the polynomial's value at its shard's point.
spec fn filtered(errors: [u8], taps: [u8], count: Int) -> [u8] {
  opaque

  claim result.size == errors.size
  claim every shard in 0..errors.size {
    result[shard] == product(value_at(taps, count, point(errors.size, shard)), errors[shard])
  }

  range_list(0, errors.size)
    .map(shard => product(value_at(taps, count, point(errors.size, shard)), item(errors, shard)))
}

// Applying taps to the syndromes gives the check sums of the filtered errors.
proof fn filtering_applies_taps(errors: [u8], taps: [u8], count: Int, syndromes: [u8], check: Int) {
  require explains(errors, syndromes), count >= 0, check >= 0, check + count <= syndromes.size
  claim check_sum(filtered(errors, taps, count), check)
    == applied(taps, count, syndromes, check + count - 1)
  decreases count

  size = errors.size
  now = filtered(errors, taps, count)
  if count == 0 {
    prove every shard in 0..size { now[shard] == 0 } by { field.product_is_zero(0, errors[shard]) }
    distance.sum_of_one(now, -1, check, size)
  } else {
    tap = item(taps, count - 1)
    before = filtered(errors, taps, count - 1)
    prove every shard in 0..size {
      now[shard] == product(point(size, shard), before[shard]) ^ product(tap, errors[shard])
    } by {
      x = point(size, shard)
      field.sum_times(product(x, value_at(taps, count - 1, x)), tap, errors[shard])
      field.product_associates(x, value_at(taps, count - 1, x), errors[shard])
    }

    distance.sums_shift(before, tap, errors, now, check, size)
    filtering_applies_taps(errors, taps, count - 1, syndromes, check + 1)
    prove check_sum(errors, check) == item(syndromes, check)
  }
}

// A recurrence that holds for as many steps as there are errors has a root at each of them, and so
// goes on holding.
pub proof fn long_run_finds_errors(
  errors: [u8],
  taps: [u8],
  length: Int,
  syndromes: [u8],
  end: Int,
) {
  require explains(errors, syndromes), generates(taps, length, syndromes, end)
  require length + nonzero_count(errors) <= end, end <= syndromes.size
  claim every shard in 0..errors.size {
    errors[shard] == 0 or value_at(taps, length + 1, point(errors.size, shard)) == 0
  }

  claim end == syndromes.size or applied(taps, length + 1, syndromes, end) == 0

  size = errors.size
  rest = filtered(errors, taps, length + 1)

  // Each step for which the recurrence holds is a check that the filtered errors pass.
  prove every check in 0..end - length { check_sum(rest, check) == 0 } by {
    filtering_applies_taps(errors, taps, length + 1, syndromes, check)
  }

  prove every shard in 0..size {
    (rest[shard] == 0)
      == (errors[shard] == 0 or value_at(taps, length + 1, point(size, shard)) == 0)
  } by {
    field.product_is_zero(value_at(taps, length + 1, point(size, shard)), errors[shard])
  }

  distance.sparse_is_zero(rest, end - length)
  if end < syndromes.size {
    distance.sum_of_one(rest, -1, end - length, size)
    filtering_applies_taps(errors, taps, length + 1, syndromes, end - length)
  }
}

// One step of Berlekamp-Massey. The recurrence fails at `at`, and an earlier one failed at
// `was_at`, so adding a multiple of that one cancels the failure, and spoils nothing before it.
pub proof fn failure_cancels(
  sum: [u8],
  taps: [u8],
  length: Int,
  factor: u8,
  earlier: [u8],
  earlier_length: Int,
  was_at: Int,
  syndromes: [u8],
  at: Int,
) {
  require generates(taps, length, syndromes, at),
    generates(earlier, earlier_length, syndromes, was_at)
  require length == was_at + 1 - earlier_length, was_at < at
  require is_shifted_sum(sum, taps, factor, earlier, earlier_length + 1, at - was_at)
  require length == 0
    or product(factor, applied(earlier, earlier_length + 1, syndromes, was_at))
      == applied(taps, length + 1, syndromes, at)
  claim generates(sum, max(length, at + 1 - length), syndromes, at + 1)

  longer = max(length, at + 1 - length)
  shift = at - was_at
  field.product_is_zero(factor, 0)
  prove every step in longer..at + 1 { applied(sum, longer + 1, syndromes, step) == 0 } by {
    applied_is_linear(
      sum,
      taps,
      factor,
      earlier,
      earlier_length + 1,
      shift,
      longer + 1,
      syndromes,
      step,
    )
    zero_taps_add_nothing(taps, length, longer + 1, syndromes, step)
    prove step == at or applied(taps, length + 1, syndromes, step) == 0
  }
}

pub spec fn is_root(taps: [u8], count: Int, shard_count: Int, shard: Int) -> Bool {
  value_at(taps, count, point(shard_count, shard)) == 0
}

// What's left of the polynomial after dividing it by x - root.
spec fn quotient(taps: [u8], count: Int, root: u8) -> [u8] {
  opaque

  claim every i in 0..count { item(result, i) == value_at(taps, i + 1, root) }

  range_list(0, count).map(i => value_at(taps, i + 1, root))
}

proof fn division_is_exact(taps: [u8], divided: [u8], count: Int, root: u8, x: u8) {
  require count >= 1, every i in 0..count - 1 { item(divided, i) == value_at(taps, i + 1, root) }
  claim value_at(taps, count, x)
    == product(x ^ root, value_at(divided, count - 1, x)) ^ value_at(taps, count, root)

  if count == 1 {
    field.product_is_zero(x, 0)
    field.product_is_zero(root, 0)
    field.product_is_zero(x ^ root, 0)
  } else {
    division_is_exact(taps, divided, count - 1, root, x)
    (so_far, remainder) = (value_at(divided, count - 2, x), value_at(taps, count - 1, root))
    division_step(x, root, so_far, remainder, item(taps, count - 1))
  }
}

proof fn division_step(x: u8, root: u8, so_far: u8, remainder: u8, tap: u8) {
  claim product(x, product(x ^ root, so_far) ^ remainder) ^ tap
    == product(x ^ root, product(x, so_far) ^ remainder) ^ (product(root, remainder) ^ tap)

  field.product_distributes(x, product(x ^ root, so_far), remainder)
  field.factors_swap(x, x ^ root, so_far)
  field.sum_times(x, root, remainder)
}

// A polynomial has no more roots than its degree.
pub proof fn roots_are_few(taps: [u8], count: Int, shard_count: Int) {
  require count >= 1, item(taps, 0) == 1, 0 <= shard_count <= max_shards
  claim range_list(0, shard_count).count(shard => is_root(taps, count, shard_count, shard)) < count
  decreases count

  prove every x: u8 { value_at(taps, 1, x) == 1 }

  if range_list(0, shard_count).find_where(shard => is_root(taps, count, shard_count, shard))
      is some(first) {
    root = point(shard_count, first)
    divided = quotient(taps, count, root)
    roots_are_few(divided, count - 1, shard_count)
    prove every shard in 0..shard_count {
      if is_root(taps, count, shard_count, shard) {
        shard == first or is_root(divided, count - 1, shard_count, shard)
      }
    } by {
      x = point(shard_count, shard)
      division_is_exact(taps, divided, count, root, x)
      distance.points_differ(shard_count, shard, first)
      field.product_is_zero(x ^ root, value_at(divided, count - 1, x))
    }

    distance.count_of_either(
      shard_count,
      shard => is_root(taps, count, shard_count, shard),
      shard => shard == first,
      shard => is_root(divided, count - 1, shard_count, shard),
    )
  }
}

// Weighting a locator's terms, lowest first, by the powers of x gives its value there.
pub proof fn dot_is_value(locator: [u8], weights: [u8], x: u8, scale: u8, done: Int) {
  require 0 <= done <= locator.size, locator.size <= weights.size
  require every k in 0..locator.size { weights[k] == product(power(x, k), scale) }
  claim product(value_at(locator.reversed(), locator.size, x), scale)
    == product(value_at(locator.reversed(), locator.size - done, x), product(power(x, done), scale))
      ^ field.dot(locator, weights, done)

  if done == 0 {
    field.product_by_one(scale)
  } else {
    last = done - 1
    higher = value_at(locator.reversed(), locator.size - done, x)
    dot_is_value(locator, weights, x, scale, last)
    parity.next_weight(x, last, scale)
    field.sum_times(product(x, higher), locator[last], weights[last])
    field.product_commutes(x, higher)
    field.product_associates(higher, x, weights[last])
    field.product_commutes(x, weights[last])
    field.sums_regroup(
      product(product(x, higher), weights[last]),
      product(locator[last], weights[last]),
      0,
      field.dot(locator, weights, last),
    )
  }
}
