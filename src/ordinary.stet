// Ordinary decoding, which takes one column alone, and spends two checks on each wrong byte.
import ./code { Checks, Shard, max_shards }
import ./distance { nonzero_count }
import ./field
import ./matrix { Matrix }
import ./parity { check_sum, is_among, scaled }
import ./recurrences { applied, explains, generates, is_shifted_sum, item }

// The shard's byte is put right by adding `difference`.
pub data Correction { shard: Shard, difference: u8 }

// Whether the syndromes come from errors that are within the ordinary limit.
pub spec fn is_decodable(checks: Checks, errors: [u8], syndromes: [u8]) -> Bool {
  errors.size == checks.weights.width
    and explains(errors, syndromes)
    and 2 * nonzero_count(errors) <= checks.count()
    and every shard in 0..errors.size { errors[shard] == 0 or checks.sees(shard) }
}

// Whether a column is some sound one, with damage that's within the ordinary limit.
pub spec fn is_light(checks: Checks, found: [u8]) -> Bool {
  any original: List<u8> {
    checks.code.is_lightly_damaged(original, found, checks.missing)
  }
}

// Decodes one of a window's columns, which always succeeds if its damage is within the limit.
pub inline fn corrections_in(
  checks: Checks,
  found: Matrix,
  syndromes: Matrix,
  column: Size,
) -> List<Correction>? {
  proved require checks.are_syndromes(syndromes, found) and column < found.width
  claim if result is some(wrong) { 2 * wrong.size <= checks.count() }
  claim if is_light(checks, found.down(column)) { result is not none }

  sums = syndromes.column(column)
  prove every original: List<u8> {
    if checks.code.is_lightly_damaged(original, found.down(column), checks.missing) {
      is_decodable(checks, errors_in(checks, original, found.down(column)), sums)
    }
  } by {
    light_damage_is_decodable(checks, original, found.down(column), sums)
  }

  corrections(checks, sums)
}

// Returns the only corrections within the ordinary limit that account for a column's syndromes, or
// none if the column is beyond that limit.
pub fn corrections(checks: Checks, syndromes: [u8]) -> List<Correction>? {
  require syndromes.size == checks.count(), checks.count() > 0
  claim if result is some(wrong) { 2 * wrong.size <= checks.count() }
  claim every errors: List<u8> {
    if is_decodable(checks, errors, syndromes) { result is not none }
  }

  locator = shortest_locator(syndromes)
  if not is_within_limit(checks, locator.size - 1) { return none }
  prove every errors: List<u8> {
    if is_decodable(checks, errors, syndromes) {
      range_list(0, errors.size).count(shard => checks.names(locator, shard)) == locator.size - 1
    }
  } by {
    locator_names_the_errors(checks, errors, syndromes, locator)
  }

  shards = try checks.locate(locator)
  shards.map(shard => Correction {
    shard,
    difference: difference_at(checks, shard, locator, syndromes),
  })
}

pub fn is_within_limit(checks: Checks, wrong_shards: Size) -> Bool {
  2 * wrong_shards <= checks.count()
}

// Finds the shortest recurrence that the syndromes follow, by the Berlekamp-Massey algorithm.
fn shortest_locator(syndromes: [u8]) -> List<u8> {
  claim result.size >= 1
    and generates(result.reversed(), result.size - 1, syndromes, syndromes.size)
  claim every errors: List<u8> {
    if explains(errors, syndromes) { result.size - 1 <= nonzero_count(errors) }
  }

  var recurrence = [u8(0); max_shards], length = 0
  recurrence[0] = 1

  // The recurrence as it was before it last grew, and by how much and where it then failed.
  var earlier = recurrence, earlier_length = 0, earlier_discrepancy = u8(1), earlier_at = -1
  for at in 0..syndromes.size {
    invariant generates(recurrence, length, syndromes, at)
      and generates(earlier, earlier_length, syndromes, earlier_at)
    invariant length == earlier_at + 1 - earlier_length and earlier_at < at
    invariant length == 0
      or earlier_discrepancy == applied(earlier, earlier_length + 1, syndromes, earlier_at)
    invariant every errors: List<u8> {
      if explains(errors, syndromes) { length <= nonzero_count(errors) }
    }

    var discrepancy = u8(0)
    for i in 0..length + 1 {
      invariant discrepancy == applied(recurrence, i, syndromes, at)

      discrepancy ^= field.multiply(recurrence[i], syndromes[at - i])
    }

    if discrepancy == 0 { continue }

    // There are too many errors for this recurrence to have found them.
    prove every errors: List<u8> {
      if explains(errors, syndromes) { length + nonzero_count(errors) > at }
    } by {
      if length + nonzero_count(errors) <= at {
        recurrences.long_run_finds_errors(errors, recurrence, length, syndromes, at)
      }
    }

    failed = recurrence
    factor = field.divide(discrepancy, earlier_discrepancy)
    for i in 0..earlier_length + 1 {
      invariant is_shifted_sum(recurrence, failed, factor, earlier, i, at - earlier_at)

      recurrence[i + at - earlier_at] ^= field.multiply(factor, earlier[i])
    }

    proof recurrences.failure_cancels(
      recurrence, failed, length, factor, earlier, earlier_length, earlier_at, syndromes, at,
    )
    if 2 * length <= at {
      earlier = failed
      (earlier_length, earlier_discrepancy, earlier_at) = (length, discrepancy, at)
      length = at + 1 - length
    }
  }

  locator = recurrence[..length + 1].reversed()
  prove every at in length..syndromes.size {
    applied(locator.reversed(), length + 1, syndromes, at) == 0
  } by {
    recurrences.same_taps(locator.reversed(), recurrence, length + 1, syndromes, at)
  }

  locator
}

// Dividing the locator by this shard's root gives a polynomial that's zero for the other wrong
// shards. So weighting the syndromes by it leaves a multiple of this shard's difference alone.
fn difference_at(checks: Checks, shard: Shard, locator: [u8], syndromes: [u8]) -> u8 {
  point = checks.code.point(shard)
  var quotient_term = u8(0), quotient_at_point = u8(0), sum = u8(0)
  for power in reverse 0..locator.size - 1 {
    quotient_term = field.multiply(quotient_term, point) ^ locator[power + 1]
    quotient_at_point = field.multiply(quotient_at_point, point) ^ quotient_term
    sum ^= field.multiply(quotient_term, syndromes[power])
  }

  field.divide(sum, field.multiply(quotient_at_point, checks.weights.row(0)[shard]))
}

proof fn locator_names_the_errors(checks: Checks, errors: [u8], syndromes: [u8], locator: [u8]) {
  require is_decodable(checks, errors, syndromes), syndromes.size == checks.count()
  require generates(locator.reversed(), locator.size - 1, syndromes, syndromes.size)
  require locator.size - 1 <= nonzero_count(errors)
  claim range_list(0, errors.size).count(shard => checks.names(locator, shard)) == locator.size - 1

  // Every error is a root, and the locator's degree leaves room for no others.
  taps = locator.reversed()
  recurrences.long_run_finds_errors(errors, taps, locator.size - 1, syndromes, syndromes.size)
  recurrences.roots_are_few(taps, locator.size, errors.size)
}

spec fn errors_in(checks: Checks, original: [u8], found: [u8]) -> [u8] {
  require original.size == found.size

  count = checks.missing.size
  distance.difference(scaled(found, checks.missing, count), scaled(original, checks.missing, count))
}

proof fn light_damage_is_decodable(checks: Checks, original: [u8], found: [u8], syndromes: [u8]) {
  require checks.code.is_lightly_damaged(original, found, checks.missing)
  require found.size == checks.weights.width, syndromes.size == checks.count()
  require every check in 0..syndromes.size {
    syndromes[check] == check_sum(scaled(found, checks.missing, checks.missing.size), check)
  }

  claim is_decodable(checks, errors_in(checks, original, found), syndromes)

  missing = checks.missing
  errors = errors_in(checks, original, found)
  distance.scaling_is_sound(original, missing, missing.size, checks.code.parity_shards)
  prove every check in 0..syndromes.size { check_sum(errors, check) == syndromes[check] } by {
    distance.sums_add(
      scaled(found, missing, missing.size),
      scaled(original, missing, missing.size),
      check,
      found.size,
    )
  }

  prove every shard in 0..found.size {
    errors[shard] == 0
      or (checks.sees(shard) and found[shard] != original[shard] and not is_among(shard, missing))
  } by {
    if is_among(shard, missing) {
      parity.missing_scale_is_zero(found.size, shard, missing, missing.size)
    }

    field.product_is_zero(0, found[shard])
    field.product_is_zero(0, original[shard])
  }

  prove nonzero_count(errors) <= parity.changes(found, original, missing)
}

// Light damage can't hide: if a column shows no wrong bytes, only its missing ones can differ.
pub proof fn light_damage_shows(checks: Checks, original: [u8], found: [u8]) {
  require checks.code.is_lightly_damaged(original, found, checks.missing)
  require found.size == checks.weights.width,
    not checks.code.shows_wrong_bytes(found, checks.missing)
  claim every shard in 0..found.size {
    is_among(shard, checks.missing) or found[shard] == original[shard]
  }

  missing = checks.missing
  errors = errors_in(checks, original, found)
  light_damage_is_decodable(checks, original, found, range_list(0, checks.count()).map(_ => u8(0)))
  distance.sparse_is_zero(errors, checks.count())
  prove every shard in 0..found.size {
    is_among(shard, missing) or found[shard] == original[shard]
  } by {
    if not is_among(shard, missing) {
      scale = parity.scale(found.size, shard, missing, missing.size)
      distance.present_scale_is_nonzero(found.size, shard, missing, missing.size)
      field.product_distributes(scale, found[shard], original[shard])
      field.product_is_zero(scale, found[shard] ^ original[shard])
    }
  }
}
