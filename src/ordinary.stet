// Ordinary decoding, which takes one column alone, and spends two checks on each wrong byte.
import ./code { Checks, Shard, max_shards }
import ./field

// The shard's byte is put right by adding `difference`.
pub data Correction { shard: Shard, difference: u8 }

// Returns the only corrections within the ordinary limit that account for a column's syndromes, or
// none if the column is beyond that limit.
pub fn corrections(checks: Checks, syndromes: [u8]) -> List<Correction>? {
  require syndromes.size == checks.count(), checks.count() > 0
  claim if result is some(found) { 2 * found.size <= checks.count() }

  locator = shortest_locator(syndromes)
  if not is_within_limit(checks, locator.size - 1) { return none }
  shards = try checks.locate(locator)
  shards.map(shard => Correction {
    shard,
    difference: difference_at(checks, shard, locator, syndromes),
  })
}

pub fn is_within_limit(checks: Checks, wrong_shards: Size) -> Bool {
  2 * wrong_shards <= checks.count()
}

// Finds the shortest recurrence that the syndromes follow, by the Berlekamp-Massey algorithm.
fn shortest_locator(syndromes: [u8]) -> List<u8> {
  var recurrence = [u8(0); max_shards], length = 0
  recurrence[0] = 1

  // The recurrence as it was before it last grew, and by how much and where it then failed.
  var earlier = recurrence, earlier_length = 0, earlier_discrepancy = u8(1), earlier_at = -1
  for at in 0..syndromes.size {
    var discrepancy = u8(0)
    for i in 0..=length {
      discrepancy ^= field.multiply(recurrence[i], syndromes[at - i])
    }

    if discrepancy == 0 { continue }

    failed = recurrence
    factor = field.divide(discrepancy, earlier_discrepancy)
    for i in 0..=earlier_length {
      recurrence[i + at - earlier_at] ^= field.multiply(factor, earlier[i])
    }

    if 2 * length <= at {
      earlier = failed
      (earlier_length, earlier_discrepancy, earlier_at) = (length, discrepancy, at)
      length = at + 1 - length
    }
  }

  recurrence[..length + 1].reversed()
}

// Dividing the locator by this shard's root gives a polynomial that's zero for the other wrong
// shards. So weighting the syndromes by it leaves a multiple of this shard's difference alone.
fn difference_at(checks: Checks, shard: Shard, locator: [u8], syndromes: [u8]) -> u8 {
  point = checks.code.point(shard)
  var quotient_term = u8(0), quotient_at_point = u8(0), sum = u8(0)
  for power in reverse 0..locator.size - 1 {
    quotient_term = field.multiply(quotient_term, point) ^ locator[power + 1]
    quotient_at_point = field.multiply(quotient_at_point, point) ^ quotient_term
    sum ^= field.multiply(quotient_term, syndromes[power])
  }

  field.divide(sum, field.multiply(quotient_at_point, checks.weights.row(0)[shard]))
}
