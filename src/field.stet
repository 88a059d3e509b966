// Arithmetic in GF(256), where adding and subtracting are both `^`.

// The field's polynomial is x^8 + x^4 + x^3 + x^2 + 1, and these are its terms below x^8.
const reduction: u8 = 0x1d

// The powers of 2 run through every element but zero.
pub const nonzero_count = 255

const vector_bytes = 32

type Products { by_byte: [[u8; 256]; 256], by_high_nibble: [[u8; 16]; 256] }
  claim every a: u8 {
    every b: u8 { @by_byte[a][b] == product(a, b) }
  }
  claim every a: u8 {
    every nibble in 0..16 { @by_high_nibble[a][nibble] == product(a, u8(nibble * 16)) }
  }

const products = product_tables()
const powers: [u8; nonzero_count] = power_table()
const inverses: [u8; 256] = inverse_table()

// What multiplying means, for the claims: long multiplication, by one bit of `b` at a time.
pub spec fn product(a: u8, b: u8) -> u8 {
  opaque

  var sum = u8(0), shifted = a
  for bit in 0..8 {
    if (b >> bit) & 1 == 1 { sum ^= shifted }
    shifted = (shifted <<% 1) ^ if shifted >= 0x80 { 0x1d } else { 0 }
  }

  sum
}

pub spec fn power(base: u8, exponent: Int) -> u8 {
  if exponent <= 0 { 1 } else { product(power(base, exponent - 1), base) }
}

// The sum of the first `count` products of a weight and a byte.
pub spec fn dot(weights: [u8], bytes: [u8], count: Int) -> u8 {
  if not 0 < count <= min(weights.size, bytes.size) { return 0 }
  dot(weights, bytes, count - 1) ^ product(weights[count - 1], bytes[count - 1])
}

pub inline fn multiply(a: u8, b: u8) -> u8 {
  claim result == product(a, b)

  products.by_byte[a][b]
}

pub fn divide(a: u8, b: u8) -> u8 {
  require b != 0
  claim product(result, b) == a

  proof inverses_are_right(b)
  proof product_associates(a, inverses[b], b)
  proof product_by_one(a)
  multiply(a, inverses[b])
}

pub fn power_of_two(exponent: Size) -> u8 {
  claim result == power(2, exponent % nonzero_count)

  proof powers_are_right(exponent % nonzero_count)
  powers[exponent % nonzero_count]
}

// Adds `factor` times each byte of `source` to the same byte of `target`. Nearly all of the
// program's arithmetic is here. Looking up each nibble's product takes one shuffle for a vector.
pub simd fn add_scaled(edit target: [u8], source: [u8], factor: u8) {
  require target.size == source.size
  claim every i in 0..source.size { target[i] == (old target)[i] ^ product(factor, source[i]) }

  if factor == 0 {
    prove every byte: u8 { product(0, byte) == 0 } by { product_is_zero(0, byte) }
    return
  }

  var low = [u8(0); 16]
  for k in 0..16 { low[k] = products.by_byte[factor][k] }
  high = products.by_high_nibble[factor]
  prove every byte: u8 { low[byte & 15] ^ high[byte >> 4] == product(factor, byte) } by {
    product_distributes(factor, byte & 15, u8((byte >> 4) * 16))
  }

  var at: Size = 0
  while at + vector_bytes <= source.size {
    invariant every i in 0..at { target[i] == (old target)[i] ^ product(factor, source[i]) }
    invariant every i in at..source.size { target[i] == (old target)[i] }

    var bytes = [u8(0); vector_bytes], sums = [u8(0); vector_bytes]
    for k in 0..vector_bytes { bytes[k] = source[at + k] }
    for k in 0..vector_bytes { sums[k] = target[at + k] }
    for k in 0..vector_bytes { sums[k] ^= low[bytes[k] & 15] ^ high[bytes[k] >> 4] }
    for k in 0..vector_bytes { target[at + k] = sums[k] }
    at += vector_bytes
  }

  for i in at..source.size { target[i] ^= multiply(factor, source[i]) }
}

fn double(a: u8) -> u8 {
  (a <<% 1) ^ if a >= 0x80 { reduction } else { 0 }
}

fn product_tables() -> Products {
  var by_byte = [[u8(0); 256]; 256], by_high_nibble = [[u8(0); 16]; 256]
  for a in 0..256 {
    row = multiples_of(u8(a))
    var high = [u8(0); 16]
    for nibble in 0..16 { high[nibble] = row[nibble * 16] }
    by_byte[a] = row
    by_high_nibble[a] = high
  }

  Products { by_byte, by_high_nibble }
}

fn multiples_of(a: u8) -> [u8; 256] {
  claim every b: u8 { result[b] == product(a, b) }

  var row = [u8(0); 256]
  for b in 1..256 {
    proof product_by_halving(a, u8(b))
    row[b] = double(row[b / 2]) ^ if b % 2 == 1 { a } else { 0 }
  }

  row
}

fn power_table() -> [u8; nonzero_count] {
  var values = [u8(1); nonzero_count]
  for exponent in 1..nonzero_count { values[exponent] = double(values[exponent - 1]) }
  values
}

fn inverse_table() -> [u8; 256] {
  var values = [u8(0); 256]
  for exponent, element in powers { values[element] = power_of_two(nonzero_count - exponent) }
  values
}

// The rest is the field's laws and the facts about its tables, for proofs.

proof fn product_by_halving(a: u8, b: u8) {
  claim product(a, b) == double(product(a, b / 2)) ^ if b % 2 == 1 { a } else { 0 } by bits
}

pub proof fn product_is_zero(a: u8, b: u8) {
  claim (product(a, b) == 0) == (a == 0 or b == 0) by bits
}

pub proof fn product_distributes(a: u8, b: u8, c: u8) {
  claim product(a, b ^ c) == product(a, b) ^ product(a, c) by bits
}

proof fn powers_are_right(exponent: Int) {
  require 0 <= exponent < nonzero_count
  claim powers[exponent] == power(2, exponent)

  if exponent > 0 {
    powers_are_right(exponent - 1)
    powers_double(exponent)
    product_by_two(powers[exponent - 1])
  }
}

proof fn powers_double(exponent: Int) {
  require 0 < exponent < nonzero_count
  claim powers[exponent] == double(powers[exponent - 1]) by bits
}

proof fn product_by_two(a: u8) { claim product(a, 2) == double(a) by bits }

pub proof fn product_commutes(a: u8, b: u8) { claim product(a, b) == product(b, a) by bits }

pub proof fn product_associates(a: u8, b: u8, c: u8) {
  claim product(a, product(b, c)) == product(product(a, b), c) by bits
}

pub proof fn product_by_one(a: u8) { claim product(1, a) == a and product(a, 1) == a by bits }

pub proof fn factors_swap(a: u8, b: u8, c: u8) {
  claim product(a, product(b, c)) == product(b, product(a, c))

  product_associates(a, b, c)
  product_commutes(a, b)
}

pub proof fn sum_times(a: u8, b: u8, c: u8) {
  claim product(a ^ b, c) == product(a, c) ^ product(b, c) by bits
}

pub proof fn powers_differ(a: Int, b: Int) {
  require 0 <= a < nonzero_count, 0 <= b < nonzero_count, a != b
  claim power(2, a) != power(2, b)

  powers_are_right(a)
  table_has_no_repeat(a, b)
}

proof fn table_has_no_repeat(a: Int, b: Int) {
  require 0 <= a < nonzero_count, 0 <= b < nonzero_count, a != b
  claim powers[a] != powers[b] by bits
}

pub proof fn sums_regroup(a: u8, b: u8, c: u8, d: u8) {
  claim (a ^ b) ^ (c ^ d) == (a ^ c) ^ (b ^ d) by bits
}

proof fn inverses_are_right(a: u8) { claim a == 0 or product(inverses[a], a) == 1 by bits }
