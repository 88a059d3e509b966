// Arithmetic in GF(256), where adding and subtracting are both `^`.

// The field's polynomial is x^8 + x^4 + x^3 + x^2 + 1, and these are its terms below x^8.
const reduction: u8 = 0x1d

// The powers of 2 run through every element but zero.
pub const nonzero_count = 255

const vector_bytes = 32

const products: [[u8; 256]; 256] = product_table()
const high_nibble_products: [[u8; 16]; 256] = high_nibble_table()
const powers: [u8; nonzero_count] = power_table()
const inverses: [u8; 256] = inverse_table()

pub inline fn multiply(a: u8, b: u8) -> u8 { products[a][b] }

pub fn divide(a: u8, b: u8) -> u8 {
  require b != 0

  multiply(a, inverses[b])
}

pub fn power_of_two(exponent: Size) -> u8 { powers[exponent % nonzero_count] }

// Adds `factor` times each byte of `source` to the same byte of `target`. Nearly all of the
// program's arithmetic is here. Looking up each nibble's product takes one shuffle for a vector.
pub simd fn add_scaled(edit target: [u8], source: [u8], factor: u8) {
  require target.size == source.size
  tested claim every i in 0..source.size {
    target[i] == (old target)[i] ^ multiply(factor, source[i])
  }

  if factor == 0 { return }
  var low = [u8(0); 16]
  for k in 0..16 { low[k] = products[factor][k] }
  high = high_nibble_products[factor]

  var at: Size = 0
  while at + vector_bytes <= source.size {
    var bytes = [u8(0); vector_bytes], sums = [u8(0); vector_bytes]
    for k in 0..vector_bytes { bytes[k] = source[at + k] }
    for k in 0..vector_bytes { sums[k] = target[at + k] }
    for k in 0..vector_bytes { sums[k] ^= low[bytes[k] & 15] ^ high[bytes[k] >> 4] }
    for k in 0..vector_bytes { target[at + k] = sums[k] }
    at += vector_bytes
  }

  for i in at..source.size { target[i] ^= multiply(factor, source[i]) }
}

fn double(a: u8) -> u8 {
  (a <<% 1) ^ if a >= 0x80 { reduction } else { 0 }
}

fn product_table() -> [[u8; 256]; 256] {
  var rows = [[u8(0); 256]; 256]
  for a in 0..256 {
    for b in 1..256 {
      rows[a][b] = double(rows[a][b / 2]) ^ if b % 2 == 1 { u8(a) } else { 0 }
    }
  }

  rows
}

fn high_nibble_table() -> [[u8; 16]; 256] {
  var rows = [[u8(0); 16]; 256]
  for a in 0..256 {
    for nibble in 0..16 { rows[a][nibble] = products[a][nibble * 16] }
  }

  rows
}

fn power_table() -> [u8; nonzero_count] {
  var values = [u8(1); nonzero_count]
  for exponent in 1..nonzero_count { values[exponent] = double(values[exponent - 1]) }
  values
}

fn inverse_table() -> [u8; 256] {
  var values = [u8(0); 256]
  for exponent, power in powers { values[power] = power_of_two(nonzero_count - exponent) }
  values
}
