import random
import ./model { plain_product }

test "every product matches long multiplication, and dividing undoes it" {
  for a in 0..256 {
    for b in 0..256 {
      product = multiply(u8(a), u8(b))
      expect product == plain_product(u8(a), u8(b))
      if b != 0 { expect divide(product, u8(b)) == a }
    }
  }
}

test "the powers of two are all different" {
  expect Set.of(List.filled_by(255, exponent => power_of_two(exponent))).size == 255
  expect power_of_two(8) == 0x1d and power_of_two(255) == 1
}

test "the vector loop matches a plain one, for every factor and around a vector's edges" {
  var rng = random.new(1)
  size = each(0, 1, 31, 32, 33, 64, 150)
  for factor in 0..256 {
    source = rng.bytes(size)
    var target = rng.bytes(size)
    expected = List.filled_by(size, i => target[i] ^ plain_product(u8(factor), source[i]))
    add_scaled(edit target, source, u8(factor))
    expect target == expected
  }
}
