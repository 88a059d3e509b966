// A slow model of decoding, which tries every set of shards. It calls none of the program's code.

// Multiplies two polynomials over GF(2), and takes the remainder by long division.
pub fn plain_product(a: u8, b: u8) -> u8 {
  var product = 0
  for bit in 0..8 {
    if (b >> bit) & 1 == 1 { product ^= Int(a) << bit }
  }

  for bit in reverse 8..15 {
    if (product >> bit) & 1 == 1 { product ^= 0x11d << (bit - 8) }
  }

  u8(product)
}

// Whether changing only the suspects' bytes could make a column check. That's so if it passes the
// checks that are left after eliminating each suspect from them.
fn could_be(suspects: [Int], column: [u8], parity: Int) -> Bool {
  var points = List.filled(column.size, u8(1))
  for shard in reverse 1..column.size { points[shard - 1] = plain_product(points[shard], 2) }

  var terms = copy column
  for suspect in suspects {
    for shard, point in points {
      terms[shard] = plain_product(terms[shard], point ^ points[suspect])
    }
  }

  for _ in suspects.size..parity {
    var sum = u8(0)
    for shard, point in points {
      sum ^= terms[shard]
      terms[shard] = plain_product(terms[shard], point)
    }

    if sum != 0 { return false }
  }

  true
}

// Returns all of the smallest sets of shards that, with the missing ones, account for every column.
pub fn smallest_explanations(columns: [List<u8>], parity: Int, missing: [Int]) -> List<List<Int>> {
  var sets: List<List<Int>> = [[]]
  loop {
    fitting = sets.filter(set => columns.all(column => could_be(set + missing, column, parity)))
    if not fitting.is_empty() { return fitting }

    var larger = List<List<Int>>()
    for set in sets {
      for shard in (set.last() else -1) + 1..columns[0].size {
        if not missing.has(shard) { larger.push(set + [shard]) }
      }
    }

    sets = larger
  }
}
