// A slow model of decoding, which tries every set of shards. It calls none of the program's code.

// Multiplies two polynomials over GF(2), and takes the remainder by long division.
pub fn plain_product(a: u8, b: u8) -> u8 {
  var product = 0
  for bit in 0..8 {
    if (b >> bit) & 1 == 1 { product ^= Int(a) << bit }
  }

  for bit in reverse 8..15 {
    if (product >> bit) & 1 == 1 { product ^= 0x11d << (bit - 8) }
  }

  u8(product)
}

// The sums of the checks that are left after eliminating each suspect from them.
fn sums_without(suspects: [Int], column: [u8], parity: Int) -> List<u8> {
  var points = List.filled(column.size, u8(1))
  for shard in reverse 1..column.size { points[shard - 1] = plain_product(points[shard], 2) }

  var terms = copy column
  for suspect in suspects {
    for shard, point in points {
      terms[shard] = plain_product(terms[shard], point ^ points[suspect])
    }
  }

  var sums = List<u8>()
  for _ in suspects.size..parity {
    var sum = u8(0)
    for shard, point in points {
      sum ^= terms[shard]
      terms[shard] = plain_product(terms[shard], point)
    }

    sums.push(sum)
  }

  sums
}

// Whether changing only the suspects' bytes could make a column check.
fn could_be(suspects: [Int], column: [u8], parity: Int) -> Bool {
  column.all(byte => byte == 0) or sums_without(suspects, column, parity).all(sum => sum == 0)
}

// Makes a column check, by trying values for each suspect while the others are eliminated.
pub fn mended(suspects: [Int], column: [u8], parity: Int) -> List<u8> {
  var bytes = copy column
  if could_be([], column, parity) { return bytes }

  for suspect in suspects {
    others = suspects.filter(other => other != suspect)
    unit = List.filled_by(column.size, shard => u8(Int(shard == suspect)))
    weight = sums_without(others, unit, parity)[0]
    excess = sums_without(others, column, parity)[0]
    for change in 0..256 {
      if plain_product(weight, u8(change)) == excess { bytes[suspect] ^= u8(change) }
    }
  }

  bytes
}

// Returns all of the smallest sets of shards that, with the missing ones, account for every column.
pub fn smallest_explanations(columns: [List<u8>], parity: Int, missing: [Int]) -> List<List<Int>> {
  var sets: List<List<Int>> = [[]]
  loop {
    fitting = sets.filter(set => columns.all(column => could_be(set + missing, column, parity)))
    if not fitting.is_empty() { return fitting }

    var larger = List<List<Int>>()
    for set in sets {
      for shard in (set.last() else -1) + 1..columns[0].size {
        if not missing.has(shard) { larger.push(set + [shard]) }
      }
    }

    sets = larger
  }
}

// Returns the smallest explanation, if no other locator of its degree solves the pooled equations.
pub fn pooled_answer(columns: [List<u8>], parity: Int, missing: [Int]) -> List<Int>? {
  culprits = copy smallest_explanations(columns, parity, missing)[0]
  var equations = List<List<u8>>()
  for column in columns {
    sums = sums_without(missing, column, parity)
    for start in 0..sums.size - culprits.size {
      equations.push(copy sums[start..start + culprits.size])
    }
  }

  if settles_all(equations, culprits.size) { culprits } else { none }
}

// Whether each unknown in turn has an equation, once those before it have been eliminated.
fn settles_all(take equations: List<List<u8>>, unknowns: Int) -> Bool {
  for unknown in 0..unknowns {
    pivot = equations.remove(equations.find_where(terms => terms[unknown] != 0) else return false)
    equations = equations.map(terms => List.filled_by(unknowns, i => {
      plain_product(terms[i], pivot[unknown]) ^ plain_product(pivot[i], terms[unknown])
    }))
  }

  true
}
