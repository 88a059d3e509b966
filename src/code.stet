// The Reed-Solomon code. Shards are numbered from 0, data first, and each has its own point in the
// field. A column checks if, for every i below the number of parity shards, its bytes add up to
// zero when each is weighted by the i-th power of its shard's point. The same then holds for
// weights from any polynomial of such a degree, and one with a root at a shard's point leaves that
// shard out.
import ./field
import ./matrix { Matrix, is_rising }
import ./parity
import ./recurrences

// Each shard needs a nonzero point of its own.
pub const max_shards = field.nonzero_count

pub type Shard = Int where 0 <= it < max_shards
pub type ShardCount = Int where 1 <= it < max_shards

pub data Code { data_shards: ShardCount, parity_shards: ShardCount }
  where data_shards + parity_shards <= max_shards, "there can't be more than 255 shards"

pub fn Code.shard_count(self) -> Size { @data_shards + @parity_shards }

// The first shard has the highest power, as is usual, so that the parity matches other encoders'.
pub fn Code.point(self, shard: Shard) -> u8 {
  claim result == parity.point(@shard_count(), shard)

  field.power_of_two(@shard_count() - 1 - shard)
}

pub spec fn Code.is_sound(self, column: [u8]) -> Bool { parity.is_sound(column, @parity_shards) }

// Whether damage within the ordinary limit could have turned `original` into `found`.
pub spec fn Code.is_lightly_damaged(self, original: [u8], found: [u8], missing: [Shard]) -> Bool {
  original.size == found.size
    and @is_sound(original)
    and parity.is_within_limit(found, original, missing, @parity_shards)
}

// Whether a column fails one of the checks that leave out its missing bytes.
pub spec fn Code.shows_wrong_bytes(self, column: [u8], missing: [Shard]) -> Bool {
  not parity.is_sound(parity.scaled(column, missing, missing.size), @parity_shards - missing.size)
}

// Whether no other column that's near this one, and in the window from `start` up to `end`, shows
// wrong bytes.
pub spec fn Code.is_lone(
  self,
  shards: Matrix,
  missing: [Shard],
  start: Int,
  end: Int,
  column: Int,
) -> Bool {
  every other in start..end {
    if other != column and column - 2 * @parity_shards <= other <= column + 2 * @parity_shards {
      not @shows_wrong_bytes(shards.down(other), missing)
    }
  }
}

// Whether these are exactly the columns that fail a parity check, in order.
pub spec fn Code.fails_just(self, shards: Matrix, columns: [Size]) -> Bool {
  is_rising(columns)
    and (every column in columns { column < shards.width })
    and every column in 0..shards.width {
      columns.has(column) == not @is_sound(shards.down(column))
    }
}

// Fills in the parity rows from the data rows.
pub fn Code.encode(self, edit shards: Matrix) {
  @rebuild(edit shards, List.filled_by(@parity_shards, index => Shard(@data_shards + index)))
}

pub spec fn matches_outside(after: Matrix, before: Matrix, shards: [Shard]) -> Bool {
  after.has_shape_of(before) and every shard in 0..before.height {
    parity.is_among(shard, shards)
      or every column in 0..before.width { after.at(shard, column) == before.at(shard, column) }
  }
}

// Replaces the rows of the unknown shards with what the other rows imply.
pub fn Code.rebuild(self, edit shards: Matrix, unknown: [Shard]) {
  require shards.height == @shard_count(), unknown.size <= @parity_shards
  claim matches_outside(shards, old shards, unknown)

  weights = List.filled_by(@shard_count(), shard => @weight(shard, unknown))
  known = @shards_except(unknown)
  var row = List.filled(shards.width, u8(0))
  for target in unknown {
    // Dividing out the target's own root gives a check in which it's the only unknown.
    row.fill(0)
    for source in known {
      weight = field.divide(weights[source], @point(source) ^ @point(target))
      field.add_scaled(edit row, shards.row(source), field.divide(weight, weights[target]))
    }

    shards.set_row(target, row)
  }
}

fn Code.shards_except(self, left_out: [Shard]) -> List<Shard> {
  List.filled_by(@shard_count(), shard => Shard(shard)).filter(shard => not left_out.has(shard))
}

// The product of the differences between a shard's point and those of the other shards in `roots`.
fn Code.weight(self, shard: Shard, roots: [Shard]) -> u8 {
  claim roots.has(shard) or result == parity.scale(@shard_count(), shard, roots, roots.size)

  var product = u8(1)
  for root in roots {
    if root != shard {
      product = field.multiply(product, @point(shard) ^ @point(root))
    }
  }

  product
}

// The parity checks that leave out the missing shards, each of which costs one check. Each row of
// `weights` is the one above it, times the shards' points.
pub type Checks {
  pub readonly code: Code,
  pub readonly missing: List<Shard>,
  pub readonly weights: Matrix,
}
  claim @weights.height == @code.parity_shards - @missing.size
  claim @weights.width == @code.shard_count()
  claim every shard in @missing { shard < @code.shard_count() }
  // They're the code's real parity checks.
  claim every shard in 0..@weights.width { has_weights(@weights, @missing, shard, @weights.height) }

spec fn true_weight(shard_count: Int, missing: [Shard], shard: Int, check: Int) -> u8 {
  field.product(
    field.power(parity.point(shard_count, shard), check),
    parity.scale(shard_count, shard, missing, missing.size),
  )
}

spec fn has_weights(weights: Matrix, missing: [Shard], shard: Int, count: Int) -> Bool {
  every check in 0..count {
    weights.at(check, shard) == true_weight(weights.width, missing, shard, check)
  }
}

// Returns none if too many shards are missing to rebuild them.
pub fn Code.checks(self, missing: [Shard]) -> Checks? {
  require every shard in missing { shard < @shard_count() }
  claim (result is none) == (missing.size > @parity_shards)
  claim if result is some(checks) { checks.code == self and checks.missing == missing }

  count = try Size.of(@parity_shards - missing.size)
  var weights = Matrix.zeros(count, @shard_count())
  for shard in 0..@shard_count() {
    invariant every later in shard..weights.width { weights.is_zero_in(later) }

    if missing.has(shard) {
      proof parity.missing_scale_is_zero(weights.width, shard, missing, missing.size)
      prove every check in 0..count { true_weight(weights.width, missing, shard, check) == 0 } by {
        field.product_is_zero(field.power(parity.point(weights.width, shard), check), 0)
      }

      continue
    }

    var weight = @weight(shard, missing)
    proof field.product_by_one(weight)
    for check in 0..count {
      invariant every done in 0..shard { has_weights(weights, missing, done, count) }
      invariant has_weights(weights, missing, shard, check)
      invariant weight == true_weight(weights.width, missing, shard, check)

      weights.set(check, shard, weight)
      proof parity.next_weight(
        parity.point(weights.width, shard),
        check,
        parity.scale(weights.width, shard, missing, missing.size),
      )
      weight = field.multiply(weight, @point(shard))
    }
  }

  Checks { code: self, missing, weights }
}

pub fn Code.failing_columns(self, shards: Matrix) -> List<Size> {
  claim @fails_just(shards, result)

  checks = @checks([]) else panic("no shard is missing")
  checks.syndromes(shards).nonzero_columns()
}

pub fn Checks.count(self) -> Size { @weights.height }

// Whether these are the check sums of each column of the shards, with the missing ones left out.
pub spec fn Checks.are_syndromes(self, sums: Matrix, shards: Matrix) -> Bool {
  shards.height == @code.shard_count()
    and sums.height == @count()
    and sums.width == shards.width
    and every column in 0..shards.width {
      every check in 0..@count() {
        sums.at(check, column)
          == parity.check_sum(parity.scaled(shards.down(column), @missing, @missing.size), check)
      }
    }
}

// Returns each check's sum for each column. These depend only on the damage, and not on the data.
pub fn Checks.syndromes(self, shards: Matrix) -> Matrix {
  claim @are_syndromes(result, shards)
  claim if @missing.is_empty() {
    every column in 0..shards.width {
      result.is_zero_in(column) == @code.is_sound(shards.down(column))
    }
  }

  sums = @weights.times(shards)
  prove every column in 0..shards.width {
    every check in 0..@count() {
      sums.at(check, column)
        == parity.check_sum(parity.scaled(shards.down(column), @missing, @missing.size), check)
    }
  } by {
    parity.dot_is_check_sum(
      @weights.across(check),
      shards.down(column),
      @missing,
      check,
      shards.height,
    )
  }

  prove every column in 0..shards.width {
    parity.scaled(shards.down(column), @missing, 0) == shards.down(column)
  } by {
    parity.nothing_to_scale(shards.down(column), @missing)
  }

  sums
}

// Whether the checks can see a shard, which they can't if it's missing.
pub spec fn Checks.sees(self, shard: Int) -> Bool {
  parity.scale(@weights.width, shard, @missing, @missing.size) != 0
}

pub spec fn Checks.names(self, locator: [u8], shard: Int) -> Bool {
  @sees(shard) and recurrences.is_root(locator.reversed(), locator.size, @weights.width, shard)
}

// A locator is a polynomial, lowest term first and ending in 1, whose roots are the points of the
// wrong shards. Returns those shards, or none unless each root is a different shard that's present.
pub fn Checks.locate(self, locator: [u8]) -> List<Shard>? {
  require 1 <= locator.size <= @count()
  claim if result is some(shards) { shards.size == locator.size - 1 and shards.size < @count() }
  claim (result is not none)
    == (range_list(0, @weights.width).count(shard => @names(locator, shard)) == locator.size - 1)

  var values = [u8(0); max_shards]
  for power, coefficient in locator {
    invariant every shard in 0..@weights.width {
      values[shard] == field.dot(locator, @weights.down(shard), power)
    }

    field.add_scaled(edit values[..@weights.width], @weights.row(power), coefficient)
  }

  var shards = List<Shard>()
  for shard, weight in @weights.row(0) {
    invariant shards.size == range_list(0, shard).count(done => @names(locator, done))

    proof value_is_zero_at_roots(self, locator, shard)
    if values[shard] == 0 and weight != 0 { shards.push(shard) }
  }

  if shards.size == locator.size - 1 { shards } else { none }
}

proof fn value_is_zero_at_roots(checks: Checks, locator: [u8], shard: Int) {
  require 1 <= locator.size <= checks.count(), 0 <= shard < checks.weights.width
  claim checks.names(locator, shard)
    == (field.dot(locator, checks.weights.down(shard), locator.size) == 0
      and checks.weights.at(0, shard) != 0)

  x = parity.point(checks.weights.width, shard)
  scale = parity.scale(checks.weights.width, shard, checks.missing, checks.missing.size)
  recurrences.dot_is_value(locator, checks.weights.down(shard), x, scale, locator.size)
  field.product_by_one(scale)
  field.product_is_zero(0, field.product(field.power(x, locator.size), scale))
  field.product_is_zero(recurrences.value_at(locator.reversed(), locator.size, x), scale)
}
