// Pooled decoding, which finds one set of culprits for many columns.
//
// If t shards are wrong, their locator has t unknown terms, and every run of t + 1 syndromes in a
// column gives a linear equation in them. With c checks, one column has only c - t such runs, which
// is why it can't locate more than c / 2 shards. But columns that share their culprits share their
// locator too, so together they can have enough equations for any t up to c - 1.
import ./code { Checks, Shard }
import ./matrix { Matrix }

type Solutions = zero | one(List<u8>) | many

// Returns the fewest shards that account for every column's syndromes. Returns none unless the
// pooled equations have exactly one shortest solution, and it names real shards.
pub fn culprits(checks: Checks, syndromes: Matrix) -> List<Shard>? {
  require syndromes.height == checks.count()
  claim if result is some(shards) { shards.size < checks.count() }

  match shortest_solutions(independent_columns(syndromes), checks.count()) {
    :one(locator) => checks.locate(locator)
    :zero | :many => none
  }
}

// Any other column is a combination of these, so its equations would add nothing to theirs.
fn independent_columns(syndromes: Matrix) -> List<List<u8>> {
  var reduced = copy syndromes
  reduced.reduce().map(pivot => syndromes.column(pivot.column))
}

fn shortest_solutions(columns: [List<u8>], check_count: Size) -> Solutions {
  // Each independent column takes at least one culprit. That's usually all there are, so the search
  // starts there. It can then bisect, since a solution's multiples solve every higher degree.
  var low: Size = columns.size, high = check_count, degree: Size = columns.size
  var shortest = Solutions.zero
  while low < high {
    solutions = solve(columns, check_count, degree)
    if solutions is :zero {
      low = degree + 1
    } else {
      high = degree
      shortest = solutions
    }

    degree = (low + high) / 2
  }

  shortest
}

// Solves the columns' equations for a locator of this degree.
fn solve(columns: [List<u8>], check_count: Size, degree: Size) -> Solutions {
  runs = check_count - degree
  var equations = Matrix.zeros(columns.size * runs, degree + 1)
  for index, column in columns {
    for start in 0..runs {
      equations.row(index * runs + start).copy_from(column[start..start + degree + 1])
    }
  }

  // The locator's last term is 1, so the last column is the equations' right-hand side.
  pivots = equations.reduce()
  if pivots.any(pivot => pivot.column == degree) { return :zero }
  if pivots.size < degree { return :many }

  var locator = List.filled(degree + 1, u8(1))
  for pivot in pivots { locator[pivot.column] = equations.row(pivot.row)[degree] }
  :one(locator)
}
