import random
import ./matrix { Matrix }

fn rank_of(columns: [List<u8>], height: Size) -> Size {
  var rows = Matrix.zeros(columns.size, height)
  for index, column in columns { rows.set_row(index, column) }
  rows.reduce().size
}

test "the span changes as a new direction comes in, and again as it leaves" {
  var span = SlidingSpan(2, 3)
  columns: List<List<u8>> = [[1, 1], [2, 2], [3, 3], [0, 9], [4, 4], [5, 5], [6, 6], [7, 7]]
  expect columns.map(column => span.slide(column))
    == [true, false, false, true, false, false, true, false]
}

// With few values, columns often depend on each other.
test "a change is reported just when plain elimination finds one" (seed: u32) {
  var rng = random.new(seed)
  (height, length, values) = (rng.between(1, 6), rng.between(1, 8), [2, 3, 256][rng.below(3)])
  odds = rng.float()
  var span = SlidingSpan(height, length), columns = List<List<u8>>()
  for _ in 0..40 {
    before = rank_of(columns.last_items(length), height)
    column = List.filled_by(height, _ => u8(if rng.chance(odds) { rng.below(values) } else { 0 }))
    columns.push(column)
    both = rank_of(columns.last_items(length + 1), height)
    after = rank_of(columns.last_items(length), height)
    expect span.slide(column) == not (before == both == after)
  }
}
