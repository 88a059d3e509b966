import random
import ./code { Code }

fn run(start: Size, end: Size) -> Run { Run { start, end } }

test "a shard's columns are offsets in the file, as far as the padding" {
  manifest = Manifest { code: Code { data_shards: 4, parity_shards: 1 }, content_bytes: 5 }
  expect bytes_in(manifest, 0, run(1, 2)) == run(1, 2)
  expect bytes_in(manifest, 1, run(0, 2)) == run(2, 4)
  expect bytes_in(manifest, 2, run(0, 2)) == run(4, 5)
  expect bytes_in(manifest, 2, run(1, 2)) is none
  expect bytes_in(manifest, 3, run(0, 2)) is none
}

fn joined(capacity: Size, runs: [Run]) -> List<Run> {
  var joiner = Joiner(capacity), released = List<Run>()
  for next in runs {
    if joiner.add(next) is some(complete) { released.push(complete) }
    expect joiner.held.size <= capacity
  }

  released + joiner.held
}

test "runs that touch, overlap or repeat are joined, and the rest are sorted" {
  expect joined(3, []) == []
  expect joined(3, [run(5, 6), run(3, 4), run(0, 2)]) == [run(0, 2), run(3, 4), run(5, 6)]
  expect joined(3, [run(4, 6), run(0, 2), run(2, 4)]) == [run(0, 6)]
  expect joined(3, [run(1, 9), run(3, 4), run(1, 9)]) == [run(1, 9)]
}

fn is_in_any(runs: [Run], at: Int) -> Bool { runs.any(given => given.start <= at < given.end) }

test "groups that fit come out as the unbroken runs of their offsets" (seed: u32) {
  var rng = random.new(seed), runs = List<Run>(), size = 0
  capacity = rng.between(1, 5)
  for _ in 0..rng.below(12) {
    width = rng.between(1, 12)
    for _ in 0..max(rng.between(0, capacity), rng.between(0, capacity)) {
      start = rng.below(width)
      longest = if rng.chance(0.7) { 1 } else { width - start }
      runs.push(run(size + start, size + start + rng.between(1, longest)))
    }

    size += width
  }

  expected = List
    .filled_by(size, at => at)
    .chunks_by(at => is_in_any(runs, at))
    .filter(offsets => is_in_any(runs, offsets[0]))
    .map(offsets => run(offsets[0], offsets[0] + offsets.size))
  expect joined(capacity, runs) == expected
}
