import random
import ./code { Code }
import ./samples { checks_of, excerpt_of, sound_shards, spoil_column }

const ten_and_six = Code { data_shards: 10, parity_shards: 6 }

// Searches the window from `start` up to `end` of these columns.
fn searched(checks: Checks, shards: Matrix, start: Size, end: Size) -> Search {
  excerpt = excerpt_of(checks.code, shards)
  (found, neighbors) = (shards.columns(start, end), Neighbors { excerpt, start, end })
  whole = window.repair(checks, found, neighbors) else panic("the window is damaged")
  expect whole.status is :doubtful
  repair(checks, found, neighbors, whole)
}

// Each part's status, width and failing columns.
fn Search.outline(self) -> List<(Status, Size, List<Size>)> {
  var parts = List<(Status, Size, List<Size>)>(), start: Size = 0
  while start < @shards.width {
    part = @part_from(start)
    parts.push((part.status, part.shards.width, part.failing_columns))
    start += part.shards.width
  }

  parts
}

fn spoil_run(edit shards: Matrix, culprits: [Shard], start: Size, end: Size, edit rng: random.Rng) {
  for column in start..end { spoil_column(edit shards, culprits, column, edit rng) }
}

test "two bursts and light damage in one window are all put back, and all less certain" {
  var rng = random.new(1)
  sound = sound_shards(ten_and_six, 100, edit rng)
  var found = copy sound
  spoil_run(edit found, [0, 1, 2, 3, 4], 10, 30, edit rng)
  spoil_run(edit found, [8, 9, 10, 11, 12], 30, 50, edit rng)
  spoil_column(edit found, [15], 90, edit rng)
  search = searched(checks_of(ten_and_six), found, 0, 100)
  expect search.shards == sound and search.outline() == [(:less_certain, 100, [])]
}

test "a stray bit in a burst costs only its own column" {
  var rng = random.new(2)
  var expected = sound_shards(ten_and_six, 60, edit rng)
  var found = copy expected
  spoil_run(edit found, [0, 1, 2, 3, 4], 5, 50, edit rng)
  found.row(12)[30] ^= 1
  expected.set_column(30, found.column(30))
  search = searched(checks_of(ten_and_six), found, 0, 60)
  expect search.shards == expected
  expect search.outline() == [
    (:doubtful, 5, []),
    (:less_certain, 25, []),
    (:doubtful, 1, [0]),
    (:less_certain, 19, []),
    (:doubtful, 10, []),
  ]
}

test "a stretch may reach into the neighbors, and a burst that's shorter than one is missed" {
  var rng = random.new(3)
  sound = sound_shards(ten_and_six, 50, edit rng)
  var found = copy sound
  spoil_run(edit found, [0, 1, 2, 3, 4], 0, 13, edit rng)
  spoil_run(edit found, [8, 9, 10, 11, 12], 30, 41, edit rng)
  search = searched(checks_of(ten_and_six), found, 12, 38)
  expect search.shards.column(0) == sound.column(12)
  expect search.outline()
    == [(:less_certain, 1, []), (:doubtful, 25, [17, 18, 19, 20, 21, 22, 23, 24])]
}

// The decoy is two wrong bytes from all zeros, and five from another sound column, in the burst's
// shards.
test "a light column takes a burst's answer only if it's inside the burst and isn't lone" {
  var rng = random.new(4)
  (at, gap, is_overruled) = each((0, 1, false), (40, 1, true), (40, 12, true), (40, 13, false))
  var found = Matrix.zeros(16, 100)
  spoil_run(edit found, [9, 10, 11, 12, 13], 1, 41 - gap, edit rng)
  spoil_run(edit found, [9, 10, 11, 12, 13], 40 + gap, 80, edit rng)
  spoil_run(edit found, [0, 1, 2, 3, 4], 80, 100, edit rng)

  var other = Matrix.zeros(16, 1)
  other.row(9)[0] = 1
  ten_and_six.encode(edit other)
  for shard in [14, 15] { found.row(shard)[at] = other.row(shard)[0] }

  var expected = Matrix.zeros(16, 100)
  if is_overruled { expected.set_columns(at, other) }
  expect searched(checks_of(ten_and_six), found, 0, 100).shards == expected
}

test "the answer with the fewest changes wins in any order, unless a different one ties with it" {
  offers = [(1, 3), (1, 3), (2, 3), (3, 4), (4, 2)].map(((byte, change_count)) => Offer {
    bytes: [u8(byte)],
    change_count,
    is_tied: false,
    is_surrounded: byte == 3,
  })

  var rng = random.new(each(0..30))
  var chosen = rng.sample(offers, rng.between(1, 5))
  var best = copy chosen[0]
  for offer in chosen[1..] { best = better_of(offer, best) }

  fewest = chosen.filter(offer => chosen.all(other => offer.change_count <= other.change_count))
  expect fewest.any(offer => offer.bytes == best.bytes)
  expect best.is_tied == fewest.any(offer => offer.bytes != best.bytes)
  expect best.is_surrounded == chosen.any(offer => offer.is_surrounded)
}
