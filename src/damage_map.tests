import ./code { Shard }
import ./map_file
import ./matrix { Matrix }
import ./window { Repair }

const two_and_two = Code { data_shards: 2, parity_shards: 2 }

// A window of ten columns, whose repair changed one shard in these columns.
fn window_at(
  start: Size,
  status: Status,
  shard: Shard,
  changed: [Size],
  failing: [Size] = [],
) -> Region {
  found = Matrix.zeros(4, 10)
  var shards = copy found
  for column in changed { shards.row(shard)[column] = 1 }
  Region.of_repair(start, [], found, Repair { status, shards, failing_columns: failing })
}

fn lines_of(regions: [Region]) -> List<Text> {
  var map = DamageMap(two_and_two), text = ""
  for next in regions {
    if map.add(next) is some(complete) { text += map_file.lines_of(map.code, complete) }
  }

  if map.latest is some(last) { text += map_file.lines_of(map.code, last) }
  text.lines().map(line => line.replace("\t", " "))
}

test "neighboring windows with the same faults and status share a line" {
  expect lines_of([
    window_at(0, :repaired, 1, [3, 9]),
    window_at(10, :repaired, 1, [0]),
    window_at(20, :repaired, 1, [4]),
  ]) == ["data-001 3 25 4 wrong repaired"]
}

test "a gap, another shard or another status starts a new line" {
  expect lines_of([
    window_at(0, :repaired, 1, [3]),
    window_at(20, :repaired, 1, [0]),
    window_at(30, :repaired, 2, [9]),
    window_at(40, :less_certain, 2, [0]),
  ])
    == [
      "data-001 3 4 1 wrong repaired",
      "data-001 20 21 1 wrong repaired",
      "parity-000 39 40 1 wrong repaired",
      "parity-000 40 41 1 wrong less-certain",
    ]
}

test "failing columns are listed, and cast doubt on the changes beside them" {
  expect lines_of([window_at(10, :doubtful, 0, [1], failing: [4, 8])])
    == ["data-000 11 12 1 wrong doubtful", "unknown 14 19 2 unresolved unrepaired"]
}

test "the summary adds up each shard's faults" {
  var map = DamageMap(two_and_two)
  _ = map.add(window_at(0, :doubtful, 3, [1], failing: [2]))
  _ = map.add(window_at(10, :repaired, 0, [1, 2]))
  _ = map.add(window_at(50, :repaired, 0, [7]))
  expect map.has(:doubtful) and not map.has(:less_certain)
  expect map.summary().lines() == [
    "data-000: 3 wrong bytes, repaired",
    "parity-001: 1 wrong byte, doubtful",
    "unknown: 1 unresolved column, unrepaired",
  ]
}
