// These tests run the real main on a simulated machine.
import random
import server/scenarios { CommandResult, read_file, read_file_bytes, run_command, write_file }

const names: List<Text> = [
  "data-000", "data-001", "data-002", "data-003",
  "parity-000", "parity-001", "parity-002", "parity-003",
]

// Runs a test on a machine whose folder "sound" has 4 data and 4 parity shards of this size.
fn with_archive(shard_bytes: Size, scene: fn()) {
  var rng = random.new(1)
  scans = rng.bytes(4 * shard_bytes)
  scenarios.run(main, autostart: false, files: [("scans", scans)], () => {
    expect run_command("encode scans --out sound --data 4 --parity 4") == CommandResult {}
    scene()
  })
}

fn shard(folder: Str, name: Str) -> List<u8> {
  read_file_bytes("{folder}/{name}") else panic("the shard is missing")
}

fn shards(folder: Str) -> List<List<u8>> { names.map(name => shard(folder, name)) }

fn trouble(message: Str) -> CommandResult {
  CommandResult { exit_code: 2, stderr: "wrongdisc: {message}\n" }
}

test "encode splits a file in order, pads it and adds parity" with scenarios {
  with_archive(0, () => {
    write_file("five", [1, 2, 4, 8, 16])
    expect run_command("encode five --out discs --data 4 --parity 1") == CommandResult {}
    expect read_file_bytes("discs/data-000") == [1, 2]
    expect read_file_bytes("discs/data-002") == [16, 0]
    expect read_file_bytes("discs/data-003") == [0, 0]
    expect read_file_bytes("discs/parity-000") == [21, 10]
    expect read_file("discs/archive.json")
      == `{"code":{"data_shards":4,"parity_shards":1},"content_bytes":5}` + "\n"
  })
}

test "encode refuses a folder that exists, a bad input and too many shards" with scenarios {
  with_archive(1, () => {
    expect run_command("encode scans --out sound") == trouble(`"sound": it already exists`)
    expect run_command("encode nothing --out new") == trouble(`"nothing": no such file or folder`)
    expect run_command("encode sound --out new") == trouble(`"sound": it's a folder`)
    expect run_command("encode scans --out new --data 250").stderr.contains("more than 255 shards")
  })
}

test "age spoils just the bytes that it's asked to, in a copy" with scenarios {
  with_archive(20, () => {
    before = shards("sound")
    expect run_command("age sound data-001 parity-003 --start 5 --length 9 --out aged")
      == CommandResult {}
    expect shards("sound") == before
    for index, bytes in shards("aged") {
      for at, byte in bytes {
        expect (byte != before[index][at]) == (index is 1 | 7 and 5 <= at < 14)
      }
    }
  })
}

test "age refuses damage that the archive has no place for" with scenarios {
  with_archive(20, () => {
    expect run_command("age sound data-004 --out aged")
      == trouble("the archive has no shard named data-004")
    expect run_command("age sound data-000 --start 15 --length 6 --out aged")
      == trouble("the damage doesn't fit in a shard, which has 20 bytes")
    write_file("sound/data-002", "short")
    expect run_command("age sound data-000 --out aged")
      == trouble("an archive can't be aged if a shard is missing or has the wrong size")
  })
}
