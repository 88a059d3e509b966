// The `encode` and `age` commands.
import random
import server/scenarios { CommandResult, read_file, read_file_bytes, run_command, write_file }
import ./helpers { age, names, shard, shards, trouble, with_archive }

test "encode splits a file in order, pads it and adds parity" with scenarios {
  with_archive(0, () => {
    write_file("five", [1, 2, 4, 8, 16])
    expect run_command("encode five --out discs --data 4 --parity 1") == CommandResult {}
    expect read_file_bytes("discs/data-000") == [1, 2]
    expect read_file_bytes("discs/data-002") == [16, 0]
    expect read_file_bytes("discs/data-003") == [0, 0]
    expect read_file_bytes("discs/parity-000") == [21, 10]
    expect read_file("discs/archive.json")
      == `{"code":{"data_shards":4,"parity_shards":1},"content_bytes":5}` + "\n"
  })
}

test "encode refuses a folder that exists, a bad input and too many shards" with scenarios {
  with_archive(1, () => {
    expect run_command("encode scans --out sound") == trouble(`"sound": it already exists`)
    expect run_command("encode nothing --out new") == trouble(`"nothing": no such file or folder`)
    expect run_command("encode sound --out new") == trouble(`"sound": it's a folder`)
    expect run_command("encode scans --out new --data 250").stderr.contains("more than 255 shards")
  })
}

test "age spoils just the bytes that it's asked to, in a copy" with scenarios {
  with_archive(20, () => {
    before = shards("sound")
    expect run_command("age sound data-001 parity-003 --start 5 --length 9 --out aged")
      == CommandResult {}
    expect shards("sound") == before
    for index, bytes in shards("aged") {
      for at, byte in bytes {
        expect (byte != before[index][at]) == (index is 1 | 7 and 5 <= at < 14)
      }
    }
  })
}

test "aging a disc a second time doesn't heal it" with scenarios {
  with_archive(20, () => {
    age("sound data-001 --out once")
    age("once data-001 --out twice")
    expect shard("twice", "data-001") != shard("sound", "data-001")
  })
}

test "discs that are aged one at a time are exposed together" with scenarios {
  with_archive(20, () => {
    age("sound data-000 --out one")
    age("one data-001 --out two")
    age("two data-002 --out three")
    expect run_command("repair three --out fixed").exit_code == 3
    expect shards("fixed") == shards("sound")
  })
}

test "after any runs of age, its discs are spoiled, and each in its own way" (seed: u32)
    with scenarios {
  var rng = random.new(seed)
  victims = rng.sample(names, 3)
  with_archive(64, () => {
    var folder = "sound", aged = Set<Text>()
    for step in 0..rng.between(1, 5) {
      chosen = rng.sample(victims, rng.between(1, 3))
      age("{folder} {chosen.join(" ")} --seed {rng.below(2)} --out aged-{step}")
      folder = "aged-{step}"
      aged.extend(chosen)
    }

    // A byte that's spoiled again may come right by chance, but most of them can't.
    for name in aged {
      (before, after) = (shard("sound", name), shard(folder, name))
      expect List.filled_by(64, at => before[at] != after[at]).count(differs => differs) > 48
    }

    expect run_command("repair {folder} --out fixed").exit_code == if aged.size < 3 { 0 } else { 3 }
    expect shards("fixed") == shards("sound")
  })
}

test "age refuses damage that the archive has no place for" with scenarios {
  with_archive(20, () => {
    expect run_command("age sound data-004 --out aged")
      == trouble("the archive has no shard named data-004")
    expect run_command("age sound data-000 --start 15 --length 6 --out aged")
      == trouble("the damage doesn't fit in a shard, which has 20 bytes")
    write_file("sound/data-002", "short")
    expect run_command("age sound data-000 --out aged")
      == trouble("an archive can't be aged if a shard is missing or has the wrong size")
  })
}
