// These tests run the real main on a simulated machine.
import random
import server/scenarios {
  CommandResult, check_concurrent, power_loss, read_file, read_file_bytes, run_command, write_file,
}
import ./scenes/helpers {
  age, copy_in, map_lines, names, no_damage, repaired, shard, shards, trouble, with_archive,
}

test "encode splits a file in order, pads it and adds parity" with scenarios {
  with_archive(0, () => {
    write_file("five", [1, 2, 4, 8, 16])
    expect run_command("encode five --out discs --data 4 --parity 1") == CommandResult {}
    expect read_file_bytes("discs/data-000") == [1, 2]
    expect read_file_bytes("discs/data-002") == [16, 0]
    expect read_file_bytes("discs/data-003") == [0, 0]
    expect read_file_bytes("discs/parity-000") == [21, 10]
    expect read_file("discs/archive.json")
      == `{"code":{"data_shards":4,"parity_shards":1},"content_bytes":5}` + "\n"
  })
}

test "encode refuses a folder that exists, a bad input and too many shards" with scenarios {
  with_archive(1, () => {
    expect run_command("encode scans --out sound") == trouble(`"sound": it already exists`)
    expect run_command("encode nothing --out new") == trouble(`"nothing": no such file or folder`)
    expect run_command("encode sound --out new") == trouble(`"sound": it's a folder`)
    expect run_command("encode scans --out new --data 250").stderr.contains("more than 255 shards")
  })
}

test "age spoils just the bytes that it's asked to, in a copy" with scenarios {
  with_archive(20, () => {
    before = shards("sound")
    expect run_command("age sound data-001 parity-003 --start 5 --length 9 --out aged")
      == CommandResult {}
    expect shards("sound") == before
    for index, bytes in shards("aged") {
      for at, byte in bytes {
        expect (byte != before[index][at]) == (index is 1 | 7 and 5 <= at < 14)
      }
    }
  })
}

test "aging a disc a second time doesn't heal it" with scenarios {
  with_archive(20, () => {
    age("sound data-001 --out once")
    age("once data-001 --out twice")
    expect shard("twice", "data-001") != shard("sound", "data-001")
  })
}

test "discs that are aged one at a time are exposed together" with scenarios {
  with_archive(20, () => {
    age("sound data-000 --out one")
    age("one data-001 --out two")
    age("two data-002 --out three")
    expect run_command("repair three --out fixed").exit_code == 3
    expect shards("fixed") == shards("sound")
  })
}

test "after any runs of age, its discs are spoiled, and each in its own way" (seed: u32)
    with scenarios {
  var rng = random.new(seed)
  victims = rng.sample(names, 3)
  with_archive(64, () => {
    var folder = "sound", aged = Set<Text>()
    for step in 0..rng.between(1, 5) {
      chosen = rng.sample(victims, rng.between(1, 3))
      age("{folder} {chosen.join(" ")} --seed {rng.below(2)} --out aged-{step}")
      folder = "aged-{step}"
      aged.extend(chosen)
    }

    // A byte that's spoiled again may come right by chance, but most of them can't.
    for name in aged {
      (before, after) = (shard("sound", name), shard(folder, name))
      expect List.filled_by(64, at => before[at] != after[at]).count(differs => differs) > 48
    }

    expect run_command("repair {folder} --out fixed").exit_code == if aged.size < 3 { 0 } else { 3 }
    expect shards("fixed") == shards("sound")
  })
}

test "age refuses damage that the archive has no place for" with scenarios {
  with_archive(20, () => {
    expect run_command("age sound data-004 --out aged")
      == trouble("the archive has no shard named data-004")
    expect run_command("age sound data-000 --start 15 --length 6 --out aged")
      == trouble("the damage doesn't fit in a shard, which has 20 bytes")
    write_file("sound/data-002", "short")
    expect run_command("age sound data-000 --out aged")
      == trouble("an archive can't be aged if a shard is missing or has the wrong size")
  })
}

test "a sound archive is copied, with an empty map" with scenarios {
  with_archive(each(0, 1, 100), () => {
    expect run_command("repair sound --out fixed") == no_damage()
    expect shards("fixed") == shards("sound")
    expect read_file("fixed/archive.json") == read_file("sound/archive.json")
    expect read_file("fixed/damage-map.tsv") == "shard\tstart\tend\tcount\tfault\tstatus\n"
  })
}

test "damage within the limit is repaired with any window, and the originals stay" with scenarios {
  window = each(1, 7, 100, 1 << 56)
  with_archive(100, () => {
    age("sound data-001 parity-002 --start 30 --length 50 --out aged")
    before = shards("aged")
    expect run_command("repair aged --out fixed --window {window}")
      == repaired(["data-001: 50 wrong bytes, repaired", "parity-002: 50 wrong bytes, repaired"])

    expect map_lines() == ["data-001 30 80 50 wrong repaired", "parity-002 30 80 50 wrong repaired"]
    expect shards("fixed") == shards("sound") and shards("aged") == before
  })
}

test "hopeless damage is left alone and mapped, and doesn't stop other repairs" with scenarios {
  with_archive(100, () => {
    age("sound data-000 data-001 data-002 data-003 --length 20 --out heavy")
    age("heavy parity-000 --start 60 --out aged")
    expect run_command("repair aged --out fixed --window 50").exit_code == 1
    expect map_lines()
      == ["unknown 0 20 20 unresolved unrepaired", "parity-000 60 100 40 wrong repaired"]
    expect shards("fixed") == shards("heavy")
  })
}

test "whatever fails, the originals stay, and a copy that has a manifest is whole" with scenarios {
  with_archive(40, () => {
    age("sound data-001 --out aged")
    before = shards("aged")
    outcome = simulate(() => run_command("repair aged --out fixed"))
    power_loss()

    expect shards("aged") == before
    if outcome.exit_code == 0 or read_file_bytes("fixed/archive.json") is not none {
      expect read_file("fixed/archive.json") == read_file("sound/archive.json")
      expect shards("fixed") == shards("sound")
      expect map_lines() == ["data-001 0 40 40 wrong repaired"]
    }
  })
}

// Each short shard starts a new stripe, and the cores share the copy's files.
test "whatever fails, a finished copy of several stripes is whole and in order" with scenarios {
  with_archive(40, () => {
    age("sound data-001 --out aged")
    write_file("aged/data-002", shard("sound", "data-002")[..10])
    write_file("aged/parity-003", shard("sound", "parity-003")[..25])
    before = shards("aged")
    outcome = simulate(() => run_command("repair aged --out fixed"))
    power_loss()

    expect shards("aged") == before
    if outcome.exit_code == 0 or read_file_bytes("fixed/archive.json") is not none {
      expect shards("fixed") == shards("sound")
      expect map_lines() == [
        "data-001 0 10 10 wrong repaired",
        "data-001 10 25 15 wrong repaired",
        "data-002 10 25 15 missing repaired",
        "data-001 25 40 15 wrong repaired",
        "data-002 25 40 15 missing repaired",
        "parity-003 25 40 15 missing repaired",
      ]
    }
  })
}

test "of two repairs into one folder, only one goes ahead" with scenarios {
  with_archive(10, () => {
    age("sound data-001 --out aged")
    check_concurrent("repair aged --out fixed", "repair sound --out fixed")
  })
}

test "a file is encoded, aged and repaired, and the copy can't be overwritten" with scenarios {
  with_archive(0, () => {
    write_file("leaf", "Leaf 7 of the Golden Light Sutra.")
    expect run_command("encode leaf --data 2 --parity 4 --out discs") == CommandResult {}
    age("discs data-000 parity-001 --start 3 --length 9 --out aged")
    expect run_command("repair aged --out fixed")
      == repaired(["data-000: 9 wrong bytes, repaired", "parity-001: 9 wrong bytes, repaired"])

    before = copy_in("fixed")
    expect before[..6] == (names[..2] + names[4..]).map(name => shard("discs", name))
    expect run_command("repair discs --out fixed") == trouble(`"fixed": it already exists`)
    expect copy_in("fixed") == before
  })
}
