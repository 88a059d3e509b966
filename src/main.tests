// These tests run the real main on a simulated machine, for its plainest repairs. The others are in
// scenes/, with a file for each subject.
import server/scenarios { CommandResult, read_file, run_command, write_file }
import ./scenes/helpers {
  age, copy_in, map_lines, names, no_damage, repaired, shard, shards, trouble, with_archive,
}

test "a sound archive is copied, with an empty map" with scenarios {
  with_archive(each(0, 1, 100), () => {
    expect run_command("repair sound --out fixed") == no_damage()
    expect shards("fixed") == shards("sound")
    expect read_file("fixed/archive.json") == read_file("sound/archive.json")
    expect read_file("fixed/damage-map.tsv") == "shard\tstart\tend\tcount\tfault\tstatus\n"
  })
}

test "damage within the limit is repaired with any window, and the originals stay" with scenarios {
  window = each(1, 7, 100, 1 << 56)
  with_archive(100, () => {
    age("sound data-001 parity-002 --start 30 --length 50 --out aged")
    before = shards("aged")
    expect run_command("repair aged --out fixed --window {window}")
      == repaired(["data-001: 50 wrong bytes, repaired", "parity-002: 50 wrong bytes, repaired"])

    expect map_lines() == ["data-001 30 80 50 wrong repaired", "parity-002 30 80 50 wrong repaired"]
    expect shards("fixed") == shards("sound") and shards("aged") == before
  })
}

test "hopeless damage is left alone and mapped, and doesn't stop other repairs" with scenarios {
  with_archive(100, () => {
    age("sound data-000 data-001 data-002 data-003 --length 20 --out heavy")
    age("heavy parity-000 --start 60 --out aged")
    expect run_command("repair aged --out fixed --window 50").exit_code == 1
    expect map_lines()
      == ["unknown 0 20 20 unresolved unrepaired", "parity-000 60 100 40 wrong repaired"]
    expect shards("fixed") == shards("heavy")
  })
}

test "a file is encoded, aged and repaired, and the copy can't be overwritten" with scenarios {
  with_archive(0, () => {
    write_file("leaf", "Leaf 7 of the Golden Light Sutra.")
    expect run_command("encode leaf --data 2 --parity 4 --out discs") == CommandResult {}
    age("discs data-000 parity-001 --start 3 --length 9 --out aged")
    expect run_command("repair aged --out fixed")
      == repaired(["data-000: 9 wrong bytes, repaired", "parity-001: 9 wrong bytes, repaired"])

    before = copy_in("fixed")
    expect before[..6] == (names[..2] + names[4..]).map(name => shard("discs", name))
    expect run_command("repair discs --out fixed") == trouble(`"fixed": it already exists`)
    expect copy_in("fixed") == before
  })
}
