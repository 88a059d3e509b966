// Repairs that meet a crash, a failing disk or a rival run.
import server/scenarios {
  check_concurrent, power_loss, read_file, read_file_bytes, run_command, write_file,
}
import ./helpers { age, map_lines, shard, shards, with_archive }

test "whatever fails, the originals stay, and a copy that has a manifest is whole" with scenarios {
  with_archive(40, () => {
    age("sound data-001 --out aged")
    before = shards("aged")
    outcome = simulate(() => run_command("repair aged --out fixed"))
    power_loss()

    expect shards("aged") == before
    if outcome.exit_code == 0 or read_file_bytes("fixed/archive.json") is not none {
      expect read_file("fixed/archive.json") == read_file("sound/archive.json")
      expect shards("fixed") == shards("sound")
      expect map_lines() == ["data-001 0 40 40 wrong repaired"]
    }
  })
}

// Each short shard starts a new stripe, and the cores share the copy's files.
test "whatever fails, a finished copy of several stripes is whole and in order" with scenarios {
  with_archive(40, () => {
    age("sound data-001 --out aged")
    write_file("aged/data-002", shard("sound", "data-002")[..10])
    write_file("aged/parity-003", shard("sound", "parity-003")[..25])
    before = shards("aged")
    outcome = simulate(() => run_command("repair aged --out fixed"))
    power_loss()

    expect shards("aged") == before
    if outcome.exit_code == 0 or read_file_bytes("fixed/archive.json") is not none {
      expect shards("fixed") == shards("sound")
      expect map_lines() == [
        "data-001 0 10 10 wrong repaired",
        "data-001 10 25 15 wrong repaired",
        "data-002 10 25 15 missing repaired",
        "data-001 25 40 15 wrong repaired",
        "data-002 25 40 15 missing repaired",
        "parity-003 25 40 15 missing repaired",
      ]
    }
  })
}

test "of two repairs into one folder, only one goes ahead" with scenarios {
  with_archive(10, () => {
    age("sound data-001 --out aged")
    check_concurrent("repair aged --out fixed", "repair sound --out fixed")
  })
}
