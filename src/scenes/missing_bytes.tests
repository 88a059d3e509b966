// Shards that are missing, short or too long, and the statuses that their bytes get.
import random
import server/scenarios { read_file_bytes, remove_file, run_command, write_file }
import ../model
import ./helpers {
  age, expect_mended_to, manifest, map_lines, names, repair_and_list, repaired, shard, shards,
  unrepaired, with_archive, with_shards,
}
import ./random_archives { any_window }

// Until it ends, the short shard is needed to locate the wrong one.
test "shards that are missing, short or too long are put right" with scenarios {
  with_archive(100, () => {
    age("sound data-002 --length 40 --out aged")
    remove_file("aged/data-000")
    remove_file("aged/data-001")
    write_file("aged/parity-000", shard("sound", "parity-000")[..40])
    write_file("aged/parity-003", shard("sound", "parity-003") + [1, 2])
    expect run_command("repair aged --out fixed").exit_code == 0
    expect shards("fixed") == shards("sound")
    expect map_lines() == [
      "data-000 0 40 40 missing repaired",
      "data-001 0 40 40 missing repaired",
      "data-002 0 40 40 wrong repaired",
      "data-000 40 100 60 missing repaired",
      "data-001 40 100 60 missing repaired",
      "parity-000 40 100 60 missing repaired",
      "parity-003 100 102 2 surplus repaired",
    ]
  })
}

test "wrong, missing and surplus bytes each get a total" with scenarios {
  contents = [
    "ZZZZZZZZZZZZ",
    "ee?eeeeeeeee",
    "KKKKKKK",
    "000000000000",
    "------------",
    "iiiiiiiiiiiixyz",
  ]

  with_shards(contents, () => {
    expect run_command("repair aged --out fixed") == repaired([
      "data-001: 1 wrong byte, repaired",
      "parity-000: 5 missing bytes, repaired",
      "parity-003: 3 surplus bytes, repaired",
    ])

    expect_mended_to("ZeK0-i")
  })
}

test "with as many shards missing as there's parity, the rebuild is unchecked" with scenarios {
  with_archive(10, () => {
    for name in names[..4] { remove_file("sound/{name}") }
    expect run_command("repair sound --out fixed").exit_code == 3
    expect map_lines() == names[..4].map(name => "{name} 0 10 10 missing unchecked")
    expect shards("fixed")[..4].join([]) == read_file_bytes("scans")
  })
}

test "with more shards missing than there's parity, the copy has zeros for them" with scenarios {
  with_archive(10, () => {
    survivors = copy shards("sound")[5..]
    for name in names[..5] { remove_file("sound/{name}") }
    expect run_command("repair sound --out fixed").exit_code == 1
    expect map_lines()
      == names[..5].map(name => "{name} 0 10 10 missing unrepaired")
        + ["unknown 0 10 10 unresolved unrepaired"]
    expect shards("fixed") == List.filled(5, List.filled(10, u8(0))) + survivors
  })
}

test "missing bytes are less certain, doubtful or unrepaired, as their columns are" with scenarios {
  contents = [
    "",
    "nnJ#%RUnnns|6WIlnnnnnnnnnn",
    "KK}RZ|QKKKwN&QQuKKKKKKKKKK",
    "AA2#vtIAAAXML?vAAAAAAAAAAA",
    "uuuuuuuuuuuuuuu9(hD,tpgCDR",
    "444444444444444M6L|l_\{Vltr",
    "rrrrrrrrrrrrrrrr^Hycz}fh3O",
  ]

  with_shards(contents, () => {
    expect run_command("repair aged --out fixed") == unrepaired([
      "data-000: 23 missing bytes, less-certain",
      "data-000: 2 missing bytes, doubtful",
      "data-000: 1 missing byte, unrepaired",
      "data-001: 10 wrong bytes, less-certain",
      "parity-000: 10 wrong bytes, less-certain",
      "parity-001: 10 wrong bytes, less-certain",
      "parity-002: 10 wrong bytes, less-certain",
      "parity-003: 10 wrong bytes, less-certain",
      "parity-004: 10 wrong bytes, less-certain",
      "unknown: 1 unresolved column, unrepaired",
    ])

    expect_mended_to("WnKAu4r", but_for: [(15, 16)])
    expect map_lines().filter(line => line.starts_with("data-000")) == [
      "data-000 0 2 2 missing doubtful",
      "data-000 2 15 13 missing less-certain",
      "data-000 15 16 1 missing unrepaired",
      "data-000 16 26 10 missing less-certain",
    ]
  })
}

test "missing bytes that weren't rebuilt are unrepaired, amid doubtful ones" with scenarios {
  contents = ["", "eee9t>eeeeee", "KKKRmSKKKKKK", "000nHy000000", "------------", "iiiiiiiiiiii"]
  with_shards(contents, () => {
    expect run_command("repair aged --out fixed") == unrepaired([
      "data-000: 9 missing bytes, doubtful",
      "data-000: 3 missing bytes, unrepaired",
      "unknown: 3 unresolved columns, unrepaired",
    ])

    expect_mended_to("ZeK0-i", but_for: [(3, 6)])
    expect map_lines()[..2]
      == ["data-000 0 12 9 missing doubtful", "data-000 3 6 3 missing unrepaired"]
    expect repair_and_list().stdout.contains("\nsuspect: 0 up to 24\n")
  })
}

// This goes by the copy's bytes, and not by the model. Every column that's rebuilt checks.
test "missing bytes are unrepaired just where the copy's columns still fail" (seed: u32)
    with scenarios {
  var rng = random.new(seed)
  with_archive(60, () => {
    order = rng.sample(names, 8)
    start = rng.below(60)
    age("sound {order[1..5].join(" ")} --start {start} --length {rng.below(60 - start)} --out aged")
    size = rng.below(2) * rng.below(60)
    write_file("aged/{order[0]}", shard("sound", order[0])[..size])
    _ = run_command("repair aged --out fixed --window {any_window(edit rng)}")

    copies = shards("fixed")
    failing = List.filled_by(60 - size, i => size + i).filter(at => {
      model.smallest_explanations([copies.map(bytes => bytes[at])], 4, []) != [[]]
    })

    var listed = List<Int>()
    for line in map_lines().filter(line => line.ends_with("missing unrepaired")) {
      [first, end, count] = line.words().filter_map(word => word.to_int()) else panic("bad line")
      within = failing.filter(at => first <= at < end)
      expect within.size == count and within.first() == first and within.last() == end - 1
      listed += within
    }

    expect listed == failing
  })
}

test "a shard's unrepaired bytes have one total, however their columns were lost" with scenarios {
  contents = ["", "eeeKn-eeee", "KKKa9bKKKK", "000p^\{0000", "----------", "iiiiiiiiiiii"]
  with_shards(contents, () => {
    write_file("aged/archive.json", manifest(2, 4, 24))
    expect run_command("repair aged --out fixed") == unrepaired([
      "data-000: 7 missing bytes, doubtful",
      "data-000: 5 missing bytes, unrepaired",
      "data-001: 2 missing bytes, unrepaired",
      "parity-000: 2 missing bytes, unrepaired",
      "parity-001: 2 missing bytes, unrepaired",
      "parity-002: 2 missing bytes, unrepaired",
      "unknown: 5 unresolved columns, unrepaired",
    ])
  })
}

test "unresolved columns have one total, whether too much was wrong or missing" with scenarios {
  with_archive(1200, () => {
    age("sound {names[..5].join(" ")} --start 100 --length 50 --out aged")
    for name in names[..5] { write_file("aged/{name}", shard("aged", name)[..200]) }
    expect run_command("repair aged --out fixed") == unrepaired([
      "data-000: 1,000 missing bytes, unrepaired",
      "data-001: 1,000 missing bytes, unrepaired",
      "data-002: 1,000 missing bytes, unrepaired",
      "data-003: 1,000 missing bytes, unrepaired",
      "parity-000: 1,000 missing bytes, unrepaired",
      "unknown: 1,050 unresolved columns, unrepaired",
    ])
  })
}
