// These tests run the real main on a simulated machine.
import random
import server/scenarios {
  CommandResult, check_concurrent, power_loss, read_file, read_file_bytes, remove_file, run_command,
  write_file,
}
import ./model
import ./scenes/helpers {
  age, copy_in, expect_mended_to, less_certain, manifest, map_lines, names, no_damage,
  repair_and_list, repaired, shard, shards, trouble, unrepaired, with_archive, with_shards,
}
import ./scenes/random_archives { any_window }

test "encode splits a file in order, pads it and adds parity" with scenarios {
  with_archive(0, () => {
    write_file("five", [1, 2, 4, 8, 16])
    expect run_command("encode five --out discs --data 4 --parity 1") == CommandResult {}
    expect read_file_bytes("discs/data-000") == [1, 2]
    expect read_file_bytes("discs/data-002") == [16, 0]
    expect read_file_bytes("discs/data-003") == [0, 0]
    expect read_file_bytes("discs/parity-000") == [21, 10]
    expect read_file("discs/archive.json")
      == `{"code":{"data_shards":4,"parity_shards":1},"content_bytes":5}` + "\n"
  })
}

test "encode refuses a folder that exists, a bad input and too many shards" with scenarios {
  with_archive(1, () => {
    expect run_command("encode scans --out sound") == trouble(`"sound": it already exists`)
    expect run_command("encode nothing --out new") == trouble(`"nothing": no such file or folder`)
    expect run_command("encode sound --out new") == trouble(`"sound": it's a folder`)
    expect run_command("encode scans --out new --data 250").stderr.contains("more than 255 shards")
  })
}

test "age spoils just the bytes that it's asked to, in a copy" with scenarios {
  with_archive(20, () => {
    before = shards("sound")
    expect run_command("age sound data-001 parity-003 --start 5 --length 9 --out aged")
      == CommandResult {}
    expect shards("sound") == before
    for index, bytes in shards("aged") {
      for at, byte in bytes {
        expect (byte != before[index][at]) == (index is 1 | 7 and 5 <= at < 14)
      }
    }
  })
}

test "aging a disc a second time doesn't heal it" with scenarios {
  with_archive(20, () => {
    age("sound data-001 --out once")
    age("once data-001 --out twice")
    expect shard("twice", "data-001") != shard("sound", "data-001")
  })
}

test "discs that are aged one at a time are exposed together" with scenarios {
  with_archive(20, () => {
    age("sound data-000 --out one")
    age("one data-001 --out two")
    age("two data-002 --out three")
    expect run_command("repair three --out fixed").exit_code == 3
    expect shards("fixed") == shards("sound")
  })
}

test "after any runs of age, its discs are spoiled, and each in its own way" (seed: u32)
    with scenarios {
  var rng = random.new(seed)
  victims = rng.sample(names, 3)
  with_archive(64, () => {
    var folder = "sound", aged = Set<Text>()
    for step in 0..rng.between(1, 5) {
      chosen = rng.sample(victims, rng.between(1, 3))
      age("{folder} {chosen.join(" ")} --seed {rng.below(2)} --out aged-{step}")
      folder = "aged-{step}"
      aged.extend(chosen)
    }

    // A byte that's spoiled again may come right by chance, but most of them can't.
    for name in aged {
      (before, after) = (shard("sound", name), shard(folder, name))
      expect List.filled_by(64, at => before[at] != after[at]).count(differs => differs) > 48
    }

    expect run_command("repair {folder} --out fixed").exit_code == if aged.size < 3 { 0 } else { 3 }
    expect shards("fixed") == shards("sound")
  })
}

test "age refuses damage that the archive has no place for" with scenarios {
  with_archive(20, () => {
    expect run_command("age sound data-004 --out aged")
      == trouble("the archive has no shard named data-004")
    expect run_command("age sound data-000 --start 15 --length 6 --out aged")
      == trouble("the damage doesn't fit in a shard, which has 20 bytes")
    write_file("sound/data-002", "short")
    expect run_command("age sound data-000 --out aged")
      == trouble("an archive can't be aged if a shard is missing or has the wrong size")
  })
}

test "a sound archive is copied, with an empty map" with scenarios {
  with_archive(each(0, 1, 100), () => {
    expect run_command("repair sound --out fixed") == no_damage()
    expect shards("fixed") == shards("sound")
    expect read_file("fixed/archive.json") == read_file("sound/archive.json")
    expect read_file("fixed/damage-map.tsv") == "shard\tstart\tend\tcount\tfault\tstatus\n"
  })
}

test "damage within the limit is repaired with any window, and the originals stay" with scenarios {
  window = each(1, 7, 100, 1 << 56)
  with_archive(100, () => {
    age("sound data-001 parity-002 --start 30 --length 50 --out aged")
    before = shards("aged")
    expect run_command("repair aged --out fixed --window {window}")
      == repaired(["data-001: 50 wrong bytes, repaired", "parity-002: 50 wrong bytes, repaired"])

    expect map_lines() == ["data-001 30 80 50 wrong repaired", "parity-002 30 80 50 wrong repaired"]
    expect shards("fixed") == shards("sound") and shards("aged") == before
  })
}

test "missing bytes are less certain, doubtful or unrepaired, as their columns are" with scenarios {
  contents = [
    "",
    "nnJ#%RUnnns|6WIlnnnnnnnnnn",
    "KK}RZ|QKKKwN&QQuKKKKKKKKKK",
    "AA2#vtIAAAXML?vAAAAAAAAAAA",
    "uuuuuuuuuuuuuuu9(hD,tpgCDR",
    "444444444444444M6L|l_\{Vltr",
    "rrrrrrrrrrrrrrrr^Hycz}fh3O",
  ]

  with_shards(contents, () => {
    expect run_command("repair aged --out fixed") == unrepaired([
      "data-000: 23 missing bytes, less-certain",
      "data-000: 2 missing bytes, doubtful",
      "data-000: 1 missing byte, unrepaired",
      "data-001: 10 wrong bytes, less-certain",
      "parity-000: 10 wrong bytes, less-certain",
      "parity-001: 10 wrong bytes, less-certain",
      "parity-002: 10 wrong bytes, less-certain",
      "parity-003: 10 wrong bytes, less-certain",
      "parity-004: 10 wrong bytes, less-certain",
      "unknown: 1 unresolved column, unrepaired",
    ])

    expect_mended_to("WnKAu4r", but_for: [(15, 16)])
    expect map_lines().filter(line => line.starts_with("data-000")) == [
      "data-000 0 2 2 missing doubtful",
      "data-000 2 15 13 missing less-certain",
      "data-000 15 16 1 missing unrepaired",
      "data-000 16 26 10 missing less-certain",
    ]
  })
}

test "missing bytes that weren't rebuilt are unrepaired, amid doubtful ones" with scenarios {
  contents = ["", "eee9t>eeeeee", "KKKRmSKKKKKK", "000nHy000000", "------------", "iiiiiiiiiiii"]
  with_shards(contents, () => {
    expect run_command("repair aged --out fixed") == unrepaired([
      "data-000: 9 missing bytes, doubtful",
      "data-000: 3 missing bytes, unrepaired",
      "unknown: 3 unresolved columns, unrepaired",
    ])

    expect_mended_to("ZeK0-i", but_for: [(3, 6)])
    expect map_lines()[..2]
      == ["data-000 0 12 9 missing doubtful", "data-000 3 6 3 missing unrepaired"]
    expect repair_and_list().stdout.contains("\nsuspect: 0 up to 24\n")
  })
}

test "a shard's unrepaired bytes have one total, however their columns were lost" with scenarios {
  contents = ["", "eeeKn-eeee", "KKKa9bKKKK", "000p^\{0000", "----------", "iiiiiiiiiiii"]
  with_shards(contents, () => {
    write_file("aged/archive.json", manifest(2, 4, 24))
    expect run_command("repair aged --out fixed") == unrepaired([
      "data-000: 7 missing bytes, doubtful",
      "data-000: 5 missing bytes, unrepaired",
      "data-001: 2 missing bytes, unrepaired",
      "parity-000: 2 missing bytes, unrepaired",
      "parity-001: 2 missing bytes, unrepaired",
      "parity-002: 2 missing bytes, unrepaired",
      "unknown: 5 unresolved columns, unrepaired",
    ])
  })
}

test "doubtful and unresolved columns are suspect in each data shard" with scenarios {
  contents = [
    "Apj3Rrauo+r$aDk@;ajkaUv6@v6gT$ZZZ",
    "z+7p(I&E`qTYUn[4Q/'4c>D\{ZuIXdTeee",
    "nPioXo@O|&Frz~7~Mjnm0x>vnEG2+bKKK",
    "000000000v00000000000000000000000",
    "--------------------------------/",
    "iiiiiiiiiiiiiiiiiiiiaiiiiiiiiiiii",
  ]

  with_shards(contents, () => {
    expect repair_and_list() == unrepaired([
      "data-000: 28 wrong bytes, less-certain",
      "data-001: 28 wrong bytes, less-certain",
      "parity-000: 28 wrong bytes, less-certain",
      "parity-002: 1 wrong byte, doubtful",
      "unknown: 2 unresolved columns, unrepaired",
      "suspect: 9 up to 10",
      "suspect: 20 up to 21",
      "suspect: 32 up to 33",
      "suspect: 42 up to 43",
      "suspect: 53 up to 54",
      "suspect: 65 up to 66",
    ])

    expect repair_and_list("--whole-windows") == unrepaired([
      "parity-002: 1 wrong byte, doubtful",
      "unknown: 30 unresolved columns, unrepaired",
      "suspect: 0 up to 30",
      "suspect: 32 up to 63",
      "suspect: 65 up to 66",
    ])
  })
}

test "less certain repairs aren't suspect" with scenarios {
  contents = [
    "O+W6%HYX2(ZZZZZZZZZZ",
    "rs(SpMkFdAeeeeeeeeee",
    "'J#,0qi'<XKKKKKKKKKK",
    "0000000000IsE7}(OL00",
    "----------R5TT_gUw--",
    "iiiiiiiiiiq|l0tdEZii",
  ]

  with_shards(contents, () => {
    expect repair_and_list() == less_certain([
      "data-000: 10 wrong bytes, less-certain",
      "data-001: 10 wrong bytes, less-certain",
      "parity-000: 10 wrong bytes, less-certain",
      "parity-001: 8 wrong bytes, less-certain",
      "parity-002: 8 wrong bytes, less-certain",
      "parity-003: 8 wrong bytes, less-certain",
    ])
  })
}

test "a suspect run carries on into the next shard, but not the padding" with scenarios {
  contents = [
    "vAN$XoK%Sspu4*vuM`P\{PrZZ",
    "IZeeeeeeeeeeeeeeeeeeee~/",
    "DgFc%p*\{%SCu_IpqL9R:LS0q",
    "Jk00000000000000000000MN",
    "--qEJT1&m|4Ke@xFBM;\{[x--",
    "iiiiiiiiiiiiiiiiiiiiii\{?",
  ]

  with_shards(contents, padding: 1, () => {
    expect repair_and_list() == unrepaired([
      "data-000: 20 wrong bytes, less-certain",
      "parity-000: 20 wrong bytes, less-certain",
      "parity-002: 20 wrong bytes, less-certain",
      "unknown: 4 unresolved columns, unrepaired",
      "suspect: 0 up to 2",
      "suspect: 22 up to 26",
      "suspect: 46 up to 47",
    ])
  })
}

test "all the columns of a map's line are suspect, once, whatever its count" with scenarios {
  contents = [
    "ZZZZZZZZZZ]8-NZZZZZZZZZZZZZZZZ",
    "eeeeeeeeeex>m]eeeeeeeeeeeweeee",
    "KKKKKKKKKKE?2'KKKKKKKKKKKKKKKK",
    "0000000000h<Ln0000000000000000",
    "-------;--------G-------------",
    "iiiiiiiiiiiiiiiiiNiiiiiiiiiiii",
  ]

  with_shards(contents, () => {
    expect repair_and_list() == unrepaired([
      "data-001: 1 wrong byte, doubtful",
      "parity-002: 2 wrong bytes, doubtful",
      "parity-003: 1 wrong byte, doubtful",
      "unknown: 4 unresolved columns, unrepaired",
      "suspect: 7 up to 18",
      "suspect: 25 up to 26",
      "suspect: 37 up to 48",
      "suspect: 55 up to 56",
    ])
  })
}

test "columns that lack too many shards are suspect in the others too" with scenarios {
  contents = [
    "ZZZZZZZZ",
    "eeeeeeeeeeee",
    "KKKKKKKK",
    "00000000",
    "",
    "iiiiiiii",
  ]

  with_shards(contents, () => {
    expect repair_and_list() == unrepaired([
      "data-000: 4 missing bytes, unrepaired",
      "parity-000: 4 missing bytes, unrepaired",
      "parity-001: 4 missing bytes, unrepaired",
      "parity-002: 8 missing bytes, repaired",
      "parity-002: 4 missing bytes, unrepaired",
      "parity-003: 4 missing bytes, unrepaired",
      "unknown: 4 unresolved columns, unrepaired",
      "suspect: 8 up to 12",
      "suspect: 20 up to 24",
    ])
  })
}

test "a suspect run crosses windows, and its offsets have no commas" with scenarios {
  contents = [
    "Z".repeat(505) + "-tOp3XHgE`OvXHX" + "Z".repeat(40),
    "e".repeat(505) + "mW'W6<#atfZl?'^" + "e".repeat(40),
    "K".repeat(505) + "ygGjO@+pG2B('}f" + "K".repeat(40),
    "0".repeat(505) + "=[n)$b39eJBy%hi" + "0".repeat(40),
    "-".repeat(100) + "X" + "-".repeat(459),
    "i".repeat(560),
  ]

  with_shards(contents, () => {
    expect repair_and_list("--window 64") == unrepaired([
      "parity-002: 1 wrong byte, repaired",
      "unknown: 15 unresolved columns, unrepaired",
      "suspect: 505 up to 520",
      "suspect: 1065 up to 1080",
    ])
  })
}

test "a suspect run can span many shards, but not one that's all padding" with scenarios {
  with_archive(0, () => {
    write_file("five", [1, 2, 4, 8, 16])
    expect run_command("encode five --out discs --data 4 --parity 1") == CommandResult {}
    age("discs data-003 --out aged")
    expect run_command("repair aged --out fixed --list-suspect")
      == unrepaired(["unknown: 2 unresolved columns, unrepaired", "suspect: 0 up to 5"])
  })
}

// The second window has a line for every shard, and none touches another. Its last line is the
// earliest, and carries on the run that the first window ends with.
test "a suspect run is joined even across the longest possible region" with scenarios {
  contents = [
    "ZZZZZZZZZZZZZZZqxZ!ZZZZZZZZZZZZZ",
    "eeeeeeeeeeeeeee7Keee!eeeeeeeeeee",
    "KKKKKKKKKKKKKKK#wKKKKK!KKKKKKKKK",
    "000000000000000mR0000000!0000000",
    "--------------------------!-----",
    "iiiiiiiiiiiiiiiiiiiiiiiiiiii!iii",
  ]

  with_shards(contents, () => {
    printed = repair_and_list("--window 16 --whole-windows").stdout
    expect printed.lines().filter_map(line => line.strip_prefix("suspect: ")).first_items(8) == [
      "15 up to 17", "18 up to 19", "20 up to 21", "22 up to 23",
      "24 up to 25", "26 up to 27", "28 up to 29", "47 up to 49",
    ]
  })
}

test "whatever fails, a suspect list that has its closing sentence is whole" with scenarios {
  with_archive(40, () => {
    age("sound data-000 data-001 data-002 data-003 --start 5 --length 20 --out aged")
    whole = run_command("repair aged --out whole --list-suspect")
    expect whole.stdout.count("suspect: ") == 4

    outcome = simulate(() => run_command("repair aged --out fixed --list-suspect"))
    expect whole.stdout.starts_with(outcome.stdout)
    if outcome.exit_code == 1 or outcome.stdout.contains("Some damage") {
      expect outcome.stdout == whole.stdout
    }
  })
}

test "hopeless damage is left alone and mapped, and doesn't stop other repairs" with scenarios {
  with_archive(100, () => {
    age("sound data-000 data-001 data-002 data-003 --length 20 --out heavy")
    age("heavy parity-000 --start 60 --out aged")
    expect run_command("repair aged --out fixed --window 50").exit_code == 1
    expect map_lines()
      == ["unknown 0 20 20 unresolved unrepaired", "parity-000 60 100 40 wrong repaired"]
    expect shards("fixed") == shards("heavy")
  })
}

// Until it ends, the short shard is needed to locate the wrong one.
test "shards that are missing, short or too long are put right" with scenarios {
  with_archive(100, () => {
    age("sound data-002 --length 40 --out aged")
    remove_file("aged/data-000")
    remove_file("aged/data-001")
    write_file("aged/parity-000", shard("sound", "parity-000")[..40])
    write_file("aged/parity-003", shard("sound", "parity-003") + [1, 2])
    expect run_command("repair aged --out fixed").exit_code == 0
    expect shards("fixed") == shards("sound")
    expect map_lines() == [
      "data-000 0 40 40 missing repaired",
      "data-001 0 40 40 missing repaired",
      "data-002 0 40 40 wrong repaired",
      "data-000 40 100 60 missing repaired",
      "data-001 40 100 60 missing repaired",
      "parity-000 40 100 60 missing repaired",
      "parity-003 100 102 2 surplus repaired",
    ]
  })
}

test "with as many shards missing as there's parity, the rebuild is unchecked" with scenarios {
  with_archive(10, () => {
    for name in names[..4] { remove_file("sound/{name}") }
    expect run_command("repair sound --out fixed").exit_code == 3
    expect map_lines() == names[..4].map(name => "{name} 0 10 10 missing unchecked")
    expect shards("fixed")[..4].join([]) == read_file_bytes("scans")
  })
}

test "with more shards missing than there's parity, the copy has zeros for them" with scenarios {
  with_archive(10, () => {
    survivors = copy shards("sound")[5..]
    for name in names[..5] { remove_file("sound/{name}") }
    expect run_command("repair sound --out fixed").exit_code == 1
    expect map_lines()
      == names[..5].map(name => "{name} 0 10 10 missing unrepaired")
        + ["unknown 0 10 10 unresolved unrepaired"]
    expect shards("fixed") == List.filled(5, List.filled(10, u8(0))) + survivors
  })
}

test "unresolved columns have one total, whether too much was wrong or missing" with scenarios {
  with_archive(1200, () => {
    age("sound {names[..5].join(" ")} --start 100 --length 50 --out aged")
    for name in names[..5] { write_file("aged/{name}", shard("aged", name)[..200]) }
    expect run_command("repair aged --out fixed") == unrepaired([
      "data-000: 1,000 missing bytes, unrepaired",
      "data-001: 1,000 missing bytes, unrepaired",
      "data-002: 1,000 missing bytes, unrepaired",
      "data-003: 1,000 missing bytes, unrepaired",
      "parity-000: 1,000 missing bytes, unrepaired",
      "unknown: 1,050 unresolved columns, unrepaired",
    ])
  })
}

test "whatever fails, the originals stay, and a copy that has a manifest is whole" with scenarios {
  with_archive(40, () => {
    age("sound data-001 --out aged")
    before = shards("aged")
    outcome = simulate(() => run_command("repair aged --out fixed"))
    power_loss()

    expect shards("aged") == before
    if outcome.exit_code == 0 or read_file_bytes("fixed/archive.json") is not none {
      expect read_file("fixed/archive.json") == read_file("sound/archive.json")
      expect shards("fixed") == shards("sound")
      expect map_lines() == ["data-001 0 40 40 wrong repaired"]
    }
  })
}

// Each short shard starts a new stripe, and the cores share the copy's files.
test "whatever fails, a finished copy of several stripes is whole and in order" with scenarios {
  with_archive(40, () => {
    age("sound data-001 --out aged")
    write_file("aged/data-002", shard("sound", "data-002")[..10])
    write_file("aged/parity-003", shard("sound", "parity-003")[..25])
    before = shards("aged")
    outcome = simulate(() => run_command("repair aged --out fixed"))
    power_loss()

    expect shards("aged") == before
    if outcome.exit_code == 0 or read_file_bytes("fixed/archive.json") is not none {
      expect shards("fixed") == shards("sound")
      expect map_lines() == [
        "data-001 0 10 10 wrong repaired",
        "data-001 10 25 15 wrong repaired",
        "data-002 10 25 15 missing repaired",
        "data-001 25 40 15 wrong repaired",
        "data-002 25 40 15 missing repaired",
        "parity-003 25 40 15 missing repaired",
      ]
    }
  })
}

test "of two repairs into one folder, only one goes ahead" with scenarios {
  with_archive(10, () => {
    age("sound data-001 --out aged")
    check_concurrent("repair aged --out fixed", "repair sound --out fixed")
  })
}

// This goes by the copy's bytes, and not by the model. Every column that's rebuilt checks.
test "missing bytes are unrepaired just where the copy's columns still fail" (seed: u32)
    with scenarios {
  var rng = random.new(seed)
  with_archive(60, () => {
    order = rng.sample(names, 8)
    start = rng.below(60)
    age("sound {order[1..5].join(" ")} --start {start} --length {rng.below(60 - start)} --out aged")
    size = rng.below(2) * rng.below(60)
    write_file("aged/{order[0]}", shard("sound", order[0])[..size])
    _ = run_command("repair aged --out fixed --window {any_window(edit rng)}")

    copies = shards("fixed")
    failing = List.filled_by(60 - size, i => size + i).filter(at => {
      model.smallest_explanations([copies.map(bytes => bytes[at])], 4, []) != [[]]
    })

    var listed = List<Int>()
    for line in map_lines().filter(line => line.ends_with("missing unrepaired")) {
      [first, end, count] = line.words().filter_map(word => word.to_int()) else panic("bad line")
      within = failing.filter(at => first <= at < end)
      expect within.size == count and within.first() == first and within.last() == end - 1
      listed += within
    }

    expect listed == failing
  })
}

test "a file is encoded, aged and repaired, and the copy can't be overwritten" with scenarios {
  with_archive(0, () => {
    write_file("leaf", "Leaf 7 of the Golden Light Sutra.")
    expect run_command("encode leaf --data 2 --parity 4 --out discs") == CommandResult {}
    age("discs data-000 parity-001 --start 3 --length 9 --out aged")
    expect run_command("repair aged --out fixed")
      == repaired(["data-000: 9 wrong bytes, repaired", "parity-001: 9 wrong bytes, repaired"])

    before = copy_in("fixed")
    expect before[..6] == (names[..2] + names[4..]).map(name => shard("discs", name))
    expect run_command("repair discs --out fixed") == trouble(`"fixed": it already exists`)
    expect copy_in("fixed") == before
  })
}

test "wrong, missing and surplus bytes each get a total" with scenarios {
  contents = [
    "ZZZZZZZZZZZZ",
    "ee?eeeeeeeee",
    "KKKKKKK",
    "000000000000",
    "------------",
    "iiiiiiiiiiiixyz",
  ]

  with_shards(contents, () => {
    expect run_command("repair aged --out fixed") == repaired([
      "data-001: 1 wrong byte, repaired",
      "parity-000: 5 missing bytes, repaired",
      "parity-003: 3 surplus bytes, repaired",
    ])

    expect_mended_to("ZeK0-i")
  })
}

test "unchecked repairs aren't suspect" with scenarios {
  with_shards(["", "", "KKKKKKKKKKKK", "", "------------", ""], () => {
    write_file("aged/archive.json", manifest(2, 4, 24))
    expect repair_and_list() == less_certain([
      "data-000: 12 missing bytes, unchecked",
      "data-001: 12 missing bytes, unchecked",
      "parity-001: 12 missing bytes, unchecked",
      "parity-003: 12 missing bytes, unchecked",
    ])

    expect copy_in("listed")[..6] == "ZeK0-i".bytes.map(letter => List.filled(12, letter))
  })
}
