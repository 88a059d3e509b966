// What --list-suspect prints.
import server/scenarios { CommandResult, run_command, write_file }
import ./helpers {
  age, copy_in, less_certain, manifest, repair_and_list, unrepaired, with_archive, with_shards,
}

test "doubtful and unresolved columns are suspect in each data shard" with scenarios {
  contents = [
    "Apj3Rrauo+r$aDk@;ajkaUv6@v6gT$ZZZ",
    "z+7p(I&E`qTYUn[4Q/'4c>D\{ZuIXdTeee",
    "nPioXo@O|&Frz~7~Mjnm0x>vnEG2+bKKK",
    "000000000v00000000000000000000000",
    "--------------------------------/",
    "iiiiiiiiiiiiiiiiiiiiaiiiiiiiiiiii",
  ]

  with_shards(contents, () => {
    expect repair_and_list() == unrepaired([
      "data-000: 28 wrong bytes, less-certain",
      "data-001: 28 wrong bytes, less-certain",
      "parity-000: 28 wrong bytes, less-certain",
      "parity-002: 1 wrong byte, doubtful",
      "unknown: 2 unresolved columns, unrepaired",
      "suspect: 9 up to 10",
      "suspect: 20 up to 21",
      "suspect: 32 up to 33",
      "suspect: 42 up to 43",
      "suspect: 53 up to 54",
      "suspect: 65 up to 66",
    ])

    expect repair_and_list("--whole-windows") == unrepaired([
      "parity-002: 1 wrong byte, doubtful",
      "unknown: 30 unresolved columns, unrepaired",
      "suspect: 0 up to 30",
      "suspect: 32 up to 63",
      "suspect: 65 up to 66",
    ])
  })
}

test "less certain repairs aren't suspect" with scenarios {
  contents = [
    "O+W6%HYX2(ZZZZZZZZZZ",
    "rs(SpMkFdAeeeeeeeeee",
    "'J#,0qi'<XKKKKKKKKKK",
    "0000000000IsE7}(OL00",
    "----------R5TT_gUw--",
    "iiiiiiiiiiq|l0tdEZii",
  ]

  with_shards(contents, () => {
    expect repair_and_list() == less_certain([
      "data-000: 10 wrong bytes, less-certain",
      "data-001: 10 wrong bytes, less-certain",
      "parity-000: 10 wrong bytes, less-certain",
      "parity-001: 8 wrong bytes, less-certain",
      "parity-002: 8 wrong bytes, less-certain",
      "parity-003: 8 wrong bytes, less-certain",
    ])
  })
}

test "unchecked repairs aren't suspect" with scenarios {
  with_shards(["", "", "KKKKKKKKKKKK", "", "------------", ""], () => {
    write_file("aged/archive.json", manifest(2, 4, 24))
    expect repair_and_list() == less_certain([
      "data-000: 12 missing bytes, unchecked",
      "data-001: 12 missing bytes, unchecked",
      "parity-001: 12 missing bytes, unchecked",
      "parity-003: 12 missing bytes, unchecked",
    ])

    expect copy_in("listed")[..6] == "ZeK0-i".bytes.map(letter => List.filled(12, letter))
  })
}

test "a suspect run carries on into the next shard, but not the padding" with scenarios {
  contents = [
    "vAN$XoK%Sspu4*vuM`P\{PrZZ",
    "IZeeeeeeeeeeeeeeeeeeee~/",
    "DgFc%p*\{%SCu_IpqL9R:LS0q",
    "Jk00000000000000000000MN",
    "--qEJT1&m|4Ke@xFBM;\{[x--",
    "iiiiiiiiiiiiiiiiiiiiii\{?",
  ]

  with_shards(contents, padding: 1, () => {
    expect repair_and_list() == unrepaired([
      "data-000: 20 wrong bytes, less-certain",
      "parity-000: 20 wrong bytes, less-certain",
      "parity-002: 20 wrong bytes, less-certain",
      "unknown: 4 unresolved columns, unrepaired",
      "suspect: 0 up to 2",
      "suspect: 22 up to 26",
      "suspect: 46 up to 47",
    ])
  })
}

test "all the columns of a map's line are suspect, once, whatever its count" with scenarios {
  contents = [
    "ZZZZZZZZZZ]8-NZZZZZZZZZZZZZZZZ",
    "eeeeeeeeeex>m]eeeeeeeeeeeweeee",
    "KKKKKKKKKKE?2'KKKKKKKKKKKKKKKK",
    "0000000000h<Ln0000000000000000",
    "-------;--------G-------------",
    "iiiiiiiiiiiiiiiiiNiiiiiiiiiiii",
  ]

  with_shards(contents, () => {
    expect repair_and_list() == unrepaired([
      "data-001: 1 wrong byte, doubtful",
      "parity-002: 2 wrong bytes, doubtful",
      "parity-003: 1 wrong byte, doubtful",
      "unknown: 4 unresolved columns, unrepaired",
      "suspect: 7 up to 18",
      "suspect: 25 up to 26",
      "suspect: 37 up to 48",
      "suspect: 55 up to 56",
    ])
  })
}

test "columns that lack too many shards are suspect in the others too" with scenarios {
  contents = [
    "ZZZZZZZZ",
    "eeeeeeeeeeee",
    "KKKKKKKK",
    "00000000",
    "",
    "iiiiiiii",
  ]

  with_shards(contents, () => {
    expect repair_and_list() == unrepaired([
      "data-000: 4 missing bytes, unrepaired",
      "parity-000: 4 missing bytes, unrepaired",
      "parity-001: 4 missing bytes, unrepaired",
      "parity-002: 8 missing bytes, repaired",
      "parity-002: 4 missing bytes, unrepaired",
      "parity-003: 4 missing bytes, unrepaired",
      "unknown: 4 unresolved columns, unrepaired",
      "suspect: 8 up to 12",
      "suspect: 20 up to 24",
    ])
  })
}

test "a suspect run crosses windows, and its offsets have no commas" with scenarios {
  contents = [
    "Z".repeat(505) + "-tOp3XHgE`OvXHX" + "Z".repeat(40),
    "e".repeat(505) + "mW'W6<#atfZl?'^" + "e".repeat(40),
    "K".repeat(505) + "ygGjO@+pG2B('}f" + "K".repeat(40),
    "0".repeat(505) + "=[n)$b39eJBy%hi" + "0".repeat(40),
    "-".repeat(100) + "X" + "-".repeat(459),
    "i".repeat(560),
  ]

  with_shards(contents, () => {
    expect repair_and_list("--window 64") == unrepaired([
      "parity-002: 1 wrong byte, repaired",
      "unknown: 15 unresolved columns, unrepaired",
      "suspect: 505 up to 520",
      "suspect: 1065 up to 1080",
    ])
  })
}

test "a suspect run can span many shards, but not one that's all padding" with scenarios {
  with_archive(0, () => {
    write_file("five", [1, 2, 4, 8, 16])
    expect run_command("encode five --out discs --data 4 --parity 1") == CommandResult {}
    age("discs data-003 --out aged")
    expect run_command("repair aged --out fixed --list-suspect")
      == unrepaired(["unknown: 2 unresolved columns, unrepaired", "suspect: 0 up to 5"])
  })
}

// The second window has a line for every shard, and none touches another. Its last line is the
// earliest, and carries on the run that the first window ends with.
test "a suspect run is joined even across the longest possible region" with scenarios {
  contents = [
    "ZZZZZZZZZZZZZZZqxZ!ZZZZZZZZZZZZZ",
    "eeeeeeeeeeeeeee7Keee!eeeeeeeeeee",
    "KKKKKKKKKKKKKKK#wKKKKK!KKKKKKKKK",
    "000000000000000mR0000000!0000000",
    "--------------------------!-----",
    "iiiiiiiiiiiiiiiiiiiiiiiiiiii!iii",
  ]

  with_shards(contents, () => {
    printed = repair_and_list("--window 16 --whole-windows").stdout
    expect printed.lines().filter_map(line => line.strip_prefix("suspect: ")).first_items(8) == [
      "15 up to 17", "18 up to 19", "20 up to 21", "22 up to 23",
      "24 up to 25", "26 up to 27", "28 up to 29", "47 up to 49",
    ]
  })
}

test "whatever fails, a suspect list that has its closing sentence is whole" with scenarios {
  with_archive(40, () => {
    age("sound data-000 data-001 data-002 data-003 --start 5 --length 20 --out aged")
    whole = run_command("repair aged --out whole --list-suspect")
    expect whole.stdout.count("suspect: ") == 4

    outcome = simulate(() => run_command("repair aged --out fixed --list-suspect"))
    expect whole.stdout.starts_with(outcome.stdout)
    if outcome.exit_code == 1 or outcome.stdout.contains("Some damage") {
      expect outcome.stdout == whole.stdout
    }
  })
}
