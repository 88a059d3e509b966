// Bursts beyond the ordinary limit, and the light damage that falls beside them.
import random
import server/scenarios { CommandResult, remove_file, run_command, write_file }
import ../archive
import ../code { Code }
import ../samples { shuffled_shards }
import ./helpers {
  age, expect_mended_to, less_certain, map_lines, shard, shards, with_archive, with_scans,
  with_shards,
}

test "a burst beyond the limit is repaired across stripes, and is less certain" with scenarios {
  with_archive(66_000, () => {
    age("sound data-000 data-003 parity-001 --start 65500 --length 100 --out aged")
    expect run_command("repair aged --out fixed") == less_certain([
      "data-000: 100 wrong bytes, less-certain",
      "data-003: 100 wrong bytes, less-certain",
      "parity-001: 100 wrong bytes, less-certain",
    ])

    expect map_lines() == ["data-000", "data-003", "parity-001"].map(
      name => "{name} 65500 65600 100 wrong less-certain"
    )
    expect shards("fixed") == shards("sound")
  })
}

// The last two cases are at the edge of a stripe too.
test "a burst that reaches one column into another window is repaired whole" with scenarios {
  start = each(4096 - 1, 4096 - 19, 65_536 - 1, 65_536 - 19)
  with_archive(start + 20, () => {
    age("sound data-000 data-003 parity-001 --start {start} --out aged")
    expect run_command("repair aged --out fixed").exit_code == 3
    expect shards("fixed") == shards("sound")
  })
}

test "a burst that begins just before a short shard ends is repaired whole" with scenarios {
  options = each("", "--whole-windows")
  contents = [
    "WWWWWWWWWH-%pJZShP3;WWWW",
    "nnnnnnnnnE[$?t^&0-cXnnnn",
    "KKKKKKKKK%fu[Q*='pSyKKKK",
    "AAAAAAAAAAAAAAAAAAAAAAAA",
    "uuuuuuuuuuuuuuuuuuuuuuuu",
    "444444444444444444444444",
    "rrrrrrrrrr",
  ]

  with_shards(contents, () => {
    expect run_command("repair aged --out fixed {options}") == less_certain([
      "data-000: 11 wrong bytes, less-certain",
      "data-001: 11 wrong bytes, less-certain",
      "parity-000: 11 wrong bytes, less-certain",
      "parity-004: 14 missing bytes, less-certain",
    ])

    expect_mended_to("WnKAu4r")
  })
}

// This goes by the original bytes, and not by the model.
test "a long burst that's repaired without a shard is also repaired with part of it"
    with scenarios {
  var rng = random.new(each(0..40))
  with_scans(rng.bytes(1000), () => {
    expect run_command("encode scans --out sound") == CommandResult {}
    code = Code { data_shards: 10, parity_shards: 6 }
    order = shuffled_shards(code, edit rng).map(index => archive.shard_name(code, index))
    start = 50 - [1, 1, 2, 3, 12][rng.below(5)]
    age("sound {order[rng.below(2)..5].join(" ")} --start {start} --length 40 --out aged")
    options = "--window {[16, 49, 4096][rng.below(3)]} {["", "--whole-windows"][rng.below(2)]}"
    write_file("aged/{order[0]}", shard("aged", order[0])[..50])
    expect run_command("repair aged --out short {options}").exit_code == 3
    remove_file("aged/{order[0]}")
    expect run_command("repair aged --out without {options}").exit_code == 3
    for name in order {
      expect shard("short", name) == shard("sound", name)
      expect shard("without", name) == shard("sound", name)
    }
  })
}

// In each of the next five tests, the burst's shards could also account for the light column.
test "light damage far from a burst gets its own answer, and is less certain" with scenarios {
  var rng = random.new(1)
  with_scans(List.filled(40_960, u8(0)), () => {
    zeros = List.filled(4096, u8(0))
    expect run_command("encode scans --out aged") == CommandResult {}
    for index in 0..5 {
      write_file("aged/data-00{index}", rng.bytes(100) + zeros[100..])
    }

    write_file("aged/data-007", concat([zeros[..3000], [1], zeros[3001..]]))
    write_file("aged/data-009", concat([zeros[..3000], [135], zeros[3001..]]))

    expect run_command("repair aged --out fixed").exit_code == 3
    for index in 0..10 { expect shard("fixed", "data-00{index}") == zeros }
    expect map_lines()[5..]
      == ["data-007 3000 3001 1 wrong less-certain", "data-009 3000 3001 1 wrong less-certain"]
  })
}

test "with four parity shards, a column is lone nine columns after a burst" with scenarios {
  contents = [
    "R=8#OzZZZZZZZZZZZZZZ",
    "=zYsh6eeeeeeeeeeeeee",
    "rg8C07KKKKKKKKKKKKKK",
    "00000000000000t00000",
    "--------------------",
    "iiiiiiiiiiiiiiuiiiii",
  ]

  with_shards(contents, () => {
    expect run_command("repair aged --out fixed") == less_certain([
      "data-000: 6 wrong bytes, less-certain",
      "data-001: 6 wrong bytes, less-certain",
      "parity-000: 6 wrong bytes, less-certain",
      "parity-001: 1 wrong byte, less-certain",
      "parity-003: 1 wrong byte, less-certain",
    ])

    expect_mended_to("ZeK0-i")
  })
}

test "with four parity shards, a column eight after a burst is pooled with it" with scenarios {
  contents = [
    "R=8#OzZZZZZZZZZZZZZZ",
    "=zYsh6eeeeeeeeeeeeee",
    "rg8C07KKKKKKKKKKKKKK",
    "0000000000000t000000",
    "--------------------",
    "iiiiiiiiiiiiiuiiiiii",
  ]

  with_shards(contents, () => {
    expect run_command("repair aged --out fixed") == less_certain([
      "data-000: 7 wrong bytes, less-certain",
      "data-001: 7 wrong bytes, less-certain",
      "parity-000: 7 wrong bytes, less-certain",
    ])
  })
}

test "a window's first column can be lone, and a heavy lone one is pooled" with scenarios {
  contents = [
    "ZZZZZZZZZR=8#OzZZZZZZZZZ7",
    "eeeeeeeee=zYsh6eeeeeeeee2",
    "KKKKKKKKKrg8C07KKKKKKKKK_",
    "t000000000000000000000000",
    "-------------------------",
    "uiiiiiiiiiiiiiiiiiiiiiiii",
  ]

  with_shards(contents, () => {
    expect run_command("repair aged --out fixed") == less_certain([
      "data-000: 7 wrong bytes, less-certain",
      "data-001: 7 wrong bytes, less-certain",
      "parity-000: 7 wrong bytes, less-certain",
      "parity-001: 1 wrong byte, less-certain",
      "parity-003: 1 wrong byte, less-certain",
    ])

    expect_mended_to("ZeK0-i")
  })
}

test "a column is lone among missing bytes, and its own answer rebuilds them" with scenarios {
  contents = [
    "",
    "GtdzGennnnnnnnnnnnnn",
    "FLOiX2KKKKKKKKKKKKKK",
    "QMHmo5AAAAAAAAAAAAAA",
    "uuuuuuuuuuuuuuuuuuuu",
    "4444444444444444o444",
    "rrrrrrrrrrrrrrrr+rrr",
  ]

  with_shards(contents, () => {
    expect run_command("repair aged --out fixed") == less_certain([
      "data-000: 20 missing bytes, less-certain",
      "data-001: 6 wrong bytes, less-certain",
      "parity-000: 6 wrong bytes, less-certain",
      "parity-001: 6 wrong bytes, less-certain",
      "parity-003: 1 wrong byte, less-certain",
      "parity-004: 1 wrong byte, less-certain",
    ])

    expect_mended_to("WnKAu4r")
  })
}
