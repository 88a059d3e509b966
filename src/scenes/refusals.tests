// An archive is refused if its manifest doesn't fit its shards, or if a path leads somewhere
// unsafe.
import file_details
import random
import server/scenarios { CommandResult, remove_file, run_command, write_file }
import ./helpers {
  age, expect_refused, has_folder, manifest, names, no_damage, shard, shards, trouble, with_archive,
  with_shards,
}

fn expect_refused_for_uncounted(folder: Str, name: Str) {
  expect_refused(folder, "archive.json doesn't count {name}, which is in the folder")
}

test "a manifest that's invalid, or that no shard agrees with, is refused" with scenarios {
  with_archive(10, () => {
    write_file("sound/archive.json", manifest(4, 4, 8))
    expect run_command("repair sound --out fixed")
      == trouble("no shard has the 2 bytes that archive.json implies")
    write_file("sound/archive.json", manifest(200, 56, 8))
    expect run_command("repair sound --out fixed")
      == trouble(`archive.json isn't valid: "code": there can't be more than 255 shards`)
  })
}

test "a manifest that agrees only with a short shard is refused" with scenarios {
  contents = [
    "ZZZZZ",
    "eeeeeeeeeeee",
    "KKKKKKKKKKKK",
    "000000000000",
    "------------",
    "iiiiiiiiiiii",
  ]

  with_shards(contents, () => {
    write_file("aged/archive.json", manifest(2, 4, 10))
    expect_refused("aged", "more shards have 12 bytes than the 5 that archive.json implies")
  })
}

test "a disc from a smaller archive doesn't get the other shards cut short" with scenarios {
  with_archive(100, () => {
    write_file("note", "eight by")
    expect run_command("encode note --out other --data 4 --parity 4") == CommandResult {}
    for name in ["archive.json", "data-000"] { write_file("sound/{name}", shard("other", name)) }
    expect run_command("repair sound --out fixed")
      == trouble("more shards have 100 bytes than the 2 that archive.json implies")
  })
}

test "missing shards don't vouch for a manifest that says the archive is empty" with scenarios {
  missing_count = each(1, 4, 7)
  with_archive(100, () => {
    write_file("sound/archive.json", manifest(4, 4, 0))
    for name in names[..missing_count] { remove_file("sound/{name}") }
    expect run_command("repair sound --out fixed")
      == trouble("more shards have 100 bytes than the 0 that archive.json implies")
  })
}

test "surplus is left out if no longer size is more common than the right one" with scenarios {
  surplus_sizes: List<Size> = each([1, 1, 1, 1], [1, 2, 3, 4, 5, 6, 7])
  with_archive(10, () => {
    before = shards("sound")
    for index, size in surplus_sizes {
      write_file("sound/{names[index]}", before[index] + List.filled(size, u8(9)))
    }

    expect run_command("repair sound --out fixed").exit_code == 0
    expect shards("fixed") == before
  })
}

test "a manifest that counts too few parity shards is refused" with scenarios {
  with_shards(["ZZZZZ", "eeeee", "KKKKK", "00000", "-----", "iiiii"], () => {
    write_file("aged/archive.json", manifest(2, 2, 10))
    expect_refused_for_uncounted("aged", "parity-002")
  })
}

test "whatever the manifest counts, no shard is silently left out" (seed: u32) with scenarios {
  var rng = random.new(seed)
  (data_shards, parity_shards) = (rng.between(1, 6), rng.between(1, 6))
  with_archive(10, () => {
    write_file(
      "sound/archive.json",
      manifest(data_shards, parity_shards, [40, 10 * data_shards][rng.below(2)]),
    )
    lost = rng.sample(names, rng.below(3))
    for name in lost { remove_file("sound/{name}") }

    present = names.filter(name => not lost.has(name))
    counted = names[..min(data_shards, 4)] + names[4..4 + min(parity_shards, 4)]
    if present.first_where(name => not counted.has(name)) is some(first) {
      expect_refused_for_uncounted("sound", first)
    } else {
      outcome = run_command("repair sound --out fixed")
      expect not outcome.stderr.contains("doesn't count")
      expect outcome.exit_code == 2 or present.all(name => shard("fixed", name).size == 10)
    }
  })
}

test "only a name that's exactly a shard's counts, whatever it holds" (seed: u32) with scenarios {
  var rng = random.new(seed)
  others = [
    "parity-004.bak", "data-2", "data-04", "data-0004", "data-", "data-+04", "data-00a", "data- 04",
    "Data-004", "data_004", "data004", "old-data-004", "parity-data-004", "parity-٠4", "spare-004",
  ]

  uncounted = List.filled_by(rng.below(3), _ => {
    number = [4, 255, 999, rng.between(4, 999)][rng.below(4)]
    "{["data", "parity"][rng.below(2)]}-{number.zero_pad(3)}"
  })

  with_archive(10, () => {
    for name in rng.sample(others, 5) { write_file("sound/{name}", "x") }
    for name in Set.of(uncounted) {
      match rng.below(3) {
        0 => write_file("sound/{name}", rng.bytes(10 * rng.below(2)))
        1 => write_file("sound/{name}/inside", "")
        else => file_details.make_symlink("nothing", "sound/{name}")
      }
    }

    if uncounted.min() is some(first) {
      expect_refused_for_uncounted("sound", first)
    } else {
      expect run_command("repair sound --out fixed") == no_damage()
      age("sound data-000 --out aged")
    }
  })
}

test "a shard that's a link out of the archive gets advice for its owner" with scenarios {
  with_archive(10, () => {
    write_file("disc", shard("sound", "data-002"))
    remove_file("sound/data-002")
    file_details.make_symlink("../disc", "sound/data-002")
    expect run_command("repair sound --out fixed") == trouble(
      "data-002 is a link that leads out of the archive: copy the file into the folder instead"
    )
    expect not has_folder("fixed")
  })
}

test "repair won't write in or over an archive" with scenarios {
  with_archive(10, () => {
    age("sound data-000 --out aged")
    before = shards("aged")
    for out in ["aged", "./aged/", "aged/data-000", "aged/new", "sound/../aged"] {
      expect run_command("repair aged --out {out}")
        == trouble("--out has to be outside the archive")
    }

    expect run_command("repair sound --out aged") == trouble(`"aged": it already exists`)
    expect shards("aged") == before
  })
}
