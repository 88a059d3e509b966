// A folder that has a damage map is refused, unless the map shows that nothing was left unrepaired.
import random
import server/scenarios { read_file, remove_file, run_command, write_file }
import ./helpers {
  age, expect_refused, expect_refused_as_failed_copy, has_folder, map_advice, names, no_damage,
  shards, trouble, unrepaired, with_archive, with_shards,
}

const map_header = "shard\tstart\tend\tcount\tfault\tstatus"

fn expect_refused_as_spoiled_map(folder: Str) {
  expect_refused(folder, "damage-map.tsv can't be read as a damage map: {map_advice}")
}

fn as_utf16(ascii: Str) -> List<u8> {
  concat([[0xff, 0xfe], ascii.bytes.flat_map(byte => copy [byte, 0][..])])
}

// The lines of a map that lists no unrepaired damage. Some may be empty, or have notes.
fn any_clear_map(edit rng: random.Rng) -> List<Text> {
  statuses = ["repaired", "less-certain", "unchecked", "doubtful"]
  notes = ["", "", "\t", "\tunrepaired", "\tsee\rbelow\tdisc 2"]
  var lines: List<Text> = [map_header + notes[rng.below(5)]]
  for at in 0..[0, 3, 3000][rng.below(3)] {
    if rng.chance(0.1) { lines.push("") }
    lines.push("data-001\t{at}\t{at + 1}\t1\twrong\t{statuses[rng.below(4)]}{notes[rng.below(5)]}")
  }

  lines
}

// An editor may add a byte order mark, change the line endings, or drop the last.
fn as_saved(lines: [Text], edit rng: random.Rng) -> Text {
  mark = if rng.chance(0.3) { "\u{feff}" } else { "" }
  ending = if rng.chance(0.5) { "\n" } else { "\r\n" }
  mark + lines.join(ending) + if rng.chance(0.5) { ending } else { "" }
}

fn any_later_place(lines: [Text], edit rng: random.Rng) -> Int {
  [1, rng.between(1, lines.size), lines.size][rng.below(3)]
}

// Cuts the line short, or drops, adds or replaces one of its bytes.
fn garbled(line: Str, from: Size, edit rng: random.Rng) -> Text {
  at = rng.between(from, line.size - 1)
  other = ["\"", " ", "\r", "\0", "X", ","][rng.below(6)]
  line[..at] + ["", line[at + 1..], other + line[at..], other + line[at + 1..] + " "][rng.below(4)]
}

test "a copy that couldn't be repaired is refused, until its map is removed" with scenarios {
  with_shards(["sutra", "", "", ""], () => {
    expect run_command("repair aged --out fixed") == unrepaired([
      "data-001: 5 missing bytes, unrepaired",
      "parity-000: 5 missing bytes, unrepaired",
      "parity-001: 5 missing bytes, unrepaired",
      "unknown: 5 unresolved columns, unrepaired",
    ])

    expect_refused_as_failed_copy("fixed")
    remove_file("fixed/damage-map.tsv")
    expect run_command("repair fixed --out again").exit_code == 0 and has_folder("again")
    age("fixed data-000 --out older")
  })
}

test "a failed copy is still refused once its map is spoiled" with scenarios {
  with_shards(["sutra", "", "", ""], () => {
    expect run_command("repair aged --out fixed").exit_code == 1
    map = read_file("fixed/damage-map.tsv") else panic("there's no damage map")
    spoiled = [
      as_utf16(map),
      map.replace("unrepaired", `"unrepaired"`).into_bytes(),
      map.replace("\n", "\r").into_bytes(),
      concat([map_header, "\ndata-001\t0\t5\t5\tmis"]),
      List<u8>(),
    ]

    for bytes in spoiled {
      write_file("fixed/damage-map.tsv", bytes)
      expect_refused_as_spoiled_map("fixed")
    }
  })
}

// To the next LF, all of this map is a header with further fields.
test "a column of notes doesn't hide a failed copy's lines when they end in CR" with scenarios {
  line = each(
    "data-001\t0\t5\t5\tmissing\tunrepaired\t",
    "unknown\t0\t12\t12\tunresolved\tunrepaired\tseen",
  )
  with_archive(12, () => {
    write_file("sound/damage-map.tsv", "{map_header}\tnotes\r{line}\r")
    expect_refused_as_failed_copy("sound")
  })
}

test "a map may have notes, CR LF, a byte order mark and no last newline" with scenarios {
  with_shards(["ZZZZZ", "eeeee", "KKKKK", "00000", "-----", "iiiii"], () => {
    write_file("aged/damage-map.tsv", concat([
      "\u{feff}{map_header}\tnotes\r\n",
      "data-000\t1\t2\t1\twrong\trepaired\tseen\r\n\r\n",
      "parity-001\t3\t5\t2\tmissing\tless-certain",
    ]))
    for name in ["parity-004.bak", "data-2"] { write_file("aged/{name}", "x") }
    expect run_command("repair aged --out fixed") == no_damage()
  })
}

test "a map that lists no unrepaired damage makes no difference" (seed: u32) with scenarios {
  var rng = random.new(seed)
  map = as_saved(any_clear_map(edit rng), edit rng)
  with_archive(10, () => {
    age("sound data-001 --length {rng.below(3)} --out aged")
    without_map = run_command("repair aged --out plain")
    write_file("aged/damage-map.tsv", map)
    expect run_command("repair aged --out fixed") == without_map
    expect shards("fixed") == shards("sound")
    age("aged data-000 --out older")
  })
}

test "one unrepaired or unreadable line in its map gets a copy refused" (seed: u32) with scenarios {
  var rng = random.new(seed)
  var lines = any_clear_map(edit rng)
  (at, fields) = (any_later_place(lines, edit rng), "data-000\t0\t10\t10\tmissing\t")
  kind = rng.below(6)
  match kind {
    0 => lines.insert(at, fields + "unrepaired" + ["", "\trepaired"][rng.below(2)])
    1 => lines.insert(at, garbled(fields + "doubtful", fields.size, edit rng))
    2 => lines.insert(at, fields[..rng.between(1, fields.size)])
    3 => lines.insert(at, ["a note about the repaired discs", " ", map_header][rng.below(3)])
    4 => lines[0] = garbled(map_header, 0, edit rng)
    else => if rng.chance(0.5) { _ = lines.remove(0) } else { lines.insert(0, "") }
  }

  map = as_saved(lines, edit rng)
  with_archive(10, () => {
    write_file("sound/damage-map.tsv", map)
    if kind == 0 {
      expect_refused_as_failed_copy("sound")
    } else {
      expect_refused_as_spoiled_map("sound")
    }
  })
}

// This doesn't go by the rule for maps, but by what a spreadsheet or a failing disc might do.
test "however its map is saved again, a failed copy never passes" (seed: u32) with scenarios {
  var rng = random.new(seed)
  var lines = any_clear_map(edit rng).first_items(5).map(line => line.replace("\r", " "))
  lines.insert(any_later_place(lines, edit rng), "unknown\t0\t10\t10\tunresolved\tunrepaired")
  (quote, separator) = (["", "", "", "\""][rng.below(4)], ["\t", "\t", "\t", ","][rng.below(4)])
  ending = ["", "\t", "\tseen"][rng.below(3)] + ["\n", "\r\n", "\r", "\n\r", "\r\r\n"][rng.below(5)]
  var text = ""
  for line in lines {
    fields =
      line.split('\t').map(field => if rng.chance(0.5) { quote + field + quote } else { field })
    text += fields.join(separator) + ending
  }

  with_archive(10, () => {
    write_file("sound/damage-map.tsv", if rng.chance(0.2) { as_utf16(text) } else { text.bytes })
    outcome = run_command("repair sound --out fixed")
    expect outcome.exit_code == 2 and outcome.stderr.contains(map_advice)
    expect outcome.stdout == "" and not has_folder("fixed")
  })
}

test "whatever fails while its map is read, a failed copy isn't repaired" with scenarios {
  with_archive(10, () => {
    for name in names[..7] { remove_file("sound/{name}") }
    expect run_command("repair sound --out failed").exit_code == 1
    outcome = simulate(() => run_command("repair failed --out fixed"))
    expect outcome.stdout == "" and not has_folder("fixed")
  })
}

test "a map that can't be read stops the run" with scenarios {
  command = each("repair sound", "age sound data-000")
  with_archive(10, () => {
    write_file("sound/damage-map.tsv/inside", "")
    expect run_command("{command} --out fixed")
      == trouble(`"sound/damage-map.tsv": it's a folder: ` + map_advice)
    expect not has_folder("fixed")
  })
}
