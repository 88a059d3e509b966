// What the tests in this folder share. They run the real main on a simulated machine.
import random
import server/scenarios { CommandResult, read_file, read_file_bytes, run_command, write_file }
import ../archive
import ../code { Code }
import ../main

// The shards of the archive that `with_archive` makes.
pub const names: List<Text> = [
  "data-000", "data-001", "data-002", "data-003",
  "parity-000", "parity-001", "parity-002", "parity-003",
]

pub const map_advice = "repair from the originals, or remove the map to go on anyway"

// Runs a test on a machine that has a file named "scans".
pub fn with_scans(take scans: List<u8>, scene: fn()) {
  scenarios.run(main.main, autostart: false, files: [("scans", scans)], () => scene())
}

// Runs a test on a machine whose folder "sound" has 4 data and 4 parity shards of this size.
pub fn with_archive(shard_bytes: Size, scene: fn()) {
  var rng = random.new(1)
  with_scans(rng.bytes(4 * shard_bytes), () => {
    expect run_command("encode scans --out sound --data 4 --parity 4") == CommandResult {}
    scene()
  })
}

// The counts needn't be valid.
pub fn manifest(data_shards: Int, parity_shards: Int, content_bytes: Int) -> List<u8> {
  code = "\{\"data_shards\":{data_shards},\"parity_shards\":{parity_shards}}"
  "\{\"code\":{code},\"content_bytes\":{content_bytes}}".into_bytes()
}

// Runs a test on a machine whose folder "aged" has this archive.json, and no shards yet.
pub fn with_manifest(take contents: List<u8>, scene: fn()) {
  scenarios.run(
    main.main,
    autostart: false,
    files: [("aged/archive.json", contents)],
    () => scene(),
  )
}

// Writes the archive "aged", with two data shards. A shard that's empty here gets no file.
pub fn with_shards(contents: [Str], padding: Size = 0, scene: fn()) {
  code = Code { data_shards: 2, parity_shards: contents.size - 2 }
  size = max(contents[0].size, contents[1].size)
  with_manifest(manifest(2, code.parity_shards, 2 * size - padding), () => {
    for index, bytes in contents {
      if not bytes.is_empty() { write_file("aged/{archive.shard_name(code, index)}", bytes) }
    }

    scene()
  })
}

pub fn age(arguments: Str) { expect run_command("age {arguments}") == CommandResult {} }

pub fn shard(folder: Str, name: Str) -> List<u8> {
  read_file_bytes("{folder}/{name}") else panic("the shard is missing")
}

pub fn shards(folder: Str) -> List<List<u8>> { names.map(name => shard(folder, name)) }

// The files of a finished copy with two data shards and four parity shards.
pub fn copy_in(folder: Str) -> List<List<u8>> {
  (names[..2] + names[4..] + ["damage-map.tsv", "archive.json"]).map(name => shard(folder, name))
}

// The lines of the repaired copy's damage map, after its header.
pub fn map_lines() -> List<Text> {
  text = read_file("fixed/damage-map.tsv") else panic("there's no damage map")
  text.lines()[1..].map(line => line.replace("\t", " "))
}

pub fn has_folder(name: Str) -> Bool {
  scenarios.main_host().edit_disk(disk => disk.is_folder(name))
}

// What a repair prints, and its exit code, for each of the ways that it can end.
pub fn no_damage() -> CommandResult { CommandResult { stdout: "No damage was found.\n" } }

pub fn repaired(lines: [Str]) -> CommandResult {
  report(0, lines, "All damage was within the ordinary limit, and has been repaired.")
}

pub fn less_certain(lines: [Str]) -> CommandResult {
  report(3, lines, "Every column now checks, but some repairs are less certain.")
}

pub fn unrepaired(lines: [Str]) -> CommandResult {
  report(1, lines, "Some damage couldn't be repaired.")
}

fn report(exit_code: u8, lines: [Str], closing: Str) -> CommandResult {
  CommandResult { exit_code, stdout: "{lines.join("\n")}\n{closing}\n" }
}

pub fn trouble(message: Str) -> CommandResult {
  CommandResult { exit_code: 2, stderr: "wrongdisc: {message}\n" }
}

// Expects the copy "fixed" to have one of these letters all through each shard, but for these runs
// of columns. Those have to be as they were found, and each has to have its own line in the map.
pub fn expect_mended_to(letters: Str, but_for: [(Int, Int)] = []) {
  code = Code { data_shards: 2, parity_shards: letters.size - 2 }
  size = shard("aged", "data-001").size
  for index, letter in letters.bytes {
    name = archive.shard_name(code, index)
    found = read_file_bytes("aged/{name}") else List.filled(size, u8(0))
    var expected = List.filled(size, letter)
    for (start, end) in but_for { expected[start..end].copy_from(found[start..end]) }
    expect shard("fixed", name) == expected
  }

  expect map_lines().filter(line => line.starts_with("unknown"))
    == but_for.map(((start, end)) => "unknown {start} {end} {end - start} unresolved unrepaired")
  if but_for.is_empty() {
    expect run_command("repair fixed --out again") == no_damage()
  }
}

// Repairs "aged" with --list-suspect, and expects the same copy as without it.
pub fn repair_and_list(options: Str = "") -> CommandResult {
  suffix = options.replace(" ", "")
  listed = run_command("repair aged --out listed{suffix} --list-suspect {options}")
  expect run_command("repair aged --out plain{suffix} {options}").exit_code == listed.exit_code
  expect copy_in("listed{suffix}") == copy_in("plain{suffix}")
  listed
}

pub fn expect_refused(folder: Str, message: Str) {
  for command in ["repair {folder}", "age {folder} data-000"] {
    expect run_command("{command} --out refused") == trouble(message)
    expect not has_folder("refused")
  }
}

pub fn expect_refused_as_failed_copy(folder: Str) {
  expect_refused(folder, "damage-map.tsv lists unrepaired damage: {map_advice}")
}
