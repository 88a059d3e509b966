import cli
import error
import file_details
import io
import ./archive { Source }
import ./code { Code, ShardCount, max_shards }
import ./damage_map { DamageMap }
import ./map_file
import ./repair
import ./simulation
import ./status { Status }
import ./suspect

// Nothing that exists can be overwritten, renamed or removed, since the only way left to get a file
// that can be written is to create it.
claim never uses files except [
  files.read,
  file_details.make_folder,
  io.Folder.open_to_edit,
  io.Folder.create_new,
  io.Folder.save_new,
  io.File.write_at,
  io.File.sync,
  io.Folder.sync,
]

const exit_unrepaired: u8 = 1
const exit_trouble: u8 = 2
const exit_less_certain: u8 = 3

// Finds and repairs silently wrong shards in a Reed-Solomon archive that has no checksums.
type Command =
  | repair(archive: cli.File, RepairOptions)  // write a repaired copy, with a damage map
  | encode(file: cli.File, EncodeOptions)  // split a file into simulated discs
  | age(archive: cli.File, shards: ShardNames, AgeOptions)  // make a copy with some shards spoiled

type ShardNames = List<Text> where it.size > 0

data RepairOptions {
  out: cli.File,                        // the new folder for the repaired copy
  window: repair.WindowColumns = 4096,  // how many columns to decode together
  whole_windows: Bool,                  // don't search a window for the edges of its bursts
  list_suspect: Bool,                   // print the offsets in the file that may still be wrong
}

data EncodeOptions {
  out: cli.File,                  // the new folder for the archive
  data_shards: ShardCount = 10,   // how many shards hold the file
  parity_shards: ShardCount = 6,  // how many hold parity
} where data_shards + parity_shards <= max_shards, "there can't be more than 255 shards"

data AgeOptions {
  out: cli.File,    // the new folder for the spoiled copy
  start: Size = 0,  // the offset of the first byte to spoil
  length: Size?,    // how many bytes to spoil, if not all the rest
  seed: Int = 1,    // chooses the wrong values
}

Command is cli.Cli
RepairOptions is cli.Cli { out as "--out FOLDER" }
AgeOptions is cli.Cli { out as "--out FOLDER" }

EncodeOptions is cli.Cli {
  out as "--out FOLDER", data_shards as "--data N", parity_shards as "--parity N"
}

fn open_to_copy(folder: Path, out: Path) -> Source {
  if io.is_within(out, folder) { fail error.other("--out has to be outside the archive") }
  source = Source.open(folder)
  map_file.refuse_failed_copy(folder)
  source
}

// The exit code and the last line of a repair, which go by its worst status.
fn conclusion(map: DamageMap) -> (u8, Text) {
  // Only repairs within the ordinary limit count as success, and damage that's left always shows.
  claim (result.0 == 0) == every status: Status { status is :repaired or not map.has(status) }
  claim (result.0 == 1) == (map.has(:doubtful) or map.has(:unrepaired))

  if map.has(:doubtful) or map.has(:unrepaired) {
    (exit_unrepaired, "Some damage couldn't be repaired.")
  } else if map.has(:less_certain) or map.has(:unchecked) {
    (exit_less_certain, "Every column now checks, but some repairs are less certain.")
  } else if map.has(:repaired) {
    (0, "All damage was within the ordinary limit, and has been repaired.")
  } else {
    (0, "No damage was found.")
  }
}

fn run_repair(folder: Path, options: RepairOptions) -> u8 {
  source = open_to_copy(folder, options.out.path())
  may_search = not options.whole_windows
  map = repair.repair_archive(source, options.window, may_search, options.out.path())
  (exit_code, last_line) = conclusion(map)
  for line in map.summary().lines() { Console.print(line) }
  if options.list_suspect and exit_code == exit_unrepaired {
    suspect.print_list(source.manifest, options.out.path())
  }

  Console.print(last_line)
  exit_code
}

fn run(command: Command) -> u8 {
  match command {
    :repair(folder, options) => return run_repair(folder.path(), options)
    :encode(file, options) => {
      code = Code { data_shards: options.data_shards, parity_shards: options.parity_shards }
      simulation.encode(file.path(), code, options.out.path())
    }
    :age(folder, shard_names, options) => {
      damage = simulation.Damage {
        shard_names,
        start: options.start,
        length: options.length,
        seed: options.seed,
      }

      source = open_to_copy(folder.path(), options.out.path())
      simulation.age(source, damage, options.out.path())
    }
  }

  0
}

fn main() -> u8 {
  command = cli.read<Command>("wrongdisc") catch e { return cli.report(e) }
  run(command) catch e { io.report(exit_trouble, "wrongdisc: {e}") }
}
