import cli
import file_details
import io
import ./code { Code, ShardCount, max_shards }
import ./simulation

// Nothing that exists can be overwritten, renamed or removed, since the only way left to get a file
// that can be written is to create it.
claim never uses files except [
  files.read,
  file_details.make_folder,
  io.create_new,
  io.save_new,
  io.File.write_at,
  io.File.sync,
  io.sync,
]

const exit_trouble: u8 = 2

// Finds and repairs silently wrong shards in a Reed-Solomon archive that has no checksums.
type Command =
  | encode(file: cli.File, EncodeOptions)  // split a file into simulated discs

data EncodeOptions {
  out: cli.File,                  // the new folder for the archive
  data_shards: ShardCount = 10,   // how many shards hold the file
  parity_shards: ShardCount = 6,  // how many hold parity
} where data_shards + parity_shards <= max_shards, "there can't be more than 255 shards"

Command is cli.Cli

EncodeOptions is cli.Cli {
  out as "--out FOLDER", data_shards as "--data N", parity_shards as "--parity N"
}

fn run(command: Command) -> u8 {
  match command {
    :encode(file, options) => {
      code = Code { data_shards: options.data_shards, parity_shards: options.parity_shards }
      simulation.encode(file.path(), code, options.out.path())
    }
  }

  0
}

fn main() -> u8 {
  command = cli.read<Command>("wrongdisc") catch e { return cli.report(e) }
  run(command) catch e { io.report(exit_trouble, "wrongdisc: {e}") }
}
