// An archive is a folder with a file for each shard, and a manifest that gives their number and
// size. This is the only module that writes, and all that it writes is new files in a new folder.
import file_details
import io
import json { Json }
import ./code { Code, Shard }
import ./matrix { Matrix }

const manifest_name = "archive.json"

// Shards are read and written about this many columns at a time, which is called a stripe.
pub const stripe_columns = 1 << 16

// The data shards, joined in order, are the content and then zeros to fill them out.
pub data Manifest { code: Code, content_bytes: Size }

pub Manifest is Json { is_saved = true }

pub fn Manifest.shard_bytes(self) -> Size { @content_bytes.ceil_div(@code.data_shards) }

pub fn shard_name(code: Code, shard: Shard) -> Text {
  if shard < code.data_shards { return "data-{shard.zero_pad(3)}" }
  "parity-{(shard - code.data_shards).zero_pad(3)}"
}

// An archive that's being written. It has no manifest until it's finished, so one that was cut
// short can't be mistaken for a whole one.
pub type Draft { folder: Path, manifest: Manifest, shards: List<io.File> }

// Fails if anything already has the folder's name.
pub fn Draft.create(folder: Path, manifest: Manifest) -> Draft {
  file_details.make_folder(folder, 0o777)
  var shards = List<io.File>()
  for shard in 0..manifest.code.shard_count() {
    shards.push(io.create_new("{folder}/{shard_name(manifest.code, shard)}", none))
  }

  Draft { folder, manifest, shards }
}

pub fn Draft.write(self, start: Size, stripe: Matrix) {
  for shard, file in @shards { file.write_at(start, stripe.row(shard)) }
}

pub fn Draft.finish(take self) {
  for file in @shards { file.sync() }
  io.sync(@folder)
  io.save_new("{@folder}/{manifest_name}", "{json.encode(@manifest)}\n")
}
