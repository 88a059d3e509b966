// An archive is a folder with a file for each shard, and a manifest that gives their number and
// size. This is the only module that creates files, and it puts them all in a new folder.
import error
import file_details
import io
import json { Json }
import system
import ./code { Code, Shard }
import ./links
import ./matrix { Matrix }

const manifest_name = "archive.json"
const link_advice: LogLine = "copy the file into the folder instead"

// Shards are read and written about this many columns at a time, which is called a stripe.
pub const stripe_columns = 1 << 16

// The data shards, joined in order, are the content and then zeros to fill them out.
pub data Manifest { code: Code, content_bytes: Size }

pub Manifest is Json { is_saved = true }

pub fn Manifest.shard_bytes(self) -> Size { @content_bytes.ceil_div(@code.data_shards) }

pub fn shard_name(code: Code, shard: Shard) -> Text {
  if shard < code.data_shards { return "data-{shard.zero_pad(3)}" }
  "parity-{(shard - code.data_shards).zero_pad(3)}"
}

pub fn shard_named(code: Code, name: Str) -> Shard? {
  for shard in 0..code.shard_count() {
    if shard_name(code, shard) == name { return shard }
  }

  none
}

fn is_shard_name(name: Str) -> Bool {
  name.cut('-') is ("data" | "parity", some(digits))
    and digits.size == 3
    and digits.bytes.all(byte => byte.is_digit())
}

// An archive that's open for reading. A shard that has no file counts as an empty one.
pub type Source {
  pub readonly manifest: Manifest,
  pub readonly sizes: List<Size>,
  shards: List<io.File?>,
}
  claim @shards.size == @manifest.code.shard_count() and @sizes.size == @shards.size
  // A copy is never cut to a size that fewer shards have than some longer one.
  claim every size in @sizes {
    size <= @manifest.shard_bytes()
      or @sizes.count(other => other == size)
        <= @sizes.count(other => other == @manifest.shard_bytes() and other > 0)
  }

pub fn Source.open(folder: Path) -> Source {
  manifest = json.decode<Manifest>(
    io.read(path_in(folder, manifest_name))
  ) catch json.Error(problem) {
    fail error.other("archive.json isn't valid: {problem}")
  }

  // With too low a count, sound shards would fail the wrong code's checks, and be "repaired".
  for name in io.list_names(folder) {
    if is_shard_name(name) and shard_named(manifest.code, name) is none {
      fail error.other("archive.json doesn't count {name}, which is in the folder")
    }
  }

  var shards = List<io.File?>(), sizes = List<Size>()
  for shard in 0..manifest.code.shard_count() {
    file = open_if_present(path_in(folder, shard_name(manifest.code, shard)))
    sizes.push(if file is some(present) { present.size() } else { 0 })
    shards.push(file)
  }

  // The manifest has no parity, so the shards' sizes are all that vouches for its size. An empty
  // shard has no say against the others, since it may just be missing.
  implied = manifest.shard_bytes()
  if not sizes.has(implied) {
    fail error.other("no shard has the {implied} bytes that archive.json implies")
  }

  agreeing = sizes.count(size => size == implied and size > 0)
  for size in sizes {
    if size > implied and sizes.count(other => other == size) > agreeing {
      fail error.other("more shards have {size} bytes than the {implied} that archive.json implies")
    }
  }

  Source { manifest, sizes, shards }
}

// The path of one of an archive's files, which can't be a link to anywhere outside its folder.
pub fn path_in(folder: Path, name: Str) -> Path {
  if links.leads_outside(folder, name) {
    fail error.other(
      "{system.unquoted_line(name)} is a link that leads out of the archive: {link_advice}"
    )
  }

  "{folder}/{name}"
}

fn open_if_present(path: Path) -> io.File? {
  open_regular_file(path) catch io.Error { reason: :missing, .. } { return none }
}

// Refuses anything else, such as a pipe, since its size wouldn't say how much it holds.
pub fn open_regular_file(path: Path) -> io.File {
  file = io.open(path)
  match file.stat().kind {
    :file => file
    :folder => fail file.error(:is_folder)
    else => fail file.error(:not_file)
  }
}

// Fills `bytes` from a part of the file that was there when it was opened.
pub fn read_into(edit bytes: [u8], file: io.File, offset: Size) {
  if file.read_at(offset, edit bytes) < bytes.size { fail file.error(:changed) }
}

// Reads the columns from `start` up to `end`. Bytes that a shard lacks are read as zeros.
pub fn Source.read(self, start: Size, end: Size) -> Matrix {
  claim if succeeds {
    result.height == @manifest.code.shard_count() and result.width == end - start
  }

  var stripe = Matrix.zeros(@shards.size, end - start)
  for shard, size in @sizes {
    if @shards[shard] is some(file) and size > start {
      read_into(edit stripe.row(shard)[..min(end, size) - start], file, start)
    }
  }

  stripe
}

// An archive that's being written. It has no manifest until it's finished, so one that was cut
// short can't be mistaken for a whole one.
pub type Draft { folder: io.Folder, manifest: Manifest, shards: List<io.File> }

// Fails if anything already has the folder's name.
pub fn Draft.create(path: Path, manifest: Manifest) -> Draft {
  file_details.make_folder(path, 0o777)
  folder = io.Folder.open_to_edit(path)
  var shards = List<io.File>()
  for shard in 0..manifest.code.shard_count() {
    shards.push(folder.create_new(shard_name(manifest.code, shard), none))
  }

  Draft { folder, manifest, shards }
}

pub fn Draft.write(self, start: Size, stripe: Matrix) {
  for shard, file in @shards { file.write_at(start, stripe.row(shard)) }
}

// Creates a file beside the shards, which the caller has to sync before finishing.
pub fn Draft.create_file(self, name: Str) -> io.File { @folder.create_new(name, none) }

pub fn Draft.finish(take self) {
  for file in @shards { file.sync() }
  @folder.sync()
  @folder.save_new(manifest_name, "{json.encode(@manifest)}\n")
}
