// Writes damage-map.tsv, and reads it back.
import error
import file_details
import io
import ./archive { Draft }
import ./code { Code }
import ./damage_map { DamageMap }
import ./region { Region }
import ./status { Status }

pub const name = "damage-map.tsv"
const header = "shard\tstart\tend\tcount\tfault\tstatus"
const failed_copy_advice: LogLine = "repair from the originals, or remove the map to go on anyway"

// A map that's being written to a copy. Each region is written once it can't grow any more.
pub type MapFile { map: DamageMap, file: io.File, size: Size = 0 }

pub fn MapFile.create(draft: Draft, code: Code) -> MapFile {
  var created = MapFile { map: DamageMap(code), file: draft.create_file(name) }
  created.write("{header}\n")
  created
}

pub fn MapFile.add(edit self, take region: Region) {
  if @map.add(region) is some(complete) { @write(lines_of(@map.code, complete)) }
}

pub fn MapFile.finish(take self) -> DamageMap {
  if @map.latest is some(last) { @write(lines_of(@map.code, last)) }
  @file.sync()
  @map
}

fn MapFile.write(edit self, lines: Str) {
  @file.write_at(@size, lines)
  @size += lines.size
}

pub fn lines_of(code: Code, region: Region) -> Text {
  var lines = ""
  for entry in region.entries {
    (shard, fault) = entry.label.fault.words(code)
    status = entry.label.status.word
    lines.add("{shard}\t{entry.start}\t{entry.end}\t{entry.count}\t{fault}\t{status}\n")
  }

  lines
}

// The line has to have just the six fields, so that its status is at its end. Looking only there
// matters to the suspect list, which asks this of every line, once for each data shard.
pub inline fn has_status(line: [u8], status: Status) -> Bool {
  line.ends_with(status.word) and line.get(line.size - status.word.size - 1) == '\t'
}

// The `start` and `end` of a line.
pub fn offsets_of(line: [u8]) -> (Size, Size)? {
  var fields = line.split('\t')
  _shard = fields.next()
  start = try offset_in(try fields.next())
  (start, try offset_in(try fields.next()))
}

fn offset_in(field: [u8]) -> Size? { Size.of(try field.parse_digits(10)) }

// Why a map doesn't show that its folder is free of unrepaired damage.
table Objection | message: LogLine {
  unrepaired    | "lists unrepaired damage"
  unreadable    | "can't be read as a damage map"
}

// In a copy, the zeros that stand for unrepaired bytes look like real ones, and could outvote the
// shards that are sound. Only its map shows that, so a link to nothing doesn't count as no map.
pub fn refuse_failed_copy(folder: Path) {
  path = archive.path_in(folder, name)
  if file_details.metadata(path, follow: false) is none { return }

  check_file(archive.open_regular_file(path)) catch e {
    match e {
      Objection(objection) =>
        fail error.other("damage-map.tsv {objection.message}: {failed_copy_advice}")
      io.Error(problem) => fail error.other("{problem}: {failed_copy_advice}")
    }
  }
}

// Fails with an Objection unless the whole file is understood, and lists no unrepaired damage. It
// may have been saved again from an editor or a spreadsheet.
fn check_file(file: io.File) {
  var has_header = false

  // `each_line` drops a UTF-8 byte order mark and each LF or CR LF, and needs none at the end.
  file.each_line(line => {
    if not has_header {
      if six_fields_of(line) != header.bytes { fail Objection.unreadable }
      has_header = true
    } else if not line.is_empty() {
      check_status(six_fields_of(line) else fail Objection.unreadable)
    }

    check_lines_after_cr(line)
  })

  if not has_header { fail Objection.unreadable }
}

// If a map's lines end in CR alone, all the others would pass for the first one's notes. So six
// fields after a CR count as a line too.
fn check_lines_after_cr(line: [u8]) {
  rest = line.cut('\r').1 else return
  for hidden in rest.split('\r') {
    if six_fields_of(hidden) is some(fields) { check_status(fields) }
  }
}

fn check_status(fields: [u8]) {
  if has_status(fields, :unrepaired) { fail Objection.unrepaired }
  if not Status.all.any(status => has_status(fields, status)) { fail Objection.unreadable }
}

// Leaves out any further fields, such as someone's notes. Returns none if there are fewer than six.
fn six_fields_of(line: [u8]) -> [u8]? {
  var start = 0
  for _ in 0..5 { start += (try line[start..].find('\t')) + 1 }
  line[..start + line[start..].find_or_end('\t')]
}
