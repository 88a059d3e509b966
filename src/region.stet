// Describes what a repair did to some columns, with an entry for each line that the map gives them.
import ./archive { shard_name }
import ./code { Code, Shard, max_shards }
import ./matrix { Matrix, is_rising }
import ./parity { is_among }
import ./status { Status }
import ./window { Repair }

pub type Fault =
  | wrong(Shard)    // bytes that the repair changed
  | missing(Shard)  // bytes that the shard's file doesn't have
  | surplus(Shard)  // bytes past where the shard should end, which the copy leaves out
  | unresolved      // columns that couldn't be made to check, with no shard to blame

// What the map and the totals call the shard, and its fault.
pub fn Fault.words(self, code: Code) -> (Text, Text) {
  match self {
    :wrong(shard) => (shard_name(code, shard), "wrong")
    :missing(shard) => (shard_name(code, shard), "missing")
    :surplus(shard) => (shard_name(code, shard), "surplus")
    :unresolved => ("unknown", "unresolved")
  }
}

// All that a line says of the offsets that it counts. The totals have one line for each label.
pub data Label { fault: Fault, status: Status }

pub const unresolved = Label { fault: :unresolved, status: :unrepaired }

// The label is true of `count` of the offsets from `start` up to `end`, including the first and
// last.
pub data Entry { label: Label, start: Size, end: Size, count: Size }

// One window or a part of one, or a run of those that have the same labels.
pub type Region { start: Size, end: Size, pub readonly entries: List<Entry> }
  claim @start <= @end
  claim every entry in @entries { @start <= entry.start <= entry.end <= @end }

// A region has up to two lines for each shard, and one for its unresolved columns.
pub fn max_lines(code: Code) -> Size { 2 * code.shard_count() + 1 }

// Whether a line of the region has this label, and this offset in its range.
pub spec fn Region.covers(self, label: Label, offset: Int) -> Bool {
  is_covered(@entries, label, offset)
}

spec fn is_covered(entries: [Entry], label: Label, offset: Int) -> Bool {
  any entry in entries { entry.label == label and entry.start <= offset < entry.end }
}

// How many offsets the region's lines with this label count.
pub spec fn Region.count_of(self, label: Label) -> Int { count_in(@entries, label) }

pub spec fn count_in(entries: [Entry], label: Label) -> Int {
  entries.sum(entry => if entry.label == label { entry.count } else { 0 })
}

spec fn differences(before: [u8], after: [u8]) -> Int {
  range_list(0, before.size).count(i => before.get(i) != after.get(i))
}

// How many offsets of a window's repair this label is really true of.
spec fn true_count(label: Label, missing: [Shard], found: Matrix, repair: Repair) -> Int {
  failing = repair.failing_columns.size
  is_window_status = label.status == repair.status
  match label.fault {
    :wrong(shard) if is_window_status and shard < found.height and not is_among(shard, missing) =>
      differences(found.across(shard), repair.shards.across(shard))
    :missing(shard) if shard < found.height and is_among(shard, missing) => {
      rebuilt = if is_window_status { found.width - failing } else { 0 }
      if label.status is :unrepaired { rebuilt + failing } else { rebuilt }
    }
    :unresolved if label.status is :unrepaired => failing
    else => 0
  }
}

// Whether a line with this status covers a shard's byte, if it's missing or was changed. A missing
// one is unrepaired instead if its column still fails.
pub spec fn Region.covers_shard(
  self,
  status: Status,
  shard: Shard,
  missing: [Shard],
  offset: Int,
  before: u8,
  after: u8,
  is_failing: Bool,
) -> Bool {
  covers_byte(@entries, status, shard, missing, offset, before, after, is_failing)
}

spec fn covers_byte(
  entries: [Entry],
  status: Status,
  shard: Shard,
  missing: [Shard],
  offset: Int,
  before: u8,
  after: u8,
  is_failing: Bool,
) -> Bool {
  if is_among(shard, missing) {
    label = Label { fault: :missing(shard), status: if is_failing { :unrepaired } else { status } }
    return is_covered(entries, label, offset)
  }

  before == after or is_covered(entries, Label { fault: :wrong(shard), status }, offset)
}

spec fn is_before(fault: Fault, end: Int) -> Bool {
  fault is :wrong(shard) | :missing(shard) and shard < end
}

// Describes the columns that begin at `start`. It goes by the bytes themselves, and not by what the
// decoder says that it did, so no change can go unreported.
pub fn Region.of_repair(start: Size, missing: [Shard], found: Matrix, repair: Repair) -> Region {
  proved require repair.shards.has_shape_of(found) and found.height <= max_shards
  proved require is_rising(repair.failing_columns)
  proved require every column in repair.failing_columns { column < found.width }

  // Every byte that's missing or was changed is on a line, and so is every column that fails.
  claim every shard in 0..found.height {
    every column in 0..found.width {
      result.covers_shard(
        repair.status,
        Shard(shard),
        missing,
        start + column,
        found.at(shard, column),
        repair.shards.at(shard, column),
        repair.failing_columns.has(column),
      )
    }
  }

  claim every column in repair.failing_columns { result.covers(unresolved, start + column) }

  // The counts are exact, so no sound shard is blamed, and no byte is called rebuilt that wasn't.
  claim every label: Label {
    result.count_of(label) == true_count(label, missing, found, repair)
  }

  (end, status) = (start + found.width, repair.status)
  failing = repair.failing_columns
  var entries = List<Entry>()
  for shard in 0..found.height {
    invariant every label: Label {
      count_in(entries, label)
        == if is_before(label.fault, shard) { true_count(label, missing, found, repair) } else { 0 }
    }

    proof matrix.row_holds(found, shard)
    if missing.has(Shard(shard)) {
      rebuilt = Label { fault: :missing(shard), status }
      if entry_outside(rebuilt, start, found.width, failing) is some(entry) { entries.push(entry) }
      if not failing.is_empty() {
        entries.push(entry_of(Label { ..rebuilt, status: :unrepaired }, start, failing))
      }
    } else if found.row(shard) != repair.shards.row(shard) {
      label = Label { fault: :wrong(shard), status }
      entries.push(changes_to(label, start, found.row(shard), repair.shards.row(shard)))
    }
  }

  if not failing.is_empty() { entries.push(entry_of(unresolved, start, failing)) }
  Region { start, end, entries }
}

pub fn Region.of_surplus(shard: Shard, start: Size, end: Size) -> Region {
  label = Label { fault: :surplus(shard), status: :repaired }
  entry = Entry { label, start, end, count: end - start }
  Region { start, end, entries: [entry] }
}

// Counts these columns of a window that begins at `start`.
fn entry_of(label: Label, start: Size, columns: [Size]) -> Entry {
  proved require is_rising(columns) and not columns.is_empty()
  claim result.label == label and result.count == columns.size
  claim result.start == start + columns[0] and result.end == start + columns[columns.size - 1] + 1
  claim every column in columns { result.start <= start + column < result.end }

  (first, last) = (columns[0], columns[columns.size - 1])
  Entry { label, start: start + first, end: start + last + 1, count: columns.size }
}

// Counts the window's other columns, or returns none if it has no others.
fn entry_outside(label: Label, start: Size, width: Size, columns: [Size]) -> Entry? {
  proved require is_rising(columns) and every column in columns { column < width }
  claim if result is some(entry) {
    entry.label == label
      and entry.count == width - columns.size
      and start <= entry.start <= entry.end <= start + width
  } else {
    columns.size == width
  }

  claim every column in 0..width {
    columns.has(column) or (result is some(entry) and entry.start <= start + column < entry.end)
  }

  var first = 0, end = width
  for index, column in columns {
    invariant first <= index and (index == 0 or columns[index - 1] >= index - 1)
    invariant every passed in 0..first { columns.has(passed) }

    if column == first { first += 1 }
  }

  if first == width { return none }
  for column in reverse columns {
    if column == end - 1 and column > first { end -= 1 }
  }

  Entry { label, start: start + first, end: start + end, count: width - columns.size }
}

// The two rows have to differ somewhere.
simd fn changes_to(label: Label, start: Size, before: [u8], after: [u8]) -> Entry {
  require before.size == after.size
  claim result.label == label and result.count == differences(before, after)
  claim start <= result.start < result.end <= start + before.size
  claim every i in 0..before.size {
    before[i] == after[i] or result.start <= start + i < result.end
  }

  var first = 0, last = before.size - 1, count = 0
  while before[first] == after[first] { first += 1 }
  while before[last] == after[last] { last -= 1 }
  for i, byte in before { count += Int(byte != after[i]) }
  Entry { label, start: start + first, end: start + last + 1, count }
}

pub fn Region.is_continued_by(self, next: Region) -> Bool {
  claim if result {
    @end == next.start
      and @entries.size == next.entries.size
      and every i, entry in @entries { entry.label == next.entries[i].label }
  }

  @end == next.start
    and @entries.size == next.entries.size
    and every i, entry in @entries { entry.label == next.entries[i].label }
}

pub fn Region.extend(edit self, next: Region) {
  proved require @is_continued_by(next)
  claim every label: Label {
    @count_of(label) == (old self).count_of(label) + next.count_of(label)
  }

  claim every label: Label {
    every offset: Int {
      if (old self).covers(label, offset) or next.covers(label, offset) { @covers(label, offset) }
    }
  }

  @end = next.end
  for index, entry in next.entries {
    invariant @entries.size == next.entries.size
    invariant every i, was in (old self).entries {
      @entries[i].label == was.label
        and @entries[i].start == was.start
        and @entries[i].end == (if i < index { next.entries[i].end } else { was.end })
        and @entries[i].count == was.count + if i < index { next.entries[i].count } else { 0 }
    }

    @entries[index].end = entry.end
    @entries[index].count += entry.count
  }
}
