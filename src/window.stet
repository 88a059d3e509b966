// Repairs one window of columns, and says how far the repair can be trusted.
import ./code { Checks, Code, Shard, matches_outside }
import ./distance
import ./matrix { Matrix, is_rising }
import ./neighbors { Neighbors }
import ./ordinary
import ./parity { changes, is_among }
import ./pooled
import ./status { Status }

// The status is that of the whole window. In the map, its failing columns are always unrepaired.
pub data Repair { status: Status, shards: Matrix, failing_columns: List<Size> = [] }

pub spec fn Repair.is_labeled_truly(self, code: Code, missing: [Shard], found: Matrix) -> Bool {
  @shards.has_shape_of(found) and every column in 0..found.width {
    @status.fits(code, missing, found.down(column), @shards.down(column))
  }
}

pub spec fn Repair.restores_light_damage(
  self,
  code: Code,
  missing: [Shard],
  found: Matrix,
) -> Bool {
  every column in 0..found.width {
    is_lone = code.is_lone(found, missing, 0, found.width, column)
    @status.restores(code, missing, found.down(column), @shards.down(column), is_lone)
  }
}

// The changes are all in one set of shards, which leaves a check to spare.
spec fn shares_culprits(checks: Checks, found: Matrix, shards: Matrix) -> Bool {
  any culprits: List<Shard> {
    culprits.size < checks.count() and blames_only(checks, found, shards, culprits)
  }
}

// Only a lone column may be changed in other shards, and then only within the ordinary limit.
spec fn blames_only(checks: Checks, found: Matrix, shards: Matrix, culprits: [Shard]) -> Bool {
  shards.has_shape_of(found) and every column in 0..found.width {
    (stands_alone(checks, found, column) and is_changed_lightly(checks, found, shards, column))
      or every shard in 0..found.height {
        is_among(shard, culprits + checks.missing)
          or shards.down(column)[shard] == found.down(column)[shard]
      }
  }
}

pub spec fn stands_alone(checks: Checks, found: Matrix, column: Int) -> Bool {
  checks.code.is_lone(found, checks.missing, 0, found.width, column)
}

spec fn is_changed_lightly(checks: Checks, found: Matrix, shards: Matrix, column: Int) -> Bool {
  changes(found.down(column), shards.down(column), checks.missing) <= checks.count() / 2
}

spec fn has_heavy_column(checks: Checks, found: Matrix) -> Bool {
  any column in 0..found.width { not ordinary.is_light(checks, found.down(column)) }
}

// Returns none if nothing is missing and every column already checks.
pub fn repair(checks: Checks, found: Matrix, neighbors: Neighbors) -> Repair? {
  // No damage is overlooked, and a sound window is left alone.
  claim (result is none) == (checks.missing.is_empty() and checks.code.fails_just(found, []))

  // Damage within the ordinary limit is put right exactly, unless the window is less certain and
  // the column isn't lone...
  claim match result {
    none => every column in 0..found.width {
      before = found.down(column)
      Status.repaired.restores(checks.code, checks.missing, before, before, true)
    }
    some(offered) => offered.restores_light_damage(checks.code, checks.missing, found)
  }

  // ...and a window is only less certain or doubtful if some column is beyond that limit.
  claim if result is some(offered) and offered.status is :less_certain | :doubtful {
    has_heavy_column(checks, found)
  }

  // A repair owns up to exactly the columns that still fail, and is doubtful if there are any.
  claim if result is some(offered) {
    checks.code.fails_just(offered.shards, offered.failing_columns)
      and (offered.status is :doubtful) == not offered.failing_columns.is_empty()
  }

  claim if result is some(offered) and offered.status is :doubtful { checks.count() > 0 }

  // Its status is true of every column's changes.
  claim if result is some(offered) { offered.is_labeled_truly(checks.code, checks.missing, found) }

  // A repair beyond the ordinary limit blames one set of shards for all but the lone columns.
  claim if result is some(offered) and offered.status is :less_certain {
    shares_culprits(checks, found, offered.shards)
  }

  syndromes = checks.syndromes(found)
  if checks.missing.is_empty() and syndromes.is_zero() {
    prove every column in 0..found.width {
      every original: List<u8> {
        if checks.code.is_lightly_damaged(original, found.down(column), checks.missing) {
          found.down(column) == original
        }
      }
    } by {
      distance.sound_columns_are_far_apart(
        found.down(column),
        original,
        checks.missing,
        checks.code.parity_shards,
      )
    }

    return none
  }

  proposal = propose(checks, found, syndromes, find_culprits(checks, syndromes, neighbors))
  if checks.code.failing_columns(proposal.shards) != proposal.failing_columns {
    panic("a repair doesn't pass the parity checks that it was solved from")
  }

  prove every column in 0..found.width {
    proposal.status.fits(
      checks.code,
      checks.missing,
      found.down(column),
      proposal.shards.down(column),
    )
  }

  prove every column in 0..found.width {
    every original: List<u8> {
      if checks.code.is_lightly_damaged(original, found.down(column), checks.missing) {
        proposal.status is :less_certain or proposal.shards.down(column) == original
      }
    }
  } by {
    labels_can_be_trusted(
      proposal.status,
      checks.code,
      checks.missing,
      original,
      found.down(column),
      proposal.shards.down(column),
    )
  }

  prove every column in 0..found.width {
    every original: List<u8> {
      if proposal.status is :less_certain
          and stands_alone(checks, found, column)
          and checks.code.is_lightly_damaged(original, found.down(column), checks.missing) {
        proposal.shards.down(column) == original
      }
    }
  } by {
    if proposal.status is :less_certain and stands_alone(checks, found, column) {
      lone_column_is_restored(checks, original, found.down(column), proposal.shards.down(column))
    }
  }

  proposal
}

// Leaves a window as it was found, since too many of its shards are missing.
pub fn give_up(found: Matrix) -> Repair {
  claim result.status is :unrepaired and result.shards == found
  claim result.failing_columns.size == found.width
    and every i, column in result.failing_columns { column == i }

  failing_columns = List.filled_by(found.width, column => Size(column))
  Repair { status: :unrepaired, shards: found, failing_columns }
}

// Pools the window, and takes the first of these answers that there is:
// 1. Its own, if that's within the ordinary limit.
// 2. The one with its neighbors, up to where a shard ends. A burst may reach just a column or two
//    into a window, and so few equations can have no answer, or a wrong one by chance.
// 3. Its own, as when the neighbors hold some other burst.
// 4. The one with all of its neighbors, if a shard ends among them.
fn find_culprits(checks: Checks, syndromes: Matrix, neighbors: Neighbors) -> List<Shard>? {
  claim if result is some(culprits) { culprits.size < checks.count() }

  own = pooled.culprits(checks, syndromes)
  if own is some(culprits) and ordinary.is_within_limit(checks, culprits.size) { return own }

  with_neighbors = pooled.culprits(checks, checks.syndromes(neighbors.up_to_shard_end()))
  with_neighbors else own else pool_past_ends(checks, neighbors)
}

// The ending shards count as missing in the pooling. But the window has their bytes, which may be
// wrong, so they're returned among the culprits.
fn pool_past_ends(checks: Checks, neighbors: Neighbors) -> List<Shard>? {
  claim if result is some(culprits) { culprits.size < checks.count() }

  ending = neighbors.ending_shards()
  if ending.is_empty() { return none }

  fewer = try checks.code.checks(checks.missing + ending)
  others = try pooled.culprits(fewer, fewer.syndromes(neighbors.in_full()))
  others + ending
}

fn propose(
  checks: Checks,
  found: Matrix,
  syndromes: Matrix,
  pooled_answer: List<Shard>?,
) -> Repair {
  proved require checks.are_syndromes(syndromes, found)
  proved require if pooled_answer is some(culprits) { culprits.size < checks.count() }
  claim (result.status is :doubtful) == not result.failing_columns.is_empty()
  claim fails_only_if_heavy(checks, found, result.failing_columns)
  claim if result.status is :less_certain { has_heavy_column(checks, found) }
  claim match result.status {
    :repaired | :doubtful => checks.count() > 0 and stays_within_limit(checks, found, result)
    :less_certain => shares_culprits(checks, found, result.shards)
      and changes_at_most(checks, found, result.shards, checks.count() - 1)
      and spares_lone_columns(checks, found, result.shards)
    :unchecked => checks.count() == 0 and changes_at_most(checks, found, result.shards, 0)
    :unrepaired => false
  }

  if checks.count() == 0 { return rebuild(checks, found, [], :unchecked) }
  if pooled_answer is some(culprits) {
    // This is what decoding each column would find, and it's far quicker.
    if ordinary.is_within_limit(checks, culprits.size) {
      return rebuild(checks, found, culprits, :repaired)
    }

    damaged = syndromes.nonzero_columns()
    if has_column_beyond_limit(checks, found, syndromes, damaged) {
      return repair_together(checks, found, syndromes, damaged, culprits)
    }
  }

  repair_each_column(checks, found, syndromes)
}

spec fn changes_at_most(checks: Checks, found: Matrix, shards: Matrix, limit: Int) -> Bool {
  shards.has_shape_of(found) and every column in 0..found.width {
    changes(found.down(column), shards.down(column), checks.missing) <= limit
  }
}

// No column's changes are beyond the ordinary limit, and the failing columns have none.
spec fn stays_within_limit(checks: Checks, found: Matrix, repair: Repair) -> Bool {
  changes_at_most(checks, found, repair.shards, checks.count() / 2)
    and every column in repair.failing_columns {
      column < found.width and repair.shards.down(column) == found.down(column)
    }
}

spec fn fails_only_if_heavy(checks: Checks, found: Matrix, failing_columns: [Size]) -> Bool {
  every column in failing_columns { not ordinary.is_light(checks, found.down(column)) }
}

// Whether these are exactly the columns that show wrong bytes, in order.
pub spec fn lists_damage(checks: Checks, found: Matrix, damaged: [Size]) -> Bool {
  is_rising(damaged)
    and (every column in damaged { column < found.width })
    and every column in 0..found.width {
      damaged.has(column) == checks.code.shows_wrong_bytes(found.down(column), checks.missing)
    }
}

// Each lone column that shows light damage is changed within the ordinary limit.
spec fn spares_lone_columns(checks: Checks, found: Matrix, shards: Matrix) -> Bool {
  every column in 0..found.width {
    if stands_alone(checks, found, column)
        and checks.code.shows_wrong_bytes(found.down(column), checks.missing)
        and ordinary.is_light(checks, found.down(column)) {
      is_changed_lightly(checks, found, shards, column)
    }
  }
}

fn has_column_beyond_limit(
  checks: Checks,
  found: Matrix,
  syndromes: Matrix,
  damaged: [Size],
) -> Bool {
  proved require checks.are_syndromes(syndromes, found) and lists_damage(checks, found, damaged)
  claim if result { has_heavy_column(checks, found) }

  damaged.any(column => ordinary.corrections_in(checks, found, syndromes, column) is none)
}

fn rebuild(checks: Checks, take shards: Matrix, culprits: [Shard], status: Status) -> Repair {
  claim result.status == status and result.failing_columns.is_empty()
  claim matches_outside(result.shards, old shards, culprits + checks.missing)
  claim changes_at_most(checks, old shards, result.shards, culprits.size)

  spec found = shards
  checks.code.rebuild(edit shards, culprits + checks.missing)
  prove every column in 0..found.width {
    changes(found.down(column), shards.down(column), checks.missing) <= culprits.size
  } by {
    parity.changes_are_at_most(found.down(column), shards.down(column), checks.missing, culprits)
  }

  Repair { status, shards }
}

// Rebuilds the culprits, except that a lone column within the ordinary limit gets its own answer.
fn repair_together(
  checks: Checks,
  found: Matrix,
  syndromes: Matrix,
  damaged: [Size],
  culprits: [Shard],
) -> Repair {
  proved require checks.are_syndromes(syndromes, found) and lists_damage(checks, found, damaged)
  proved require culprits.size < checks.count()
  claim result.status is :less_certain and result.failing_columns.is_empty()
  claim blames_only(checks, found, result.shards, culprits)
  claim changes_at_most(checks, found, result.shards, checks.count() - 1)
  claim spares_lone_columns(checks, found, result.shards)

  var shards = rebuild(checks, found, culprits, :less_certain).shards
  lone = lone_columns(checks, damaged)
  prove every c in 0..found.width {
    lone.has(c) == (damaged.has(c) and stands_alone(checks, found, c))
  } by {
    apart_means_lone(checks, found, damaged, c)
  }

  for index, column in lone {
    invariant every c in lone[..index] {
      if ordinary.is_light(checks, found.down(c)) { is_changed_lightly(checks, found, shards, c) }
    }

    corrections = ordinary.corrections_in(checks, found, syndromes, column) else continue
    wrong_shards = corrections.map(wrong => wrong.shard)
    own = rebuild(checks, found.columns(column, column + 1), wrong_shards, :less_certain)
    shards.set_columns(column, own.shards)
  }

  Repair { status: :less_certain, shards }
}

pub spec fn is_apart(damaged: [Size], reach: Int, column: Int) -> Bool {
  every other in damaged {
    other == column or not column - reach <= other <= column + reach
  }
}

pub proof fn apart_means_lone(checks: Checks, found: Matrix, damaged: [Size], column: Int) {
  require lists_damage(checks, found, damaged)
  claim is_apart(damaged, 2 * checks.code.parity_shards, column)
    == stands_alone(checks, found, column)

  prove every other in damaged {
    checks.code.shows_wrong_bytes(found.down(other), checks.missing)
  }
}

// A column is lone if no other within this many columns of it shows wrong bytes.
fn lone_reach(code: Code) -> Size { 2 * code.parity_shards }

// Returns those of a window's damaged columns that are lone.
pub fn lone_columns(checks: Checks, damaged: [Size]) -> List<Size> {
  proved require is_rising(damaged)
  claim every column in result {
    damaged.has(column) and is_apart(damaged, 2 * checks.code.parity_shards, column)
  }

  claim every column in damaged {
    if is_apart(damaged, 2 * checks.code.parity_shards, column) { result.has(column) }
  }

  reach = lone_reach(checks.code)
  var lone = List<Size>()
  for index, column in damaged {
    if index > 0 and column - damaged[index - 1] <= reach { continue }
    if index + 1 < damaged.size and damaged[index + 1] - column <= reach { continue }
    lone.push(column)
  }

  lone
}

spec fn no_shards() -> [Shard] { [] }

// Repairs each column that's within the ordinary limit, and leaves the others as they were found.
fn repair_each_column(checks: Checks, found: Matrix, syndromes: Matrix) -> Repair {
  proved require checks.are_syndromes(syndromes, found)
  claim fails_only_if_heavy(checks, found, result.failing_columns)
  claim result.status == if result.failing_columns.is_empty() { :repaired } else { :doubtful }
  claim stays_within_limit(checks, found, result)

  var shards = copy found, failing_columns = List<Size>()
  damaged = syndromes.nonzero_columns()

  // For the proof, the shards that have been changed in each column.
  spec var blamed = range_list(0, found.width).map(_ => no_shards())
  for index, column in damaged {
    invariant every c in 0..found.width {
      2 * blamed[c].size <= checks.count() and every shard in 0..found.height {
        shards.at(shard, c) == found.at(shard, c) or is_among(shard, blamed[c])
      }
    }

    invariant every c in 0..found.width { blamed[c].is_empty() or damaged[..index].has(c) }
    invariant every c in failing_columns {
      damaged[..index].has(c) and c < found.width and blamed[c].is_empty()
    }

    if ordinary.corrections_in(checks, found, syndromes, column) is some(corrections) {
      correct(edit shards, column, corrections)
      spec blamed = blamed.with_item_at(column, corrections.map(wrong => wrong.shard))
    } else {
      failing_columns.push(column)
    }
  }

  checks.code.rebuild(edit shards, checks.missing)
  restore(edit shards, found, checks.missing, failing_columns)
  prove every column in 0..found.width {
    changes(found.down(column), shards.down(column), checks.missing) <= checks.count() / 2
  } by {
    parity.changes_are_at_most(
      found.down(column),
      shards.down(column),
      checks.missing,
      blamed[column],
    )
  }

  prove every column in failing_columns {
    every shard in 0..found.height { shards.at(shard, column) == found.at(shard, column) }
  }

  status: Status = if failing_columns.is_empty() { :repaired } else { :doubtful }
  Repair { status, shards, failing_columns }
}

inline fn correct(edit shards: Matrix, column: Size, corrections: [ordinary.Correction]) {
  claim shards.has_shape_of(old shards)
  claim every shard in 0..shards.height {
    every c in 0..shards.width {
      shards.at(shard, c) == (old shards).at(shard, c)
        or (c == column and is_among(shard, corrections.map(wrong => wrong.shard)))
    }
  }

  for wrong in corrections {
    shards.set(wrong.shard, column, shards.row(wrong.shard)[column] ^ wrong.difference)
  }
}

// Puts back what was found in these shards and columns.
fn restore(edit shards: Matrix, found: Matrix, missing: [Shard], columns: [Size]) {
  proved require shards.has_shape_of(found)
  claim matches_outside(shards, old shards, missing)
  claim every shard in missing {
    every column in columns {
      shard < found.height
        and column < found.width
        and shards.at(shard, column) == found.at(shard, column)
    }
  }

  for shard in missing {
    for column in columns { shards.set(shard, column, found.row(shard)[column]) }
  }
}

// A label can be trusted. If a column's real damage was within the ordinary limit, and it's written
// as a sound one that isn't labeled less certain, then it's the original.
pub proof fn labels_can_be_trusted(
  status: Status,
  code: Code,
  missing: [Shard],
  original: [u8],
  found: [u8],
  written: [u8],
) {
  require found.size == code.shard_count(), written.size == found.size
  require code.is_lightly_damaged(original, found, missing),
    status.fits(code, missing, found, written)
  claim if code.is_sound(written) and status is not :less_certain { written == original }

  if code.is_sound(written) and status is not :less_certain {
    distance.original_is_unique(found, original, written, missing, code.parity_shards)
  }
}

// A lone column with light damage either gets its own answer, or shows no wrong bytes. Then it has
// none, and the culprits are too few to turn it into another sound column.
pub proof fn lone_column_is_restored(checks: Checks, original: [u8], found: [u8], written: [u8]) {
  require found.size == checks.code.shard_count(), written.size == found.size
  require checks.code.is_lightly_damaged(original, found, checks.missing)
  require Status.less_certain.fits(checks.code, checks.missing, found, written)
  require not checks.code.shows_wrong_bytes(found, checks.missing)
    or changes(found, written, checks.missing) <= checks.count() / 2
  claim written == original

  if checks.code.shows_wrong_bytes(found, checks.missing) {
    distance.original_is_unique(found, original, written, checks.missing, checks.code.parity_shards)
  } else {
    ordinary.light_damage_shows(checks, original, found)
    distance.sound_columns_are_far_apart(
      original, written, checks.missing, checks.code.parity_shards,
    )
  }
}
