// Searches a window that was left with unresolved columns, and gives each column the answer of the
// bursts that it's in.
import ./burst { answers_column, find_all, is_answer }
import ./code { Checks, Code, Shard }
import ./matrix { Matrix, is_rising }
import ./neighbors { Neighbors }
import ./status { Status }
import ./window { Repair }

// A searched window, in which each column has a status of its own.
pub data Search { shards: Matrix, statuses: List<Status>, is_unresolved: List<Bool> }

// Each status is true of its column, and the unresolved columns are those that fail a check.
pub spec fn Search.is_labeled_truly(self, code: Code, missing: [Shard], found: Matrix) -> Bool {
  @shards.has_shape_of(found)
    and @statuses.size == found.width
    and @is_unresolved.size == found.width
    and every column in 0..found.width {
      @statuses[column].fits(code, missing, found.down(column), @shards.down(column))
        and @is_unresolved[column] == not code.is_sound(@shards.down(column))
    }
}

pub spec fn Search.restores_light_damage(
  self,
  code: Code,
  missing: [Shard],
  found: Matrix,
) -> Bool {
  @statuses.size == found.width and every column in 0..found.width {
    is_lone = code.is_lone(found, missing, 0, found.width, column)
    @statuses[column].restores(code, missing, found.down(column), @shards.down(column), is_lone)
  }
}

// Of the bursts' answers for a column, the one that changes the fewest of its bytes.
type Offer {
  bytes: List<u8>,
  change_count: Size,
  is_tied: Bool,        // A different answer changes just as few.
  is_surrounded: Bool,  // Some burst has columns on both sides of this one.
}

spec fn can_be_offered(checks: Checks, shards: Matrix, column: Int, bytes: [u8]) -> Bool {
  is_answer(checks, shards, column, bytes)
    and Status.less_certain.fits(checks.code, checks.missing, shards.down(column), bytes)
}

// Improves on `whole`, which is the window's doubtful repair. A burst may reach into the neighbors,
// up to where a shard ends.
pub fn repair(checks: Checks, found: Matrix, neighbors: Neighbors, whole: Repair) -> Search {
  proved require whole.status is :doubtful and checks.count() > 0
  proved require whole.is_labeled_truly(checks.code, checks.missing, found)
    and whole.restores_light_damage(checks.code, checks.missing, found)
    and checks.code.fails_just(whole.shards, whole.failing_columns)
  proved require neighbors.surround(found)
  claim result.is_labeled_truly(checks.code, checks.missing, found)

  // No column is left unresolved that `whole` resolved, and none is labeled repaired.
  claim every column in 0..found.width {
    (whole.failing_columns.has(column) or not result.is_unresolved[column])
      and result.statuses[column] is :less_certain | :doubtful
  }

  // A column only gets other bytes if they're a burst's answer, and it's then less certain.
  claim every column in 0..found.width {
    bytes = result.shards.down(column)
    bytes == whole.shards.down(column)
      or (result.statuses[column] is :less_certain
        and is_answer(checks, neighbors.up_to_shard_end(), neighbors.lead() + column, bytes))
  }

  // Light damage is put right exactly, unless its column is less certain and isn't lone.
  claim result.restores_light_damage(checks.code, checks.missing, found)

  // A column is only doubtful while some column is unresolved.
  claim result.is_unresolved.has(true)
    or every status in result.statuses { status is :less_certain }

  (wider, lead) = (neighbors.up_to_shard_end(), neighbors.lead())
  offers = best_offers(checks, wider)
  damaged = checks.syndromes(found).nonzero_columns()
  lone = Set.of(window.lone_columns(checks, damaged))
  prove window.lists_damage(checks, found, damaged)
  prove every c in 0..found.width {
    lone.has(c) == (damaged.has(c) and window.stands_alone(checks, found, c))
  } by {
    window.apart_means_lone(checks, found, damaged, c)
  }

  var shards = copy whole.shards, statuses = List.filled(found.width, Status.doubtful)
  var is_unresolved = List.filled(found.width, false)
  for column in whole.failing_columns { is_unresolved[column] = true }

  for column in 0..found.width {
    invariant shards.has_shape_of(found)
      and statuses.size == found.width
      and is_unresolved.size == found.width
    invariant every c in 0..found.width {
      if statuses[c] is :doubtful {
        shards.down(c) == whole.shards.down(c) and is_unresolved[c] == whole.failing_columns.has(c)
      } else {
        c < column
          and statuses[c] is :less_certain
          and not is_unresolved[c]
          and can_be_offered(checks, wider, lead + c, shards.down(c))
          and (shards.down(c) == whole.shards.down(c)
            or whole.failing_columns.has(c)
            or not lone.has(c))
      }
    }

    offer = offers[lead + column] else continue
    if offer.is_tied { continue }

    keeps_own_answer = not is_unresolved[column] and (not offer.is_surrounded or lone.has(column))
    if keeps_own_answer and offer.bytes != whole.shards.column(column) { continue }

    // The column is confirmed.
    shards.set_column(column, offer.bytes)
    statuses[column] = :less_certain
    is_unresolved[column] = false
  }

  prove every column in 0..found.width {
    every original: List<u8> {
      if checks.code.is_lightly_damaged(original, found.down(column), checks.missing)
          and (statuses[column] is :doubtful or window.stands_alone(checks, found, column)) {
        shards.down(column) == original
      }
    }
  } by {
    if shards.down(column) != whole.shards.down(column) {
      window.lone_column_is_restored(checks, original, found.down(column), shards.down(column))
    }
  }

  if not is_unresolved.has(true) { statuses.fill(:less_certain) }
  Search { shards, statuses, is_unresolved }
}

// A column that's in no burst has no offer.
fn best_offers(checks: Checks, shards: Matrix) -> List<Offer?> {
  claim result.size == shards.width
  claim every column, offer in result {
    if offer is some(best) { can_be_offered(checks, shards, column, best.bytes) }
  }

  var offers = List<Offer?>.filled(shards.width, none)
  for burst in find_all(checks, shards) {
    answer = burst.answer(checks, shards)
    for column in burst.start..burst.end {
      proof answers_column(checks, shards, burst, answer, column)
      bytes = answer.column(column - burst.start)
      change_count = burst.culprits.count(shard => bytes[shard] != shards.row(shard)[column])
      is_surrounded = burst.start < column < burst.end - 1
      offer = Offer { bytes, change_count, is_tied: false, is_surrounded }
      offers[column] = if offers[column] is some(rival) { better_of(offer, rival) } else { offer }
    }
  }

  offers
}

fn better_of(offer: Offer, rival: Offer) -> Offer {
  is_surrounded = offer.is_surrounded or rival.is_surrounded
  if offer.change_count < rival.change_count { return Offer { ..offer, is_surrounded } }

  is_new_tie = offer.change_count == rival.change_count and offer.bytes != rival.bytes
  Offer { ..rival, is_tied: rival.is_tied or is_new_tie, is_surrounded }
}

// Returns the columns from `start` on, for as long as they have the same status.
pub fn Search.part_from(self, start: Size) -> Repair {
  require start < @shards.width
  claim 0 < result.shards.width <= @shards.width - start and result.shards.height == @shards.height
  claim is_rising(result.failing_columns)
    and every column in result.failing_columns { column < result.shards.width }
  claim every column in 0..result.shards.width {
    result.shards.down(column) == @shards.down(start + column)
      and result.status == @statuses[start + column]
      and result.failing_columns.has(column) == @is_unresolved[start + column]
  }

  status = @statuses[start]
  var end = start, failing_columns = List<Size>()
  while end < @shards.width and @statuses[end] == status {
    invariant start <= end <= min(@shards.width, @statuses.size)
      and (end == start or end <= @is_unresolved.size)

    if @is_unresolved[end] { failing_columns.push(end - start) }
    end += 1
  }

  Repair { status, shards: @shards.columns(start, end), failing_columns }
}
