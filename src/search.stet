// Searches a window that was left with unresolved columns, and gives each column the answer of the
// bursts that it's in.
import ./burst
import ./code { Checks, Shard }
import ./matrix { Matrix }
import ./window { Repair, Verdict }

// A searched window, in which each column has a verdict of its own.
pub data Search { shards: Matrix, verdicts: List<Verdict>, is_unresolved: List<Bool> }

// Of the bursts' answers for a column, the one that changes the fewest of its bytes.
type Offer {
  bytes: List<u8>,
  change_count: Size,
  is_tied: Bool,        // A different answer changes just as few.
  is_surrounded: Bool,  // Some burst has columns on both sides of this one.
}

// Improves on `whole`, which is the window's doubtful repair. `wider` is the window again, with its
// neighboring columns, of which `lead` come before it.
pub fn repair(checks: Checks, found: Matrix, whole: Repair, wider: Matrix, lead: Size) -> Search {
  offers = best_offers(checks, wider)
  lone = Set.of(window.lone_columns(checks, checks.syndromes(found).nonzero_columns()))
  var shards = copy whole.shards, verdicts = List.filled(found.width, Verdict.doubtful)
  var is_unresolved = List.filled(found.width, false)
  for column in whole.failing_columns { is_unresolved[column] = true }

  for column in 0..found.width {
    offer = offers[lead + column] else continue
    if offer.is_tied { continue }

    keeps_own_answer = not is_unresolved[column] and (not offer.is_surrounded or lone.has(column))
    if keeps_own_answer and offer.bytes != whole.shards.column(column) { continue }

    // The column is confirmed.
    shards.set_column(column, offer.bytes)
    verdicts[column] = :less_certain
    is_unresolved[column] = false
  }

  if not is_unresolved.has(true) { verdicts.fill(:less_certain) }
  Search { shards, verdicts, is_unresolved }
}

// A column that's in no burst has no offer.
fn best_offers(checks: Checks, shards: Matrix) -> List<Offer?> {
  syndromes = checks.syndromes(shards)
  var offers = List<Offer?>.filled(shards.width, none)
  for burst in burst.find_all(checks, syndromes, syndromes.nonzero_columns()) {
    answer = burst.answer(checks, shards)
    for column in burst.start..burst.end {
      bytes = answer.column(column - burst.start)
      change_count = burst.culprits.count(shard => bytes[shard] != shards.row(shard)[column])
      is_surrounded = burst.start < column < burst.end - 1
      offer = Offer { bytes, change_count, is_tied: false, is_surrounded }
      offers[column] = if offers[column] is some(rival) { better_of(offer, rival) } else { offer }
    }
  }

  offers
}

fn better_of(offer: Offer, rival: Offer) -> Offer {
  is_surrounded = offer.is_surrounded or rival.is_surrounded
  if offer.change_count < rival.change_count { return Offer { ..offer, is_surrounded } }

  is_new_tie = offer.change_count == rival.change_count and offer.bytes != rival.bytes
  Offer { ..rival, is_tied: rival.is_tied or is_new_tie, is_surrounded }
}

// Returns the columns from `start` on, for as long as they have the same verdict.
pub fn Search.part_from(self, start: Size) -> Repair {
  verdict = @verdicts[start]
  var end = start, failing_columns = List<Size>()
  while end < @shards.width and @verdicts[end] == verdict {
    if @is_unresolved[end] { failing_columns.push(end - start) }
    end += 1
  }

  Repair { verdict, shards: @shards.columns(start, end), failing_columns }
}
