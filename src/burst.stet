// Finds the bursts in some columns, by pooling each stretch of them by itself.
//
// A stretch begins and ends with a damaged column, and has twice as many damaged ones as there are
// parity shards. It agrees if its pooled equations have one solution, and its columns then check.
import ./code { Checks, Code, Shard }
import ./matrix { Matrix }
import ./parity
import ./pooled
import ./span { SlidingSpan }
import ./status { Status }
import ./window { lists_damage }

// The columns of one or more successive stretches that agree on the same culprits.
pub data Burst { start: Size, end: Size, culprits: List<Shard> }

spec fn is_damaged(checks: Checks, shards: Matrix, column: Int) -> Bool {
  checks.code.shows_wrong_bytes(shards.down(column), checks.missing)
}

spec fn damage_count(checks: Checks, shards: Matrix, start: Int, end: Int) -> Int {
  range_list(start, end).count(column => is_damaged(checks, shards, column))
}

// It begins and ends with a damaged column, has enough for a stretch, and leaves a check to spare.
pub spec fn Burst.is_well_formed(self, checks: Checks, shards: Matrix) -> Bool {
  @start < @end <= shards.width
    and is_damaged(checks, shards, @start)
    and is_damaged(checks, shards, @end - 1)
    and damage_count(checks, shards, @start, @end) >= 2 * checks.code.parity_shards
    and @culprits.size < checks.count()
}

// Every one of its columns checks, and only the culprits and the missing shards were changed.
pub spec fn Burst.is_mended_in(self, checks: Checks, shards: Matrix, answer: Matrix) -> Bool {
  answer.height == shards.height
    and answer.width == @end - @start
    and every column in 0..answer.width {
      checks.code.is_sound(answer.down(column)) and every shard in 0..shards.height {
        parity.is_among(shard, @culprits + checks.missing)
          or answer.down(column)[shard] == shards.down(@start + column)[shard]
      }
    }
}

// Whether these bytes are the answer for a column of some burst that holds it.
pub spec fn is_answer(checks: Checks, shards: Matrix, column: Int, bytes: [u8]) -> Bool {
  opaque

  any burst: Burst {
    any answer: Matrix {
      burst.is_well_formed(checks, shards)
        and burst.is_mended_in(checks, shards, answer)
        and burst.start <= column < burst.end
        and bytes == answer.down(column - burst.start)
    }
  }
}

// How many damaged columns a stretch has.
fn stretch_length(code: Code) -> Size { 2 * code.parity_shards }

// Returns the bursts in order. They may overlap.
pub fn find_all(checks: Checks, shards: Matrix) -> List<Burst> {
  claim every burst in result { burst.is_well_formed(checks, shards) }

  syndromes = checks.syndromes(shards)
  damaged = syndromes.nonzero_columns()
  length = stretch_length(checks.code)
  var bursts = List<Burst>(), span = SlidingSpan(checks.count(), length)
  var latest_answer: List<Shard>? = none
  for index, column in damaged {
    invariant every burst in bursts {
      burst.is_well_formed(checks, shards) and index > 0 and burst.end <= damaged[index - 1] + 1
    }

    has_new_span = span.slide(syndromes.column(column))
    first = Size.of(index + 1 - length) else continue
    (start, end) = (damaged[first], column + 1)

    // The solutions depend only on the span of the syndromes, which nearly every stretch shares
    // with the one before it.
    var is_continued = true
    if first == 0 or has_new_span {
      answer = pooled.culprits(checks, syndromes.columns(start, end))
      is_continued = answer == latest_answer
      latest_answer = answer
    }

    culprits = latest_answer else continue
    proof counts_the_listed(checks, shards, damaged, first, index)
    if is_continued {
      proof counts_add(
        checks,
        shards,
        bursts[bursts.size - 1].start,
        bursts[bursts.size - 1].end,
        end,
      )
      bursts[bursts.size - 1].end = end
    } else {
      bursts.push(Burst { start, end, culprits })
    }
  }

  bursts
}

// Returns the burst's columns, with its culprits and the missing shards rebuilt.
pub fn Burst.answer(self, checks: Checks, shards: Matrix) -> Matrix {
  claim @is_mended_in(checks, shards, result)

  var columns = shards.columns(@start, @end)
  checks.code.rebuild(edit columns, @culprits + checks.missing)
  if not checks.code.failing_columns(columns).is_empty() {
    panic("a burst's answer doesn't pass the parity checks that it was solved from")
  }

  columns
}

proof fn counts_add(checks: Checks, shards: Matrix, start: Int, middle: Int, end: Int) {
  require start <= middle <= end
  claim damage_count(checks, shards, start, end)
    == damage_count(checks, shards, start, middle) + damage_count(checks, shards, middle, end)
}

proof fn counts_the_listed(checks: Checks, shards: Matrix, damaged: [Size], first: Int, last: Int) {
  require lists_damage(checks, shards, damaged), 0 <= first <= last < damaged.size
  claim damage_count(checks, shards, damaged[first], damaged[last] + 1) > last - first

  if first < last { counts_the_listed(checks, shards, damaged, first, last - 1) }
}

// What a burst's answer means for one of its columns.
pub proof fn answers_column(
  checks: Checks,
  shards: Matrix,
  burst: Burst,
  answer: Matrix,
  column: Int,
) {
  require burst.is_well_formed(checks, shards), burst.is_mended_in(checks, shards, answer)
  require burst.start <= column < burst.end
  claim is_answer(checks, shards, column, answer.down(column - burst.start))
  claim Status.less_certain.fits(
    checks.code,
    checks.missing,
    shards.down(column),
    answer.down(column - burst.start),
  )

  parity.changes_are_at_most(
    shards.down(column),
    answer.down(column - burst.start),
    checks.missing,
    burst.culprits,
  )
}
