// Finds the bursts in some columns, by pooling each stretch of them by itself.
//
// A stretch begins and ends with a damaged column, and has twice as many damaged ones as there are
// parity shards. It agrees if its pooled equations have one solution, and its columns then check.
import ./code { Checks, Shard }
import ./matrix { Matrix }
import ./pooled
import ./span { SlidingSpan }

// The columns of one or more successive stretches that agree on the same culprits.
pub data Burst { start: Size, end: Size, culprits: List<Shard> }

// Returns the bursts in order. They may overlap.
pub fn find_all(checks: Checks, syndromes: Matrix, damaged: [Size]) -> List<Burst> {
  length = 2 * checks.code.parity_shards
  var bursts = List<Burst>(), span = SlidingSpan(checks.count(), length)
  var latest_answer: List<Shard>? = none
  for index, column in damaged {
    has_new_span = span.slide(syndromes.column(column))
    first = Size.of(index + 1 - length) else continue
    (start, end) = (damaged[first], column + 1)

    // The solutions depend only on the span of the syndromes, which nearly every stretch shares
    // with the one before it.
    var is_continued = true
    if first == 0 or has_new_span {
      answer = pooled.culprits(checks, syndromes.columns(start, end))
      is_continued = answer == latest_answer
      latest_answer = answer
    }

    culprits = latest_answer else continue
    if is_continued {
      bursts[bursts.size - 1].end = end
    } else {
      bursts.push(Burst { start, end, culprits })
    }
  }

  bursts
}

// Returns the burst's columns, with its culprits and the missing shards rebuilt.
pub fn Burst.answer(self, checks: Checks, shards: Matrix) -> Matrix {
  var columns = shards.columns(@start, @end)
  checks.code.rebuild(edit columns, @culprits + checks.missing)
  if not checks.code.failing_columns(columns).is_empty() {
    panic("a burst's answer doesn't pass the parity checks that it was solved from")
  }

  columns
}
