// Repairs one window of columns, and says how far the repair can be trusted.
import ./code { Checks, Shard }
import ./matrix { Matrix }
import ./ordinary
import ./pooled

pub type Verdict =
  | repaired  // Every column was within the ordinary limit.
  | less_certain  // Some column was beyond it, and the pooled equations named the culprits.
  | unchecked  // Rebuilding the missing shards used up all of the checks.
  | doubtful  // Some columns still fail. Any others were repaired alone, and may have been misread.
  | lost  // Too many shards are missing to rebuild or check anything.

pub data Repair { verdict: Verdict, shards: Matrix, failing_columns: List<Size> = [] }

// Returns none if nothing is missing and every column already checks.
//
// A burst may reach just a column or two into a window, which gives too few equations. So if the
// window's own have no answer, `with_margins` is asked for it again with its neighboring columns.
pub fn repair(checks: Checks, found: Matrix, with_margins: fn() -> Matrix) -> Repair? {
  // No damage is overlooked, and a sound window is left alone.
  claim (result is none) == (checks.missing.is_empty() and checks.code.fails_just(found, []))

  // A repair owns up to exactly the columns that still fail, and is doubtful if there are any.
  claim if result is some(offered) {
    checks.code.fails_just(offered.shards, offered.failing_columns)
      and (offered.verdict is :doubtful) == not offered.failing_columns.is_empty()
  }

  syndromes = checks.syndromes(found)
  if checks.missing.is_empty() and syndromes.is_zero() { return none }

  culprits = pooled.culprits(checks, syndromes)
    else pooled.culprits(checks, checks.syndromes(with_margins()))
  proposal = propose(checks, found, syndromes, culprits)
  if checks.code.failing_columns(proposal.shards) != proposal.failing_columns {
    panic("a repair doesn't pass the parity checks that it was solved from")
  }

  proposal
}

// Leaves a window as it was found, since too many of its shards are missing.
pub fn give_up(found: Matrix) -> Repair {
  failing_columns = List.filled_by(found.width, column => Size(column))
  Repair { verdict: :lost, shards: found, failing_columns }
}

fn propose(
  checks: Checks,
  found: Matrix,
  syndromes: Matrix,
  pooled_answer: List<Shard>?,
) -> Repair {
  claim (result.verdict is :doubtful) == not result.failing_columns.is_empty()

  if checks.count() == 0 { return rebuild(checks, found, [], :unchecked) }
  if pooled_answer is some(culprits) {
    // This is what decoding each column would find, and it's far quicker.
    if ordinary.is_within_limit(checks, culprits.size) {
      return rebuild(checks, found, culprits, :repaired)
    }

    if has_column_beyond_limit(checks, syndromes) {
      return rebuild(checks, found, culprits, :less_certain)
    }
  }

  repair_each_column(checks, found, syndromes)
}

fn has_column_beyond_limit(checks: Checks, syndromes: Matrix) -> Bool {
  damaged = syndromes.nonzero_columns()
  damaged.any(column => ordinary.corrections(checks, syndromes.column(column)) is none)
}

fn rebuild(checks: Checks, take shards: Matrix, culprits: [Shard], verdict: Verdict) -> Repair {
  checks.code.rebuild(edit shards, culprits + checks.missing)
  Repair { verdict, shards }
}

// Repairs each column that's within the ordinary limit, and leaves the others as they were found.
fn repair_each_column(checks: Checks, found: Matrix, syndromes: Matrix) -> Repair {
  var shards = copy found, failing_columns = List<Size>()
  for column in syndromes.nonzero_columns() {
    if ordinary.corrections(checks, syndromes.column(column)) is some(corrections) {
      for wrong in corrections { shards.row(wrong.shard)[column] ^= wrong.difference }
    } else {
      failing_columns.push(column)
    }
  }

  checks.code.rebuild(edit shards, checks.missing)
  for shard in checks.missing {
    for column in failing_columns { shards.row(shard)[column] = found.row(shard)[column] }
  }

  verdict: Verdict = if failing_columns.is_empty() { :repaired } else { :doubtful }
  Repair { verdict, shards, failing_columns }
}
