// How far a repair can be trusted. The decoders give each window a status, and the map repeats it.
import ./code { Code, Shard }
import ./parity { changes, is_within_limit }

pub table Status | word: Str {
  repaired       | "repaired"      // Every column looked within the ordinary limit.
  less_certain   | "less-certain"  // Some column was beyond it, and pooling named the culprits.
  unchecked      | "unchecked"     // Rebuilding the missing shards used up all of the checks.
  doubtful       | "doubtful"      // Some columns still fail, and the others may have been misread.
  unrepaired     | "unrepaired"    // It's as it was found. For a window, too much was missing.
}

// No line says "repaired" of anything but a repair within the ordinary limit.
claim every status: Status { (status.word == "repaired") == (status is :repaired) }

// What each status promises of a column, as it was found and as it's written.
pub spec fn Status.fits(self, code: Code, missing: [Shard], before: [u8], after: [u8]) -> Bool {
  spare = code.parity_shards - missing.size
  is_ordinary = is_within_limit(before, after, missing, code.parity_shards)
  match self {
    :repaired => code.is_sound(after) and is_ordinary and spare > 0
    :less_certain => code.is_sound(after) and changes(before, after, missing) < spare
    :unchecked => code.is_sound(after) and changes(before, after, missing) == 0 and spare == 0
    :doubtful => if code.is_sound(after) { is_ordinary } else { after == before }
    :unrepaired => after == before and spare < 0
  }
}

// If a column's damage was within the ordinary limit, it's written as it was before the damage. The
// exception is a less certain column amid other damage, where a pooled answer may win.
pub spec fn Status.restores(
  self,
  code: Code,
  missing: [Shard],
  before: [u8],
  after: [u8],
  is_lone: Bool,
) -> Bool {
  (self is :less_certain and not is_lone) or every original: List<u8> {
    if code.is_lightly_damaged(original, before, missing) { after == original }
  }
}
