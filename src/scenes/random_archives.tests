// Draws small damaged archives, for the runs that are compared with the model.
import random
import ../code { Code, Shard }
import ../matrix { Matrix }
import ../run_model { Archive }
import ../samples { shuffled_shards, sound_shards, spoil_column }

pub fn any_window(edit rng: random.Rng) -> Int { [1, 2, 3, 5, 8, 4096][rng.below(6)] }

// Makes a small archive with bursts that overlap, and some shards that are short or too long. Its
// shards begin with `lead` zeros, which are sound and quick to model.
pub fn any_archive(lead: Size, edit rng: random.Rng) -> Archive {
  parity_shards = 1 + max(rng.below(5), rng.below(5))
  code = Code { data_shards: 1 + rng.below(3), parity_shards }
  size = 1 + rng.below(40)
  sound = sound_shards(code, size, edit rng)
  var files = List.filled_by(code.shard_count(), shard => copy sound.row(shard))
  for _ in 0..=rng.below(3) {
    start = rng.below(size)
    end = min(start + 1 + rng.below(20), size)

    // Half of the bursts are as heavy as pooling can manage.
    bad_count = if rng.chance(0.5) { parity_shards - 1 } else { rng.below(parity_shards + 1) }

    // With few values, columns often say the same thing, and some bytes are left right.
    values = if rng.chance(0.3) { 3 } else { 256 }
    for shard in shuffled_shards(code, edit rng)[..bad_count] {
      for at in start..end { files[shard][at] ^= u8(rng.below(values)) }
    }
  }

  files = files.map(file => List.filled(lead, u8(0)) + file)
  odds = [0.0, 0.15, 0.15, 0.8][rng.below(4)]
  for shard in shuffled_shards(code, edit rng)[1..] {
    if not rng.chance(odds) { continue }
    match rng.below(4) {
      0 => files[shard].clear()
      1 => files[shard].extend(rng.bytes(1 + rng.below(3)))
      else => files[shard].truncate(lead + rng.below(size))
    }
  }

  padding = rng.below(code.data_shards)
  Archive { parity: code.parity_shards, shard_bytes: lead + size, files, padding }
}

// Returns a sound column that's zero but for the first `parity + 1` shards in this order. Adding
// the last two of those bytes to a column makes it a decoy, which has light damage that a burst in
// the other shards could account for.
fn decoy_bytes(code: Code, order: [Shard], edit rng: random.Rng) -> List<u8> {
  parity = code.parity_shards
  var column = Matrix.zeros(code.shard_count(), 1)
  column.row(order[parity])[0] = u8(1 + rng.below(255))
  code.rebuild(edit column, order[..parity])
  column.column(0)
}

// Makes an archive with a burst that takes pooling, and a few columns elsewhere that each have one
// more wrong byte, or are decoys.
pub fn archive_with_decoys(edit rng: random.Rng) -> Archive {
  code = Code { data_shards: rng.between(1, 3), parity_shards: rng.between(4, 5) }
  (parity, size) = (code.parity_shards, 40)
  sound = sound_shards(code, size, edit rng)
  var files = List.filled_by(code.shard_count(), shard => copy sound.row(shard))
  order = shuffled_shards(code, edit rng)
  bad = order[..parity - 1]
  start = rng.below(size - 6)
  for shard in bad {
    for at in start..start + 6 { files[shard][at] ^= u8(rng.below(256)) }
  }

  for at in rng.sample(List.filled_by(size, at => at), rng.between(1, 4)) {
    decoy = decoy_bytes(code, order, edit rng)
    for shard in if rng.chance(0.8) { order[parity - 1..parity + 1] } else { bad[..1] } {
      files[shard][at] ^= decoy[shard]
    }
  }

  if parity == 5 and rng.chance(0.6) { files[bad[0]].truncate(rng.below(2) * rng.below(size)) }
  Archive { parity, shard_bytes: size, files }
}

// Makes an archive with bursts that follow closely on each other or overlap, and with stray bytes
// and decoys among them.
pub fn archive_to_search(edit rng: random.Rng) -> Archive {
  code = Code { data_shards: rng.between(1, 2), parity_shards: rng.between(2, 5) }
  (parity, size) = (code.parity_shards, 50)
  sound = sound_shards(code, size, edit rng)
  var files = List.filled_by(code.shard_count(), shard => copy sound.row(shard))
  short = shuffled_shards(code, edit rng)[..Int(parity > 2 and rng.chance(0.4))]
  var start = rng.below(4)
  while start < size {
    order = short + shuffled_shards(code, edit rng).filter(shard => not short.has(shard))
    end = min(start + rng.between(2 * parity - 1, 6 * parity), size)
    var columns = sound.columns(start, end)
    for at in 0..columns.width {
      spoil_column(edit columns, order[..parity - 1], at, edit rng)
    }

    // A gap with room for a lone column.
    middle = columns.width / 2
    if rng.chance(0.5) and middle > 2 * parity {
      (first, last) = (middle - 2 * parity, min(middle + 2 * parity + 1, columns.width))
      columns.set_columns(first, sound.columns(start + first, start + last))
    }

    for at in [0, middle, columns.width - 1].filter(_ => rng.chance(0.4)) {
      // The burst has an answer for a decoy, and the next burst may have another.
      decoy = decoy_bytes(code, order, edit rng)
      if rng.chance(0.7) { columns.set_column(at, sound.column(start + at)) }
      for shard in order[parity - 1..parity + 1] { columns.row(shard)[at] ^= decoy[shard] }
    }

    for shard, edit file in files {
      for at in start..end {
        file[at] ^= columns.row(shard)[at - start] ^ sound.row(shard)[at]
      }
    }

    start = if end < size { end - 1 + rng.below(3) } else { size }
  }

  for _ in 0..rng.below(3) { files[rng.below(files.size)][rng.below(size)] ^= 1 }
  for shard in short { files[shard].truncate(rng.below(2) * rng.below(size)) }
  Archive { parity, shard_bytes: size, files }
}

// Makes an archive with a burst that begins near where some shards end. Those may be wrong too, and
// there may be a stray byte, or a shard that's missing. The shards begin with `lead` zeros.
pub fn archive_cut_in_a_burst(lead: Size, edit rng: random.Rng) -> Archive {
  code = Code { data_shards: rng.between(1, 2), parity_shards: rng.between(3, 6) }
  (parity, cut) = (code.parity_shards, 20)
  size = cut + [rng.between(1, 2 * parity), 20][rng.below(2)]
  var found = sound_shards(code, size, edit rng)
  order = shuffled_shards(code, edit rng)
  short = order[..[1, 1, 2, 3][rng.below(4)]]
  bad = order[rng.below(min(short.size + 1, parity))..parity - Int(rng.chance(0.9))]
  for at in cut - rng.between(1, 3)..size { spoil_column(edit found, bad, at, edit rng) }
  if rng.chance(0.4) {
    spoil_column(edit found, rng.sample(order, 1), rng.below(size), edit rng)
  }

  var files =
    List.filled_by(code.shard_count(), shard => List.filled(lead, u8(0)) + found.row(shard))
  for index, shard in short {
    end = if index == 0 { cut } else { cut + rng.below(2 * parity + 2) }
    files[shard].truncate(if index > 0 and rng.chance(0.4) { 0 } else { lead + end })
  }

  Archive { parity, shard_bytes: lead + size, files }
}
