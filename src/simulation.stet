// Makes simulated discs to try repairs on.
import error
import random
import ./archive { Draft, Manifest, Source, stripe_columns }
import ./code { Code, Shard }
import ./matrix { Matrix }

// Splits a file into the data shards of a new archive, and adds their parity.
pub fn encode(file: Path, code: Code, out: Path) {
  content = archive.open_regular_file(file)
  manifest = Manifest { code, content_bytes: content.size() }
  shard_bytes = manifest.shard_bytes()
  draft = Draft.create(out, manifest)
  for start in 0..shard_bytes by stripe_columns {
    var stripe = Matrix.zeros(code.shard_count(), min(stripe_columns, shard_bytes - start))
    for shard in 0..code.data_shards {
      offset = shard * shard_bytes + start
      if offset >= manifest.content_bytes { break }

      wanted = min(stripe.width, manifest.content_bytes - offset)
      archive.read_into(edit stripe.row(shard)[..wanted], content, offset)
    }

    code.encode(edit stripe)
    draft.write(start, stripe)
  }

  draft.finish()
}

// What `age` spoils: one run of bytes in several shards. With no length, it runs to their end.
pub data Damage { shard_names: List<Text>, start: Size, length: Size?, seed: Int }

// Copies an archive, and changes each of these bytes to some other value at random.
pub fn age(source: Source, damage: Damage, out: Path) {
  shard_bytes = source.manifest.shard_bytes()
  if source.sizes.any(size => size != shard_bytes) {
    fail error.other("an archive can't be aged if a shard is missing or has the wrong size")
  }

  damage_end = if damage.length is some(length) { damage.start + length } else { shard_bytes }
  if not damage.start <= damage_end <= shard_bytes {
    fail error.other("the damage doesn't fit in a shard, which has {shard_bytes} bytes")
  }

  // Each shard has its own noise, so those that are aged in separate runs aren't all wrong alike.
  var victims = Map<Shard, random.Rng>()
  for name in damage.shard_names {
    shard = archive.shard_named(source.manifest.code, name)
      else fail error.other("the archive has no shard named {name}")
    victims[shard] = random.stream(damage.seed, shard)
  }

  draft = Draft.create(out, source.manifest)
  for start in 0..shard_bytes by stripe_columns {
    end = min(start + stripe_columns, shard_bytes)
    var stripe = source.read(start, end)
    for shard, edit rng in victims {
      for column in max(start, damage.start)..min(end, damage_end) {
        spoil(edit stripe.row(shard)[column - start], edit rng)
      }
    }

    draft.write(start, stripe)
  }

  draft.finish()
}

// Replaces the byte, since adding noise to it would be undone by the next run with the same seed.
fn spoil(edit byte: u8, edit rng: random.Rng) {
  claim byte != old byte

  other = u8(rng.below(255))
  byte = if other < byte { other } else { other + 1 }
}
