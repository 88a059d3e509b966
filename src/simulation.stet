// Makes simulated discs to try repairs on.
import io
import ./archive { Draft, Manifest, stripe_columns }
import ./code { Code }
import ./matrix { Matrix }

// Splits a file into the data shards of a new archive, and adds their parity.
pub fn encode(file: Path, code: Code, out: Path) {
  content = io.open(file)
  kind = content.stat().kind
  if kind is not :file {
    fail content.error(if kind is :folder { :is_folder } else { :not_file })
  }

  manifest = Manifest { code, content_bytes: content.size() }
  shard_bytes = manifest.shard_bytes()
  draft = Draft.create(out, manifest)
  for start in 0..shard_bytes by stripe_columns {
    var stripe = Matrix.zeros(code.shard_count(), min(stripe_columns, shard_bytes - start))
    for shard in 0..code.data_shards {
      offset = shard * shard_bytes + start
      if offset >= manifest.content_bytes { break }

      wanted = min(stripe.width, manifest.content_bytes - offset)
      if content.read_at(offset, edit stripe.row(shard)[..wanted]) < wanted {
        fail content.error(:changed)
      }
    }

    code.encode(edit stripe)
    draft.write(start, stripe)
  }

  draft.finish()
}
