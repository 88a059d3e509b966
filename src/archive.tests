import system { FakeDisk }

with Fs, Disk, FileInfo, FileControl = FakeDisk.new()

// Zeros in its place would be taken for what the disc holds.
test "a shard that shrinks after it's opened stops the run" {
  manifest = Manifest { code: Code { data_shards: 1, parity_shards: 1 }, content_bytes: 4 }
  Draft.create("discs", manifest).finish()
  shard = io.open_to_write("discs/data-000")
  shard.add([1, 2, 3, 4])

  source = Source.open("discs")
  expect source.read(0, 4).row(0) == [1, 2, 3, 4]
  shard.resize(3)
  expect source.read(0, 4) fails io.Error { reason: :changed, .. }
}
