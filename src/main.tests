// These tests run the real main on a simulated machine.
import random
import server/scenarios { CommandResult, read_file, read_file_bytes, run_command, write_file }

// Runs a test on a machine whose folder "sound" has 4 data and 4 parity shards of this size.
fn with_archive(shard_bytes: Size, scene: fn()) {
  var rng = random.new(1)
  scans = rng.bytes(4 * shard_bytes)
  scenarios.run(main, autostart: false, files: [("scans", scans)], () => {
    expect run_command("encode scans --out sound --data 4 --parity 4") == CommandResult {}
    scene()
  })
}

fn trouble(message: Str) -> CommandResult {
  CommandResult { exit_code: 2, stderr: "wrongdisc: {message}\n" }
}

test "encode splits a file in order, pads it and adds parity" with scenarios {
  with_archive(0, () => {
    write_file("five", [1, 2, 4, 8, 16])
    expect run_command("encode five --out discs --data 4 --parity 1") == CommandResult {}
    expect read_file_bytes("discs/data-000") == [1, 2]
    expect read_file_bytes("discs/data-002") == [16, 0]
    expect read_file_bytes("discs/data-003") == [0, 0]
    expect read_file_bytes("discs/parity-000") == [21, 10]
    expect read_file("discs/archive.json")
      == `{"code":{"data_shards":4,"parity_shards":1},"content_bytes":5}` + "\n"
  })
}

test "encode refuses a folder that exists, a bad input and too many shards" with scenarios {
  with_archive(1, () => {
    expect run_command("encode scans --out sound") == trouble(`"sound": it already exists`)
    expect run_command("encode nothing --out new") == trouble(`"nothing": no such file or folder`)
    expect run_command("encode sound --out new") == trouble(`"sound": it's a folder`)
    expect run_command("encode scans --out new --data 250").stderr.contains("more than 255 shards")
  })
}
