// Compares whole runs on random archives with the slow model in run_model.tests.
import random
import server/scenarios { CommandResult, read_file, read_file_bytes, run_command, write_file }
import ../repair
import ../run_model { Archive, Outcome }
import ./helpers {
  expect_refused_as_failed_copy, has_folder, manifest, map_lines, no_damage, shard, with_manifest,
}
import ./random_archives {
  any_archive, any_window, archive_cut_in_a_burst, archive_to_search, archive_with_decoys,
}

// Checks a run with the search and one without, and returns the model's windows from both.
fn expect_as_modeled(archive: Archive, window: Int) -> List<run_model.Window> {
  searched = archive.windows(window, may_search: true)
  whole = archive.windows(window, may_search: false)
  expect_outcome(archive, "--window {window}", archive.report(searched))
  expect_outcome(archive, "--window {window} --whole-windows", archive.report(whole))
  if archive.is_refused() { [] } else { searched + whole }
}

fn expect_outcome(archive: Archive, options: Str, expected: Outcome) {
  data_shards = archive.files.size - archive.parity
  shard_names = List.filled_by(archive.files.size, index => archive.name_of(index))
  with_manifest(manifest(data_shards, archive.parity, archive.content_bytes()), () => {
    for index, file in archive.files {
      if not file.is_empty() { write_file("aged/{shard_names[index]}", file) }
    }

    plain = run_command("repair aged --out fixed {options}")
    listed = run_command("repair aged --out listed {options} --list-suspect")
    exit_code = plain.exit_code
    if archive.is_refused() {
      expect listed == plain and not has_folder("listed")
      expect exit_code == 2 and read_file("fixed/damage-map.tsv") is none
    } else {
      copies = shard_names.map(name => shard("fixed", name))
      expect Outcome { exit_code, shards: copies, map_lines: map_lines() } == expected

      printed = plain.stdout.lines().map(line => copy line)
      expect printed[..printed.size - 1] == run_model.totals_of(expected.map_lines)
      expect listed == with_list(plain, archive.suspect_lines(expected.map_lines))
      for name in shard_names + ["damage-map.tsv", "archive.json"] {
        expect shard("listed", name) == shard("fixed", name)
      }

      // A second run says that the copy is sound just if the first left no damage in it.
      if exit_code == 1 {
        expect_refused_as_failed_copy("fixed")
      } else {
        expect run_command("repair fixed --out again") == no_damage()
      }
    }

    expect shard_names.map(name => read_file_bytes("aged/{name}") else []) == archive.files
  })
}

fn with_list(plain: CommandResult, suspect_lines: [Text]) -> CommandResult {
  lines = plain.stdout.lines().map(line => copy line)
  closing = lines.size - 1
  stdout = (lines[..closing] + suspect_lines + lines[closing..]).join("\n") + "\n"
  CommandResult { ..plain, stdout }
}

test "a whole run's copy, map, totals, suspect list and exit code are the model's" (seed: u32)
    with scenarios {
  var rng = random.new(seed)
  _ = expect_as_modeled(any_archive(0, edit rng), any_window(edit rng))
}

test "a run matches the model across the edge of a stripe" (seed: u32) with scenarios {
  var rng = random.new(seed)
  window = 1 + rng.below(2)
  lead = repair.max_windows_per_stripe * window - rng.below(12)
  _ = expect_as_modeled(any_archive(lead, edit rng), window)
}

// Generated seeds could all be dull without anyone noticing.
test "runs match the model for every status, and for pooling with neighbors" with scenarios {
  set_time_limit(120s)
  var rng = random.new(1), windows = List<run_model.Window>()
  for _ in 0..300 {
    (archive, window) = (any_archive(0, edit rng), any_window(edit rng))
    windows += expect_as_modeled(archive, window)
  }

  for status in ["repaired", "less-certain", "unchecked", "doubtful", "unrepaired"] {
    expect windows.any(window => window.status == status and not window.missing.is_empty())
  }

  expect windows.any(window => window.used_margins and window.missing.is_empty())
  expect windows.any(window => window.used_margins and not window.missing.is_empty())
}

test "runs match the model wherever light damage falls beside a burst" with scenarios {
  set_time_limit(120s)
  var rng = random.new(1), windows = List<run_model.Window>()
  for _ in 0..100 {
    (archive, window) = (archive_with_decoys(edit rng), [13, 20, 4096][rng.below(3)])
    windows += expect_as_modeled(archive, window).filter(modeled => not modeled.is_searched)
  }

  expect windows.any(window => not window.lone.is_empty() and not window.overruled.is_empty())
  expect windows.any(window => not window.lone.is_empty() and not window.missing.is_empty())
  expect windows.any(window => not window.lone.is_empty() and window.start > 0)
}

test "runs match the model wherever bursts meet" with scenarios {
  set_time_limit(120s)
  var rng = random.new(1), windows = List<run_model.Window>()
  for _ in 0..150 {
    (archive, window) = (archive_to_search(edit rng), [3, 16, 30, 4096, 4096][rng.below(5)])
    windows += expect_as_modeled(archive, window).filter(modeled => modeled.is_searched)
  }

  for status in ["less-certain", "doubtful"] {
    confirming =
      windows.filter(window => window.status == status and not window.confirmed.is_empty())
    expect confirming.any(window => not window.missing.is_empty() and window.start > 0)
    expect confirming.any(window => not window.overruled.is_empty())
  }

  expect windows.any(window => not window.lone.is_empty())
  expect windows.any(window => not window.tied.is_empty())
}

test "runs match the model wherever shards end in a burst" with scenarios {
  set_time_limit(120s)
  var rng = random.new(1), windows = List<run_model.Window>()
  for _ in 0..200 {
    (archive, window) = (archive_cut_in_a_burst(0, edit rng), any_window(edit rng))
    windows += expect_as_modeled(archive, window)
  }

  expect windows.any(window => window.ending.size > 1)
  expect windows.any(window => not window.ending.is_empty() and not window.missing.is_empty())
  expect windows.any(
    window => not window.ending.is_empty() and window.start + window.columns.size < 20
  )
}

test "a run matches the model if shards end just past a stripe's edge" (seed: u32) with scenarios {
  var rng = random.new(seed)
  lead = repair.max_windows_per_stripe - 20 + rng.below(3)
  _ = expect_as_modeled(archive_cut_in_a_burst(lead, edit rng), 1)
}
