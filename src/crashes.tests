// Tests of loads and seals that meet a kill, a power cut, a failing disk or another command.
import system { FakeDisk }
import server/scenarios { check_all_or_nothing, check_concurrent, run_command }
import ./samples { line }
import ./scenes {
  all_files, all_lines, open_lines, output_of, seal_all, sealed_line, with_busy_store,
}
import ./store { Store }

fn sealed_files() -> Map<Text, List<u8>> {
  var files = all_files()
  files.retain((name, _) => name.contains("db/sealed/2027"))
  files
}

// Returns the sealed files that the head among these files lists. Until then a file in sealed/ is
// only a copy, which a power cut may take back.
fn listed_as_sealed(files: Map<Text, List<u8>>) -> List<Text> {
  var disk = FakeDisk.new()
  disk.files = files
  with Fs, Disk, FileInfo, FileControl = edit disk {
    store = Store.open_to_read("db")
    listed = store.catalog.sealed
    listed.map(segment => "db/sealed/{segment.id}")
  }
}

test "whatever fails, a batch is stored whole or not at all" with scenarios {
  with_busy_store(() => check_all_or_nothing("load db backlog", reads: ["query db", "status db"]))
}

test "whatever fails, a segment is sealed whole or not at all" with scenarios {
  seal_one = "seal db --before 2027-01-06T07:00:00Z"
  with_busy_store(() => check_all_or_nothing(seal_one, reads: ["query db", "status db"]))
}

// A crash may leave one of them sealed and the other open, which `status` would show.
test "whatever fails, sealing two segments changes no query's answer" with scenarios {
  with_busy_store(() => check_all_or_nothing(seal_all, reads: ["query db"]))
}

fn check_nothing_is_lost(with_faults: fn(fn())) {
  with_busy_store(() => {
    var answers = "", snapshots = List<Map<Text, List<u8>>>()
    with_faults(
      () => for command in [seal_all, "load db backlog", "load db backlog", seal_all] {
        answers.add(run_command(command).stdout)
        snapshots.push(all_files())
      }
    )

    scenarios.power_loss()
    found = output_of("query db").lines()
    expect found == all_lines.lines().filter(text => found.has(text))
    for text in (sealed_line + open_lines).lines() { expect found.has(text) }
    for answer in answers.lines() {
      identity = answer.strip_suffix("stored") else answer.strip_suffix("duplicate") else continue
      expect found.any(text => text.starts_with(identity))
    }

    _ = output_of("load db backlog")
    _ = output_of(seal_all)
    expect output_of("query db") == all_lines
    now = sealed_files()
    for earlier in snapshots {
      names = listed_as_sealed(earlier)
      expect not names.is_empty()
      for name in names { expect now.get(name) == earlier[name] }
    }
  })
}

test "whatever fails, nothing acknowledged is lost or doubled, and no sealed file changes"
    with scenarios {
  check_nothing_is_lost(commands => simulate(() => commands()))
}

// The first three commands fail at once, and the last fails as it syncs the name of a copy.
test "a segment stays open if a power cut takes back its copy" with scenarios {
  faults = [1, 2, 3, 8].map(call => "error(Disk.sync_yielding, {call}, failed(other))").join(", ")
  check_nothing_is_lost(commands => simulate(replay: faults, () => commands()))
}

test "a load after a seal that failed at any point loses nothing" with scenarios {
  with_busy_store(() => {
    simulate(() => { _ = run_command(seal_all) })
    expect output_of("query db") == line("KIL,3", "06:30") + sealed_line + line("KIL,8", "07:20")
    sealed = sealed_files()

    expect output_of("load db backlog")
      == "KIL,1,stored\nKIL,5,duplicate\nKIL,8,duplicate\nKIL,7,stored\nKIL,9,stored\n"
    scenarios.power_loss()
    expect output_of("query db") == all_lines
    expect sealed_files() == sealed
  })
}

// The second load may find bytes and names that the first wrote and never synced.
test "a load after one that failed at any point survives a power cut" with scenarios {
  with_busy_store(() => {
    simulate(() => { _ = run_command("load db backlog") })
    _ = output_of("load db backlog")
    scenarios.power_loss()
    expect output_of("query db") == all_lines
    expect output_of("verify db") == "ok: 6 readings\n"
  })
}

table Concurrent | arguments: Str {
  load           | "load db backlog"
  rival_load     | "load db rival"
  seal           | seal_all
  query          | "query db"
  status         | "status db"
  verify         | "verify db"
}

test "two commands at once act as if one ran after the other" with scenarios {
  first = each(Concurrent.all)
  second = each(Concurrent.all)
  with_busy_store(() => {
    check_concurrent(first.arguments, second.arguments, reads: ["query db", "status db"])
  })
}
