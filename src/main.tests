// These tests run the real main on a simulated machine.
import server/scenarios {
  CommandResult, HostProcess, becomes_true, check_all_or_nothing, check_concurrent, run_command,
  start_command,
}
import ./samples { UpToFive, line }
import ./scenes {
  Harm, Sent, Station, all_files, all_lines, backlog, error, expect_refused, harm, model_query,
  not_its_backup, on_machine, open_lines, output_of, remove_folder, run_without_change, seal_all,
  sealed_line, store_files, time_at, with_busy_store, with_store,
}

import system { FakeDisk }

test "a folder that isn't a store is refused" with scenarios {
  on_machine(() => {
    expect run_command("status db") == error(2, "\"db\": no such file or folder")
    scenarios.write_file("db/notes.txt", "")
    expect run_command("status db") == error(2, "that folder has no store. Create one with init")
  })
}

// The options come from the help, so that one that's added later is covered too.
test "each option that takes a value is refused if it's given twice" with scenarios {
  with_busy_store(() => {
    var tried = List<Text>()
    for command in ["init", "load", "seal", "query", "status", "verify", "backup", "repair"] {
      for text in output_of("{command} --help").lines() {
        [option, kind, ..] = text.words().list() else continue
        if not option.starts_with("--") or kind != kind.upper_ascii() { continue }
        value = match kind {
          "DURATION" => "1h"
          "TIME" => "2028-01-01T00:00:00Z"
          else => "KIL"
        }

        folder = if command == "init" { "new" } else { "db" }
        expect_refused("{command} {folder} {option} {value} {option} {value}", option)
        expect_refused("{command} {option}={value} {folder} {option}={value}", option)
        tried.push(option)
      }
    }

    expect tried == ["--span", "--before", "--from", "--to", "--station"]
    expect output_of("load db --ranges --ranges", sealed_line) == "KIL,5,duplicate\n"
  })
}

// Crashes and races

fn sealed_files() -> Map<Text, List<u8>> {
  var files = all_files()
  files.retain((name, _) => name.contains("db/sealed/2027"))
  files
}

// Returns the sealed files that the head among these files lists. Until then a file in sealed/ is
// only a copy, which a power cut may take back.
fn listed_as_sealed(files: Map<Text, List<u8>>) -> List<Text> {
  var disk = FakeDisk.new()
  disk.files = files
  with Fs, Disk, FileInfo, FileControl = edit disk {
    store = Store.open_to_read("db")
    listed = store.catalog.sealed
    listed.map(segment => "db/sealed/{segment.id}")
  }
}

test "whatever fails, a batch is stored whole or not at all" with scenarios {
  with_busy_store(() => check_all_or_nothing("load db backlog", reads: ["query db", "status db"]))
}

test "whatever fails, a segment is sealed whole or not at all" with scenarios {
  seal_one = "seal db --before 2027-01-06T07:00:00Z"
  with_busy_store(() => check_all_or_nothing(seal_one, reads: ["query db", "status db"]))
}

// A crash may leave one of them sealed and the other open, which `status` would show.
test "whatever fails, sealing two segments changes no query's answer" with scenarios {
  with_busy_store(() => check_all_or_nothing(seal_all, reads: ["query db"]))
}

fn check_nothing_is_lost(with_faults: fn(fn())) {
  with_busy_store(() => {
    var answers = "", snapshots = List<Map<Text, List<u8>>>()
    with_faults(
      () => for command in [seal_all, "load db backlog", "load db backlog", seal_all] {
        answers.add(run_command(command).stdout)
        snapshots.push(all_files())
      }
    )

    scenarios.power_loss()
    found = output_of("query db").lines()
    expect found == all_lines.lines().filter(text => found.has(text))
    for text in (sealed_line + open_lines).lines() { expect found.has(text) }
    for answer in answers.lines() {
      identity = answer.strip_suffix("stored") else answer.strip_suffix("duplicate") else continue
      expect found.any(text => text.starts_with(identity))
    }

    _ = output_of("load db backlog")
    _ = output_of(seal_all)
    expect output_of("query db") == all_lines
    now = sealed_files()
    for earlier in snapshots {
      names = listed_as_sealed(earlier)
      expect not names.is_empty()
      for name in names { expect now.get(name) == earlier[name] }
    }
  })
}

test "whatever fails, nothing acknowledged is lost or doubled, and no sealed file changes"
    with scenarios {
  check_nothing_is_lost(commands => simulate(() => commands()))
}

// The first three commands fail at once, and the last fails as it syncs the name of a copy.
test "a segment stays open if a power cut takes back its copy" with scenarios {
  faults = [1, 2, 3, 8].map(call => "error(Disk.sync_yielding, {call}, failed(other))").join(", ")
  check_nothing_is_lost(commands => simulate(replay: faults, () => commands()))
}

test "a load after a seal that failed at any point loses nothing" with scenarios {
  with_busy_store(() => {
    simulate(() => { _ = run_command(seal_all) })
    expect output_of("query db") == line("KIL,3", "06:30") + sealed_line + line("KIL,8", "07:20")
    sealed = sealed_files()

    expect output_of("load db backlog")
      == "KIL,1,stored\nKIL,5,duplicate\nKIL,8,duplicate\nKIL,7,stored\nKIL,9,stored\n"
    scenarios.power_loss()
    expect output_of("query db") == all_lines
    expect sealed_files() == sealed
  })
}

// The second load may find bytes and names that the first wrote and never synced.
test "a load after one that failed at any point survives a power cut" with scenarios {
  with_busy_store(() => {
    simulate(() => { _ = run_command("load db backlog") })
    _ = output_of("load db backlog")
    scenarios.power_loss()
    expect output_of("query db") == all_lines
    expect output_of("verify db") == "ok: 6 readings\n"
  })
}

table Concurrent | arguments: Str {
  load           | "load db backlog"
  rival_load     | "load db rival"
  seal           | seal_all
  query          | "query db"
  status         | "status db"
  verify         | "verify db"
}

test "two commands at once act as if one ran after the other" with scenarios {
  first = each(Concurrent.all)
  second = each(Concurrent.all)
  with_busy_store(() => {
    check_concurrent(first.arguments, second.arguments, reads: ["query db", "status db"])
  })
}

// Damage

test "every command that needs a damaged file names it, and no resend is answered" with scenarios {
  name = each(store_files)
  how = each(Harm.all)
  with_busy_store(() => {
    harm(name, how)
    for command in ["verify db", "query db", "load db"] {
      result = run_command(command, input: sealed_line + open_lines)
      expect result.exit_code == 3 and result.stderr.starts_with("tremor: {name} is damaged: ")
      if command != "query db" { expect result.stdout == "" }
    }
  })
}

test "one damaged open file doesn't stop other spans from being sealed and read" with scenarios {
  with_busy_store(() => {
    harm("open/2027-01-06T060000Z.correction-1", :remove)
    expect run_command(seal_all) == CommandResult {
      ..error(3, "open/2027-01-06T060000Z.correction-1 is damaged: it's missing"),
      stdout: "2027-01-06T070000Z.partition sealed 1 reading\n",
    }

    expect output_of("query db --from 2027-01-06T07:00:00Z") == line("KIL,8", "07:20")
  })
}

test "a new reading is refused if any file that its query would need is damaged" with scenarios {
  name = each(store_files)
  how = each(Harm.all)
  with_busy_store(() => {
    harm(name, how)
    clock = if name.contains("T07") { "07:00" } else { "06:00" }
    result = run_command("load db", input: line("MLO,1", clock))
    expect result.exit_code == 3 and result.stdout == ""
    expect result.stderr.starts_with("tremor: {name} is damaged: ")
  })
}

test "a flipped bit in a heading stops new readings for that span, and for no other"
    with scenarios {
  with_store(() => {
    _ = output_of("load db", line("A,1", "06:00") + line("A,2", "06:01") + line("A,3", "06:02"))
    name = "open/2027-01-06T060000Z.partition"
    var contents = scenarios.read_file_bytes("db/{name}") else panic("the load made that file")
    contents[14] ^= 1
    scenarios.write_file("db/{name}", contents)

    expect run_command("load db", input: line("A,9", "06:30"))
      == error(3, "{name} is damaged: the checksum at byte 0 is wrong")
    expect scenarios.read_file_bytes("db/{name}") == contents

    expect output_of("load db", line("A,10", "07:00")) == "A,10,stored\n"
    expect output_of("query db --from 2027-01-06T07:00:00Z") == line("A,10", "07:00")
  })
}

test "a load that keeps running finds damage to new bytes at once, and to old ones in a minute"
    with scenarios {
  (how, pause) = each((Harm.flip_last, 0s), (Harm.flip_first, 1m))
  with_store(() => {
    live = start_command("load db")
    for identity in ["KIL,1", "KIL,2"] {
      live.type_text(line(identity, "06:10"))
      expect becomes_true(1s, () => live.stdout().ends_with("{identity},stored\n"))
    }

    _ = output_of("load db", line("MLO,1", "06:20"))
    harm("open/2027-01-06T060000Z.partition", how)
    scenarios.wait(pause)

    live.type_text(line("KIL,3", "06:30"))
    expect live.wait_for_exit(1s) == 3
    expect live.stdout() == "KIL,1,stored\nKIL,2,stored\n"
  })
}

test "a load that keeps running doesn't answer a resend whose file has gone" with scenarios {
  with_store(() => {
    live = start_command("load db")
    live.type_text(line("KIL,1", "06:10"))
    expect becomes_true(1s, () => live.stdout() == "KIL,1,stored\n")

    name = "open/2027-01-06T060000Z.partition"
    harm(name, :remove)
    live.type_text(line("KIL,1", "06:10"))
    live.close_input()
    expect live.wait_for_exit(1s) == 3
    expect live.stdout() == "KIL,1,stored\n"
    expect live.stderr() == "tremor: {name} is damaged: it's missing\n"
  })
}

test "whatever is damaged, a load acknowledges just the readings that a query can print"
    with scenarios {
  name = each(store_files)
  how = each(Harm.all)
  sent = each(all_lines.lines())
  is_running = each(false, true)
  with_busy_store(() => {
    if not is_running { harm(name, how) }
    live = start_command("load db")
    if is_running {
      live.type_text(sealed_line + open_lines)
      expect becomes_true(1s, () => live.stdout().lines().size == 3)
      harm(name, how)
      scenarios.wait(1m)
    }

    earlier = live.stdout().size
    live.type_text("{sent}\n")
    live.close_input()
    exit_code = live.wait_for_exit(1s)
    is_acknowledged = live.stdout().size > earlier

    hour = sent.split(',').list()[2][..13]
    found = run_command("query db --from {hour}:00:00Z --to {hour}:59:59Z")
    expect is_acknowledged == found.stdout.lines().has(sent)
    expect exit_code == found.exit_code
  })
}

test "an open file is kept if its sealed copy doesn't read back" with scenarios {
  with_busy_store(() => {
    name = "sealed/2027-01-06T070000Z.partition"
    scenarios.write_file("db/{name}", each("", "junk"))
    result = run_command(each(seal_all, "load db backlog"))
    expect result.exit_code == 3 and result.stderr.starts_with("tremor: {name} is damaged: ")

    scenarios.remove_file("db/{name}")
    _ = output_of(seal_all)
    expect output_of("query db --from 2027-01-06T07:00:00Z") == line("KIL,8", "07:20")
  })
}

test "verify reports a bad sealed copy, which stops every load" with scenarios {
  with_busy_store(() => {
    name = "sealed/2027-01-06T070000Z.partition"
    scenarios.write_file("db/{name}", "junk")
    damage = error(3, "{name} is damaged: it isn't a copy of its open file")
    expect run_command("load db backlog") == damage
    expect run_command("verify db") == damage
  })
}

// How far the sealing of a store's one segment has got.
type Stage = open | copied | sealed

fn with_store_at(stage: Stage, scene: fn()) {
  with_store(() => {
    _ = output_of("load db", sealed_line)
    unsealed = all_files()
    if stage != :open { _ = output_of(seal_all) }
    if stage == :copied {
      for path, contents in unsealed { scenarios.write_file(path, contents) }
    }

    scene()
  })
}

test "verify passes a store just if it can be queried, loaded and sealed" with scenarios {
  stage = each(Stage.all)
  partition = "2027-01-06T060000Z.partition"
  name = each("head", "seals", "open", "sealed", "open/{partition}", "sealed/{partition}")
  how = each(Harm.all)
  with_store_at(stage, () => {
    if scenarios.read_file_bytes("db/{name}") is not none {
      harm(name, how)
    } else {
      remove_folder("db/{name}")
    }

    verified = run_command("verify db").exit_code
    is_usable = ["query db", "load db", seal_all].all(
      command => run_command(command, input: backlog).exit_code == 0
    )
    expect verified == if is_usable { 0 } else { 3 }
  })
}

test "an open file that a killed seal left is kept if its sealed file is damaged" with scenarios {
  partition = "2027-01-06T060000Z.partition"
  with_store_at(:open, () => {
    open = scenarios.read_file_bytes("db/open/{partition}") else panic("the load made that file")
    _ = output_of(seal_all)
    scenarios.write_file("db/open/{partition}", open)
    harm("sealed/{partition}", :cut_short)

    result = run_command(each(seal_all, "load db"), input: line("KIL,9", "08:00"))
    expect scenarios.read_file_bytes("db/open/{partition}") == open
    expect result == error(3, "sealed/{partition} is damaged: it's cut short")
  })
}

test "a note in open/ is kept though sealed/ has one of the same name" with scenarios {
  with_store(() => {
    for folder in ["open", "sealed"] { scenarios.write_file("db/{folder}/notes.txt", folder) }
    _ = output_of("load db", sealed_line)
    expect scenarios.read_file("db/open/notes.txt") == "open"
  })
}

test "no command changes a file that isn't the store's, and only the store's names get in its way"
    with scenarios {
  name = each("head", "seals", "notes.txt", ".keep", "old/copy", "2027-01-06T060000Z.partition.bak")
  folders = ["db", "db/open", "db/sealed"]
  is_before_init = each(false, true)
  is_stores_name = name is "head" | "seals"
  places = if is_before_init { folders[..1] } else { folders[1..] }
  on_machine(() => {
    if not is_before_init { _ = output_of("init db") }
    for folder in places { scenarios.write_file("{folder}/{name}", "mine") }

    commands = ["init db", "load db", seal_all, "load db", "query db", "verify db"]
    codes = commands.map(command => run_command(command, input: backlog).exit_code)
    for folder in places { expect scenarios.read_file("{folder}/{name}") == "mine" }
    for code in codes {
      expect code == if is_before_init and is_stores_name { 3 } else { 0 }
    }
  })
}

test "a head from before a sealed file was made is damage, and not an emptier store"
    with scenarios {
  with_store(() => {
    older = scenarios.read_file_bytes("db/head") else panic("init made that file")
    _ = output_of("load db", sealed_line)
    _ = output_of(seal_all)
    scenarios.write_file("db/head", older)
    for command in ["verify db", "query db", "status db", "load db", seal_all] {
      expect run_command(command, input: sealed_line)
        == error(3, "head is damaged: it doesn't list sealed/2027-01-06T060000Z.partition")
    }
  })
}

// A model

type Step =
  | load(List<Sent>)
  | seal(before: UpToFive)
  | query(from: UpToFive, to: UpToFive, station: Station?)

type Steps = List<Step> where it.size <= 12
type SpanMinutes = Int where 1 <= it <= 200

test "the store acts as a plain list that keeps each identity's first reading" (
  steps: Steps,
  span: SpanMinutes,
) with scenarios {
  on_machine(() => {
    _ = output_of("init db --span {span}m")
    var kept = List<Sent>()
    for step in steps {
      match step {
        :load(batch) => {
          var answers = ""
          for sent in batch {
            is_new = not kept.any(other => other.identity() == sent.identity())
            verdict = if is_new {
              "stored"
            } else if kept.has(sent) {
              "duplicate"
            } else {
              "conflict"
            }

            answers.add("{sent.identity()},{verdict}\n")
            if is_new { kept.push(sent) }
          }

          result = run_command("load db", input: batch.map(sent => sent.line()).join(""))
          expect result.stdout == answers
          expect result.exit_code == Int(answers.contains("conflict"))
        }
        :seal(before) => { _ = output_of("seal db --before {time_at(before)}") }
        :query(a, b, station) => {
          (from, to) = (min(a, b), max(a, b))
          option = if station is some(only) { " --station {only.label}" } else { "" }
          wanted = kept.filter(sent => station is none or station == sent.station)
          expect output_of("query db --from {time_at(from)} --to {time_at(to)}{option}")
            == model_query(wanted, from, to)
        }
      }
    }

    expect output_of("query db") == model_query(kept, 0, 6)
    expect output_of("verify db").starts_with("ok: {kept.size} reading")
  })
}

// Each batch is loaded, and then perhaps everything is sealed.
data Round { batch: List<Sent>, then_seal: Bool }
type Rounds = List<Round> where it.size <= 4

// Plays the rounds, and returns the lines that the store had at the last seal, if there was one.
fn play(rounds: [Round]) -> Text {
  var sealed = ""
  for round in rounds {
    _ = run_command("load db", input: round.batch.map(sent => sent.line()).join(""))
    if round.then_seal {
      _ = output_of(seal_all)
      sealed = output_of("query db")
    }
  }

  sealed
}

test "whichever older head is put back, no sealed reading is quietly left out or stored again" (
  earlier: Rounds,
  later: Rounds,
) with scenarios {
  with_store(() => {
    _ = play(earlier)
    older = scenarios.read_file_bytes("db/head") else panic("init made that file")
    sealed = play(later)
    scenarios.write_file("db/head", older)

    found = run_command("query db")
    is_whole = sealed.lines().all(text => found.stdout.lines().has(text))
    expect found.exit_code == if is_whole { 0 } else { 3 }
    expect run_command("verify db").exit_code == found.exit_code
    expect not run_command("load db", input: sealed).stdout.contains("stored")
  })
}

// A store that's set up again

// Starts a load that has opened the store, and then puts a new store in the same folder.
fn load_across_init(span: Str) -> HostProcess {
  waiting = start_command("load db")
  expect waiting.wait_for_exit(1s) is none
  for name in ["head", "seals", "open", "sealed"] { remove_folder("db/{name}") }
  _ = output_of("init db --span {span}")
  waiting
}

test "a waiting load stops if its store is set up again with another span" with scenarios {
  with_store(() => {
    waiting = load_across_init("24h")
    _ = output_of("load db", line("KIL,1", "06:30"))
    files = all_files()

    waiting.type_text(line("UWE,1", "06:20", 2))
    waiting.close_input()
    expect waiting.wait_for_exit(1s) == 3
    expect waiting.stdout() == "" and all_files() == files
    expect output_of("query db --from 2027-01-06T06:00:00Z") == line("KIL,1", "06:30")
  })
}

test "a waiting load stops if its store is set up again and has sealed as much" with scenarios {
  with_store(() => {
    _ = output_of("load db", line("KIL,1", "06:30"))
    _ = output_of(seal_all)
    waiting = load_across_init("1h")
    _ = output_of("load db", line("UWE,1", "07:30"))
    _ = output_of(seal_all)
    files = all_files()

    waiting.type_text(line("UWE,1", "07:30"))
    waiting.close_input()
    expect waiting.wait_for_exit(1s) == 3
    expect waiting.stdout() == "" and all_files() == files
  })
}

table History  | sent: Text = ""        | is_sealed: Bool = false {
  nothing
  open_early   | line("KIL,1", "06:30")
  open_late    | line("UWE,1", "07:30")
  sealed_early | line("KIL,1", "06:30") | true
  sealed_other | line("KIL,2", "06:30") | true
  sealed_late  | line("UWE,1", "07:30") | true
}

fn History.play(self) {
  _ = output_of("load db", @sent)
  if @is_sealed { _ = output_of(seal_all) }
}

test "whatever store takes its place, a waiting load stops or stores by that one's span and lists"
    with scenarios {
  (earlier, later) = (each(History.all), each(History.all))
  span = each("30m0s", "1h0m0s", "24h0m0s")
  with_store(() => {
    earlier.play()
    waiting = load_across_init(span)
    later.play()
    files = all_files()

    sent = line("KIL,1", "06:30") + line("KIL,2", "06:30") + line("UWE,1", "07:30")
    waiting.type_text(sent)
    waiting.close_input()
    exit_code = waiting.wait_for_exit(1s)
    if exit_code == 0 {
      expect output_of("query db --from 2027-01-06T06:30:00Z") == sent
      expect output_of("verify db") == "ok: 3 readings\n"
    } else {
      expect exit_code == 3 and waiting.stdout() == "" and all_files() == files
      expect span != "1h0m0s" or earlier != :nothing
    }

    expect output_of("status db").lines()[0] == "span {span}"
  })
}

test "a store is loaded, sealed, corrected and queried, in any spelling" with scenarios {
  on_machine(() => {
    expect output_of("init db --span 10m") == ""
    first = run_command(
      "load db",
      input: "UWE,1,2027-01-05T06:15:00Z,-0\r\nKIL,10,2027-01-05T06:15:00Z,1.50\n"
        + "KIL,9,2027-01-04T20:15:00-10:00,2\nKIL,11,2027-01-05T06:20:00Z,3\n"
        + "KIL,12,2027-01-05T06:21:00Z,12",
    )
    expect first.stdout == "UWE,1,stored\nKIL,10,stored\nKIL,9,stored\nKIL,11,stored\n"
    expect first.exit_code == 1 and first.stderr.contains("newline")
    expect output_of("seal db --before 2027-01-05T06:29:59Z")
      == "2027-01-05T061000Z.partition sealed 3 readings\n"

    second = run_command(
      "load db",
      input: "KIL,10,2027-01-05T07:15:00+01:00,15e-1\nKIL,9,2027-01-05T06:25:00Z,2\n"
        + "KIL,2,2027-01-05T06:10:00.250Z,4\nKIL,12,2027-01-05T06:21:00Z,12.75\n",
    )
    expect second.stdout == "KIL,10,duplicate\nKIL,9,conflict\nKIL,2,stored\nKIL,12,stored\n"
    expect second.exit_code == 1 and second.stderr.contains("kept")
    expect output_of("query db --from 2027-01-05T06:10:00.25Z --to 2027-01-05T06:21:00Z").lines()
      == [
        "KIL,2,2027-01-05T06:10:00.25Z,4",
        "KIL,9,2027-01-05T06:15:00Z,2",
        "KIL,10,2027-01-05T06:15:00Z,1.5",
        "UWE,1,2027-01-05T06:15:00Z,0",
        "KIL,11,2027-01-05T06:20:00Z,3",
      ]

    // A folder that isn't a backup yet has to be empty, even of strays.
    scenarios.write_file("copy/sealed/XYZ.partition", "junk\n")
    expect run_without_change("backup db copy") == error(2, not_its_backup)
    expect output_of("verify db") == "ok: 6 readings\n"

    // This station has nothing in the damaged segment.
    scenarios.write_file("db/open/2027-01-05T061000Z.correction-1", "ruined\n")
    expect output_of("query db --station UWE") == "UWE,1,2027-01-05T06:15:00Z,0\n"
  })
}
