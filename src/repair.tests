// Tests of the repair command.
import server/scenarios {
  CommandResult, becomes_true, check_concurrent, run_command, start_command,
}
import ./samples { UpToFive, line }
import ./scenes {
  Harm, Sent, all_files, all_lines, copy_by_hand, error, files_in, harm, make_folder, model_query,
  not_its_backup, output_of, remove_folder, run_without_change, seal_all, store_files, time_at,
  with_busy_store, with_store,
}

const repair_db = "repair db copy"

fn with_backup(scene: fn()) {
  with_busy_store(() => {
    _ = output_of("backup db copy")
    scene()
  })
}

test "a partition that was sealed since is repaired, and one that has grown isn't" with scenarios {
  with_store(() => {
    early = "KIL,3,2027-01-05T06:30:00Z,-1.5\nKIL,1,2027-01-05T06:10:00Z,0.25\nKIL,4,2027-01-05T07:10:00Z,2\n"
    expect output_of("load db", early) == "KIL,3,stored\nKIL,1,stored\nKIL,4,stored\n"
    expect output_of("backup db copy") == "backed up 3 readings\n"
    expect output_of("seal db --before 2027-01-05T07:00:00Z")
      == "2027-01-05T060000Z.partition sealed 2 readings\n"
    expect output_of("load db", "KIL,2,2027-01-05T06:20:00Z,4\nKIL,5,2027-01-05T07:20:00Z,3\n")
      == "KIL,2,stored\nKIL,5,stored\n"

    scenarios.write_file("db/sealed/2027-01-05T060000Z.partition", "ruined\n")
    scenarios.write_file("db/open/2027-01-05T070000Z.partition", "ruined\n")
    expect run_command(repair_db) == CommandResult {
      exit_code: 3,
      stdout: "2027-01-05T060000Z.partition repaired 2 readings\n"
        + "2027-01-05T070000Z.partition unrepaired 2 readings\n",
      stderr: "tremor: copy: it doesn't have 2027-01-05T070000Z.partition as the store lists it\n"
        + "tremor: db: open/2027-01-05T070000Z.partition is damaged: it's cut short\n",
    }

    expect scenarios.read_file("db/open/2027-01-05T070000Z.partition") == "ruined\n"
    expect output_of("query db --to 2027-01-05T07:00:00Z").lines() == [
      "KIL,1,2027-01-05T06:10:00Z,0.25",
      "KIL,2,2027-01-05T06:20:00Z,4",
      "KIL,3,2027-01-05T06:30:00Z,-1.5",
    ]

    expect output_of("status copy").lines() == [
      "span 1h0m0s",
      "2027-01-05T060000Z.partition open 2 readings",
      "2027-01-05T070000Z.partition open 1 reading",
    ]
  })
}

test "any damaged segment comes back byte for byte, and nothing else changes" with scenarios {
  (name, how) = (each(store_files[2..]), each(Harm.all))
  with_backup(() => {
    _ = output_of("load db", line("KIL,9", "08:00"))
    sound = all_files()
    harm(name, how)
    segment = name.trim_prefix("open/").trim_prefix("sealed/")
    expect run_command(repair_db) == CommandResult { stdout: "{segment} repaired 1 reading\n" }
    expect all_files() == sound
    expect run_without_change(repair_db) == CommandResult {}
  })
}

test "missing folders come back, empty or not" with scenarios {
  with_busy_store(() => {
    _ = output_of("load db backlog")
    _ = output_of("backup db copy")
    if each(false, true) { _ = output_of(seal_all) }
    sound = all_files()
    lines = output_of("status db").trim_prefix("span 1h0m0s\n")
    for name in ["db/open", "db/sealed"] { remove_folder(name) }
    expect output_of(repair_db) == lines.replace("open", "repaired").replace("sealed", "repaired")
    expect all_files() == sound
    expect output_of("query db") == all_lines
    _ = output_of("verify db")
  })
}

test "a segment whose backup is damaged is left, and the others are repaired" with scenarios {
  partition = "sealed/2027-01-06T060000Z.partition"
  how = each(Harm.all)
  with_backup(() => {
    harm(partition, :flip_last)
    harm(partition, how, "copy")
    if how == :remove and each(false, true) { make_folder("copy/{partition}") }
    left = all_files()
    harm("open/2027-01-06T070000Z.partition", :empty)

    result = run_command(repair_db)
    expect result.exit_code == 3 and result.stderr.starts_with("tremor: copy: ")
    expect result.stdout.lines() == [
      "2027-01-06T060000Z.partition unrepaired 1 reading",
      "2027-01-06T070000Z.partition repaired 1 reading",
    ]

    expect all_files() == left
  })
}

test "nothing is repaired if either head or list of seals is damaged" with scenarios {
  (folder, name, how) = (each("db", "copy"), each("head", "seals"), each(Harm.all))
  with_backup(() => {
    harm("open/2027-01-06T070000Z.partition", :remove)
    harm(name, how, folder)
    result = run_without_change(repair_db)
    expect result.exit_code == 3 and result.stdout == ""
    expect result.stderr.starts_with("tremor: {folder}: {name} is damaged: ")
  })
}

test "only a backup of this very store repairs it" with scenarios {
  with_busy_store(() => {
    copy_by_hand("db", "twin")
    for command in ["backup twin twin_copy", "backup db heir", "load heir backlog"] {
      _ = output_of(command)
    }

    copy_by_hand("db", "by_hand")
    make_folder("empty")
    harm("sealed/2027-01-06T060000Z.partition", :remove)
    for other in ["db", "twin", "twin_copy", "heir", "by_hand", "empty"] {
      expect run_without_change("repair db {other}") == error(2, not_its_backup)
    }

    expect run_without_change("repair db absent") == error(2, "\"absent\": no such file or folder")
  })
}

test "a backup that's ahead gives back only the readings that the store lists" with scenarios {
  with_backup(() => {
    copy_by_hand("db", "older")
    sound = files_in("older")
    for command in ["load db backlog", "backup db copy"] { _ = output_of(command) }
    harm("open/2027-01-06T070000Z.partition", :remove, "older")
    expect output_of("repair older copy") == "2027-01-06T070000Z.partition repaired 1 reading\n"
    expect files_in("older") == sound
  })
}

test "a damaged copy that a killed seal left is repaired, with or without its open file"
    with scenarios {
  partition = "2027-01-06T070000Z.partition"
  how = each(Harm.all.filter(kind => kind != :remove))
  with_backup(() => {
    unsealed = all_files()
    _ = output_of(seal_all)
    for path, contents in unsealed { scenarios.write_file(path, contents) }
    sound = all_files()

    harm("sealed/{partition}", how)
    if each(false, true) { harm("open/{partition}", how) }
    expect output_of(repair_db) == "{partition} repaired 1 reading\n"
    expect all_files() == sound
  })
}

test "a sealed file that has more than an older head lists is named, and left" with scenarios {
  name = "sealed/2027-01-06T070000Z.partition"
  with_backup(() => {
    older = all_files()
    _ = output_of("load db", line("KIL,7", "07:10"))
    _ = output_of(seal_all)
    for path, contents in older { scenarios.write_file(path, contents) }
    expect run_without_change(repair_db)
      == error(3, "db: {name} is damaged: it isn't a copy of its open file")
  })
}

// Crashes and races

test "whatever fails, a file is as it was or whole, and a second repair finishes" with scenarios {
  with_backup(() => {
    _ = output_of("load db", line("KIL,9", "08:00"))
    sound = all_files()
    harm(store_files[2], :flip_last)
    harm(store_files[3], :remove)
    damaged = all_files()

    var exit_code = 0
    simulate(() => { exit_code = run_command(repair_db).exit_code })
    for path, contents in sound {
      now = scenarios.read_file_bytes(path)
      expect now == contents or now == damaged.get(path)
    }

    if exit_code != 0 { _ = output_of(repair_db) }
    scenarios.power_loss()
    for path, contents in sound { expect scenarios.read_file_bytes(path) == contents }
  })
}

test "a store whose seal failed at any point is repaired" with scenarios {
  partition = "2027-01-06T070000Z.partition"
  with_backup(() => {
    simulate(() => { _ = run_command(seal_all) })
    state = if output_of("status db").contains("{partition} open") { "open" } else { "sealed" }
    harm("{state}/{partition}", :flip_last)
    expect output_of(repair_db) == "{partition} repaired 1 reading\n"
    _ = output_of("load db backlog")
    expect output_of("query db") == all_lines
  })
}

test "a repair and another command act as if one ran after the other" with scenarios {
  other = each("load db backlog", seal_all, repair_db, "backup db copy")
  (first, second) = each((repair_db, other), (other, repair_db))
  with_backup(() => {
    harm("open/2027-01-06T070000Z.partition", :flip_last)
    check_concurrent(first, second, reads: ["query db", "status db", "query copy"])
  })
}

test "a load that keeps running loses nothing to a repair" with scenarios {
  partition = "2027-01-06T070000Z.partition"
  is_repair_first = each(false, true)
  with_backup(() => {
    live = start_command("load db")
    live.type_text(line("KIL,8", "07:20"))
    expect becomes_true(1s, () => live.stdout() == "KIL,8,duplicate\n")
    harm("open/{partition}", :flip_first)  // The load trusts these bytes for a minute.
    if is_repair_first {
      expect output_of(repair_db) == "{partition} repaired 1 reading\n"
    }

    live.type_text(line("KIL,7", "07:10"))
    expect becomes_true(1s, () => live.stdout().ends_with("KIL,7,stored\n"))
    if not is_repair_first {
      expect run_without_change(repair_db).stdout == "{partition} unrepaired 2 readings\n"
      harm("open/{partition}", :flip_first)  // This undoes the damage.
    }

    expect output_of("query db --from 2027-01-06T07:00:00Z")
      == line("KIL,7", "07:10") + line("KIL,8", "07:20")
  })
}

// A model

// `ruin` harms the segments at these places in the store's status, and then repairs the store.
type Step = load(List<Sent>) | seal(before: UpToFive) | back_up | ruin(List<UpToFive>, Harm)
type Steps = List<Step> where it.size <= 16

data Listed { id: Text, state: Text, count: Text }

fn listing(folder: Str) -> List<Listed> {
  output_of("status {folder}").lines()[1..].map(text => {
    words = text.words().list()
    Listed { id: words[0], state: words[1], count: words[2..].join(" ") }
  })
}

fn ruin_and_repair(places: [UpToFive], how: Harm) {
  sound = all_files()
  backup_files = listing("copy")
  var lines = "", left = Map<Text, List<u8>?>()
  for at, file in listing("db") {
    if not places.any(place => place == at) { continue }
    path = "db/{file.state}/{file.id}"
    harm("{file.state}/{file.id}", how)
    is_backed_up = backup_files.any(other => other.id == file.id and other.count == file.count)
    if not is_backed_up { left[path] = scenarios.read_file_bytes(path) }
    lines.add("{file.id} {if is_backed_up { "repaired" } else { "unrepaired" }} {file.count}\n")
  }

  result = run_command(repair_db)
  expect result.stdout == lines and result.exit_code == if left.is_empty() { 0 } else { 3 }
  for path, contents in left {
    expect scenarios.read_file_bytes(path) == contents
    scenarios.write_file(path, sound[path])
  }

  expect all_files() == sound
}

test "backups have a plain list's readings, and repair just the segments that haven't grown" (
  steps: Steps,
) with scenarios {
  with_store(() => {
    var kept = List<Sent>()
    start: List<Step> = [:back_up]
    ending: List<Step> = [:ruin([0, 1, 2, 3, 4, 5], :remove), :back_up]
    for step in start + steps + ending {
      match step {
        :load(batch) => {
          _ = run_command("load db", input: batch.map(sent => sent.line()).join(""))
          for sent in batch {
            if not kept.any(other => other.identity() == sent.identity()) { kept.push(sent) }
          }
        }
        :seal(before) => { _ = output_of("seal db --before {time_at(before)}") }
        :back_up => {
          expect output_of("backup db copy").starts_with("backed up {kept.size} reading")
          expect output_of("query copy") == model_query(kept, 0, 6)
          expect listing("copy") == listing("db")
          _ = output_of("verify copy")
        }
        :ruin(places, how) => ruin_and_repair(places, how)
      }
    }
  })
}
