// Tests of the backup command.
import codec
import server/scenarios { CommandResult, check_concurrent, run_command, start_command }
import ./samples { line }
import ./scenes {
  Harm, all_lines, busy_lines, copy_by_hand, error, files_in, harm, make_folder, not_its_backup,
  on_machine, open_lines, output_of, remove_folder, run_without_change, seal_all, sealed_line,
  store_files, with_busy_store, with_store,
}

const back_up_db = "backup db copy"

fn expect_alike(first: Str, second: Str) {
  for command in ["query", "status", "verify"] {
    expect output_of("{command} {first}") == output_of("{command} {second}")
  }
}

test "a backup follows its store, and needs nothing from it" with scenarios {
  with_busy_store(() => {
    expect output_of(back_up_db) == "backed up 3 readings\n"
    expect_alike("db", "copy")
    _ = output_of("load db backlog")
    if each(false, true) { _ = output_of(seal_all) }
    expect output_of(back_up_db) == "backed up 6 readings\n"
    expect_alike("db", "copy")
    for name, contents in files_in("db") {
      if name.has('/') { expect files_in("copy").get(name) == contents }
    }

    expect run_without_change(back_up_db).stdout == "backed up 6 readings\n"
    remove_folder("db")
    expect output_of("query copy") == all_lines
  })
}

test "an empty store is backed up, to a folder that's absent or empty" with scenarios {
  with_store(() => {
    if each(false, true) { make_folder("copy") }
    expect output_of(back_up_db) == "backed up 0 readings\n"
    expect_alike("db", "copy")
    _ = output_of("load db", sealed_line)
    expect output_of(back_up_db) == "backed up 1 reading\n"
  })
}

// The program wrote these before it had backups.
table OldFile | path: Str                              | hex: Str {
  head        | "head"                                 | "320000000000000042f59773835b059717c0ab1831a1039a47d85dfcfa62434b494c830b23a68545e403030182f461766b621b60d83d6b0001185419100e"
  seals       | "seals"                                | "250000000000000097a9adcf839a47d85dfcfa62434b494c830b23a68545e405050182f461766b621b60d83d6b00001854"
  open        | "open/2027-01-06T060000Z.correction-1" | "1700000000000000fec3b0b7833603e1a1fcfa621b68df3d6b00621b68df3d6b0018312500000000000000a8fa61ae813b9fa104c4829491d8c62bd3434b494c811b8d1f000000000000f03f621b68df3d6b0003"
  sealed      | "sealed/2027-01-06T060000Z.partition"  | "170000000000000020bc3213833603e1a1fcfa621b18e43d6b00621b18e43d6b001831250000000000000043d406b8813b9fa104c4829491d8c62bd3434b494c811b8d1f000000000000f03f621b18e43d6b0005"
}

test "a store from before there were backups is backed up" with scenarios {
  on_machine(() => {
    for file in OldFile.all {
      scenarios.write_file("db/{file.path}", codec.from_hex(file.hex) else panic("that's hex"))
    }

    expect output_of(back_up_db) == "backed up 2 readings\n"
    expect output_of("query copy") == line("KIL,3", "06:30") + sealed_line
    expect_alike("db", "copy")
  })
}

test "batches end at their size, and keep a correction apart from its partition" {
  start = Timestamp.from_nanos(0)
  segments =
    [1, 0, 0, 0].map(number => catalog.Segment { id: SegmentId { start, number }, size: 5 })
  files = segments.map(segment => segment.file(:sealed))
  expect batches(files, max_bytes: 10).map(batch => batch.map(file => file.segment.id.number))
    == [[0, 0], [0], [1]]
}

// Refusals

test "the store itself and any folder inside it are refused" with scenarios {
  with_busy_store(() => {
    for place in ["db", "./db/", "db/open", "db/new", "db/new/deeper", "db/sealed/../new"] {
      expect run_without_change("backup db {place}")
        == error(2, "a backup has to be outside its store")
    }
  })
}

test "other people's files are refused, even under a store's names" with scenarios {
  name = each("notes.txt", ".keep", ".head.bak", "head", "seals", "open/notes.txt", "old/copy")
  with_busy_store(() => {
    scenarios.write_file("copy/{name}", "mine")
    expect run_without_change(back_up_db) == error(2, not_its_backup)
    expect run_without_change("backup db copy/{name}").exit_code == 2
    expect run_without_change("backup db .") == error(2, not_its_backup)
  })
}

test "another store with the same readings is refused, and so is its backup" with scenarios {
  with_store(() => {
    _ = output_of("init twin")
    if each(false, true) {
      for folder in ["db", "twin"] { _ = output_of("load {folder}", sealed_line) }
    }

    expect run_without_change("backup db twin") == error(2, not_its_backup)
    _ = output_of("backup twin twin_copy")
    expect run_without_change("backup db twin_copy") == error(2, not_its_backup)
    _ = output_of(back_up_db)
    for folders in ["db twin", "db twin_copy", "copy db"] {
      expect run_without_change("backup {folders}") == error(2, not_its_backup)
    }
  })
}

test "a backup is another store once a load or a seal changes it, and not before" with scenarios {
  with_busy_store(() => {
    _ = output_of(back_up_db)
    expect output_of("load copy", sealed_line) == "KIL,5,duplicate\n"
    expect output_of("seal copy --before 2000-01-01T00:00:00Z") == ""
    _ = output_of(back_up_db)

    change = each("load db backlog", seal_all)
    _ = output_of(change)
    _ = output_of(change.replace("db", "copy"))
    expect_alike("db", "copy")
    expect run_without_change(back_up_db) == error(2, not_its_backup)
  })
}

// In place of KIL,3. All but the first leave the catalog's counts and ranges as they were.
const other_histories: List<Text> = [
  "",
  line("KIL,2", "06:30"),
  line("KIL,3", "06:31"),
  line("KIL,3", "06:30", 2),
]

const is_ahead = "that backup's 2027-01-06T060000Z.partition is ahead of the store's, or differs"

test "a backup with a reading that a hand-copied store lacks is refused" with scenarios {
  with_store(() => {
    _ = output_of(back_up_db)
    copy_by_hand("db", "twin")
    shared_lines = line("KIL,1", "06:10") + sealed_line
    _ = output_of("load db", shared_lines + line("KIL,3", "06:30"))
    if each(false, true) { _ = output_of(seal_all) }
    _ = output_of(back_up_db)
    expect run_without_change("backup twin copy") == error(2, is_ahead)

    _ = output_of("load twin", shared_lines + each(other_histories))
    if each(false, true) { _ = output_of(seal_all.replace("db", "twin")) }
    expect run_without_change("backup twin copy") == error(2, is_ahead)
  })
}

test "a store that was put back by hand and resent its readings keeps a backup that's still open"
    with scenarios {
  is_sealed = each(false, true)
  with_store(() => {
    _ = output_of(back_up_db)
    copy_by_hand("db", "twin")
    _ = output_of("load db", sealed_line)
    if is_sealed { _ = output_of(seal_all) }
    _ = output_of(back_up_db)

    _ = output_of("load twin", open_lines + sealed_line)
    if is_sealed {
      expect run_without_change("backup twin copy") == error(2, is_ahead)
    } else {
      expect output_of("backup twin copy") == "backed up 3 readings\n"
      expect_alike("twin", "copy")
    }
  })
}

// Damage

test "damage to either folder is named, and nothing changes" with scenarios {
  (folder, name, how) = (each("db", "copy"), each(store_files), each(Harm.all))
  with_busy_store(() => {
    _ = output_of(back_up_db)
    _ = output_of("load db backlog")
    harm(name, how, folder)
    result = run_without_change(back_up_db)
    expect result.exit_code == 3 and result.stdout == ""
    expect result.stderr.starts_with("tremor: {folder}: {name} is damaged: ")
  })
}

test "a damaged store gets no first backup, and each damaged file is named" with scenarios {
  with_busy_store(() => {
    names = store_files[2..]
    for name in names { harm(name, :remove) }
    expect run_without_change(back_up_db) == CommandResult {
      exit_code: 3,
      stderr: names.map(name => "tremor: db: {name} is damaged: it's missing\n").join(""),
    }
  })
}

// Crashes and races

// The backup has `busy_lines`. The store has since grown and sealed each segment, and begun
// another.
fn with_outdated_backup(scene: fn()) {
  with_busy_store(() => {
    for command in [back_up_db, "load db backlog", seal_all] { _ = output_of(command) }
    _ = output_of("load db", line("MLO,1", "08:30"))
    scene()
  })
}

test "whatever fails, a first backup is finished by running it again" with scenarios {
  with_busy_store(() => {
    var exit_code = 0
    simulate(() => { exit_code = run_command(back_up_db).exit_code })
    if exit_code != 0 { expect output_of(back_up_db) == "backed up 3 readings\n" }
    scenarios.power_loss()
    expect_alike("db", "copy")
    expect output_of("query copy") == busy_lines
    _ = output_of(back_up_db)  // The store still knows its backup.
  })
}

test "whatever fails, a backup keeps its readings, and is finished by running it again"
    with scenarios {
  with_outdated_backup(() => {
    var exit_code = 0
    simulate(() => { exit_code = run_command(back_up_db).exit_code })
    found = output_of("query copy").lines()
    expect found == output_of("query db").lines().filter(text => found.has(text))
    for text in busy_lines.lines() { expect found.has(text) }

    if exit_code != 0 { expect output_of(back_up_db) == "backed up 7 readings\n" }
    scenarios.power_loss()
    expect_alike("db", "copy")
  })
}

test "a backup that failed at any point can take over" with scenarios {
  with_outdated_backup(() => {
    simulate(() => { _ = run_command(back_up_db) })
    _ = output_of("verify copy")
    everything = output_of("query db")
    _ = output_of("load copy", everything)
    _ = output_of(seal_all.replace("db", "copy"))
    expect output_of("query copy") == everything
  })
}

// The load may have replaced the head, and not synced its name.
test "a power cut after a failed load doesn't leave a backup ahead of its store" with scenarios {
  with_busy_store(() => {
    _ = output_of(back_up_db)
    simulate(() => { _ = run_command("load db backlog") })
    _ = output_of(back_up_db)
    scenarios.power_loss()
    expect_alike("db", "copy")
  })
}

test "a store whose seal failed at any point is backed up" with scenarios {
  with_busy_store(() => {
    simulate(() => { _ = run_command(seal_all) })
    _ = output_of(back_up_db)
    scenarios.power_loss()
    expect_alike("db", "copy")
  })
}

test "a backup and another command act as if one ran after the other" with scenarios {
  other = each("load db backlog", seal_all, back_up_db, "backup db second")
  (first, second) = each((back_up_db, other), (other, back_up_db))
  with_busy_store(() => {
    check_concurrent(first, second, reads: ["query db", "query copy", "verify copy", back_up_db])
  })
}

test "a backup and a load that takes it over act as if one ran after the other" with scenarios {
  (first, second) = each((back_up_db, "load copy rival"), ("load copy rival", back_up_db))
  with_outdated_backup(() => check_concurrent(first, second, reads: ["query copy", "verify copy"]))
}

test "a load doesn't wait for a backup that's stuck on a sealed file" with scenarios {
  folder = each("db", "copy")
  with_outdated_backup(() => {
    scenarios.set_disk_fault(:stalled("{folder}/sealed/2027-01-06T060000Z.partition"))
    stuck = start_command(back_up_db)
    expect stuck.wait_for_exit(1s) is none
    expect output_of("load db", line("MLO,2", "09:00")) == "MLO,2,stored\n"
    expect stuck.exit_code() is none

    scenarios.set_disk_fault(:ok)
    expect stuck.wait_for_exit(1s) == 0
    expect_alike("db", "copy")
  })
}
