import server/scenarios { CommandResult, run_command }
import ./scenes {
  Harm, all_files, all_lines, copy_by_hand, error, files_in, harm, line, make_folder,
  not_its_backup, output_of, remove_folder, run_without_change, seal_all, sealed_line, store_files,
  with_busy_store, with_store,
}

const repair_db = "repair db copy"

fn with_backup(scene: fn()) {
  with_busy_store(() => {
    _ = output_of("backup db copy")
    scene()
  })
}

test "a partition that was sealed since is repaired, and one that has grown isn't" with scenarios {
  with_store(() => {
    early = "KIL,3,2027-01-05T06:30:00Z,-1.5\nKIL,1,2027-01-05T06:10:00Z,0.25\nKIL,4,2027-01-05T07:10:00Z,2\n"
    expect output_of("load db", early) == "KIL,3,stored\nKIL,1,stored\nKIL,4,stored\n"
    expect output_of("backup db copy") == "backed up 3 readings\n"
    expect output_of("seal db --before 2027-01-05T07:00:00Z")
      == "2027-01-05T060000Z.partition sealed 2 readings\n"
    expect output_of("load db", "KIL,2,2027-01-05T06:20:00Z,4\nKIL,5,2027-01-05T07:20:00Z,3\n")
      == "KIL,2,stored\nKIL,5,stored\n"

    scenarios.write_file("db/sealed/2027-01-05T060000Z.partition", "ruined\n")
    scenarios.write_file("db/open/2027-01-05T070000Z.partition", "ruined\n")
    expect run_command(repair_db) == CommandResult {
      exit_code: 3,
      stdout: "2027-01-05T060000Z.partition repaired 2 readings\n"
        + "2027-01-05T070000Z.partition unrepaired 2 readings\n",
      stderr: "tremor: copy: it doesn't have 2027-01-05T070000Z.partition as the store lists it\n"
        + "tremor: db: open/2027-01-05T070000Z.partition is damaged: it's cut short\n",
    }

    expect scenarios.read_file("db/open/2027-01-05T070000Z.partition") == "ruined\n"
    expect output_of("query db --to 2027-01-05T07:00:00Z").lines() == [
      "KIL,1,2027-01-05T06:10:00Z,0.25",
      "KIL,2,2027-01-05T06:20:00Z,4",
      "KIL,3,2027-01-05T06:30:00Z,-1.5",
    ]

    expect output_of("status copy").lines() == [
      "span 1h0m0s",
      "2027-01-05T060000Z.partition open 2 readings",
      "2027-01-05T070000Z.partition open 1 reading",
    ]
  })
}

test "any damaged segment comes back byte for byte, and nothing else changes" with scenarios {
  (name, how) = (each(store_files[2..]), each(Harm.all))
  with_backup(() => {
    _ = output_of("load db", line("KIL,9", "08:00"))
    sound = all_files()
    harm(name, how)
    segment = name.trim_prefix("open/").trim_prefix("sealed/")
    expect run_command(repair_db) == CommandResult { stdout: "{segment} repaired 1 reading\n" }
    expect all_files() == sound
    expect run_without_change(repair_db) == CommandResult {}
  })
}

test "missing folders come back, empty or not" with scenarios {
  with_busy_store(() => {
    _ = output_of("load db backlog")
    _ = output_of("backup db copy")
    if each(false, true) { _ = output_of(seal_all) }
    sound = all_files()
    lines = output_of("status db").trim_prefix("span 1h0m0s\n")
    for name in ["db/open", "db/sealed"] { remove_folder(name) }
    expect output_of(repair_db) == lines.replace("open", "repaired").replace("sealed", "repaired")
    expect all_files() == sound
    expect output_of("query db") == all_lines
    _ = output_of("verify db")
  })
}

test "a segment whose backup is damaged is left, and the others are repaired" with scenarios {
  partition = "sealed/2027-01-06T060000Z.partition"
  how = each(Harm.all)
  with_backup(() => {
    harm(partition, :flip_last)
    harm(partition, how, "copy")
    if how == :remove and each(false, true) { make_folder("copy/{partition}") }
    left = all_files()
    harm("open/2027-01-06T070000Z.partition", :empty)

    result = run_command(repair_db)
    expect result.exit_code == 3 and result.stderr.starts_with("tremor: copy: ")
    expect result.stdout.lines() == [
      "2027-01-06T060000Z.partition unrepaired 1 reading",
      "2027-01-06T070000Z.partition repaired 1 reading",
    ]

    expect all_files() == left
  })
}

test "nothing is repaired if either head or list of seals is damaged" with scenarios {
  (folder, name, how) = (each("db", "copy"), each("head", "seals"), each(Harm.all))
  with_backup(() => {
    harm("open/2027-01-06T070000Z.partition", :remove)
    harm(name, how, folder)
    result = run_without_change(repair_db)
    expect result.exit_code == 3 and result.stdout == ""
    expect result.stderr.starts_with("tremor: {folder}: {name} is damaged: ")
  })
}

test "only a backup of this very store repairs it" with scenarios {
  with_busy_store(() => {
    copy_by_hand("db", "twin")
    for command in ["backup twin twin_copy", "backup db heir", "load heir backlog"] {
      _ = output_of(command)
    }

    copy_by_hand("db", "by_hand")
    make_folder("empty")
    harm("sealed/2027-01-06T060000Z.partition", :remove)
    for other in ["db", "twin", "twin_copy", "heir", "by_hand", "empty"] {
      expect run_without_change("repair db {other}") == error(2, not_its_backup)
    }

    expect run_without_change("repair db absent") == error(2, "\"absent\": no such file or folder")
  })
}

test "a backup that's ahead gives back only the readings that the store lists" with scenarios {
  with_backup(() => {
    copy_by_hand("db", "older")
    sound = files_in("older")
    for command in ["load db backlog", "backup db copy"] { _ = output_of(command) }
    harm("open/2027-01-06T070000Z.partition", :remove, "older")
    expect output_of("repair older copy") == "2027-01-06T070000Z.partition repaired 1 reading\n"
    expect files_in("older") == sound
  })
}

test "a sealed copy that the head doesn't list is named, and left" with scenarios {
  with_backup(() => {
    name = "sealed/2027-01-06T070000Z.partition"
    scenarios.write_file("db/{name}", "junk")
    expect run_without_change(repair_db)
      == error(3, "db: {name} is damaged: it isn't a copy of its open file")
  })
}
