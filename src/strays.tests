// Tests of strays, which are other people's files in a store or a backup.
import server/scenarios { run_command }
import ./scenes {
  all_lines, backlog, error, on_machine, output_of, remove_folder, seal_all, sealed_line,
  with_store,
}

test "a note in open/ is kept though sealed/ has one of the same name" with scenarios {
  with_store(() => {
    for folder in ["open", "sealed"] { scenarios.write_file("db/{folder}/notes.txt", folder) }
    _ = output_of("load db", sealed_line)
    expect scenarios.read_file("db/open/notes.txt") == "open"
  })
}

test "no command changes a file that isn't the store's, and only the store's names get in its way"
    with scenarios {
  name = each("head", "seals", "notes.txt", ".keep", "old/copy", "2027-01-06T060000Z.partition.bak")
  folders = ["db", "db/open", "db/sealed"]
  is_before_init = each(false, true)
  is_stores_name = name is "head" | "seals"
  places = if is_before_init { folders[..1] } else { folders[1..] }
  on_machine(() => {
    if not is_before_init { _ = output_of("init db") }
    for folder in places { scenarios.write_file("{folder}/{name}", "mine") }

    commands = ["init db", "load db", seal_all, "load db", "query db", "verify db"]
    codes = commands.map(command => run_command(command, input: backlog).exit_code)
    for folder in places { expect scenarios.read_file("{folder}/{name}") == "mine" }
    for code in codes {
      expect code == if is_before_init and is_stores_name { 3 } else { 0 }
    }
  })
}

test "files whose names are only like a segment's stop no command, and a real name does"
    with scenarios {
  name = "2027-01-05T060000Z.partition"
  with_store(() => {
    scenarios.write_file("db/sealed/old-{name}", "junk\n")
    sent = "KIL,1,2027-01-05T06:10:00Z,0.25\nUWE,1,2027-01-05T06:05:00Z,-2\n"
    expect output_of("load db", sent) == "KIL,1,stored\nUWE,1,stored\n"

    for stray in [
      "XYZ.partition", "2027-13-05T060000Z.partition", "2027-01-05T060000Z.correction-01",
    ] {
      scenarios.write_file("db/sealed/{stray}", "junk\n")
    }

    expect output_of("seal db --before 2027-01-05T07:00:00Z") == "{name} sealed 2 readings\n"
    expect output_of("backup db copy") == "backed up 2 readings\n"

    for path in ["db/sealed/{name}", "db/sealed/bad-{name}", "copy/sealed/Copy of {name}"] {
      scenarios.write_file(path, "ruined\n")
    }

    expect output_of("repair db copy") == "{name} repaired 2 readings\n"

    scenarios.write_file("db/sealed/2027-01-05T090000Z.partition", "junk\n")
    expect run_command("query db")
      == error(3, "head is damaged: it doesn't list sealed/2027-01-05T090000Z.partition")
  })
}

const strays: List<Text> = [
  "notes.txt",
  "bad-2027-01-06T060000Z.partition",
  "XYZ.partition",
  "2027-13-06T060000Z.partition",
  "2027-01-06T06:00:00Z.partition",
  "2027-01-06T060000Z.correction-0",
  "2027-01-06T060000Z.correction-01",
  "OLDZ.partition/2027-01-06T060000Z.partition",
]

fn put_strays(folder: Str) -> List<Text> {
  paths = ["", "open/", "sealed/"].flat_map(place => strays.map(name => "{folder}/{place}{name}"))
  for path in paths { scenarios.write_file(path, "mine") }
  paths
}

test "stray files change no command's answer, wherever and whenever they're put, and are left alone"
    with scenarios {
  commands = [
    "init db",
    "load db",
    "backup db copy",
    seal_all,
    "init db",
    "query db",
    "status db",
    "verify db",
    "backup db copy",
    "repair db copy",
    "query copy",
  ]

  first = each(0..commands.size)
  on_machine(() => {
    plain = commands.map(command => run_command(command, input: all_lines))
    for folder in ["db", "copy"] { remove_folder(folder) }

    var paths = List<Text>()
    for at, command in commands {
      if at == first { paths += put_strays("db") }
      if at == max(first, 3) { paths += put_strays("copy") }  // A new BACKUP has to be empty.
      expect run_command(command, input: all_lines) == plain[at]
    }

    for path in paths { expect scenarios.read_file(path) == "mine" }
  })
}
