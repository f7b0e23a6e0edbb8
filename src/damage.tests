// Tests of what the commands do when a store's files are damaged.
import server/scenarios { CommandResult, becomes_true, run_command, start_command }
import ./samples { line }
import ./scenes {
  Harm, all_files, all_lines, backlog, error, harm, open_lines, output_of, remove_folder, seal_all,
  sealed_line, store_files, with_busy_store, with_store,
}

test "every command that needs a damaged file names it, and no resend is answered" with scenarios {
  name = each(store_files)
  how = each(Harm.all)
  with_busy_store(() => {
    harm(name, how)
    for command in ["verify db", "query db", "load db"] {
      result = run_command(command, input: sealed_line + open_lines)
      expect result.exit_code == 3 and result.stderr.starts_with("tremor: {name} is damaged: ")
      if command != "query db" { expect result.stdout == "" }
    }
  })
}

test "one damaged open file doesn't stop other spans from being sealed and read" with scenarios {
  with_busy_store(() => {
    harm("open/2027-01-06T060000Z.correction-1", :remove)
    expect run_command(seal_all) == CommandResult {
      ..error(3, "open/2027-01-06T060000Z.correction-1 is damaged: it's missing"),
      stdout: "2027-01-06T070000Z.partition sealed 1 reading\n",
    }

    expect output_of("query db --from 2027-01-06T07:00:00Z") == line("KIL,8", "07:20")
  })
}

test "a new reading is refused if any file that its query would need is damaged" with scenarios {
  name = each(store_files)
  how = each(Harm.all)
  with_busy_store(() => {
    harm(name, how)
    clock = if name.contains("T07") { "07:00" } else { "06:00" }
    result = run_command("load db", input: line("MLO,1", clock))
    expect result.exit_code == 3 and result.stdout == ""
    expect result.stderr.starts_with("tremor: {name} is damaged: ")
  })
}

test "a flipped bit in a heading stops new readings for that span, and for no other"
    with scenarios {
  with_store(() => {
    _ = output_of("load db", line("A,1", "06:00") + line("A,2", "06:01") + line("A,3", "06:02"))
    name = "open/2027-01-06T060000Z.partition"
    var contents = scenarios.read_file_bytes("db/{name}") else panic("the load made that file")
    contents[14] ^= 1
    scenarios.write_file("db/{name}", contents)

    expect run_command("load db", input: line("A,9", "06:30"))
      == error(3, "{name} is damaged: the checksum at byte 0 is wrong")
    expect scenarios.read_file_bytes("db/{name}") == contents

    expect output_of("load db", line("A,10", "07:00")) == "A,10,stored\n"
    expect output_of("query db --from 2027-01-06T07:00:00Z") == line("A,10", "07:00")
  })
}

test "a load that keeps running finds damage to new bytes at once, and to old ones in a minute"
    with scenarios {
  (how, pause) = each((Harm.flip_last, 0s), (Harm.flip_first, 1m))
  with_store(() => {
    live = start_command("load db")
    for identity in ["KIL,1", "KIL,2"] {
      live.type_text(line(identity, "06:10"))
      expect becomes_true(1s, () => live.stdout().ends_with("{identity},stored\n"))
    }

    _ = output_of("load db", line("MLO,1", "06:20"))
    harm("open/2027-01-06T060000Z.partition", how)
    scenarios.wait(pause)

    live.type_text(line("KIL,3", "06:30"))
    expect live.wait_for_exit(1s) == 3
    expect live.stdout() == "KIL,1,stored\nKIL,2,stored\n"
  })
}

test "a load that keeps running doesn't answer a resend whose file has gone" with scenarios {
  with_store(() => {
    live = start_command("load db")
    live.type_text(line("KIL,1", "06:10"))
    expect becomes_true(1s, () => live.stdout() == "KIL,1,stored\n")

    name = "open/2027-01-06T060000Z.partition"
    harm(name, :remove)
    live.type_text(line("KIL,1", "06:10"))
    live.close_input()
    expect live.wait_for_exit(1s) == 3
    expect live.stdout() == "KIL,1,stored\n"
    expect live.stderr() == "tremor: {name} is damaged: it's missing\n"
  })
}

test "whatever is damaged, a load acknowledges just the readings that a query can print"
    with scenarios {
  name = each(store_files)
  how = each(Harm.all)
  sent = each(all_lines.lines())
  is_running = each(false, true)
  with_busy_store(() => {
    if not is_running { harm(name, how) }
    live = start_command("load db")
    if is_running {
      live.type_text(sealed_line + open_lines)
      expect becomes_true(1s, () => live.stdout().lines().size == 3)
      harm(name, how)
      scenarios.wait(1m)
    }

    earlier = live.stdout().size
    live.type_text("{sent}\n")
    live.close_input()
    exit_code = live.wait_for_exit(1s)
    is_acknowledged = live.stdout().size > earlier

    hour = sent.split(',').list()[2][..13]
    found = run_command("query db --from {hour}:00:00Z --to {hour}:59:59Z")
    expect is_acknowledged == found.stdout.lines().has(sent)
    expect exit_code == found.exit_code
  })
}

test "an open file is kept if its sealed copy doesn't read back" with scenarios {
  with_busy_store(() => {
    name = "sealed/2027-01-06T070000Z.partition"
    scenarios.write_file("db/{name}", each("", "junk"))
    result = run_command(each(seal_all, "load db backlog"))
    expect result.exit_code == 3 and result.stderr.starts_with("tremor: {name} is damaged: ")

    scenarios.remove_file("db/{name}")
    _ = output_of(seal_all)
    expect output_of("query db --from 2027-01-06T07:00:00Z") == line("KIL,8", "07:20")
  })
}

test "verify reports a bad sealed copy, which stops every load" with scenarios {
  with_busy_store(() => {
    name = "sealed/2027-01-06T070000Z.partition"
    scenarios.write_file("db/{name}", "junk")
    damage = error(3, "{name} is damaged: it isn't a copy of its open file")
    expect run_command("load db backlog") == damage
    expect run_command("verify db") == damage
  })
}

// How far the sealing of a store's one segment has got.
type Stage = open | copied | sealed

fn with_store_at(stage: Stage, scene: fn()) {
  with_store(() => {
    _ = output_of("load db", sealed_line)
    unsealed = all_files()
    if stage != :open { _ = output_of(seal_all) }
    if stage == :copied {
      for path, contents in unsealed { scenarios.write_file(path, contents) }
    }

    scene()
  })
}

test "verify passes a store just if it can be queried, loaded and sealed" with scenarios {
  stage = each(Stage.all)
  partition = "2027-01-06T060000Z.partition"
  name = each("head", "seals", "open", "sealed", "open/{partition}", "sealed/{partition}")
  how = each(Harm.all)
  with_store_at(stage, () => {
    if scenarios.read_file_bytes("db/{name}") is not none {
      harm(name, how)
    } else {
      remove_folder("db/{name}")
    }

    verified = run_command("verify db").exit_code
    is_usable = ["query db", "load db", seal_all].all(
      command => run_command(command, input: backlog).exit_code == 0
    )
    expect verified == if is_usable { 0 } else { 3 }
  })
}

test "an open file that a killed seal left is kept if its sealed file is damaged" with scenarios {
  partition = "2027-01-06T060000Z.partition"
  with_store_at(:open, () => {
    open = scenarios.read_file_bytes("db/open/{partition}") else panic("the load made that file")
    _ = output_of(seal_all)
    scenarios.write_file("db/open/{partition}", open)
    harm("sealed/{partition}", :cut_short)

    result = run_command(each(seal_all, "load db"), input: line("KIL,9", "08:00"))
    expect scenarios.read_file_bytes("db/open/{partition}") == open
    expect result == error(3, "sealed/{partition} is damaged: it's cut short")
  })
}
