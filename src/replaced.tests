// Tests of a store whose head is put back by hand, or that's set up again under a running load.
import server/scenarios { HostProcess, run_command, start_command }
import ./samples { line }
import ./scenes {
  Sent, all_files, error, output_of, remove_folder, seal_all, sealed_line, with_store,
}

// An older head

test "a head from before a sealed file was made is damage, and not an emptier store"
    with scenarios {
  with_store(() => {
    older = scenarios.read_file_bytes("db/head") else panic("init made that file")
    _ = output_of("load db", sealed_line)
    _ = output_of(seal_all)
    scenarios.write_file("db/head", older)
    for command in ["verify db", "query db", "status db", "load db", seal_all] {
      expect run_command(command, input: sealed_line)
        == error(3, "head is damaged: it doesn't list sealed/2027-01-06T060000Z.partition")
    }
  })
}

// Each batch is loaded, and then perhaps everything is sealed.
data Round { batch: List<Sent>, then_seal: Bool }
type Rounds = List<Round> where it.size <= 4

// Plays the rounds, and returns the lines that the store had at the last seal, if there was one.
fn play(rounds: [Round]) -> Text {
  var sealed = ""
  for round in rounds {
    _ = run_command("load db", input: round.batch.map(sent => sent.line()).join(""))
    if round.then_seal {
      _ = output_of(seal_all)
      sealed = output_of("query db")
    }
  }

  sealed
}

test "whichever older head is put back, no sealed reading is quietly left out or stored again" (
  earlier: Rounds,
  later: Rounds,
) with scenarios {
  with_store(() => {
    _ = play(earlier)
    older = scenarios.read_file_bytes("db/head") else panic("init made that file")
    sealed = play(later)
    scenarios.write_file("db/head", older)

    found = run_command("query db")
    is_whole = sealed.lines().all(text => found.stdout.lines().has(text))
    expect found.exit_code == if is_whole { 0 } else { 3 }
    expect run_command("verify db").exit_code == found.exit_code
    expect not run_command("load db", input: sealed).stdout.contains("stored")
  })
}

// A store that's set up again

// Starts a load that has opened the store, and then puts a new store in the same folder.
fn load_across_init(span: Str) -> HostProcess {
  waiting = start_command("load db")
  expect waiting.wait_for_exit(1s) is none
  for name in ["head", "seals", "open", "sealed"] { remove_folder("db/{name}") }
  _ = output_of("init db --span {span}")
  waiting
}

test "a waiting load stops if its store is set up again with another span" with scenarios {
  with_store(() => {
    waiting = load_across_init("24h")
    _ = output_of("load db", line("KIL,1", "06:30"))
    files = all_files()

    waiting.type_text(line("UWE,1", "06:20", 2))
    waiting.close_input()
    expect waiting.wait_for_exit(1s) == 3
    expect waiting.stdout() == "" and all_files() == files
    expect output_of("query db --from 2027-01-06T06:00:00Z") == line("KIL,1", "06:30")
  })
}

test "a waiting load stops if its store is set up again and has sealed as much" with scenarios {
  with_store(() => {
    _ = output_of("load db", line("KIL,1", "06:30"))
    _ = output_of(seal_all)
    waiting = load_across_init("1h")
    _ = output_of("load db", line("UWE,1", "07:30"))
    _ = output_of(seal_all)
    files = all_files()

    waiting.type_text(line("UWE,1", "07:30"))
    waiting.close_input()
    expect waiting.wait_for_exit(1s) == 3
    expect waiting.stdout() == "" and all_files() == files
  })
}

table History  | sent: Text = ""        | is_sealed: Bool = false {
  nothing
  open_early   | line("KIL,1", "06:30")
  open_late    | line("UWE,1", "07:30")
  sealed_early | line("KIL,1", "06:30") | true
  sealed_other | line("KIL,2", "06:30") | true
  sealed_late  | line("UWE,1", "07:30") | true
}

fn History.play(self) {
  _ = output_of("load db", @sent)
  if @is_sealed { _ = output_of(seal_all) }
}

test "whatever store takes its place, a waiting load stops or stores by that one's span and lists"
    with scenarios {
  (earlier, later) = (each(History.all), each(History.all))
  span = each("30m0s", "1h0m0s", "24h0m0s")
  with_store(() => {
    earlier.play()
    waiting = load_across_init(span)
    later.play()
    files = all_files()

    sent = line("KIL,1", "06:30") + line("KIL,2", "06:30") + line("UWE,1", "07:30")
    waiting.type_text(sent)
    waiting.close_input()
    exit_code = waiting.wait_for_exit(1s)
    if exit_code == 0 {
      expect output_of("query db --from 2027-01-06T06:30:00Z") == sent
      expect output_of("verify db") == "ok: 3 readings\n"
    } else {
      expect exit_code == 3 and waiting.stdout() == "" and all_files() == files
      expect span != "1h0m0s" or earlier != :nothing
    }

    expect output_of("status db").lines()[0] == "span {span}"
  })
}
