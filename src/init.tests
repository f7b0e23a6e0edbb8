// Tests of the init command.
import server/scenarios { CommandResult, check_all_or_nothing, check_concurrent, run_command }
import ./scenes { error, harm, on_machine, output_of, with_busy_store }

test "init fixes the span, and can be run again" with scenarios {
  on_machine(() => {
    for _ in 0..2 { expect run_command("init db --span 10m") == CommandResult {} }
    expect run_command("init db") == error(2, "that store exists, with a span of 10m0s")
    expect output_of("status db") == "span 10m0s\n"
    for span in ["0s", "1500ms", "-1h"] {
      expect run_command("init other --span={span}").exit_code == 2
    }
  })
}

test "whatever fails, init makes a whole store or none" with scenarios {
  on_machine(() => {
    scenarios.write_file("db/notes.txt", "")
    check_all_or_nothing("init db", reads: ["status db"])
  })
}

test "of two inits at once, one decides the span" with scenarios {
  on_machine(() => check_concurrent("init db", "init db --span 1m", reads: ["status db"]))
}

test "init doesn't start afresh in a store that has lost its head" with scenarios {
  with_busy_store(() => {
    harm("head", :remove)
    expect run_command("init db") == error(3, "head is damaged: it's missing")
  })
}
