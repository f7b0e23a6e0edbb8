// These tests run the real main on a simulated machine.
import server/scenarios { CommandResult, check_all_or_nothing, check_concurrent, run_command }

fn on_machine(scene: fn()) { scenarios.run(main, autostart: false, scene) }

// Runs a command that has to succeed, and returns what it prints.
fn output_of(arguments: Str, input: Str = "") -> Text {
  result = run_command(arguments, input: input)
  expect result.exit_code == 0
  result.stdout
}

fn error(exit_code: Int, message: Str) -> CommandResult {
  CommandResult { exit_code, stderr: "tremor: {message}\n" }
}

test "init fixes the span, and can be run again" with scenarios {
  on_machine(() => {
    for _ in 0..2 { expect run_command("init db --span 10m") == CommandResult {} }
    expect run_command("init db") == error(2, "that store exists, with a span of 10m0s")
    expect output_of("status db") == "span 10m0s\n"
    for span in ["0s", "1500ms", "-1h"] {
      expect run_command("init other --span={span}").exit_code == 2
    }
  })
}

test "a folder that isn't a store is refused" with scenarios {
  on_machine(() => {
    expect run_command("status db") == error(2, "\"db\": no such file or folder")
    scenarios.write_file("db/notes.txt", "")
    expect run_command("status db") == error(2, "that folder has no store. Create one with init")
  })
}

test "whatever fails, init makes a whole store or none" with scenarios {
  on_machine(() => {
    scenarios.write_file("db/notes.txt", "")
    check_all_or_nothing("init db", reads: ["status db"])
  })
}

test "of two inits at once, one decides the span" with scenarios {
  on_machine(() => check_concurrent("init db", "init db --span 1m", reads: ["status db"]))
}
