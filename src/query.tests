// Tests of the query command.
import server/scenarios { run_command, start_command }
import ./samples { line }
import ./scenes { expect_refused, output_of, with_store }

test "query gives a half-open range in time order, with ties by station and number" with scenarios {
  with_store(() => {
    lines = [
      line("MLO,7", "05:59"),
      line("KIL,9", "06:00"),
      line("KIL,10", "06:00"),
      line("MLO,1", "06:00"),
      line("KIL,2", "06:59"),
      line("KIL,1", "07:00"),
    ]

    _ = output_of("load db", lines.reversed().join(""))
    expect output_of("query db") == lines.join("")
    expect output_of("query db --from 2027-01-06T06:00:00Z --to 2027-01-06T07:00:00Z")
      == lines[1..5].join("")
    expect output_of("query db --from 2027-01-06T06:00:00.000000001Z") == lines[4..].join("")
    expect output_of("query db --to 2027-01-06T07:00:00.000000001Z") == lines.join("")
    expect output_of("query db --station MLO") == lines[0] + lines[3]
    expect output_of("query db --station AHU") == ""
    expect run_command("query db --from 2027-01-06T07:00:00Z --to 2027-01-06T06:00:00Z").exit_code
      == 2
  })
}

test "a query of two stations is refused, and doesn't drop one" with scenarios {
  stations = each("KIL --station UWE", "KIL,UWE")
  with_store(() => {
    _ = output_of("load db", line("KIL,1", "06:10") + line("UWE,1", "06:05"))
    expect_refused("query db --station {stations}", "--station")
  })
}

test "a query takes just the names that a load can store" with scenarios {
  odd = each(
    "",
    "é",
    "-",
    ",",
    " ",
    "\t",
    "\"",
    "\u{7f}",
    "\u{a0}",
    "\u{feff}",
    "\u{202e}",
    "\u{10fe80}",
  )
  name = each("{odd}", "{odd}KIL", "K{odd}IL", "KIL{odd}")
  with_store(() => {
    sent = line("{name},1", "06:10")
    _ = output_of("init empty")
    _ = run_command("load db", input: sent)
    if output_of("query db") == sent {
      expect output_of("query db '--station={name}'") == sent
      expect output_of("query empty '--station={name}'") == ""
    } else {
      expect_refused("query db '--station={name}'", "--station")
    }
  })
}

test "a reader that goes away ends a query with 141" with scenarios {
  with_store(() => {
    _ = output_of("load db", line("KIL,1", "06:00"))
    process = start_command("query db")
    process.close_output()
    expect process.wait_for_exit(1m) == 141
  })
}
