// These tests run loads by the real main, on a simulated machine.
import server/scenarios { CommandResult, becomes_true, run_command, start_command }
import ./scenes { line, output_of, with_store }

// A line for each of these numbers, from the station KIL.
fn numbered(numbers: [u64], value: Int = 1) -> Text {
  numbers
    .map(number => line("KIL,{number}", if number < 3 { "06:10" } else { "07:10" }, value))
    .join("")
}

fn ranges_for(input: Str) -> Text { output_of("load db --ranges", input) }

test "a run shares a line, until the station, the answer or the order changes" with scenarios {
  with_store(() => {
    scenarios.write_file("backlog.csv", numbered([1, 2, 3]))
    expect run_command("load db backlog.csv --ranges") == CommandResult {
      stdout: "KIL,1-3,stored\n",
      stderr: "tremor: 3 stored, 0 duplicate, 0 in conflict, 0 malformed\n",
    }

    expect ranges_for(numbered([2, 3, 4, 5, 5, 6]))
      == "KIL,2-3,duplicate\nKIL,4-5,stored\nKIL,5,duplicate\nKIL,6,stored\n"
    expect ranges_for(numbered([9, 10, 7, 8]) + line("UWE,9", "06:30") + numbered([11]))
      == "KIL,9-10,stored\nKIL,7-8,stored\nUWE,9,stored\nKIL,11,stored\n"
    expect output_of("load db", numbered([1, 2, 3]))
      == "KIL,1,duplicate\nKIL,2,duplicate\nKIL,3,duplicate\n"
  })
}

test "each conflict keeps its own line, even beside one with the same contents" with scenarios {
  with_store(() => {
    _ = ranges_for(numbered([1, 2, 3, 4, 5, 6]))
    resend = numbered([1, 2]) + numbered([3, 4], value: 99) + numbered([5, 6])
    result = run_command("load db --ranges", input: resend)
    expect result.stdout == "KIL,1-2,duplicate\nKIL,3,conflict\nKIL,4,conflict\nKIL,5-6,duplicate\n"
    expect result.exit_code == 1 and result.stderr.count("refused") == 2
  })
}

test "blank and malformed lines don't end a run" with scenarios {
  with_store(() => {
    result = run_command("load db --ranges", input: numbered([12]) + "\nnoise\n" + numbered([13]))
    expect result.stdout == "KIL,12-13,stored\n"
    expect result.exit_code == 1 and result.stderr.starts_with("tremor: line 3: ")
  })
}

test "a run reaches the highest number, and doesn't wrap around" with scenarios {
  with_store(() => {
    numbers = [u64.max_value() - 1, u64.max_value(), 0, 1]
    expect ranges_for(numbers.map(number => line("HV-1,{number}", "08:00")).join(""))
      == "HV-1,18446744073709551614-18446744073709551615,stored\nHV-1,0-1,stored\n"
  })
}

test "no range covers a reading that's yet to come, or that came garbled" with scenarios {
  between = each("", "KIL,3,2027-01-#\n")
  with_store(() => {
    result = run_command("load db --ranges", input: numbered([1, 2]) + between + numbered([4, 5]))
    expect result.stdout == "KIL,1-2,stored\nKIL,4-5,stored\n"
    expect ranges_for(numbered([2, 4])) == "KIL,2,duplicate\nKIL,4,duplicate\n"
    expect ranges_for(numbered([3])) == "KIL,3,stored\n"
  })
}

test "no range covers a reading that was refused as a conflict" with scenarios {
  with_store(() => {
    _ = ranges_for(numbered([2]))
    result = run_command("load db --ranges", input: numbered([2, 1, 3], value: 99))
    expect result.stdout == "KIL,2,conflict\nKIL,1,stored\nKIL,3,stored\n"
  })
}

test "a run isn't held back for readings that may follow" with scenarios {
  with_store(() => {
    live = start_command("load db --ranges")
    live.type_text(numbered([1, 2]))
    expect becomes_true(1s, () => live.stdout() == "KIL,1-2,stored\n")

    live.type_text(numbered([3, 4]))
    live.close_input()
    expect live.wait_for_exit(1s) == 0
    expect live.stdout() == "KIL,1-2,stored\nKIL,3-4,stored\n"
  })
}
