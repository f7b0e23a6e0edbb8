// Tests of the load command.
import file_details
import sim
import server/scenarios { CommandResult, becomes_true, run_command, start_command }
import ./samples { line }
import ./scenes {
  Station, all_lines, backlog, error, files_in, output_of, remove_folder, run_without_change,
  with_busy_store, with_store,
}

test "load answers each reading, and reports a conflict with both versions" with scenarios {
  with_store(() => {
    scenarios.write_file("in", line("KIL,1", "06:10") + line("KIL,3", "07:30"))
    expect output_of("load db in") == "KIL,1,stored\nKIL,3,stored\n"

    resend = line("KIL,3", "07:30") + line("KIL,1", "08:10", 2) + line("KIL,2", "06:20")
    expect run_command("load db", input: resend) == CommandResult {
      exit_code: 1,
      stdout: "KIL,3,duplicate\nKIL,1,conflict\nKIL,2,stored\n",
      stderr: "tremor: line 2: refused KIL,1,2027-01-06T08:10:00Z,2 and kept KIL,1,2027-01-06T06:10:00Z,1\n"
        + "tremor: 1 stored, 1 duplicate, 1 in conflict, 0 malformed\n",
    }

    expect output_of("status db").lines() == [
      "span 1h0m0s",
      "2027-01-06T060000Z.partition open 2 readings",
      "2027-01-06T070000Z.partition open 1 reading",
    ]
  })
}

test "a malformed or unfinished line is refused, and the rest are stored" with scenarios {
  with_store(() => {
    from_windows = "\u{feff}KIL,1,2027-01-06T06:00:00Z,1\r\n\r\n"
    input = from_windows + "KIL,2\n" + line("KIL,3", "06:30") + "KIL,4,2027-01-06T06:40:00Z,12"
    expect run_command("load db -", input: input) == CommandResult {
      exit_code: 1,
      stdout: "KIL,1,stored\nKIL,3,stored\n",
      stderr: "tremor: line 3: expected STATION,SEQUENCE,TIME,VALUE\n"
        + "tremor: line 5: the line has no newline, so it may be cut short\n"
        + "tremor: 2 stored, 0 duplicate, 0 in conflict, 2 malformed\n",
    }

    expect output_of("load db", "") == ""
  })
}

// An empty file and a full one, both saved with marks and then joined, begin like this.
test "a resend after two byte-order marks is a duplicate" with scenarios {
  with_store(() => {
    sent = line("KIL,1", "06:10")
    expect output_of("load db", sent + "\u{feff}\u{feff}" + sent)
      == "KIL,1,stored\nKIL,1,duplicate\n"
    expect output_of("query db") == sent
  })
}

table Padding | characters: Str {
  space       | " "
  tab         | "\t"
  blank_line  | "\r\n"
  mark        | "\u{feff}"
}

test "no padding before a line changes its reading" (padding: List<Padding>) with scenarios {
  with_store(() => {
    sent = line("KIL,1", "06:10")
    padded = padding.map(piece => piece.characters).join("") + sent
    expect output_of("load db", padded + sent) == "KIL,1,stored\nKIL,1,duplicate\n"
    expect output_of("query db") == sent
  })
}

test "a sender that pauses is answered, and holds up no other load" with scenarios {
  with_store(() => {
    live = start_command("load db")
    live.type_text(line("KIL,1", "06:10") + "KIL,2,2027-01")
    expect becomes_true(1s, () => live.stdout() == "KIL,1,stored\n")
    expect output_of("load db", line("KIL,2", "06:20")) == "KIL,2,stored\n"

    live.type_text("-06T06:20:00Z,1\n")
    live.close_input()
    expect live.wait_for_exit(1s) == 0
    expect live.stdout() == "KIL,1,stored\nKIL,2,duplicate\n"
  })
}

test "messages count lines from the start of the input, and not of a batch" with scenarios {
  with_store(() => {
    live = start_command("load db")
    live.type_text(line("KIL,1", "06:10") + "\n")
    expect becomes_true(1s, () => live.stdout() == "KIL,1,stored\n")

    live.type_text("KIL,2\n" + line("KIL,1", "06:10", 2))
    live.close_input()
    expect live.wait_for_exit(1s) == 1
    expect live.stderr().lines() == [
      "tremor: line 3: expected STATION,SEQUENCE,TIME,VALUE",
      "tremor: line 4: refused KIL,1,2027-01-06T06:10:00Z,2 and kept KIL,1,2027-01-06T06:10:00Z,1",
      "tremor: 1 stored, 0 duplicate, 1 in conflict, 1 malformed",
    ]
  })
}

// Answers in ranges

// A line for each of these numbers, from the station KIL.
fn numbered(numbers: [u64], value: Int = 1) -> Text {
  numbers
    .map(number => line("KIL,{number}", if number < 3 { "06:10" } else { "07:10" }, value))
    .join("")
}

fn ranges_for(input: Str) -> Text { output_of("load db --ranges", input) }

test "a run shares a line, until the station, the answer or the order changes" with scenarios {
  with_store(() => {
    scenarios.write_file("backlog.csv", numbered([1, 2, 3]))
    expect run_command("load db backlog.csv --ranges") == CommandResult {
      stdout: "KIL,1-3,stored\n",
      stderr: "tremor: 3 stored, 0 duplicate, 0 in conflict, 0 malformed\n",
    }

    expect ranges_for(numbered([2, 3, 4, 5, 5, 6]))
      == "KIL,2-3,duplicate\nKIL,4-5,stored\nKIL,5,duplicate\nKIL,6,stored\n"
    expect ranges_for(numbered([9, 10, 7, 8]) + line("UWE,9", "06:30") + numbered([11]))
      == "KIL,9-10,stored\nKIL,7-8,stored\nUWE,9,stored\nKIL,11,stored\n"
    expect output_of("load db", numbered([1, 2, 3]))
      == "KIL,1,duplicate\nKIL,2,duplicate\nKIL,3,duplicate\n"
  })
}

test "each conflict keeps its own line, even beside one with the same contents" with scenarios {
  with_store(() => {
    _ = ranges_for(numbered([1, 2, 3, 4, 5, 6]))
    resend = numbered([1, 2]) + numbered([3, 4], value: 99) + numbered([5, 6])
    result = run_command("load db --ranges", input: resend)
    expect result.stdout == "KIL,1-2,duplicate\nKIL,3,conflict\nKIL,4,conflict\nKIL,5-6,duplicate\n"
    expect result.exit_code == 1 and result.stderr.count("refused") == 2
  })
}

test "blank and malformed lines don't end a run" with scenarios {
  with_store(() => {
    result = run_command("load db --ranges", input: numbered([12]) + "\nnoise\n" + numbered([13]))
    expect result.stdout == "KIL,12-13,stored\n"
    expect result.exit_code == 1 and result.stderr.starts_with("tremor: line 3: ")
  })
}

test "a run reaches the highest number, and doesn't wrap around" with scenarios {
  with_store(() => {
    numbers = [u64.max_value() - 1, u64.max_value(), 0, 1]
    expect ranges_for(numbers.map(number => line("HV-1,{number}", "08:00")).join(""))
      == "HV-1,18446744073709551614-18446744073709551615,stored\nHV-1,0-1,stored\n"
  })
}

test "no range covers a reading that's yet to come, or that came garbled" with scenarios {
  between = each("", "KIL,3,2027-01-#\n")
  with_store(() => {
    result = run_command("load db --ranges", input: numbered([1, 2]) + between + numbered([4, 5]))
    expect result.stdout == "KIL,1-2,stored\nKIL,4-5,stored\n"
    expect ranges_for(numbered([2, 4])) == "KIL,2,duplicate\nKIL,4,duplicate\n"
    expect ranges_for(numbered([3])) == "KIL,3,stored\n"
  })
}

test "no range covers a reading that was refused as a conflict" with scenarios {
  with_store(() => {
    _ = ranges_for(numbered([2]))
    result = run_command("load db --ranges", input: numbered([2, 1, 3], value: 99))
    expect result.stdout == "KIL,2,conflict\nKIL,1,stored\nKIL,3,stored\n"
  })
}

test "a run isn't held back for readings that may follow" with scenarios {
  with_store(() => {
    live = start_command("load db --ranges")
    live.type_text(numbered([1, 2]))
    expect becomes_true(1s, () => live.stdout() == "KIL,1-2,stored\n")

    live.type_text(numbered([3, 4]))
    live.close_input()
    expect live.wait_for_exit(1s) == 0
    expect live.stdout() == "KIL,1-2,stored\nKIL,3-4,stored\n"
  })
}

// A sender, which mostly counts upward so that there are runs.
type Number = u64 where it <= 9
type Length = u64 where 1 <= it <= 4
type Noise = quiet | blank | garbled
data Burst { station: Station, first: Number, length: Length, is_high: Bool, after: Noise }
type Bursts = List<Burst> where it.size <= 8

fn Burst.lines(self) -> Text {
  var lines = ""
  for number in @first..@first + @length {
    lines.add(line("{@station.label},{number}", "0{number}:00", Int(@is_high)))
  }

  match @after {
    :quiet => lines
    :blank => lines + "\n"
    :garbled => lines + "{@station.label},{@first + @length},#\n"
  }
}

// Rewrites the answers that a load gives without --ranges.
fn model_ranges(answers: Str) -> Text {
  lines = answers.lines()
  var shortened = "", at = 0
  while at < lines.size {
    [station, number, word] = lines[at].split(',').list() else panic("an answer has three fields")
    first = number.to_int() else panic("an answer has a number")
    var count = 1
    while word != "conflict"
        and lines.get(at + count) is some(next)
        and next == "{station},{first + count},{word}" {
      count += 1
    }

    numbers = if count == 1 { "{first}" } else { "{first}-{first + count - 1}" }
    shortened.add("{station},{numbers},{word}\n")
    at += count
  }

  shortened
}

test "--ranges shortens the answers as a plain model does, and changes nothing else" (
  earlier: Bursts,
  later: Bursts,
) with scenarios {
  with_store(() => {
    _ = output_of("init twin")
    for bursts in [earlier, later] {
      input = bursts.map(burst => burst.lines()).join("")
      plain = run_command("load twin", input: input)
      expect run_command("load db --ranges", input: input)
        == CommandResult { ..plain, stdout: model_ranges(plain.stdout) }
      expect files_in("db") == files_in("twin")
    }
  })
}

test "whatever fails, a range is printed only if all its readings survive" with scenarios {
  with_store(() => {
    sent = numbered([1, 2, 3, 4])
    var printed = ""
    simulate(() => {
      printed = run_command("load db --ranges", input: sent).stdout
    })

    scenarios.power_loss()

    // A slow sender may end a batch anywhere, and a kill may cut the last line short.
    var next = 1
    for answer in printed.lines()[..printed.count("\n")] {
      ["KIL", numbers, "stored"] = answer.split(',').list() else panic("each reading is new")
      (first, last) = numbers.cut('-')
      expect first == "{next}"
      next = 1 + ((last else first).to_int() else panic("an answer has a number"))
    }

    expect output_of("query db").lines().first_items(next - 1) == sent.lines()[..next - 1]
  })
}

// A load's FILE

test "whatever fails, a load leaves its FILE as it was" with scenarios {
  option = each("", " --ranges")
  with_busy_store(() => {
    contents = backlog + line("KIL,5", "06:50", 2) + "noise\nKIL,10,2027"
    scenarios.write_file("in", contents)
    simulate(() => { _ = run_command("load db in{option}") })
    expect scenarios.read_file("in") == contents
  })
}

const own_file = error(2, "that file is one of the store's own, so a load could change it")

test "a load refuses a FILE that the store has committed and may write again" with scenarios {
  name = each("head", "seals", "open/2027-01-06T070000Z.partition", "sealed/../head")
  with_busy_store(() => { expect run_without_change("load db db/{name}") == own_file })
}

// The backlog would overwrite the first, and a load would remove the others as a crash's leftovers.
test "a load refuses readings that were put under one of the store's names" with scenarios {
  name = each(
    "open/2027-01-06T080000Z.partition",
    "open/2027-01-06T060000Z.partition",
    ".head.0a8f12cc5f9a0c03.saving~",
  )
  with_busy_store(() => {
    scenarios.write_file("db/{name}", backlog)
    expect run_without_change("load db db/{name}") == own_file
  })
}

test "a link doesn't hide that a FILE is the store's own" with scenarios {
  is_hard = each(false, true)
  with_busy_store(() => {
    scenarios.main_host().edit_disk(disk => {
      with Fs, Disk, FileInfo, FileControl = edit disk {
        target: Path = "db/open/2027-01-06T070000Z.partition"
        if is_hard {
          file_details.make_hard_link(target, "in")
        } else {
          file_details.make_symlink(target, "in")
        }
      }
    })

    expect run_without_change("load db in") == own_file
  })
}

test "any other FILE is loaded and left as it was, even in the store's folder" with scenarios {
  path = each("head", "db/in.csv", "db/head.csv", "db/open/in.csv", "db/sealed/in.csv")
  with_busy_store(() => {
    scenarios.write_file(path, backlog)
    _ = output_of("load db {path}")
    expect output_of("query db") == all_lines
    expect scenarios.read_file(path) == backlog
  })
}

fn upload(station: Str, count: Size, value: Int = 1) -> Text {
  List.filled_by(count, number => line("{station},{number}", "06:00", value)).join("")
}

// This takes several reads.
const first_upload = upload("KIL", 450)

table Overwrite | contents: Text {
  same_size     | upload("UWE", 450)
  longer        | upload("UWE", 500)
  shorter       | upload("UWE", 300)
  other_widths  | upload("KIL", 450, value: 100)
  new_start     | upload("UWE", 200) + first_upload[upload("UWE", 200).size..]
  new_end       | upload("KIL", 200) + upload("KIL", 450, 2)[upload("KIL", 200).size..]
  cut_short     | upload("KIL", 300)
  emptied       | ""
  rewritten     | first_upload
  added_to      | upload("KIL", 500)
}

// Returns what a new store says to input that holds still, and what it then has.
fn plain_load(input: Str) -> (CommandResult, Text) {
  _ = output_of("init twin")
  outcome = (run_command("load twin", input: input), output_of("query twin"))
  remove_folder("twin")
  outcome
}

test "however and whenever FILE is overwritten, a load takes one version of it or stops"
    with scenarios {
  after = each(Overwrite.all).contents
  operation = each(1..=30)
  with_store(() => {
    scenarios.write_file("in", first_upload)
    (result, _) = sim.pause_at_file_operation(
      operation,
      1m,
      () => run_command("load db in"),
      _ => scenarios.write_file("in", after),
    )

    // A change that comes before the reading begins is loaded as far as the size that FILE had.
    outcome = (result, output_of("query db"))
    versions = [first_upload[..], after, after.first_bytes(first_upload.size)]
    if result.exit_code == 2 and not after.starts_with(first_upload) {
      expect outcome == (error(2, "the input changed while it was being loaded"), "")
    } else {
      expect versions.any(version => outcome == plain_load(version))
    }

    // By then it has read everything, so no moment was left out.
    if operation == 30 { expect outcome == plain_load(first_upload) }
  })
}
