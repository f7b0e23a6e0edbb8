// Tests of the command line, and of sessions that use several commands.
import server/scenarios { run_command }
import ./samples { UpToFive }
import ./scenes {
  Sent, Station, error, expect_refused, model_query, not_its_backup, on_machine, output_of,
  run_without_change, sealed_line, time_at, with_busy_store,
}

test "a folder that isn't a store is refused" with scenarios {
  on_machine(() => {
    expect run_command("status db") == error(2, "\"db\": no such file or folder")
    scenarios.write_file("db/notes.txt", "")
    expect run_command("status db") == error(2, "that folder has no store. Create one with init")
  })
}

// The options come from the help, so that one that's added later is covered too.
test "each option that takes a value is refused if it's given twice" with scenarios {
  with_busy_store(() => {
    var tried = List<Text>()
    for command in ["init", "load", "seal", "query", "status", "verify", "backup", "repair"] {
      for text in output_of("{command} --help").lines() {
        [option, kind, ..] = text.words().list() else continue
        if not option.starts_with("--") or kind != kind.upper_ascii() { continue }
        value = match kind {
          "DURATION" => "1h"
          "TIME" => "2028-01-01T00:00:00Z"
          else => "KIL"
        }

        folder = if command == "init" { "new" } else { "db" }
        expect_refused("{command} {folder} {option} {value} {option} {value}", option)
        expect_refused("{command} {option}={value} {folder} {option}={value}", option)
        tried.push(option)
      }
    }

    expect tried == ["--span", "--before", "--from", "--to", "--station"]
    expect output_of("load db --ranges --ranges", sealed_line) == "KIL,5,duplicate\n"
  })
}

// Whole sessions

test "a store is loaded, sealed, corrected and queried, in any spelling" with scenarios {
  on_machine(() => {
    expect output_of("init db --span 10m") == ""
    first = run_command(
      "load db",
      input: "UWE,1,2027-01-05T06:15:00Z,-0\r\nKIL,10,2027-01-05T06:15:00Z,1.50\n"
        + "KIL,9,2027-01-04T20:15:00-10:00,2\nKIL,11,2027-01-05T06:20:00Z,3\n"
        + "KIL,12,2027-01-05T06:21:00Z,12",
    )
    expect first.stdout == "UWE,1,stored\nKIL,10,stored\nKIL,9,stored\nKIL,11,stored\n"
    expect first.exit_code == 1 and first.stderr.contains("newline")
    expect output_of("seal db --before 2027-01-05T06:29:59Z")
      == "2027-01-05T061000Z.partition sealed 3 readings\n"

    second = run_command(
      "load db",
      input: "KIL,10,2027-01-05T07:15:00+01:00,15e-1\nKIL,9,2027-01-05T06:25:00Z,2\n"
        + "KIL,2,2027-01-05T06:10:00.250Z,4\nKIL,12,2027-01-05T06:21:00Z,12.75\n",
    )
    expect second.stdout == "KIL,10,duplicate\nKIL,9,conflict\nKIL,2,stored\nKIL,12,stored\n"
    expect second.exit_code == 1 and second.stderr.contains("kept")
    expect output_of("query db --from 2027-01-05T06:10:00.25Z --to 2027-01-05T06:21:00Z").lines()
      == [
        "KIL,2,2027-01-05T06:10:00.25Z,4",
        "KIL,9,2027-01-05T06:15:00Z,2",
        "KIL,10,2027-01-05T06:15:00Z,1.5",
        "UWE,1,2027-01-05T06:15:00Z,0",
        "KIL,11,2027-01-05T06:20:00Z,3",
      ]

    // A folder that isn't a backup yet has to be empty, even of strays.
    scenarios.write_file("copy/sealed/XYZ.partition", "junk\n")
    expect run_without_change("backup db copy") == error(2, not_its_backup)
    expect output_of("verify db") == "ok: 6 readings\n"

    // This station has nothing in the damaged segment.
    scenarios.write_file("db/open/2027-01-05T061000Z.correction-1", "ruined\n")
    expect output_of("query db --station UWE") == "UWE,1,2027-01-05T06:15:00Z,0\n"
  })
}

type Step =
  | load(List<Sent>)
  | seal(before: UpToFive)
  | query(from: UpToFive, to: UpToFive, station: Station?)

type Steps = List<Step> where it.size <= 12
type SpanMinutes = Int where 1 <= it <= 200

test "the store acts as a plain list that keeps each identity's first reading" (
  steps: Steps,
  span: SpanMinutes,
) with scenarios {
  on_machine(() => {
    _ = output_of("init db --span {span}m")
    var kept = List<Sent>()
    for step in steps {
      match step {
        :load(batch) => {
          var answers = ""
          for sent in batch {
            is_new = not kept.any(other => other.identity() == sent.identity())
            verdict = if is_new {
              "stored"
            } else if kept.has(sent) {
              "duplicate"
            } else {
              "conflict"
            }

            answers.add("{sent.identity()},{verdict}\n")
            if is_new { kept.push(sent) }
          }

          result = run_command("load db", input: batch.map(sent => sent.line()).join(""))
          expect result.stdout == answers
          expect result.exit_code == Int(answers.contains("conflict"))
        }
        :seal(before) => { _ = output_of("seal db --before {time_at(before)}") }
        :query(a, b, station) => {
          (from, to) = (min(a, b), max(a, b))
          option = if station is some(only) { " --station {only.label}" } else { "" }
          wanted = kept.filter(sent => station is none or station == sent.station)
          expect output_of("query db --from {time_at(from)} --to {time_at(to)}{option}")
            == model_query(wanted, from, to)
        }
      }
    }

    expect output_of("query db") == model_query(kept, 0, 6)
    expect output_of("verify db").starts_with("ok: {kept.size} reading")
  })
}
