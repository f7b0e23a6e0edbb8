// Tests of the seal command, and of where readings go after it.
import server/scenarios
import ./samples { line }
import ./scenes { on_machine, output_of, seal_all, with_store }

test "late readings go to correction segments, and the partition stays as it was" with scenarios {
  with_store(() => {
    lines = List.filled_by(5, n => line("KIL,{n}", "06:{n}0"))
    _ = output_of("load db", lines[4] + lines[1])
    expect output_of(seal_all) == "2027-01-06T060000Z.partition sealed 2 readings\n"
    partition = "db/sealed/2027-01-06T060000Z.partition"
    sealed = scenarios.read_file_bytes(partition) else panic("the partition was sealed")

    expect output_of("load db", lines[1] + lines[3]) == "KIL,1,duplicate\nKIL,3,stored\n"
    expect output_of("load db", lines[0]) == "KIL,0,stored\n"
    expect output_of(seal_all) == "2027-01-06T060000Z.correction-1 sealed 2 readings\n"
    expect output_of("load db", lines[2] + lines[3]) == "KIL,2,stored\nKIL,3,duplicate\n"

    expect output_of("query db") == lines.join("")
    expect scenarios.read_file_bytes(partition) == sealed
    expect scenarios.read_file_bytes("db/open/2027-01-06T060000Z.partition") is none
    expect output_of("status db").lines()[1..] == [
      "2027-01-06T060000Z.partition sealed 2 readings",
      "2027-01-06T060000Z.correction-1 sealed 2 readings",
      "2027-01-06T060000Z.correction-2 open 1 reading",
    ]
  })
}

test "a span is sealed only once it has ended, by the clock unless a time is given" with scenarios {
  with_store(() => {
    _ = output_of("load db", "A,1,2000-01-01T00:30:00Z,1\nA,2,9000-01-01T00:30:00Z,1\n")
    expect output_of("seal db") == "2000-01-01T000000Z.partition sealed 1 reading\n"
    expect output_of("seal db --before 9000-01-01T00:59:59.999999999Z") == ""
    expect output_of("seal db --before 9000-01-01T01:00:00Z")
      == "9000-01-01T000000Z.partition sealed 1 reading\n"
  })
}

test "a store keeps to the span that it was given, before and after a seal" with scenarios {
  on_machine(() => {
    _ = output_of("init db --span 10m")
    _ = output_of("load db", line("KIL,1", "06:15") + line("KIL,2", "06:25"))
    expect output_of("seal db --before 2027-01-06T06:29:59Z")
      == "2027-01-06T061000Z.partition sealed 1 reading\n"

    _ = output_of("load db", line("KIL,3", "06:19"))
    expect output_of("status db").lines() == [
      "span 10m0s",
      "2027-01-06T061000Z.partition sealed 1 reading",
      "2027-01-06T061000Z.correction-1 open 1 reading",
      "2027-01-06T062000Z.partition open 1 reading",
    ]

    expect output_of("verify db") == "ok: 3 readings\n"
  })
}
