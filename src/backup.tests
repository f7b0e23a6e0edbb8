import codec
import server/scenarios { run_command }
import ./scenes {
  all_lines, files_in, line, make_folder, on_machine, output_of, remove_folder, run_without_change,
  seal_all, sealed_line, with_busy_store, with_store,
}

const back_up_db = "backup db copy"

fn expect_alike(first: Str, second: Str) {
  for command in ["query", "status", "verify"] {
    expect output_of("{command} {first}") == output_of("{command} {second}")
  }
}

test "a backup follows its store, and needs nothing from it" with scenarios {
  with_busy_store(() => {
    expect output_of(back_up_db) == "backed up 3 readings\n"
    expect_alike("db", "copy")
    _ = output_of("load db backlog")
    if each(false, true) { _ = output_of(seal_all) }
    expect output_of(back_up_db) == "backed up 6 readings\n"
    expect_alike("db", "copy")
    for name, contents in files_in("db") {
      if name.has('/') { expect files_in("copy").get(name) == contents }
    }

    expect run_without_change(back_up_db).stdout == "backed up 6 readings\n"
    remove_folder("db")
    expect output_of("query copy") == all_lines
  })
}

test "an empty store is backed up, to a folder that's absent or empty" with scenarios {
  with_store(() => {
    if each(false, true) { make_folder("copy") }
    expect output_of(back_up_db) == "backed up 0 readings\n"
    expect_alike("db", "copy")
    _ = output_of("load db", sealed_line)
    expect output_of(back_up_db) == "backed up 1 reading\n"
  })
}

// The program wrote these before it had backups.
table OldFile | path: Str                              | hex: Str {
  head        | "head"                                 | "320000000000000042f59773835b059717c0ab1831a1039a47d85dfcfa62434b494c830b23a68545e403030182f461766b621b60d83d6b0001185419100e"
  seals       | "seals"                                | "250000000000000097a9adcf839a47d85dfcfa62434b494c830b23a68545e405050182f461766b621b60d83d6b00001854"
  open        | "open/2027-01-06T060000Z.correction-1" | "1700000000000000fec3b0b7833603e1a1fcfa621b68df3d6b00621b68df3d6b0018312500000000000000a8fa61ae813b9fa104c4829491d8c62bd3434b494c811b8d1f000000000000f03f621b68df3d6b0003"
  sealed      | "sealed/2027-01-06T060000Z.partition"  | "170000000000000020bc3213833603e1a1fcfa621b18e43d6b00621b18e43d6b001831250000000000000043d406b8813b9fa104c4829491d8c62bd3434b494c811b8d1f000000000000f03f621b18e43d6b0005"
}

test "a store from before there were backups is backed up" with scenarios {
  on_machine(() => {
    for file in OldFile.all {
      scenarios.write_file("db/{file.path}", codec.from_hex(file.hex) else panic("that's hex"))
    }

    expect output_of(back_up_db) == "backed up 2 readings\n"
    expect output_of("query copy") == line("KIL,3", "06:30") + sealed_line
    expect_alike("db", "copy")
  })
}
