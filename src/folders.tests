import system { FakeDisk }

with Fs, Disk, FileInfo, FileControl = FakeDisk.new()

// Returns the tests that a folder passes if it has these files, and folders whose names end in /.
fn tests_passed(names: Str) -> List<Str> {
  folder = io.Folder.open_or_create("place")
  for name in names.words() {
    if name.cut_last('/') is (parent, some(_)) { folder.make_folders(parent) }
    if not name.ends_with("/") { folder.save(name, "") }
  }

  var passed = List<Str>()
  if is_vacant(folder) { passed.push("is_vacant") }
  if may_be_store(folder) { passed.push("may_be_store") }
  if is_clearly_store(folder) { passed.push("is_clearly_store") }
  passed
}

test tests_passed {
  ""                                    => ["is_vacant"]
  "open/ sealed/"                       => ["is_vacant"]
  "notes.txt"                           => []
  "sealed/XYZ.partition"                => []
  "head"                                => ["may_be_store"]
  "seals open/ sealed/"                 => ["may_be_store"]
  "head open/ sealed/"                  => ["may_be_store", "is_clearly_store"]
  "open/2027-01-06T060000Z.partition"   => ["may_be_store", "is_clearly_store"]
  "sealed/2027-01-06T060000Z.partition" => ["may_be_store", "is_clearly_store"]
}
