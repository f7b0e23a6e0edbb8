import system { FakeDisk }
import ./samples { reading }
import ./verify

with Fs, Disk, FileInfo, FileControl = FakeDisk.new()

test "a backup is known by its store, wherever both have moved, and by no other" {
  var store = open_store()
  _ = Backup.open("copy", open_store())
  _ = store.add([reading("KIL,1")])  // This run began before the store had an id.
  _ = store.seal_all()

  io.rename("db", "moved")
  io.rename("copy", "moved_copy")
  _ = Backup.open("moved_copy", Store.open_to_edit("moved"))

  other = open_store()
  if each(false, true) { _ = Backup.open("copy", other) }
  expect other.check_place_for_backup(each("moved_copy", "moved", "db")) fails NotItsBackup {}
}

test "a backup stops being one at its first commit, and keeps its own backups" {
  original = open_store()
  _ = Backup.open("copy", original)
  var heir = Store.open_to_edit("copy")
  _ = Backup.open("second", heir)
  _ = heir.seal_all()
  original.check_place_for_backup("copy")
  expect original.check_place_for_backup("second") fails NotItsBackup {}

  _ = heir.add([reading("KIL,1")])
  expect original.check_place_for_backup("copy") fails NotItsBackup {}
  heir.check_place_for_backup("second")
}

test "a backup that's given a store's blocks has its bytes, and is still its backup" {
  is_sealed = each(false, true)
  var store = open_store()
  blocks: Blocks = [[reading("KIL,3"), reading("MLO,1")], [reading("KIL,1")]]
  for block in blocks { _ = store.add(block) }
  id = store.catalog.open[0].id
  if is_sealed { _ = store.seal_all() }

  var backup = Backup.open("copy", store)
  backup.add(Map.of_pairs([(id.start, blocks)]), if is_sealed { Set.of([id]) } else { Set() })
  name = if is_sealed { "sealed/{id}" } else { "open/{id}" }
  expect backup.store.folder.read(name) == store.folder.read(name)
  expect verify.examine(Store.open_to_read("copy")) == verify.Findings { readings: 3, problems: [] }
  store.check_place_for_backup("copy")
}

test "a backup isn't begun with the span of a store that has since been set up again" {
  original = open_store()
  io.remove("db/head")
  create("db", 86_400)
  expect Backup.open("copy", original) fails Damaged { file: "head", .. }
  expect io.list_names("copy").is_empty()
}
