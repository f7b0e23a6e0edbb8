import system { FakeDisk }
import ./backup
import ./samples { reading }

with Fs, Disk, FileInfo, FileControl = FakeDisk.new()

test "repair leaves a damaged segment that has grown since it began" {
  var store = open_store()
  _ = store.add([reading("KIL,1")])
  _ = backup.back_up("db", "copy")
  var repairer = open_store()
  _ = store.add([reading("KIL,2")])
  name = "open/2027-01-06T060000Z.partition"
  store.folder.save(name, "junk")

  repairs = repairer.repair(repairer.open_backup_to_read("copy"))
  expect repairs.map(done => (done.segment.count(), done.obstacle is none)) == [(2, false)]
  expect store.folder.read_text(name) == "junk"
}

test "a segment that's sealed after a repair began is a suspect only if it's then damaged" {
  var store = open_store()
  _ = store.add([reading("KIL,1")])
  repairer = open_store()
  _ = store.seal_all()
  expect repairer.find_suspects().is_empty()

  store.folder.save("sealed/2027-01-06T060000Z.partition", "junk")
  expect repairer.find_suspects().size == 1
}
