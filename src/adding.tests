import system { FakeDisk }
import ./samples { reading }

with Fs, Disk, FileInfo, FileControl = FakeDisk.new()

test "a resend is found by a later run, even if it names another span" {
  var first = open_store()
  expect first.add([reading("KIL,1"), reading("KIL,3")]) == [:stored, :stored]

  var second = open_store()
  expect second.add([reading("KIL,1"), reading("KIL,2"), reading("KIL,3", "09:30")])
    == [:duplicate, :stored, :conflict(reading("KIL,3").contents())]
  expect io.list_names("db/open") == ["2027-01-06T060000Z.partition"]
}

test "two runs that take turns see each other's readings" {
  var first = open_store(), second = open_store()
  expect first.add([reading("KIL,1"), reading("KIL,9")]) == [:stored, :stored]
  expect second.add([reading("KIL,5"), reading("KIL,1")]) == [:stored, :duplicate]
  expect first.add([reading("KIL,5"), reading("KIL,6")]) == [:duplicate, :stored]
  expect second.add([reading("KIL,6")]) == [:duplicate]
}

test "a reading that a failed batch didn't store isn't taken for a duplicate" {
  var store = open_store()
  _ = store.add([reading("KIL,1")])
  batch = [reading("KIL,2"), reading("KIL,3", "07:30")]

  // The disk fills in the first partition, in the second, or in the head.
  room = replace(edit Fs.free_bytes, each(0, 100, 200))
  expect store.add(batch) fails io.Error { reason: :full, .. }
  Fs.free_bytes = room
  expect store.add(batch) == [:stored, :stored]
  var next = open_store()
  expect next.add(batch) == [:duplicate, :duplicate]
}
