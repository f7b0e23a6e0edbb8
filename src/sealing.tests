import system { FakeDisk }
import ./samples { reading }
import ./verify

with Fs, Disk, FileInfo, FileControl = FakeDisk.new()

// Leaves a sealed copy of these readings, as a seal that was killed would, but with right checksums
// whatever they are.
fn Store.plant_copy(self, readings: [Reading]) {
  var sealed = Segment { id: @catalog.open[0].id }
  draft = segment_file.extend(edit sealed, :sealed, readings)
  @folder.save_new(draft.name, draft.bytes)
}

test "a sealed copy with other times, values or numbers doesn't replace its open file" {
  readings = [reading("KIL,1"), reading("KIL,2"), reading("KIL,4")]
  other = each(
    "KIL,2,2027-01-06T06:30:00Z,7",
    "KIL,2,2027-01-06T06:31:00Z,1",
    "KIL,3,2027-01-06T06:30:00Z,1",
  )

  var store = open_store()
  _ = store.add(readings)
  store.plant_copy([readings[0], Reading.parse(other), readings[2]])
  expect store.add([reading("KIL,9")]) fails Damaged {
    file: "sealed/2027-01-06T060000Z.partition",
    ..,
  }

  expect io.list_names("db/open") == ["2027-01-06T060000Z.partition"]
  expect Store.open_to_read("db").catalog.sealed.is_empty()
}

test "a true sealed copy is adopted, unless its open file is too damaged to compare" {
  is_damaged = each(false, true)
  var store = open_store()
  _ = store.add([reading("KIL,2"), reading("KIL,1")])
  store.plant_copy([reading("KIL,1"), reading("KIL,2")])
  name = "open/2027-01-06T060000Z.partition"
  if is_damaged {
    store.folder.save(name, "junk")
    expect store.add([reading("KIL,9")]) fails Damaged {
      file: "open/2027-01-06T060000Z.partition",
      ..,
    }

    expect store.folder.exists(name)
  } else {
    expect store.add([reading("KIL,9")]) == [:stored]
    expect io.list_names("db/open") == ["2027-01-06T060000Z.correction-1"]
  }
}

test "verify doesn't blame a copy of a segment that has grown since it began" {
  var store = open_store()
  _ = store.add([reading("KIL,1")])
  verifier = Store.open_to_read("db")
  _ = store.add([reading("KIL,2")])
  store.plant_copy([reading("KIL,1"), reading("KIL,2")])
  expect verify.examine(verifier) == verify.Findings { readings: 1, problems: [] }
}

test "a file with right checksums and other readings than the catalog's isn't sealed" {
  var store = open_store()
  _ = store.add([reading("KIL,1"), reading("KIL,2")])
  damage = store.swap_open_file([reading("KIL,1"), reading("KIL,3")])
  expect store.seal_all() == Sealed { segments: [], damage: [damage] }
  expect io.list_names("db/sealed").is_empty()
  expect verify.examine(store).problems == ["{damage}"]
}
