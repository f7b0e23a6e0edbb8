// Tests that call a Store directly, and the helpers that its parts' tests share.
import system { FakeDisk }
import ./samples { reading }
import ./verify

with Fs, Disk, FileInfo, FileControl = FakeDisk.new()

fn open_store() -> Store {
  create("db", 3600)
  Store.open_to_edit("db")
}

fn Store.seal_all(edit self) -> Sealed { @seal(Timestamp.parse("2028-01-01T00:00:00Z")) }

// Commits a reading to the span of `clock` with none of `add`'s checks, as a bug might.
fn Store.plant(edit self, planted: Reading, clock: Str) {
  var segment = @catalog.destination(catalog.span_start(3600, reading("KIL,0", clock).time))
  append(@folder, segment_file.extend(edit segment, :open, [planted]))
  @catalog.put_open(segment)
  save_head(@folder, Head { span: 3600, open: @catalog.open })
}

test "verify finds a doubled or misfiled reading, though every checksum is right" {
  var store = open_store()
  _ = store.add([reading("KIL,1"), reading("KIL,2")])
  store.plant(reading("KIL,1", "07:30"), "07:30")
  store.plant(reading("KIL,3", "09:30"), "08:30")
  expect verify.examine(store).problems == [
    "open/2027-01-06T080000Z.partition is damaged: KIL,3,2027-01-06T09:30:00Z,1 is outside its span",
    "KIL,1 is stored twice",
  ]
}

// Puts another store's file of the same name in place of the first open one.
fn Store.swap_open_file(self, readings: [Reading]) -> Damaged {
  var other = Segment { id: @catalog.open[0].id }
  draft = segment_file.extend(edit other, :open, readings)
  expect other.size == @catalog.open[0].size
  @folder.save(draft.name, draft.bytes)
  Damaged { file: draft.name, problem: "it doesn't hold the readings that the catalog lists" }
}

test "a head with a right checksum that can't be decoded is damage" {
  var draft = Draft("head")
  draft.add("junk")
  open_store().folder.save("head", draft.bytes)
  expect Store.open_to_read("db") fails Damaged { file: "head", .. }
}
