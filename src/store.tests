import random
import system { FakeDisk }
import tasks
import ./backup
import ./ledger { Ledger }
import ./samples { UpToSeven, reading }
import ./shelf { Shelf }
import ./verify

with Fs, Disk, FileInfo, FileControl = FakeDisk.new()

fn open_store() -> Store {
  create("db", 3600)
  Store.open_to_edit("db")
}

fn Store.seal_all(edit self) -> Sealed { @seal(Timestamp.parse("2028-01-01T00:00:00Z")) }

test "a resend is found by a later run, even if it names another span" {
  var first = open_store()
  expect first.add([reading("KIL,1"), reading("KIL,3")]) == [:stored, :stored]

  var second = open_store()
  expect second.add([reading("KIL,1"), reading("KIL,2"), reading("KIL,3", "09:30")])
    == [:duplicate, :stored, :conflict(reading("KIL,3").contents())]
  expect io.list_names("db/open") == ["2027-01-06T060000Z.partition"]
}

test "two runs that take turns see each other's readings" {
  var first = open_store(), second = open_store()
  expect first.add([reading("KIL,1"), reading("KIL,9")]) == [:stored, :stored]
  expect second.add([reading("KIL,5"), reading("KIL,1")]) == [:stored, :duplicate]
  expect first.add([reading("KIL,5"), reading("KIL,6")]) == [:duplicate, :stored]
  expect second.add([reading("KIL,6")]) == [:duplicate]
}

test "a reading that a failed batch didn't store isn't taken for a duplicate" {
  var store = open_store()
  _ = store.add([reading("KIL,1")])
  batch = [reading("KIL,2"), reading("KIL,3", "07:30")]

  // The disk fills in the first partition, in the second, or in the head.
  room = replace(edit Fs.free_bytes, each(0, 100, 200))
  expect store.add(batch) fails io.Error { reason: :full, .. }
  Fs.free_bytes = room
  expect store.add(batch) == [:stored, :stored]
  var next = open_store()
  expect next.add(batch) == [:duplicate, :duplicate]
}

// Commits a reading to the span of `clock` with none of `add`'s checks, as a bug might.
fn Store.plant(edit self, planted: Reading, clock: Str) {
  var segment = @catalog.destination(catalog.span_start(3600, reading("KIL,0", clock).time))
  append(@folder, segment_file.extend(edit segment, :open, [planted]))
  @catalog.put_open(segment)
  save_head(@folder, Head { span: 3600, open: @catalog.open })
}

test "verify finds a doubled or misfiled reading, though every checksum is right" {
  var store = open_store()
  _ = store.add([reading("KIL,1"), reading("KIL,2")])
  store.plant(reading("KIL,1", "07:30"), "07:30")
  store.plant(reading("KIL,3", "09:30"), "08:30")
  expect verify.examine(store).problems == [
    "open/2027-01-06T080000Z.partition is damaged: KIL,3,2027-01-06T09:30:00Z,1 is outside its span",
    "KIL,1 is stored twice",
  ]
}

data Turn { by_first: Bool, number: UpToSeven, hour: UpToSeven, then_seal: Bool }

test "two runs that keep forgetting what's stored still judge as a plain map does" (
  turns: List<Turn>,
) {
  var first = open_store(), second = open_store(), kept = Map<Int, Reading>()
  (first.memory, second.memory) = (Memory(Ledger(capacity: 0)), Memory(Ledger(capacity: 3)))
  for turn in turns {
    edit store = if turn.by_first { first } else { second }
    sent = reading("KIL,{turn.number}", "0{turn.hour % 3}:30")
    expected: Verdict = match kept.get(turn.number) {
      none => :stored
      some(original) => if original == sent { :duplicate } else { :conflict(original.contents()) }
    }

    expect store.add([sent]) == [expected]
    _ = kept.get_or_insert(turn.number, sent)
    if turn.then_seal { expect store.seal_all().damage.is_empty() }
  }

  expect verify.examine(Store.open_to_read("db"))
    == verify.Findings { readings: kept.size, problems: [] }
}

test "a run that goes on storing remembers no more than its ledger's capacity" {
  var store = open_store()
  store.memory = Memory(Ledger(capacity: 3))
  for number in 0..10 {
    _ = store.add([reading("KIL,{number}")])
    expect store.memory.ledger.known.size <= 3
  }
}

// Leaves a sealed copy of these readings, as a seal that was killed would, but with right checksums
// whatever they are.
fn Store.plant_copy(self, readings: [Reading]) {
  var sealed = Segment { id: @catalog.open[0].id }
  draft = segment_file.extend(edit sealed, :sealed, readings)
  @folder.save_new(draft.name, draft.bytes)
}

test "a sealed copy with other times, values or numbers doesn't replace its open file" {
  readings = [reading("KIL,1"), reading("KIL,2"), reading("KIL,4")]
  other = each(
    "KIL,2,2027-01-06T06:30:00Z,7",
    "KIL,2,2027-01-06T06:31:00Z,1",
    "KIL,3,2027-01-06T06:30:00Z,1",
  )

  var store = open_store()
  _ = store.add(readings)
  store.plant_copy([readings[0], Reading.parse(other), readings[2]])
  expect store.add([reading("KIL,9")]) fails Damaged {
    file: "sealed/2027-01-06T060000Z.partition",
    ..,
  }

  expect io.list_names("db/open") == ["2027-01-06T060000Z.partition"]
  expect Store.open_to_read("db").catalog.sealed.is_empty()
}

test "a true sealed copy is adopted, unless its open file is too damaged to compare" {
  is_damaged = each(false, true)
  var store = open_store()
  _ = store.add([reading("KIL,2"), reading("KIL,1")])
  store.plant_copy([reading("KIL,1"), reading("KIL,2")])
  name = "open/2027-01-06T060000Z.partition"
  if is_damaged {
    store.folder.save(name, "junk")
    expect store.add([reading("KIL,9")]) fails Damaged {
      file: "open/2027-01-06T060000Z.partition",
      ..,
    }

    expect store.folder.exists(name)
  } else {
    expect store.add([reading("KIL,9")]) == [:stored]
    expect io.list_names("db/open") == ["2027-01-06T060000Z.correction-1"]
  }
}

test "verify doesn't blame a copy of a segment that has grown since it began" {
  var store = open_store()
  _ = store.add([reading("KIL,1")])
  verifier = Store.open_to_read("db")
  _ = store.add([reading("KIL,2")])
  store.plant_copy([reading("KIL,1"), reading("KIL,2")])
  expect verify.examine(verifier) == verify.Findings { readings: 1, problems: [] }
}

test "a file with right checksums and other readings than the catalog's isn't sealed" {
  var store = open_store()
  _ = store.add([reading("KIL,1"), reading("KIL,2")])
  damage = store.swap_open_file([reading("KIL,1"), reading("KIL,3")])
  expect store.seal_all() == Sealed { segments: [], damage: [damage] }
  expect io.list_names("db/sealed").is_empty()
  expect verify.examine(store).problems == ["{damage}"]
}

test "a resend isn't taken for a new reading when its file has fewer than the catalog lists" {
  var store = open_store()
  _ = store.add([reading("KIL,1"), reading("KIL,2")])
  damage = store.swap_open_file([reading("KIL,1"), reading(each("MLO,2", "KIL,1"))])
  var next = open_store()
  expect next.add([reading("KIL,2")]) fails Damaged {
    file: "open/2027-01-06T060000Z.partition",
    ..,
  }

  expect verify.examine(store).problems.has("{damage}")
}

// Puts another store's file of the same name in place of the first open one.
fn Store.swap_open_file(self, readings: [Reading]) -> Damaged {
  var other = Segment { id: @catalog.open[0].id }
  draft = segment_file.extend(edit other, :open, readings)
  expect other.size == @catalog.open[0].size
  @folder.save(draft.name, draft.bytes)
  Damaged { file: draft.name, problem: "it doesn't hold the readings that the catalog lists" }
}

test "a head with a right checksum that can't be decoded is damage" {
  var draft = Draft("head")
  draft.add("junk")
  open_store().folder.save("head", draft.bytes)
  expect Store.open_to_read("db") fails Damaged { file: "head", .. }
}

// Backups

test "a backup is known by its store, wherever both have moved, and by no other" {
  var store = open_store()
  _ = Backup.open("copy", open_store())
  _ = store.add([reading("KIL,1")])  // This run began before the store had an id.
  _ = store.seal_all()

  io.rename("db", "moved")
  io.rename("copy", "moved_copy")
  _ = Backup.open("moved_copy", Store.open_to_edit("moved"))

  other = open_store()
  if each(false, true) { _ = Backup.open("copy", other) }
  expect other.check_place_for_backup(each("moved_copy", "moved", "db")) fails NotItsBackup {}
}

test "a backup stops being one at its first commit, and keeps its own backups" {
  original = open_store()
  _ = Backup.open("copy", original)
  var heir = Store.open_to_edit("copy")
  _ = Backup.open("second", heir)
  _ = heir.seal_all()
  original.check_place_for_backup("copy")
  expect original.check_place_for_backup("second") fails NotItsBackup {}

  _ = heir.add([reading("KIL,1")])
  expect original.check_place_for_backup("copy") fails NotItsBackup {}
  heir.check_place_for_backup("second")
}

test "a backup that's given a store's blocks has its bytes, and is still its backup" {
  is_sealed = each(false, true)
  var store = open_store()
  blocks: Blocks = [[reading("KIL,3"), reading("MLO,1")], [reading("KIL,1")]]
  for block in blocks { _ = store.add(block) }
  id = store.catalog.open[0].id
  if is_sealed { _ = store.seal_all() }

  var backup = Backup.open("copy", store)
  backup.add(Map.of_pairs([(id.start, blocks)]), if is_sealed { Set.of([id]) } else { Set() })
  name = if is_sealed { "sealed/{id}" } else { "open/{id}" }
  expect backup.store.folder.read(name) == store.folder.read(name)
  expect verify.examine(Store.open_to_read("copy")) == verify.Findings { readings: 3, problems: [] }
  store.check_place_for_backup("copy")
}

test "repair leaves a damaged segment that has grown since it began" {
  var store = open_store()
  _ = store.add([reading("KIL,1")])
  _ = backup.back_up("db", "copy")
  var repairer = open_store()
  _ = store.add([reading("KIL,2")])
  name = "open/2027-01-06T060000Z.partition"
  store.folder.save(name, "junk")

  repairs = repairer.repair(repairer.open_backup_to_read("copy"))
  expect repairs.map(done => (done.segment.count(), done.obstacle is none)) == [(2, false)]
  expect store.folder.read_text(name) == "junk"
}

test "a segment that's sealed after a repair began is a suspect only if it's then damaged" {
  var store = open_store()
  _ = store.add([reading("KIL,1")])
  repairer = open_store()
  _ = store.seal_all()
  expect repairer.find_suspects().is_empty()

  store.folder.save("sealed/2027-01-06T060000Z.partition", "junk")
  expect repairer.find_suspects().size == 1
}

test "a backup isn't begun with the span of a store that has since been set up again" {
  original = open_store()
  io.remove("db/head")
  create("db", 86_400)
  expect Backup.open("copy", original) fails Damaged { file: "head", .. }
  expect io.list_names("copy").is_empty()
}

// Resending

type Order = by_station | by_time | shuffled

// Each station has a batch's worth of readings in each of two hours.
const batch_size = 64
const each_station = 2 * batch_size

fn batches_from(stations: Size, order: Order) -> List<List<Reading>> {
  var all = List.filled_by(each_station * stations, n => {
    reading("S{n / each_station},{n % each_station}", "0{n % each_station / batch_size}:30")
  })

  match order {
    :by_station => {}
    :by_time => all.sort_by(next => next.sequence)
    :shuffled => {
      var rng = random.new(1)
      rng.shuffle(edit all)
    }
  }

  all.chunks(batch_size).map(batch => copy batch)
}

fn bytes_read() -> Int {
  Disk.read_at.calls.sum(call => if call.result is :ok(size) { size } else { 0 })
}

test "however a backlog was loaded and is resent, the store is read only a few times over" {
  (loaded, resent, is_sealed) = (each(Order.all), each(Order.all), each(false, true))
  stations = each(10, 40)
  var first = open_store()
  for batch in batches_from(stations, loaded) { _ = first.add(batch) }
  if is_sealed { _ = first.seal_all() }

  var second = open_store()
  second.memory = Memory(Ledger(capacity: 0))
  before = bytes_read()
  for batch in batches_from(stations, resent) {
    expect second.add(batch).all(verdict => verdict is :duplicate)
  }

  expect bytes_read() - before <= 8 * second.files_by_time().sum(file => file.segment.size)
}

data Resend { station: UpToSeven, number: UpToSeven, hour: UpToSeven }
data Visit { by_first: Bool, batch: List<Resend>, then_seal: Bool, then_pause: Bool }

test "runs that shelve segments which grow and are sealed still judge as a plain map does" (
  visits: List<Visit>,
  room: UpToSeven,
) {
  var first = open_store(), second = open_store(), kept = Map<Identity, Reading>()
  second.memory = Memory(Ledger(capacity: 0), Shelf(capacity: room))
  for visit in visits {
    edit store = if visit.by_first { first } else { second }
    batch = visit.batch.map(sent => reading("S{sent.station},{sent.number}", "0{sent.hour % 2}:30"))
    var expected = List<Verdict>()
    for sent in batch {
      expected.push(match kept.get(sent.identity()) {
        none => :stored
        some(original) => if original == sent { :duplicate } else { :conflict(original.contents()) }
      })

      _ = kept.get_or_insert(sent.identity(), sent)
    }

    expect store.add(batch) == expected
    if visit.then_seal and batch.size < 3 { _ = store.seal_all() }
    if visit.then_pause { _ = tasks.sleep(20s) }

    // The next batch has only the shelf and the files to go by.
    store.memory = Memory(shelf: store.memory.shelf)
  }

  expect verify.examine(Store.open_to_read("db"))
    == verify.Findings { readings: kept.size, problems: [] }
}

test "a run keeps only mixed blocks that it comes back to, up to its capacity, and not for long" {
  (order, capacity, most) =
    each((Order.by_time, 9999, 1024), (Order.by_time, 1, 512), (Order.by_station, 9999, 0))
  var first = open_store()
  for batch in batches_from(8, order) { _ = first.add(batch) }

  var second = open_store()
  second.memory = Memory(shelf: Shelf(capacity))
  for at, batch in batches_from(8, :by_station) {
    expect second.add(batch).all(verdict => verdict is :duplicate)
    if at < 4 { expect second.memory.shelf.size == 0 }
  }

  expect second.memory.shelf.size == most
  _ = tasks.sleep(1m)
  _ = second.add([reading("KIL,1")])
  expect second.memory.shelf.size == 0
}

test "a shelved segment that has gone, or has fewer readings than are listed, is still damage" {
  var store = open_store()
  stored = List.filled_by(5, n => reading("S{n},1"))
  _ = store.add(stored)
  is_removed = each(false, true)
  if not is_removed { _ = store.swap_open_file(stored[..4] + [reading("S3,1")]) }

  var next = open_store()
  for resent in stored[..3] { expect next.add([resent]) == [:duplicate] }
  if is_removed { io.remove("db/open/2027-01-06T060000Z.partition") }
  expect next.add([stored[4]]) fails Damaged { file: "open/2027-01-06T060000Z.partition", .. }
}
