// Tests of judging batches, whatever a run's memory has kept or forgotten.
import random
import system { FakeDisk }
import tasks
import ./ledger { Ledger }
import ./samples { UpToSeven, reading }
import ./shelf { Shelf }
import ./verify

with Fs, Disk, FileInfo, FileControl = FakeDisk.new()

data Turn { by_first: Bool, number: UpToSeven, hour: UpToSeven, then_seal: Bool }

test "two runs that keep forgetting what's stored still judge as a plain map does" (
  turns: List<Turn>,
) {
  var first = open_store(), second = open_store(), kept = Map<Int, Reading>()
  (first.memory, second.memory) = (Memory(Ledger(capacity: 0)), Memory(Ledger(capacity: 3)))
  for turn in turns {
    edit store = if turn.by_first { first } else { second }
    sent = reading("KIL,{turn.number}", "0{turn.hour % 3}:30")
    expected: Verdict = match kept.get(turn.number) {
      none => :stored
      some(original) => if original == sent { :duplicate } else { :conflict(original.contents()) }
    }

    expect store.add([sent]) == [expected]
    _ = kept.get_or_insert(turn.number, sent)
    if turn.then_seal { expect store.seal_all().damage.is_empty() }
  }

  expect verify.examine(Store.open_to_read("db"))
    == verify.Findings { readings: kept.size, problems: [] }
}

test "a run that goes on storing remembers no more than its ledger's capacity" {
  var store = open_store()
  store.memory = Memory(Ledger(capacity: 3))
  for number in 0..10 {
    _ = store.add([reading("KIL,{number}")])
    expect store.memory.ledger.known.size <= 3
  }
}

test "a resend isn't taken for a new reading when its file has fewer than the catalog lists" {
  var store = open_store()
  _ = store.add([reading("KIL,1"), reading("KIL,2")])
  damage = store.swap_open_file([reading("KIL,1"), reading(each("MLO,2", "KIL,1"))])
  var next = open_store()
  expect next.add([reading("KIL,2")]) fails Damaged {
    file: "open/2027-01-06T060000Z.partition",
    ..,
  }

  expect verify.examine(store).problems.has("{damage}")
}

// Resending

type Order = by_station | by_time | shuffled

// Each station has a batch's worth of readings in each of two hours.
const batch_size = 64
const each_station = 2 * batch_size

fn batches_from(stations: Size, order: Order) -> List<List<Reading>> {
  var all = List.filled_by(each_station * stations, n => {
    reading("S{n / each_station},{n % each_station}", "0{n % each_station / batch_size}:30")
  })

  match order {
    :by_station => {}
    :by_time => all.sort_by(next => next.sequence)
    :shuffled => {
      var rng = random.new(1)
      rng.shuffle(edit all)
    }
  }

  all.chunks(batch_size).map(batch => copy batch)
}

fn bytes_read() -> Int {
  Disk.read_at.calls.sum(call => if call.result is :ok(size) { size } else { 0 })
}

test "however a backlog was loaded and is resent, the store is read only a few times over" {
  (loaded, resent, is_sealed) = (each(Order.all), each(Order.all), each(false, true))
  stations = each(10, 40)
  var first = open_store()
  for batch in batches_from(stations, loaded) { _ = first.add(batch) }
  if is_sealed { _ = first.seal_all() }

  var second = open_store()
  second.memory = Memory(Ledger(capacity: 0))
  before = bytes_read()
  for batch in batches_from(stations, resent) {
    expect second.add(batch).all(verdict => verdict is :duplicate)
  }

  expect bytes_read() - before <= 8 * second.files_by_time().sum(file => file.segment.size)
}

data Resend { station: UpToSeven, number: UpToSeven, hour: UpToSeven }
data Visit { by_first: Bool, batch: List<Resend>, then_seal: Bool, then_pause: Bool }

test "runs that shelve segments which grow and are sealed still judge as a plain map does" (
  visits: List<Visit>,
  room: UpToSeven,
) {
  var first = open_store(), second = open_store(), kept = Map<Identity, Reading>()
  second.memory = Memory(Ledger(capacity: 0), Shelf(capacity: room))
  for visit in visits {
    edit store = if visit.by_first { first } else { second }
    batch = visit.batch.map(sent => reading("S{sent.station},{sent.number}", "0{sent.hour % 2}:30"))
    var expected = List<Verdict>()
    for sent in batch {
      expected.push(match kept.get(sent.identity()) {
        none => :stored
        some(original) => if original == sent { :duplicate } else { :conflict(original.contents()) }
      })

      _ = kept.get_or_insert(sent.identity(), sent)
    }

    expect store.add(batch) == expected
    if visit.then_seal and batch.size < 3 { _ = store.seal_all() }
    if visit.then_pause { _ = tasks.sleep(20s) }

    // The next batch has only the shelf and the files to go by.
    store.memory = Memory(shelf: store.memory.shelf)
  }

  expect verify.examine(Store.open_to_read("db"))
    == verify.Findings { readings: kept.size, problems: [] }
}

test "a run keeps only mixed blocks that it comes back to, up to its capacity, and not for long" {
  (order, capacity, most) =
    each((Order.by_time, 9999, 1024), (Order.by_time, 1, 512), (Order.by_station, 9999, 0))
  var first = open_store()
  for batch in batches_from(8, order) { _ = first.add(batch) }

  var second = open_store()
  second.memory = Memory(shelf: Shelf(capacity))
  for at, batch in batches_from(8, :by_station) {
    expect second.add(batch).all(verdict => verdict is :duplicate)
    if at < 4 { expect second.memory.shelf.size == 0 }
  }

  expect second.memory.shelf.size == most
  _ = tasks.sleep(1m)
  _ = second.add([reading("KIL,1")])
  expect second.memory.shelf.size == 0
}

test "a shelved segment that has gone, or has fewer readings than are listed, is still damage" {
  var store = open_store()
  stored = List.filled_by(5, n => reading("S{n},1"))
  _ = store.add(stored)
  is_removed = each(false, true)
  if not is_removed { _ = store.swap_open_file(stored[..4] + [reading("S3,1")]) }

  var next = open_store()
  for resent in stored[..3] { expect next.add([resent]) == [:duplicate] }
  if is_removed { io.remove("db/open/2027-01-06T060000Z.partition") }
  expect next.add([stored[4]]) fails Damaged { file: "open/2027-01-06T060000Z.partition", .. }
}
