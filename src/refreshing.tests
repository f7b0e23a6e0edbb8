// Tests of a store that's replaced under a run. src/replaced.tests has those of whole commands.
import system { FakeDisk }
import ./samples { reading }

with Fs, Disk, FileInfo, FileControl = FakeDisk.new()

test "a run that's given an older head doesn't take a lost reading for a duplicate" {
  var store = open_store()
  _ = store.add([reading("KIL,1")])
  older = store.folder.read("head")
  lost = reading("KIL,2", each("06:30", "07:30"))
  _ = store.add([lost])
  if each(false, true) { _ = store.seal_all() }

  store.folder.save("head", older)
  expect store.add([lost]) fails Damaged { file: "head", problem: "an older one has replaced it" }
}

test "a run notices an older head though another run has made up its sizes" {
  var store = open_store()
  _ = store.add([reading("KIL,1")])
  older = store.folder.read("head")
  _ = store.add([reading("KIL,2")])

  store.folder.save("head", older)
  var other = open_store()
  _ = other.add([reading(each("KIL,3", "MLO,1"))])
  if each(false, true) { _ = other.seal_all() }
  expect store.add([reading("KIL,2")]) fails Damaged {
    file: "head",
    problem: "an older one has replaced it",
  }
}

test "a run stops if its folder is set aside and a copy is restored" {
  create("backup", 3600)
  var store = open_store()
  _ = store.add([reading("KIL,1")])

  io.rename("db", "discarded")
  io.rename("backup", "db")
  expect store.add([reading("KIL,2")]) fails Damaged { file: "head", .. }
}

type Place = db | backup | aside

test "however folders are moved, a run acknowledges just what the store at its path then has" (
  moves: List<(Place, Place)>,
) {
  create("backup", 3600)
  var store = open_store()
  _ = store.add([reading("KIL,1")])
  for (from, to) in moves {
    io.rename_new("./{from.name}", "./{to.name}") catch io.Error {
      reason: :missing | :exists,
      ..,
    } {}
  }

  sent = reading(each("KIL,1", "KIL,2"))
  verdicts = store.add([sent]) catch Damaged(_) { [] }
  expect (verdicts.size == 1) == (io.exists("db") and Store.open_to_read("db").has(sent))
}

fn Store.has(self, wanted: Reading) -> Bool {
  @files_by_time().any(file => @source(file).select(Query {}).has(wanted))
}
