// The command line of tremor, a store for ground tremor readings.
import cli
import io
import system
import time { Timestamp }
import ./backup { Refusal }
import ./catalog { Segment, Span }
import ./frames { Damaged }
import ./input { Input, InputChanged }
import ./load
import ./query
import ./reading
import ./segment_file { Query, TimeRange }
import ./store { NotItsBackup, Store, Unusable }
import ./verify { Unsound, blaming }

// No sealed file is rewritten unless it was found damaged. `save_new` fails if its file exists, and
// every other call that changes a file is for the head, the list of seals or an open segment.
claim before io.Folder.save(_, name, _, _, _) { name == "head" or store.was_found_damaged(name) }

claim before io.Folder.open_to_write(_, name, _, _, _) {
  name == "seals" or name.starts_with("open/")
}

claim before io.Folder.remove(_, name, _) { name.starts_with("open/") }

claim never uses files except [
  files.read,
  io.make_folders,
  io.Folder.open_to_edit,
  io.Folder.make_folders,
  io.Folder.lock,
  io.Folder.sync,
  io.Folder.save,
  io.Folder.save_new,
  io.Folder.remove,
  io.Folder.open_to_write,
  io.File.resize,
  io.File.write_at,
  io.File.sync,
]

// The only file that's ever removed is a segment's open one, once its sealed one has been checked.
claim before io.Folder.remove(_, name, _) { store.has_sound_replacement(name) }

// Nothing is created without its syncs, and no writer shares the lock.
claim before io.Folder.save(_, _, _, _, durable) { durable }
claim before io.Folder.save_new(_, _, _, _, durable) { durable }
claim before io.Folder.open_to_write(_, _, _, _, durable) { durable }
claim before io.Folder.make_folders(_, _, _, durable) { durable }
claim before io.make_folders(_, durable) { durable }
claim before io.Folder.lock(_, _, is_shared) { not is_shared }

// Stores ground tremor readings by time.
type Command =
  | init(store: cli.File, Init)  // create a store in a folder
  // store lines of STATION,SEQUENCE,TIME,VALUE
  | load(store: cli.File, file: cli.FileOrDash?, Load)
  | seal(store: cli.File, Seal)                // seal the files of spans that have ended
  | query(store: cli.File, Filter)             // print readings in time order
  | status(store: cli.File)                    // list the partitions and correction segments
  | verify(store: cli.File)                    // read every file, and report any damage
  | backup(store: cli.File, backup: cli.File)  // make or update a backup of the store
  | repair(store: cli.File, backup: cli.File)  // put damaged files back from a backup

data Init {
  span: WholeSeconds = 1h,  // the time that each partition covers
}

data Load {
  ranges: Bool,  // answer consecutive numbers in one line, as STATION,FIRST-LAST,ANSWER
}

data Seal {
  before: Timestamp?,  // seal the spans that end by this time, in place of now
}

data Filter {
  from: Timestamp?,       // the first time to include
  to: Timestamp?,         // the first time to leave out
  station: StationName?,  // only this station's readings
} where not (from is some(start) and to is some(end) and start > end), "--from is after --to"

type StationName = Text
  where reading.is_station_name(it),
    "must be one station's name, with no commas, spaces, quotes or control characters"

type WholeSeconds = Duration
  where it >= 1s and it.micros() % 1_000_000 == 0,
    "must be a whole number of seconds, and at least 1s"

Command is cli.Cli
Init is cli.Cli { span as "--span DURATION" }

Load is cli.Cli
Seal is cli.Cli { before as "--before TIME" }

Filter is cli.Cli {
  from as "--from TIME", to as "--to TIME", station as "--station NAME"
}

table Exit | code: u8 {
  done     | 0
  refused  | 1  // Some lines were malformed or in conflict. The rest were stored.
  failed   | 2  // The command line is wrong, or a file or a stream couldn't be used.
  damaged  | 3
}

fn run_init(folder: Path, options: Init) -> Exit {
  store.create(folder, options.span.seconds())
  :done
}

fn run_load(folder: Path, file: Path?, options: Load) -> Exit {
  // FILE is never changed. The limits can't say so, since a backup edits its second operand. So a
  // load writes only through the store's folder, and only to these names.
  claim before io.Folder.open_to_edit(path) { path == folder }
  claim before io.Folder.save(_, name, _, _, _) { name == "head" }
  claim before io.Folder.open_to_write(_, name, _, _, _) {
    name == "seals" or name.starts_with("open/")
  }

  claim before io.Folder.remove(_, name, _) { name.starts_with("open/") }
  claim never uses files except [
    files.read,
    io.Folder.open_to_edit,
    io.Folder.lock,
    io.Folder.sync,
    io.Folder.save,
    io.Folder.remove,
    io.Folder.open_to_write,
    io.File.resize,
    io.File.write_at,
    io.File.sync,
  ]

  // And it writes nothing until FILE is found to be none of the store's own.
  claim never uses files except [files.read, io.Folder.open_to_edit, Store.add]
  claim before Store.add(_, _) {
    if file is some(path) { Store.load_may_change(_, path) returned false }
  }

  // This repeats a rule of the whole program's, which is then much quicker to prove.
  claim before io.Folder.remove(_, name, _) { store.has_sound_replacement(name) }

  store = Store.open_to_edit(folder)
  input = Input.open(file)
  if file is some(path) and store.load_may_change(path) {
    return report(:failed, "that file is one of the store's own, so a load could change it")
  }

  tally = load.load(store, input, options.ranges)
  io.print_error("tremor: {tally}")
  if tally.conflict > 0 or tally.malformed > 0 { :refused } else { :done }
}

fn run_seal(folder: Path, options: Seal) -> Exit {
  var store = Store.open_to_edit(folder)
  sealed = store.seal(options.before else Timestamp.of(Clock.now()))
  io.with_stdout(print => for segment in sealed.segments { print(describe(segment, "sealed")) })
  for damage in sealed.damage { _ = report(:damaged, "{damage}") }
  if sealed.damage.is_empty() { :done } else { :damaged }
}

fn run_query(folder: Path, filter: Filter) -> Exit {
  range = TimeRange { from: filter.from, to: filter.to }
  _ = query.print(Store.open_to_read(folder), Query { range, station: filter.station })
  :done
}

fn run_status(folder: Path) -> Exit {
  store = Store.open_to_read(folder)
  io.with_stdout(print => {
    print("span {span_text(store.catalog.span)}\n")
    for file in store.files_by_time() { print(describe(file.segment, file.state.name)) }
  })

  :done
}

fn run_verify(folder: Path) -> Exit {
  findings = verify.examine(Store.open_to_read(folder))
  for problem in findings.problems { _ = report(:damaged, problem) }
  if not findings.problems.is_empty() { return :damaged }
  io.with_stdout(print => print("ok: {readings_text(findings.readings)}\n"))
  :done
}

fn run_backup(folder: Path, backup_folder: Path) -> Exit {
  total = backup.back_up(folder, backup_folder)
  io.with_stdout(print => print("backed up {readings_text(total)}\n"))
  :done
}

// Fails unless the store is then sound.
fn run_repair(folder: Path, backup_folder: Path) -> Exit {
  var store = blaming(folder, () => Store.open_to_edit(folder))
  backup = blaming(backup_folder, () => store.open_backup_to_read(backup_folder))
  repairs = blaming(folder, () => store.repair(backup))
  io.with_stdout(
    print => for done in repairs {
      print(describe(done.segment, if done.obstacle is none { "repaired" } else { "unrepaired" }))
    }
  )

  for done in repairs {
    if done.obstacle is some(obstacle) { _ = report(:damaged, "{backup_folder}: {obstacle}") }
  }

  verify.require_sound(folder)
  :done
}

fn describe(segment: Segment, state: Str) -> Text {
  "{segment.id} {state} {readings_text(segment.count())}\n"
}

fn readings_text(count: Int) -> Text { count.with_noun("reading", "readings") }

fn span_text(span: Span) -> Text { time.format_duration(Duration.from_seconds(span)) }

fn run(command: Command) -> Exit {
  // A load edits no folder but its STORE, and its FILE is the one that's checked.
  claim before io.Folder.open_to_edit(path) {
    if command is :load(first, _, _) { path == first.path() }
  }

  claim before run_load(folder, file, _) {
    command is :load(first, second, _) and folder == first.path() and file == second?.path()
  }

  match command {
    :init(folder, options) => run_init(folder.path(), options)
    :load(folder, file, options) => run_load(folder.path(), file?.path(), options)
    :seal(folder, options) => run_seal(folder.path(), options)
    :query(folder, filter) => run_query(folder.path(), filter)
    :status(folder) => run_status(folder.path())
    :verify(folder) => run_verify(folder.path())
    :backup(folder, backup_folder) => run_backup(folder.path(), backup_folder.path())
    :repair(folder, backup_folder) => run_repair(folder.path(), backup_folder.path())
  }
}

fn report(exit: Exit, message: Str) -> Exit {
  _ = io.report(exit.code, "tremor: {system.unquoted_line(message)}")
  exit
}

fn main() -> u8 {
  command = cli.read<Command>("tremor", reject_repeats: true) catch e { return cli.report(e) }
  exit = run(command) catch failure {
    match failure {
      io.Error(e) => report(:failed, "{e}")
      Damaged(e) => report(:damaged, "{e}")
      InputChanged(_) => report(:failed, "the input changed while it was being loaded")
      Unusable(:no_store) => report(:failed, "that folder has no store. Create one with init")
      Unusable(:other_span(span)) =>
        report(:failed, "that store exists, with a span of {span_text(span)}")
      Unsound(store) => {
        for problem in store.problems { _ = report(:damaged, "{store.folder}: {problem}") }
        :damaged
      }
      NotItsBackup(_) => report(:failed, "that folder isn't a backup of this store")
      Refusal(:inside_store) => report(:failed, "a backup has to be outside its store")
      Refusal(:ahead(id)) =>
        report(:failed, "that backup's {id} is ahead of the store's, or differs")
    }
  }

  exit.code
}
