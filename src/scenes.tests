// Helpers for the tests that run the real main on a simulated machine.
import io
import server/scenarios { CommandResult, run_command }
import ./main
import ./samples { UpToFive, line }

pub fn on_machine(scene: fn()) { scenarios.run(main.main, autostart: false, scene) }

// Runs a command that has to succeed, and returns what it prints.
pub fn output_of(arguments: Str, input: Str = "") -> Text {
  result = run_command(arguments, input: input)
  expect result.exit_code == 0
  result.stdout
}

// Runs the scene with an empty store in db, whose spans are an hour long.
pub fn with_store(scene: fn()) {
  on_machine(() => {
    _ = output_of("init db")
    scene()
  })
}

pub fn error(exit_code: Int, message: Str) -> CommandResult {
  CommandResult { exit_code, stderr: "tremor: {message}\n" }
}

pub const seal_all = "seal db --before 2028-01-01T00:00:00Z"

// These are in a busy store, and the first is sealed.
pub const sealed_line = line("KIL,5", "06:50")
pub const open_lines = line("KIL,3", "06:30") + line("KIL,8", "07:20")
pub const busy_lines = line("KIL,3", "06:30") + sealed_line + line("KIL,8", "07:20")

// A gap's reading, two resends, a reading for an open partition and one for a new partition.
pub const backlog = line("KIL,1", "06:10")
  + sealed_line
  + line("KIL,8", "07:20")
  + line("KIL,7", "07:10")
  + line("KIL,9", "08:00")

pub const all_lines = line("KIL,1", "06:10")
  + line("KIL,3", "06:30")
  + sealed_line
  + line("KIL,7", "07:10")
  + line("KIL,8", "07:20")
  + line("KIL,9", "08:00")

// The store has a sealed partition, its open correction segment, and an open partition.
pub fn with_busy_store(scene: fn()) {
  with_store(() => {
    _ = output_of("load db", sealed_line)
    _ = output_of(seal_all)
    _ = output_of("load db", open_lines)
    scenarios.write_file("backlog", backlog)
    scenarios.write_file("rival", line("KIL,1", "09:00", 2) + line("KIL,7", "07:10"))
    scene()
  })
}

pub fn all_files() -> Map<Text, List<u8>> {
  scenarios.main_host().edit_disk(disk => copy disk.files)
}

pub const store_files: List<Text> = [
  "head",
  "seals",
  "sealed/2027-01-06T060000Z.partition",
  "open/2027-01-06T060000Z.correction-1",
  "open/2027-01-06T070000Z.partition",
]

pub type Harm = flip_first | flip_middle | flip_last | cut_short | empty | remove

pub fn harm(name: Str, how: Harm, folder: Str = "db") {
  path = "{folder}/{name}"
  var contents = scenarios.read_file_bytes(path) else panic("the store has that file")
  match how {
    :flip_first => contents[0] ^= 1
    :flip_middle => contents[contents.size / 2] ^= 1
    :flip_last => contents[contents.size - 1] ^= 1
    :cut_short => contents.truncate(contents.size - 1)
    :empty => contents.clear()
    :remove => return scenarios.remove_file(path)
  }

  scenarios.write_file(path, contents)
}

// There are few choices, so that identities and times often collide.
pub table Station | label: Str {
  kil             | "KIL"
  mlo             | "MLO"
}

pub data Sent { station: Station, sequence: UpToFive, half_hour: UpToFive, is_high: Bool }
pub fn time_at(half_hour: Int) -> Text { "2027-01-06T0{half_hour / 2}:{half_hour % 2 * 3}0:00Z" }

pub fn Sent.identity(self) -> Text { "{@station.label},{@sequence}" }
pub fn Sent.line(self) -> Text { "{@identity()},{time_at(@half_hour)},{Int(@is_high)}\n" }

pub fn model_query(kept: [Sent], from: Int, to: Int) -> Text {
  kept
    .filter(sent => from <= sent.half_hour < to)
    .sorted_by(sent => (sent.half_hour, sent.identity()))
    .map(sent => sent.line())
    .join("")
}

// Folders

// Returns the folder's files, by their names within it.
pub fn files_in(folder: Str) -> Map<Text, List<u8>> {
  var files = Map<Text, List<u8>>()
  for path, contents in all_files() {
    if path.strip_prefix("{folder}/") is some(name) { files[name] = contents }
  }

  files
}

pub fn make_folder(name: Str) {
  scenarios.write_file("{name}/.new", "")
  scenarios.remove_file("{name}/.new")
}

pub fn remove_folder(name: Str) {
  scenarios.main_host().edit_disk(disk => {
    with Fs, Disk, FileInfo, FileControl = edit disk {
      io.Folder.open_to_edit(".").remove_tree(name)
    }
  })
}

pub fn copy_by_hand(from: Str, to: Str) {
  for name in ["open", "sealed"] { make_folder("{to}/{name}") }
  for name, contents in files_in(from) { scenarios.write_file("{to}/{name}", contents) }
}

// Runs a command that mustn't change any file.
pub fn run_without_change(arguments: Str) -> CommandResult {
  files = all_files()
  result = run_command(arguments)
  expect all_files() == files
  result
}

// Expects the command line to be refused, in a message that names the option.
pub fn expect_refused(arguments: Str, option: Str) {
  result = run_without_change(arguments)
  expect result.exit_code == 2 and result.stdout == ""
  expect result.stderr.lines()[0].contains(option)
}

pub const not_its_backup = "that folder isn't a backup of this store"
