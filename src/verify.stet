// The verify command: reads every file in full, and looks for what should never be there.
import ./catalog { SegmentFile, State }
import ./frames { Damaged }
import ./store { Store }

pub data Findings { readings: Int, problems: List<Text> }

// Returns all that's wrong with the store, and how many readings it has.
pub fn examine(store: Store) -> Findings {
  var numbers = Map<Text, List<u64>>(), problems = List<Text>()
  for file in store.files_by_time() {
    check_file(store, file, edit numbers) catch Damaged(damage) { problems.push("{damage}") }
  }

  for state in State.all {
    if not store.has_folder(state) { problems.push("the folder {state.name}/ is missing") }
  }

  var readings = 0
  for station, edit sequences in numbers {
    readings += sequences.size
    sequences.sort()
    for at in 1..sequences.size {
      if sequences[at] == sequences[at - 1] {
        problems.push("{station},{sequences[at]} is stored twice")
      }
    }
  }

  Findings { readings, problems }
}

// What's wrong with one of a command's two stores.
pub data Unsound { folder: Text, problems: List<Text> }

// Runs the work, and blames the store at `path` for any damage that it meets.
pub fn blaming<T: Owned, E>(path: Path, work: fn() -> T fails Damaged | E) -> T {
  work() catch Damaged(damage) {
    fail Unsound { folder: path.display(), problems: ["{damage}"] }
  }
}

// Opens the store at `path` and examines it. Fails, and blames that store, if anything is wrong.
pub fn require_sound(path: Path) {
  problems = blaming(path, () => examine(Store.open_to_read(path))).problems
  if not problems.is_empty() { fail Unsound { folder: path.display(), problems } }
}

// Adds the sequence number of each of the file's readings to its station's list.
fn check_file(store: Store, file: SegmentFile, edit numbers: Map<Text, List<u64>>) {
  store.source(file).each_block(
    block => for reading in block {
      if catalog.span_start(store.catalog.span, reading.time) != file.segment.id.start {
        fail Damaged { file: file.name(), problem: "{reading} is outside its span" }
      }

      numbers.get_or_insert(reading.station, []).push(reading.sequence)
    }
  )

  if file.state == :open { store.check_any_sealed_copy(file.segment) }
}
