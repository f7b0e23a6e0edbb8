// The names in a store's folder, and what they say about a folder. It only reads.
//
// head     The span, the open segments, how many bytes of each growing file count, and the lineage.
//          Replacing it is the commit.
// seals    Each sealed segment's size, and its range of numbers for each station. It only grows.
// open/    A file for each open segment, with its readings as they arrived. Each only grows.
// sealed/  A file for each sealed segment, in time order. Only a repair ever replaces one.
//
// A file with any other name is a stray.
import file_trees
import io
import ./catalog { SegmentId, State }

pub const head_name = "head"
pub const seals_name = "seals"

// A crash can leave such a file, and the next save of the head removes it.
fn is_unfinished_head(name: Str) -> Bool {
  name.starts_with(".{head_name}.") and file_trees.is_unfinished(name)
}

// Returns the segments that have a file in the state's folder, whether or not the head lists them.
pub fn segments_in(folder: io.Folder, state: State) -> List<SegmentId> {
  folder.list_names(state.name).filter_map(name => SegmentId.from_name(name))
}

// A missing folder has none.
fn any_segments_in(folder: io.Folder, state: State) -> List<SegmentId> {
  segments_in(folder, state) catch io.Error { reason: :missing, .. } { [] }
}

// Returns true if the path leads to a file in the folder that a load may write, replace or remove.
// It goes by the file's identity, since a link can give it any name.
pub fn load_may_change(folder: io.Folder, path: Path) -> Bool {
  file = io.stat(path) else return false
  at_top = folder.list_names()
    .filter(name => name == head_name or name == seals_name or is_unfinished_head(name))
  in_open = any_segments_in(folder, :open).map(id => State.open.file_name(id))
  (at_top + in_open).any(name => folder.stat(name) is some(own) and own.is_same_file(file))
}

// What a folder is
//
// There are three tests, since a wrong guess does different harm in each place where one is used.

// For a STORE. Any one of a store's files is enough, so that a store that has lost its head is
// reported as damaged, and `init` doesn't start a new one over it.
pub fn may_be_store(folder: io.Folder) -> Bool {
  folder.exists(head_name) or folder.exists(seals_name) or has_segment_files(folder)
}

// For a BACKUP whose head can't be read. It's refused either way, and this only decides whether
// it's called damaged. Someone else's file named head or seals isn't enough for that.
pub fn is_clearly_store(folder: io.Folder) -> Bool {
  (folder.exists(head_name) and State.all.all(state => folder.exists(state.name)))
    or has_segment_files(folder)
}

// For a first BACKUP, which mustn't move in among other people's files. So even a stray counts, and
// the folder can have no more than a first backup leaves when it's cut off before its head.
pub fn is_vacant(folder: io.Folder) -> Bool {
  folder.list_names().all(name => {
    if State.from_name(name) is not none { return folder.list_names(name).is_empty() }
    is_unfinished_head(name)
  })
}

fn has_segment_files(folder: io.Folder) -> Bool {
  State.all.any(state => not any_segments_in(folder, state).is_empty())
}
