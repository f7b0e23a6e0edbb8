// A store's folder, and every write to it. README.md describes the files.
//
// The head says which files there are, and how many bytes of each count. A change first syncs its
// bytes beyond those sizes, and is committed by replacing the head. So whatever a crash leaves half
// written is outside the store, and there's no log to replay.
import bytes { Bytes }
import io
import ./catalog { Catalog, Segment, Span }
import ./frames { Draft }
import ./segment_file { State }

const head_name = "head"

data Head { span: Span, open: List<Segment> = [] }
Head is Bytes { is_saved = true }

pub type Store { folder: io.Folder, pub readonly catalog: Catalog }

pub type Unusable = no_store | other_span(Span)

// Creates an empty store. It does nothing to one that's there, so it's safe to run again.
pub fn create(path: Path, span: Span) {
  io.make_folders(path)
  folder = io.Folder.open_to_edit(path)
  _lock = folder.lock()
  if has_store(folder) {
    existing = read_head(folder).span
    if existing != span { fail Unusable.other_span(existing) }
    folder.sync()  // An earlier run may have been killed before it did so.
    return
  }

  for state in State.all { folder.make_folders(state.name) }
  save_head(folder, Head { span })
}

// A store that has lost its head is damaged, and mustn't be taken for a place to start a new one.
fn has_store(folder: io.Folder) -> Bool {
  folder.exists(head_name)
    or State.all.any(
      state => folder.exists(state.name) and not folder.list_names(state.name).is_empty()
    )
}

pub fn Store.open_to_read(path: Path) -> Store { Store.of(io.Folder.open_to_read(path)) }

fn Store.of(take folder: io.Folder) -> Store {
  if not has_store(folder) { fail Unusable.no_store }
  head = read_head(folder)
  Store { folder, catalog: Catalog { span: head.span, open: head.open } }
}

fn read_head(folder: io.Folder) -> Head {
  var reader = frames.Reader.open(folder, head_name)
  reader.read_value<Head>()
}

fn save_head(folder: io.Folder, head: Head) {
  var draft = Draft(head_name)
  draft.add(bytes.encode(head))
  folder.save(head_name, draft.bytes)
}
