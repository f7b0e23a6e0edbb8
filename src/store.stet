// A store's folder, and every write to it. src/folders.stet describes the files.
//
// The head says which files there are, and how many bytes of each count. A change first syncs its
// bytes beyond those sizes, and is committed by replacing the head. So whatever a crash leaves half
// written is outside the store, and there's no log to replay.
part head, refreshing, adding, judging, sealing, backing_up, repairing

import bytes { Bytes }
import io
import time { Timestamp }
import ./catalog { Catalog, OnDisk, Segment, SegmentFile, SegmentId, Span, State }
import ./filing { Addition, Blocks }
import ./folders { head_name, seals_name }
import ./frames { Damaged, Draft }
import ./inspector { Inspector }
import ./ledger { Judgment, Verdict, Wanted }
import ./memory { Memory }
import ./reading { Identity, Reading }
import ./segment_file { Query, Source, blocks_agree_with }

pub type Store {
  pub readonly path: Path,
  folder: io.Folder,
  pub readonly catalog: Catalog,
  seals_size: Size,
  held_seals_file: io.File?,  // for `check_same_seals_file`
  lineage: Lineage,
  stays_backup: Bool = false,  // true only while a backup writes to it
  memory: Memory,
  inspector: Inspector,
}
  claim @memory.ledger.is_settled()

pub type Unusable = no_store | other_span(Span)

// Creates an empty store. It does nothing to one that's there, so it's safe to run again.
pub fn create(path: Path, span: Span) {
  io.make_folders(path)
  folder = io.Folder.open_to_edit(path)
  _lock = folder.lock()
  if folders.may_be_store(folder) {
    existing = read_head(folder).span
    if existing != span { fail Unusable.other_span(existing) }
    folder.sync()  // An earlier run may have been killed before it did so.
    return
  }

  lay_out(folder, Head { span })
}

fn lay_out(folder: io.Folder, head: Head) {
  for state in State.all { folder.make_folders(state.name) }
  save_head(folder, head)
}

pub fn Store.open_to_read(path: Path) -> Store { Store.of(path, io.Folder.open_to_read(path)) }

pub fn Store.open_to_edit(path: Path) -> Store { Store.of(path, io.Folder.open_to_edit(path)) }

fn Store.of(path: Path, take folder: io.Folder) -> Store {
  if not folders.may_be_store(folder) { fail Unusable.no_store }

  // A segment is in the head before it has a file in sealed/, and stays there. So a head that's
  // read after this listing has to know every name, even if a seal is running.
  sealed_names = folder.list_names(State.sealed.name) catch io.Error { reason: :missing, .. } { [] }
  head = read_head(folder)
  catalog = Catalog {
    span: head.span,
    open: head.open,
    sealed: read_seals(folder, 0, head.seals_size),
  }

  if catalog.first_unlisted(sealed_names) is some(name) {
    fail Damaged { file: head_name, problem: "it doesn't list sealed/{name}" }
  }

  held_seals_file = hold_seals_file(folder, head)
  Store {
    path,
    folder,
    catalog,
    seals_size: head.seals_size,
    held_seals_file,
    lineage: head.lineage,
    memory: Memory(),
    inspector: Inspector(),
  }
}

// Returns true if the path leads to one of this store's files that a load may change.
pub fn Store.load_may_change(self, path: Path) -> Bool {
  claim never uses files except [files.read]

  folders.load_may_change(@folder, path)
}

// Every change starts with this, once it has the lock.
fn Store.recover(edit self) {
  claim identical(@memory, old @memory)
  claim if succeeds {
    io.Folder.sync returned _ and Store.refresh returned _ and append never failed
  }

  // A writer that was killed may have replaced the head and not synced its name. A power cut could
  // then take back a reading that this run acknowledges as a duplicate.
  @folder.sync()
  @refresh()
  @finish_seals()
}

// Returns all the segments' files, with each partition before its corrections.
pub fn Store.files_by_time(self) -> List<SegmentFile> {
  claim is_permutation(
    result.map(file => file.segment.id),
    (@catalog.open + @catalog.sealed).map(segment => segment.id),
  )
  claim every file in result {
    match file.state {
      :open => @catalog.open.has(file.segment)
      :sealed => @catalog.sealed.has(file.segment)
    }
  }

  claim every j in 0..result.size {
    every i in 0..j { result[i].segment.id.start <= result[j].segment.id.start }
  }

  var files = @catalog.files()
  files.sort_by(file => (file.segment.id.start, file.segment.id.number))
  files
}

pub fn Store.files_by_id(self) -> Map<SegmentId, SegmentFile> {
  Map.of(@files_by_time(), file => (file.segment.id, file))
}

// Opens a segment's file. Readers take no lock, so that a slow one holds up no writer. If the
// segment has been sealed since the catalog was read, this opens the sealed file in its place.
pub fn Store.source(self, file: SegmentFile) -> Source {
  claim if succeeds { result.segment.id == file.segment.id }

  Source.open(@folder, file) catch Damaged(damage) {
    sealed_since = read_seals(@folder, @seals_size, read_head(@folder).seals_size)
    sealed = sealed_since.first_where(segment => segment.id == file.segment.id) else fail damage
    Source.open(@folder, sealed.file(:sealed))
  }
}

pub fn Store.has_folder(self, state: State) -> Bool { @folder.exists(state.name) }

// Writes the draft after the file's committed bytes, in place of any that a crash left there.
fn append(folder: io.Folder, draft: Draft) {
  claim before io.File.resize(_, size) { size == draft.start }
  claim before io.Folder.open_to_write(_, name, _, _, _) { name == draft.name }
  claim before io.File.write_at(_, at, written) { at == draft.start and written == draft.bytes }
  claim if succeeds { io.File.write_at returned _ }
  claim if succeeds {
    after io.File.write_at(_, _, _) returned _ { io.File.sync returned _ }
  }

  // This fails if committed bytes are gone, which `resize` would hide with zeros.
  if draft.start > 0 { _ = frames.Reader.open(folder, draft.name, end: draft.start) }
  file = folder.open_to_write(draft.name, create: draft.start == 0)
  file.resize(draft.start)
  file.write_at(draft.start, draft.bytes)
  file.sync()
}
