// Puts damaged files back from a backup. Each is replaced whole, in one step, by the bytes that the
// catalog already describes. So there's nothing to commit, and a load that's running can go on.
part of store

// A damaged segment. `obstacle` is why it couldn't be repaired, and none if it was.
pub data Repair { segment: Segment, obstacle: Text? }

// True if the name is that of a segment's file which has failed its check.
pub spec fn was_found_damaged(name: Str) -> Bool {
  (any is_sound(_, file) returned answer {
    not answer and name == file.state.file_name(file.segment.id)
  })
    or any has_damaged_sealed_copy(_, open) returned answer {
      answer and name == State.sealed.file_name(open.id)
    }
}

// Returns a Repair for each damaged segment, in the order of `files_by_time`.
pub fn Store.repair(edit self, backup: Store) -> List<Repair> {
  // It only makes folders and replaces files that failed their check after it took the lock.
  claim never uses files except [
    files.read,
    io.Folder.make_folders,
    io.Folder.sync,
    io.Folder.lock,
    io.Folder.save,
  ]
  claim before io.Folder.save(_, name, _, _, _) {
    Store.refresh returned _ and after Store.refresh(_) returned _ { was_found_damaged(name) }
  }

  claim before io.Folder.save(folder, _, _, _, _) { folder.name == old @folder.name }
  claim before Store.refresh(_) { io.Folder.lock returned _ }

  suspects = @find_suspects()
  restore_folders(@folder)
  if suspects.is_empty() { return [] }

  // A suspect may have grown since, or been repaired and sealed, so each is looked at again.
  _lock = @folder.lock()
  @refresh_and_sync()
  backup_files = backup.files_by_id()
  var repairs = List<Repair>()
  for file in @files_by_time() {
    if not suspects.has(file.segment.id) { continue }
    damaged = find_damaged(@folder, file)
    if damaged.is_empty() { continue }
    rebuilt = replacement(file, backup, backup_files) catch obstacle {
      repairs.push(Repair { segment: file.segment, obstacle: "{obstacle}" })
      continue
    }

    for which in damaged { put_back(@folder, which, file, rebuilt) }
    repairs.push(Repair { segment: file.segment, obstacle: none })
  }

  repairs
}

// Returns the segments that look damaged. It reads every file, so it holds no lock.
fn Store.find_suspects(self) -> Set<SegmentId> {
  var suspects = Set<SegmentId>()
  for file in @files_by_time() {
    if not find_damaged(@folder, file).is_empty() and not @has_moved_intact(file) {
      suspects.add(file.segment.id)
    }
  }

  suspects
}

// Returns true if the file is only missing because a seal has since replaced it with a sound one.
fn Store.has_moved_intact(self, file: SegmentFile) -> Bool {
  if file.state == :sealed or @folder.exists(file.name()) { return false }
  @source(file).check() catch Damaged(_) { return false }
  true
}

fn restore_folders(folder: io.Folder) {
  for state in State.all {
    folder.make_folders(state.name)
    folder.sync(state.name)  // An earlier repair may have been killed before syncing a name.
  }
}

// A segment has the file that the catalog lists, and may have a copy from a seal that was cut off.
type WhichFile = listed | sealed_copy

// The listed file comes first, since a sealed copy is put back from that.
fn find_damaged(folder: io.Folder, file: SegmentFile) -> List<WhichFile> {
  var damaged = List<WhichFile>()
  if not is_sound(folder, file) { damaged.push(:listed) }
  if file.state == :open and has_damaged_sealed_copy(folder, file.segment) {
    damaged.push(:sealed_copy)
  }

  damaged
}

// `rebuilt` is the listed file, as made from the backup.
fn put_back(folder: io.Folder, which: WhichFile, file: SegmentFile, rebuilt: Draft) {
  match which {
    :listed => folder.save(rebuilt.name, rebuilt.bytes)
    :sealed_copy => {
      sealed = sealed_draft(folder, file.segment)
      folder.save(sealed.name, sealed.bytes)
    }
  }
}

fn is_sound(folder: io.Folder, file: SegmentFile) -> Bool {
  Source.open(folder, file).check() catch Damaged(_) { return false }
  true
}

// Returns true if a seal that was cut off left a copy, which has since been damaged or cut short.
// One that reads back with more readings or other ones isn't damaged, and mustn't be replaced.
fn has_damaged_sealed_copy(folder: io.Folder, open: Segment) -> Bool {
  name = open.file(:sealed).name()
  if not folder.exists(name) { return false }
  copied = Segment { ..open, size: folder.open(name).size() }
  found = Source.open(folder, copied.file(:sealed)).select(Query {}) catch Damaged(_) {
    return true
  }

  found.size < open.count()
}

data Lacking { id: SegmentId }

Lacking is Shown {
  fn text(self) -> Text { "it doesn't have {@id} as the store lists it" }
}

fn replacement(
  file: SegmentFile,
  backup: Store,
  backup_files: Map<SegmentId, SegmentFile>,
) -> Draft {
  claim if succeeds { result.name == file.state.file_name(file.segment.id) }

  id = file.segment.id
  backup_file = backup_files.get(id) else fail Lacking { id }
  var blocks = first_blocks(backup.source(backup_file), file.segment.count())
  if file.state == :sealed { blocks = [in_time_order(blocks)] }
  rebuild(file, blocks) else fail Lacking { id }
}

// Checks the whole file. If it's open, its readings are in the order that they arrived, so blocks
// after the first `count` readings are later ones, and are left out.
fn first_blocks(take source: Source, count: Int) -> Blocks {
  is_open = source.state == :open
  var blocks: Blocks = [], seen = 0
  source.each_block(block => {
    if not is_open or seen < count { blocks.push(block) }
    seen += block.size
  })

  blocks
}

spec fn joined(blocks: [List<Reading>]) -> [Reading] { blocks.flat_map(block => block) }

// Returns the file that these blocks make, unless the catalog lists something else.
fn rebuild(listed: SegmentFile, blocks: Blocks) -> Draft? {
  claim if result is some(file) {
    file.name == listed.state.file_name(listed.segment.id)
      and file.bytes.size == listed.segment.size
      and segment_file.holds(file.bytes, joined(blocks))
  }

  var rebuilt = Segment { id: listed.segment.id }, draft = Draft(listed.name())
  proof segment_file.holds_nothing()
  for done, block in blocks {
    invariant segment_file.holds(draft.bytes, joined(blocks[..done]))

    more = segment_file.extend(edit rebuilt, listed.state, block)
    proof segment_file.holds_both(draft.bytes, joined(blocks[..done]), more.bytes, block)
    draft.join(more)
  }

  if rebuilt == listed.segment { draft } else { none }
}

// Returns the readings as a seal writes them.
fn in_time_order(take blocks: Blocks) -> List<Reading> {
  claim is_permutation(result, joined(old blocks))
  claim every at in 1..result.size { result[at - 1].time <= result[at].time }

  var readings = List<Reading>()
  for block in take blocks { readings.append(block) }
  reading.sort_by_time(edit readings)
  readings
}
