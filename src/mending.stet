// Puts damaged files back from a backup. Each is replaced whole, in one step, by the bytes that the
// catalog already describes. So there's nothing to commit, and a load that's running can go on.
part of store

// A damaged segment. `obstacle` is why it couldn't be repaired, and none if it was.
pub data Repair { segment: Segment, obstacle: Text? }

// True if the name is that of a segment's file which has failed its check.
pub spec fn was_found_damaged(name: Str) -> Bool {
  any is_sound(_, state, segment) returned answer {
    not answer and name == state.file_name(segment.id)
  }
}

// Returns a Repair for each damaged segment, in the order of `files`.
pub fn Store.mend(edit self, backup: Store) -> List<Repair> {
  var suspects = Set<SegmentId>()
  for file in @files() {
    @source(file).check(_ => {}) catch Damaged(_) { suspects.add(file.segment.id) }
  }

  for state in State.all {
    @folder.make_folders(state.name)
    @folder.sync(state.name)  // An earlier repair may have been killed before syncing a name.
  }

  if suspects.is_empty() { return [] }

  // A suspect may have grown since, or been repaired and sealed, so each is looked at again.
  _lock = @folder.lock()
  @settle()
  spares = backup.files_by_id()
  var repairs = List<Repair>()
  for file in @files() {
    id = file.segment.id
    if not suspects.has(id) or is_sound(@folder, file.state, file.segment) { continue }
    draft = replacement(file, backup, spares) catch obstacle {
      repairs.push(Repair { segment: file.segment, obstacle: "{obstacle}" })
      continue
    }

    @folder.save(draft.name, draft.bytes)
    repairs.push(Repair { segment: file.segment, obstacle: none })
  }

  repairs
}

fn is_sound(folder: io.Folder, state: State, segment: Segment) -> Bool {
  Source.open(folder, state, segment).check(_ => {}) catch Damaged(_) { return false }
  true
}

data Lacking { id: SegmentId }

Lacking is Shown {
  fn text(self) -> Text { "it doesn't have {@id} as the store lists it" }
}

fn replacement(file: SegmentFile, backup: Store, spares: Map<SegmentId, SegmentFile>) -> Draft {
  id = file.segment.id
  spare = spares.get(id) else fail Lacking { id }
  blocks = first_blocks(backup.source(spare), file.segment.count())
  rebuild(file.segment, file.state, blocks) else fail Lacking { id }
}

// Checks the whole file. If it's open, its readings are in the order that they arrived, so blocks
// after the first `count` readings are later ones, and are left out.
fn first_blocks(take source: Source, count: Int) -> Blocks {
  is_open = source.state == :open
  var blocks: Blocks = [], seen = 0
  source.check(block => {
    if not is_open or seen < count { blocks.push(block) }
    seen += block.size
  })

  blocks
}

// Returns the file that these blocks make, unless the catalog lists something else.
fn rebuild(listed: Segment, state: State, take blocks: Blocks) -> Draft? {
  if state == :sealed {
    var readings = List<Reading>()
    for block in take blocks { readings.append(block) }
    reading.sort_by_time(edit readings)
    blocks = [readings]
  }

  var rebuilt = Segment { id: listed.id }, draft = Draft(state.file_name(listed.id))
  for block in blocks { draft.join(segment_file.extend(edit rebuilt, state, block)) }
  if rebuilt == listed { draft } else { none }
}
