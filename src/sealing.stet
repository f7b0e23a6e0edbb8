// Sealing moves a segment from open/ to sealed/ in three steps:
//
// 1. Its readings are sorted and saved in sealed/, under a name that appears only once the file is
//    whole and durable. That file is never written again.
// 2. The sealed file is read back and compared, and a commit lists it in place of the open one.
// 3. The open file is removed.
//
// Readers go by the head, so they see one of the two files and never both. After a crash, the next
// writer takes steps 2 and 3 before it adds anything, so no reading goes to a file that's been
// copied.
part of store

// `damage` is why any open segments that were due couldn't be sealed.
pub data Sealed { segments: List<Segment>, damage: List<Damaged> }

// True if the segment's sealed file has been read, and was just what its open file called for.
spec fn is_copy_checked(id: SegmentId) -> Bool {
  any sealed_draft(_, open) returned draft {
    open.id == id and any io.Folder.read(_, name, _) returned saved {
      name == draft.name and saved == draft.bytes
    }
  }
}

// True if the name is that of a segment's open file, and its sealed file has read back in full.
pub spec fn has_sound_replacement(name: Str) -> Bool {
  any Source.each_block(sealed, _) returned _ {
    sealed.state == :sealed and name == State.open.file_name(sealed.segment.id)
  }
}

// Seals the open segment of every span that has ended by `cutoff`.
pub fn Store.seal(edit self, cutoff: Timestamp) -> Sealed {
  claim before Store.commit_seals(_, copies) {
    every sealed in copies { is_copy_checked(sealed.id) }
  }

  claim before io.Folder.remove(_, name, _) { has_sound_replacement(name) }
  claim before io.Folder.remove(_, _, _) { last Store.commit_seals returned _ }
  claim before save_head(_, saved) { keeps_span(saved) }

  _lock = @folder.lock()
  @recover()
  due = @catalog.open.filter(segment => catalog.has_ended(@catalog.span, segment.id.start, cutoff))
  @seal_segments(due)
}

// Takes all three steps for each of these open segments. The caller has the lock.
fn Store.seal_segments(edit self, due: [Segment]) -> Sealed {
  claim before Store.commit_seals(_, copies) {
    every sealed in copies { is_copy_checked(sealed.id) }
  }

  claim before io.Folder.remove(_, _, _) { last Store.commit_seals returned _ }

  var segments = List<Segment>(), damage = List<Damaged>()
  for segment in due {
    invariant every sealed in segments { has_sound_replacement(State.open.file_name(sealed.id)) }

    draft = sealed_draft(@folder, segment) catch Damaged(found) {
      damage.push(found)
      continue
    }

    @folder.save_new(draft.name, draft.bytes)
    segments.push(check_sealed_copy(@folder, segment, draft))
  }

  @commit_seals(segments)
  for segment in segments { @folder.remove(State.open.file_name(segment.id)) }
  segments.sort_by(segment => segment.id.start)
  Sealed { segments, damage }
}

// Takes steps 2 and 3 for each open file that has a sealed copy.
fn Store.finish_seals(edit self) {
  claim identical(@memory, old @memory)
  claim before Store.commit_seals(_, copies) {
    every sealed in copies { is_copy_checked(sealed.id) }
  }

  claim before io.Folder.remove(_, name, _) { has_sound_replacement(name) }
  claim before io.Folder.remove(_, _, _) { last Store.commit_seals returned _ }
  claim before io.Folder.remove(_, _, _) {
    check_sealed_copy never failed and append never failed and save_head never failed
  }

  copied = Set.of(folders.segments_in(@folder, :open).filter(id => @has_sealed_file(id)))
  if copied.is_empty() { return }

  // Whoever named a copy may have been killed before syncing the name.
  @folder.sync(State.sealed.name)

  var segments = List<Segment>()
  for segment in @catalog.open {
    if not copied.has(segment.id) { continue }
    segments.push(check_sealed_copy(@folder, segment, sealed_draft(@folder, segment)))
  }

  @commit_seals(segments)
  for sealed in @catalog.sealed {
    if not copied.has(sealed.id) { continue }

    // The commit may be from long ago, and the open file may now be the only sound one.
    Source.open(@folder, sealed.file(:sealed)).check()
    @folder.remove(State.open.file_name(sealed.id))
  }
}

// Returns true if the segment is sealed, or if a seal that was cut off has left a copy of it.
pub fn Store.has_sealed_file(self, id: SegmentId) -> Bool {
  @folder.exists(State.sealed.file_name(id))
}

// Fails if an open segment has a sealed copy that the next load or seal would refuse.
pub fn Store.check_any_sealed_copy(self, open: Segment) {
  claim never uses files except [files.read]

  if not @has_sealed_file(open.id) { return }
  _ = check_sealed_copy(@folder, open, sealed_draft(@folder, open)) catch Damaged(damage) {
    // This takes no lock, so the segment may have grown or been sealed since the catalog was read.
    if read_head(@folder).open.has(open) { fail damage }
    return
  }
}

// Returns all that an open segment's sealed file has to hold.
fn sealed_draft(folder: io.Folder, open: Segment) -> Draft {
  claim never uses files except [files.read]
  claim if succeeds {
    result.name == State.sealed.file_name(open.id) and result.start == 0
  }

  // It has the open file's readings, with the same times and values, each as often, in time order.
  claim every contents: List<u8> {
    every held: List<Reading> {
      if succeeds
          and io.holds(folder.name_of(State.open.file_name(open.id)), contents)
          and open.size <= contents.size
          and segment_file.holds(contents[..open.size], held) {
        any sorted: List<Reading> {
          is_permutation(sorted, held)
            and segment_file.holds(result.bytes, sorted)
            and every at in 1..sorted.size { sorted[at - 1].time <= sorted[at].time }
        }
      }
    }
  }

  var readings = Source.open(folder, open.file(:open)).select(Query {})
  var sealed = Segment { id: open.id }
  reading.sort_by_time(edit readings)
  draft = segment_file.extend(edit sealed, :sealed, readings)
  if sealed.stations != open.stations { fail segment_file.mismatch(open.file(:open)) }
  draft
}

// Returns the catalog's entry for an open segment's sealed copy, once that has read back in full.
fn check_sealed_copy(folder: io.Folder, open: Segment, draft: Draft) -> Segment {
  claim if succeeds { identical(result, Segment { ..open, size: draft.end() }) }

  if folder.read(draft.name) != draft.bytes {
    fail Damaged { file: draft.name, problem: "it isn't a copy of its open file" }
  }

  sealed = Segment { ..open, size: draft.end() }
  Source.open(folder, sealed.file(:sealed)).check()
  sealed
}

// True if one of the frames among the bytes is the segment's entry.
spec fn has_entry(contents: [u8], segment: Segment) -> Bool {
  any start in 0..=contents.size {
    any end in start..=contents.size { frames.spells(contents[start..end], segment) }
  }
}

// Lists the sealed copies in place of their open segments.
fn Store.commit_seals(edit self, copies: [Segment]) {
  claim before save_head(_, head) { head.span == old @catalog.span }

  // A segment leaves the head only if it has a copy, and the head counts the copies' entries.
  claim before save_head(_, head) {
    every segment in old @catalog.open {
      head.open.has(segment) != copies.any(sealed => sealed.id == segment.id)
    }
  }

  claim before save_head(_, head) {
    any append(_, seals) returned _ {
      seals.name == "seals" and seals.start == old @seals_size and head.seals_size == seals.end()
    }
  }

  claim before append(_, seals) {
    every sealed in copies { has_entry(seals.bytes, sealed) }
  }

  claim if succeeds and not copies.is_empty() { save_head returned _ }

  if copies.is_empty() { return }
  var seals = Draft(seals_name, @seals_size)
  for done, segment in copies {
    invariant every i in 0..done { has_entry(seals.bytes, copies[i]) }

    spec start = seals.bytes.size
    seals.add(bytes.encode(segment))
    prove frames.spells(seals.bytes[start..seals.bytes.size], segment)
  }

  append(@folder, seals)

  ids = Set.of(copies.map(segment => segment.id))
  open = @catalog.open.filter(segment => not ids.has(segment.id))
  save_head(@folder, @next_head(open, seals.end()))
  @refresh()
}
