// Keeps a running command up with what others commit, and stops it if its store has been replaced.
//
// What a command has read stays true only of a store that just grows. So `refresh` makes each of
// the four checks below, and fails before it changes anything.
part of store

// Catches up with what has been committed.
fn Store.refresh(edit self) {
  @check_same_folder()
  head = read_head(@folder)
  @check_same_span(head)
  @check_same_seals_file()
  sealed_since = read_seals(@folder, @seals_size, head.seals_size)
  @check_only_grown(head, sealed_since)

  if @held_seals_file is none { @held_seals_file = hold_seals_file(@folder, head) }
  @catalog.sealed.append(sealed_since)
  @catalog.open = head.open
  @seals_size = head.seals_size
  @lineage = head.lineage
}

// Catches up with what has been committed, and makes that durable. Otherwise a power cut could take
// a killed load's readings back from the store, and leave them in its backup.
pub fn Store.refresh_and_sync(edit self) {
  @refresh()
  @folder.sync()
}

// If the path no longer leads to the open folder, others wouldn't see what's written.
fn Store.check_same_folder(self) {
  if io.stat(@path) is some(named) and @folder.stat() is some(held) and named.is_same_file(held) {
    return
  }

  fail Damaged { file: head_name, problem: "its folder has been moved" }
}

// If the store has been set up again with another span, saving a head would change that span.
fn Store.check_same_span(self, head: Head) {
  if head.span != @catalog.span {
    fail Damaged { file: head_name, problem: "one with another span has replaced it" }
  }
}

// Each seal's entry is read only once, so the catalog can't follow a list that isn't the same file.
fn Store.check_same_seals_file(self) {
  if @held_seals_file is some(held)
      and @folder.stat(seals_name) is some(named)
      and not named.is_same_file(held.stat()) {
    fail Damaged { file: seals_name, problem: "another has replaced it" }
  }
}

// The file is never read. While it's open, no file that replaces it can get its identity.
fn hold_seals_file(folder: io.Folder, head: Head) -> io.File? {
  if head.seals_size == 0 { none } else { folder.open(seals_name) }
}

// If an older head has been put back, a reading that's gone could be acknowledged as a duplicate.
fn Store.check_only_grown(self, head: Head, sealed_since: [Segment]) {
  if head.seals_size < @seals_size
      or not catalog.has_only_grown(@catalog.open, head.open, sealed_since) {
    fail Damaged { file: head_name, problem: "an older one has replaced it" }
  }
}
