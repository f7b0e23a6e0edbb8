// Which folder is a backup of which store, and every write to a backup.
//
// A backup grows by the steps of a load and a seal, and no file is just copied in. So wherever it's
// cut off, it's a sound store that can take over. The same readings seal to the same bytes.
part of store

// A backup that's being updated. It's locked, so that nothing else changes it meanwhile.
pub type Backup { pub readonly store: Store, lock: io.Lock }

// The folder has other people's files, another store or another store's backup.
pub data NotItsBackup {}

// Opens the original's backup, or starts an empty one if the folder is absent or vacant.
pub fn Backup.open(path: Path, original: Store) -> Backup {
  claim before save_head(_, saved) { keeps_span(saved) }

  io.make_folders(path)
  folder = io.Folder.open_to_edit(path)
  lock = folder.lock()
  if folders.is_vacant(folder) {
    lineage = Lineage { backup_of: original.id_or_new() }
    lay_out(folder, Head { span: original.catalog.span, lineage })
  }

  original.check_is_backup(folder)
  var store = Store.of(path, folder)
  store.stays_backup = true
  Backup { store, lock }
}

// Commits each span's blocks, and then seals those of the open segments that are in `to_seal`.
pub fn Backup.add(edit self, spans: Map<Timestamp, Blocks>, to_seal: Set<SegmentId>) {
  @store.commit(filing.plan_blocks(@store.catalog, spans))
  sealed = @store.seal_segments(@store.catalog.open.filter(segment => to_seal.has(segment.id)))
  if sealed.damage.first() is some(damage) { fail damage }
}

// Finishes what an earlier backup left half done. This has to come before `add`.
pub fn Backup.recover(edit self) { @store.recover() }

// Fails if `Backup.open` would refuse the path, but changes nothing.
pub fn Store.check_place_for_backup(self, path: Path) {
  claim never uses files except [files.read]

  if not io.exists(path) { return }
  folder = io.Folder.open_to_read(path)
  if not folders.is_vacant(folder) { @check_is_backup(folder) }
}

// Opens a backup of this store, in a way that can't change it.
pub fn Store.open_backup_to_read(self, path: Path) -> Store {
  folder = io.Folder.open_to_read(path)
  @check_is_backup(folder)
  Store.of(path, folder)
}

fn Store.check_is_backup(self, folder: io.Folder) {
  head = read_head(folder) catch Damaged(damage) {
    if folders.is_clearly_store(folder) { fail damage }
    fail NotItsBackup {}
  }

  // The id is read again, since another backup may have drawn it after this store was opened.
  origin = head.lineage.backup_of else fail NotItsBackup {}
  if read_head(@folder).lineage.id != origin { fail NotItsBackup {} }
}

// Returns the store's id, which is durable by then.
fn Store.id_or_new(self) -> StoreId {
  // It changes nothing but a missing id, in a head that it read under the lock.
  claim before read_head(_) { io.Folder.lock returned _ }
  claim before save_head(_, saved) {
    any read_head(_) returned found {
      found.lineage.id is none
        and saved.lineage.backup_of == found.lineage.backup_of
        and identical(saved, Head { ..found, lineage: saved.lineage })
    }
  }

  _lock = @folder.lock()
  @folder.sync()  // Whoever drew the id may have been killed before syncing the head's name.
  var head = read_head(@folder)
  @check_same_span(head)
  if head.lineage.id is some(existing) { return existing }

  id = StoreId { random: Random.bytes(16) }
  head.lineage.id = id
  save_head(@folder, head)
  id
}
