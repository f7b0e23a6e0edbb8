// The backup command: checks both stores, and then gives the backup the readings that it lacks. It
// reads the original as a query does, with no lock.
import io
import time { Timestamp }
import ./catalog { SegmentFile, SegmentId }
import ./filing { Blocks }
import ./reading { Reading }
import ./segment_file { Query, Source }
import ./store { Backup, Store }
import ./verify { blaming }

// Segments share a commit until they come to this many bytes.
const batch_bytes = 8 << 20

pub type Refusal = inside_store | ahead(SegmentId)

// Returns how many readings the backup then has.
pub fn back_up(from: Path, to: Path) -> Int {
  // No backup is begun inside the store or in a folder that's refused, and none is added to until
  // both stores have passed verify and been compared.
  claim before Backup.open(_, _) {
    io.is_within returned false and Store.check_place_for_backup returned _
  }

  claim before catch_up(_, _) {
    verify.require_sound(from) returned _
      and verify.require_sound(to) returned _
      and check_is_behind returned _
  }

  claim before Store.refresh_and_sync(_) { Backup.open returned _ }

  var original = blaming(from, () => Store.open_to_edit(from))
  if io.is_within(to, from) { fail Refusal.inside_store }
  blaming(to, () => original.check_place_for_backup(to))
  verify.require_sound(from)

  var backup = blaming(to, () => Backup.open(to, original))
  verify.require_sound(to)

  // This comes after the backup is locked, so that no other run can have taken it further.
  blaming(from, () => original.refresh_and_sync())
  check_is_behind(backup.store, original)
  blaming(to, () => catch_up(edit backup, original))
  backup.store.files_by_time().sum(file => file.segment.count())
}

// Fails unless adding and sealing readings can make the backup just like the original. That's
// always so unless a folder or a head has been copied by hand.
fn check_is_behind(backup: Store, original: Store) {
  original_files = original.files_by_id()
  for backup_file in backup.files_by_time() {
    id = backup_file.segment.id
    original_file = original_files.get(id) else fail Refusal.ahead(id)
    is_complete = original_file.state == :sealed
      and original_file.segment.count() == backup_file.segment.count()
    if backup.has_sealed_file(id) and not is_complete { fail Refusal.ahead(id) }

    // Comparing bytes is much quicker, and settles it unless the segment has been sealed since.
    if bytes_of(original, original_file).starts_with(bytes_of(backup, backup_file)) { continue }
    if not readings_of(original, original_file).has_all(readings_of(backup, backup_file)) {
      fail Refusal.ahead(id)
    }
  }
}

fn bytes_of(store: Store, file: SegmentFile) -> List<u8> {
  blaming(store.path, () => store.source(file).bytes())
}

fn readings_of(store: Store, file: SegmentFile) -> Set<Reading> {
  blaming(store.path, () => Set.of(store.source(file).select(Query {})))
}

fn catch_up(edit backup: Backup, original: Store) {
  backup.recover()
  for batch in batches(outdated(backup.store, original)) {
    var spans = Map<Timestamp, Blocks>(), to_seal = Set<SegmentId>()
    open = Map.of(backup.store.catalog.open, segment => (segment.id, segment.file(:open)))
    for file in batch {
      id = file.segment.id
      backed_up = if open.get(id) is some(begun) { readings_of(backup.store, begun) } else { Set() }
      blaming(original.path, () => {
        source = original.source(file)
        if source.state == :sealed { to_seal.add(id) }
        spans[id.start] = blocks_without(source, backed_up)
      })
    }

    backup.add(spans, to_seal)
  }
}

// Returns the original's files that are new to the backup, or have grown or been sealed.
fn outdated(backup: Store, original: Store) -> List<SegmentFile> {
  from original

  backup_files = backup.files_by_id()
  original.files_by_time().filter(file => {
    backup_file = backup_files.get(file.segment.id) else return true
    backup_file.state != file.state or backup_file.segment.stations != file.segment.stations
  })
}

// A span has one open segment at a time, so each correction is in a later batch than the segment
// that it follows.
fn batches(files: [SegmentFile], max_bytes: Int = batch_bytes) -> List<List<SegmentFile>> {
  var all = List<List<SegmentFile>>(), size = 0, number: Size? = none
  for file in files.sorted_by(file => file.segment.id.number) {
    if number != file.segment.id.number or size >= max_bytes {
      all.push([])
      (size, number) = (0, file.segment.id.number)
    }

    all[all.size - 1].push(file)
    size += file.segment.size
  }

  all
}

fn blocks_without(take source: Source, backed_up: Set<Reading>) -> Blocks {
  // Nothing that the backup has is added again.
  claim if succeeds {
    every block in result {
      every next in block { not backed_up.has(next) }
    }
  }

  var blocks: Blocks = []
  source.each_block(block => blocks.push(block.filter(next => not backed_up.has(next))))

  blocks
}
