// The two files that list a store's segments: the head, and the list of seals.
part of store

// Sealed segments are listed in the seals file, so that the head stays small as the store grows.
data Head {
  span: Span,
  open: List<Segment> = [],
  seals_size: Size = 0,
  lineage: Lineage = Lineage {},
}

Head is Bytes { is_saved = true }

// A store gets its id when it's first backed up. These are in the head so that they move with the
// folder, and so that the very commit that changes a backup also stops it from being one.
data Lineage { id: StoreId? = none, backup_of: StoreId? = none }
data StoreId { random: List<u8> }

fn read_head(folder: io.Folder) -> Head {
  var reader = frames.Reader.open(folder, head_name)
  reader.read_value<Head>()
}

fn read_seals(folder: io.Folder, start: Size, end: Size) -> List<Segment> {
  if start >= end { return [] }  // There's no file before the first seal.
  var reader = frames.Reader.open(folder, seals_name, start, end), sealed = List<Segment>()
  while not reader.is_done() { sealed.push(reader.read_value<Segment>()) }
  sealed
}

fn save_head(folder: io.Folder, head: Head) {
  claim if succeeds { io.Folder.save(durable: true) returned _ }
  claim before io.Folder.save(_, name, saved, _, _) {
    name == "head" and frames.spells(saved, head)
  }

  var draft = Draft(head_name)
  draft.add(bytes.encode(head))
  folder.save(head_name, draft.bytes)
}

// Returns the head that commits a change.
fn Store.next_head(self, open: [Segment], seals_size: Size) -> Head {
  // A store never loses its backups, and a backup that a load or a seal changes is one no longer.
  claim result.lineage.id == @lineage.id
  claim result.lineage.backup_of == if @stays_backup { @lineage.backup_of } else { none }

  lineage = if @stays_backup { @lineage } else { Lineage { id: @lineage.id } }
  Head { span: @catalog.span, open, seals_size, lineage }
}

// True if the head has the span that was found on the disk, so that saving it changes no span.
spec fn keeps_span(saved: Head) -> Bool {
  any read_head(_) returned found { found.span == saved.span }
}
