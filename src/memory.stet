// What a load remembers of the store's readings between batches, and when it forgets. Either part
// can be dropped at any time between batches, and the only cost is reading files again.
//
// - The ledger knows, by identity, each reading that the load has stored or recalled. Batches are
//   judged by it. It forgets them all when a batch ends with more than its capacity.
// - The shelf has an index by station for each file that the load keeps coming back to, from which
//   the ledger is filled cheaply. It forgets a file when a batch begins, if that hasn't been needed
//   for a minute.
// - A batch that fails drops both, since the ledger may know readings that weren't stored.
//
// Apart from readings, a load remembers the catalog, which each batch refreshes, and for a minute
// the bytes that have passed a check for damage (src/inspector.stet).
import io
import ./catalog { Catalog, OnDisk, SegmentFile, SegmentId }
import ./filing { Addition }
import ./ledger { Judgment, Ledger, Wanted }
import ./reading { Reading }
import ./segment_file { Source, blocks_agree_with }
import ./shelf { Shelf }

pub type Memory { pub readonly ledger: Ledger, pub readonly shelf: Shelf }

pub fn Memory.new(take ledger: Ledger = Ledger(), take shelf: Shelf = Shelf()) -> Memory {
  Memory { ledger, shelf }
}

// True if each reading that's counted or on the shelf really is in its segment.
pub spec fn Memory.agrees_with(self, disk: OnDisk) -> Bool {
  @ledger.agrees_with(disk) and @shelf.agrees_with(disk)
}

spec fn knows_wanted(ledger: Ledger, wanted: Wanted, held: [Reading]) -> Bool {
  every next in held {
    if wanted.has(next.station, next.sequence) { ledger.knows(next) }
  }
}

// Has the ledger learn of every stored reading that the batch may be resending.
pub fn Memory.begin_batch(edit self, folder: io.Folder, catalog: Catalog, wanted: Wanted) {
  proved require @ledger.is_settled()
  claim @ledger.is_settled()
  claim every disk: OnDisk {
    if succeeds and (old self).agrees_with(disk) and blocks_agree_with(disk) { @agrees_with(disk) }
  }

  claim every disk: OnDisk {
    if succeeds
        and (old self).agrees_with(disk)
        and blocks_agree_with(disk)
        and catalog.describes(disk) {
      every id: SegmentId { knows_wanted(@ledger, wanted, disk.of(id)) }
    }
  }

  @shelf.forget_idle(Clock.monotonic())
  @recall_files(folder, catalog.files(), wanted)
}

pub fn Memory.judge(edit self, batch: [Reading]) -> Judgment { @ledger.judge(batch) }

// Tells the ledger which segments the batch's fresh readings went to.
pub fn Memory.end_batch(edit self, additions: [Addition]) {
  proved require filing.have_no_repeats(additions)
  proved require every addition in additions {
    every next in addition.readings {
      @ledger.knows(next) and not @ledger.has_counted(next.identity())
    }
  }

  count_additions(edit @ledger, additions)
  @ledger.forget_if_full()
}

fn Memory.recall_files(edit self, folder: io.Folder, files: [SegmentFile], wanted: Wanted) {
  proved require @ledger.is_settled()
  claim @ledger.is_settled() and @ledger.extends(old @ledger)
  claim every disk: OnDisk {
    if (old self).agrees_with(disk) and blocks_agree_with(disk) { @agrees_with(disk) }
  }

  claim every disk: OnDisk {
    if succeeds and (old self).agrees_with(disk) and blocks_agree_with(disk) {
      every file in files {
        if file.segment.describes(disk.of(file.segment.id)) {
          knows_wanted(@ledger, wanted, disk.of(file.segment.id))
        }
      }
    }
  }

  for file in files {
    stations = @ledger.stations_to_recall(file.segment, wanted)
    if stations.is_empty() { continue }
    match @shelf.visit(file, Clock.monotonic()) {
      none => @recall_by_reading(folder, file, stations)
      some(indexed_end) => @recall_by_shelf(folder, file, stations, indexed_end)
    }

    // With fewer readings than the catalog lists, a resend could pass for a new reading.
    if not @ledger.stations_to_recall(file.segment, wanted).is_empty() {
      fail segment_file.mismatch(file)
    }
  }
}

// Recalls the stations' readings by reading the whole file.
fn Memory.recall_by_reading(edit self, folder: io.Folder, file: SegmentFile, stations: Set<Text>) {
  proved require @ledger.is_settled()
  claim @ledger.is_settled() and @ledger.extends(old @ledger)
  claim every disk: OnDisk {
    if (old self).agrees_with(disk) and blocks_agree_with(disk) { @agrees_with(disk) }
  }

  var source = Source.open(folder, file)
  while not source.is_done() {
    invariant @ledger.is_settled() and @ledger.extends(old @ledger)
    invariant every disk: OnDisk {
      if (old self).agrees_with(disk) and blocks_agree_with(disk) { @agrees_with(disk) }
    }

    for next in source.read_block() {
      if stations.has(next.station) { @ledger.recall(source.segment.id, next) }
    }
  }
}

// Recalls the stations' readings by the file's index, once it has indexed the rest of the file.
fn Memory.recall_by_shelf(
  edit self,
  folder: io.Folder,
  file: SegmentFile,
  stations: Set<Text>,
  indexed_end: Size,
) {
  proved require @ledger.is_settled()
  claim @ledger.is_settled() and @ledger.extends(old @ledger)
  claim every disk: OnDisk {
    if (old self).agrees_with(disk) and blocks_agree_with(disk) { @agrees_with(disk) }
  }

  var source = Source.open(folder, file)
  source.seek(indexed_end)
  while not source.is_done() {
    // Both loops learn only what's read from this segment. Saying so spares the prover a search.
    invariant source.segment.id == file.segment.id
    invariant every disk: OnDisk {
      if (old self).agrees_with(disk) and blocks_agree_with(disk) { @agrees_with(disk) }
    }

    block = source.read_block()
    @shelf.add(file, block, end: source.position())
  }

  for station in stations {
    invariant source.segment.id == file.segment.id
    invariant every disk: OnDisk {
      if (old self).agrees_with(disk) and blocks_agree_with(disk) { @agrees_with(disk) }
    }

    for next in @shelf.mixed_readings(file, station) { @ledger.recall(file.segment.id, next) }
    for start in @shelf.own_blocks(file, station) {
      source.seek(start)
      for next in source.read_block() { @ledger.recall(file.segment.id, next) }
    }
  }
}

fn count_additions(edit ledger: Ledger, additions: [Addition]) {
  proved require filing.have_no_repeats(additions)
  proved require every addition in additions {
    every next in addition.readings {
      ledger.knows(next) and not ledger.has_counted(next.identity())
    }
  }

  claim identical(ledger.known, old ledger.known)
  claim every filed in old ledger.counted { ledger.counted.has(filed) }
  claim every addition in additions {
    every next in addition.readings { ledger.has_counted(next.identity()) }
  }

  claim every filed in ledger.counted {
    (old ledger.counted).has(filed) or any addition in additions {
      addition.segment.id == filed.segment and addition.readings.has(filed.reading)
    }
  }

  for addition in additions { ledger.count_all(addition.segment.id, addition.readings) }
}
