// Judges a batch against everything that's stored, while reading as few files as it can.
//
// The claims are about any `disk` that the catalog describes and that reads agree with. That the
// real one is such a disk, through crashes and other runs' commits, is only tested.
part of store

fn Store.judge(self, edit ledger: Ledger, batch: [Reading]) -> Judgment {
  proved require ledger.is_settled()
  claim never uses files except [files.read]

  claim every disk: OnDisk {
    if succeeds
        and (old ledger).agrees_with(disk)
        and blocks_agree_with(disk)
        and @catalog.describes(disk) {
      is_right(result, batch, disk)
    }
  }

  // What counting the fresh readings relies on.
  claim if succeeds {
    result.verdicts.size == batch.size
      and result.fresh.all_distinct(next => next.identity())
      and (every next in result.fresh {
        ledger.knows(next) and not ledger.has_counted(next.identity())
      })
      and every identity: Identity {
        if ledger.known.has(identity) {
          ledger.has_counted(identity) or any next in result.fresh { next.identity() == identity }
        }
      }
  }

  claim every disk: OnDisk {
    if succeeds and (old ledger).agrees_with(disk) and blocks_agree_with(disk) {
      ledger.agrees_with(disk)
    }
  }

  wanted = Wanted(batch)
  @recall(edit ledger, wanted)
  prove every disk: OnDisk {
    if (old ledger).agrees_with(disk) and blocks_agree_with(disk) and @catalog.describes(disk) {
      every next in batch {
        ledger.known.has(next.identity()) == disk.has_identity(next.identity())
          and (not ledger.knows(next) or disk.has(next))
      }
    }
  }

  ledger.judge(batch)
}

spec fn is_right(judgment: Judgment, batch: [Reading], disk: OnDisk) -> Bool {
  judgment.verdicts.size == batch.size
    // No reading is stored twice.
    and (every next in judgment.fresh { not disk.has_identity(next.identity()) })
    // One is stored if its identity is new, however low its number.
    and (every j in 0..batch.size {
      (judgment.verdicts[j] is :stored)
        == (not disk.has_identity(batch[j].identity())
          and every i in 0..j { batch[i].identity() != batch[j].identity() })
    })
    // One is refused only for contents that differ.
    and (every j in 0..batch.size {
      if judgment.verdicts[j] is :conflict(kept) { kept != batch[j].contents() } else { true }
    })
    // One is acknowledged only if those very contents are stored, or are about to be.
    and every j in 0..batch.size {
      judgment.verdicts[j] is :conflict(_) or disk.has(batch[j]) or judgment.fresh.has(batch[j])
    }
}

spec fn knows_wanted(ledger: Ledger, wanted: Wanted, held: [Reading]) -> Bool {
  every next in held {
    if wanted.has(next.station, next.sequence) { ledger.knows(next) }
  }
}

// Has the ledger learn of every stored reading that the batch may be resending.
fn Store.recall(self, edit ledger: Ledger, wanted: Wanted) {
  proved require ledger.is_settled()
  claim ledger.is_settled()
  claim every disk: OnDisk {
    if succeeds and (old ledger).agrees_with(disk) and blocks_agree_with(disk) {
      ledger.agrees_with(disk)
    }
  }

  claim every disk: OnDisk {
    if succeeds
        and (old ledger).agrees_with(disk)
        and blocks_agree_with(disk)
        and @catalog.describes(disk) {
      every id: SegmentId { knows_wanted(ledger, wanted, disk.of(id)) }
    }
  }

  ledger.shelf.forget_idle(Clock.monotonic())
  recall_files(@folder, @catalog.files(), edit ledger, wanted)
}

fn recall_files(folder: io.Folder, files: [SegmentFile], edit ledger: Ledger, wanted: Wanted) {
  proved require ledger.is_settled()
  claim ledger.is_settled() and ledger.extends(old ledger)
  claim every disk: OnDisk {
    if (old ledger).agrees_with(disk) and blocks_agree_with(disk) { ledger.agrees_with(disk) }
  }

  claim every disk: OnDisk {
    if succeeds and (old ledger).agrees_with(disk) and blocks_agree_with(disk) {
      every file in files {
        if file.segment.describes(disk.of(file.segment.id)) {
          knows_wanted(ledger, wanted, disk.of(file.segment.id))
        }
      }
    }
  }

  for file in files {
    stations = ledger.stations_to_recall(file.segment, wanted)
    if stations.is_empty() { continue }
    source = Source.open(folder, file)
    match ledger.shelf.visit(file, Clock.monotonic()) {
      none => recall_stations(source, stations, edit ledger)
      some(sorted_end) => recall_by_shelf(file, source, sorted_end, stations, edit ledger)
    }

    // With fewer readings than the catalog lists, a resend could pass for a new reading.
    if not ledger.stations_to_recall(file.segment, wanted).is_empty() {
      fail segment_file.mismatch(file)
    }
  }
}

fn recall_stations(take source: Source, stations: Set<Text>, edit ledger: Ledger) {
  proved require ledger.is_settled()
  claim ledger.is_settled() and ledger.extends(old ledger)
  claim every disk: OnDisk {
    if (old ledger).agrees_with(disk) and blocks_agree_with(disk) { ledger.agrees_with(disk) }
  }

  while not source.is_done() {
    invariant ledger.is_settled() and ledger.extends(old ledger)
    invariant every disk: OnDisk {
      if (old ledger).agrees_with(disk) and blocks_agree_with(disk) { ledger.agrees_with(disk) }
    }

    for next in source.read_block() {
      if stations.has(next.station) { ledger.recall(source.segment.id, next) }
    }
  }
}

// Does the same, but reads only the stations' own blocks and those that the shelf hasn't seen.
fn recall_by_shelf(
  file: SegmentFile,
  take source: Source,
  sorted_end: Size,
  stations: Set<Text>,
  edit ledger: Ledger,
) {
  proved require ledger.is_settled() and source.segment.id == file.segment.id
  claim ledger.is_settled() and ledger.extends(old ledger)
  claim every disk: OnDisk {
    if (old ledger).agrees_with(disk) and blocks_agree_with(disk) { ledger.agrees_with(disk) }
  }

  source.seek(sorted_end)
  while not source.is_done() {
    block = source.read_block()
    ledger.shelf.add(file, block, end: source.position())
  }

  for station in stations {
    for next in ledger.shelf.kept(file, station) { ledger.recall(file.segment.id, next) }
    for start in ledger.shelf.own_blocks(file, station) {
      source.seek(start)
      for next in source.read_block() { ledger.recall(file.segment.id, next) }
    }
  }
}

// Tells the ledger which segments a batch's fresh readings went to.
fn count_additions(edit ledger: Ledger, additions: [Addition]) {
  proved require filing.have_no_repeats(additions)
  proved require every addition in additions {
    every next in addition.readings {
      ledger.knows(next) and not ledger.has_counted(next.identity())
    }
  }

  claim identical(ledger.known, old ledger.known) and identical(ledger.shelf, old ledger.shelf)
  claim every filed in old ledger.counted { ledger.counted.has(filed) }
  claim every addition in additions {
    every next in addition.readings { ledger.has_counted(next.identity()) }
  }

  claim every filed in ledger.counted {
    (old ledger.counted).has(filed) or any addition in additions {
      addition.segment.id == filed.segment and addition.readings.has(filed.reading)
    }
  }

  for addition in additions { ledger.count_all(addition.segment.id, addition.readings) }
}
