// Judges a batch against everything that's stored, while reading as few files as it can.
//
// The claims are about any `disk` that the catalog describes and that reads agree with. That the
// real one is such a disk, through crashes and other runs' commits, is only tested.
part of store

fn Store.judge(self, edit memory: Memory, batch: [Reading]) -> Judgment {
  proved require memory.ledger.is_settled()
  claim never uses files except [files.read]

  claim every disk: OnDisk {
    if succeeds
        and (old memory).agrees_with(disk)
        and blocks_agree_with(disk)
        and @catalog.describes(disk) {
      is_right(result, batch, disk)
    }
  }

  // What counting the fresh readings relies on.
  claim if succeeds {
    result.verdicts.size == batch.size
      and result.fresh.all_distinct(next => next.identity())
      and (every next in result.fresh {
        memory.ledger.knows(next) and not memory.ledger.has_counted(next.identity())
      })
      and every identity: Identity {
        if memory.ledger.known.has(identity) {
          memory.ledger.has_counted(identity)
            or any next in result.fresh { next.identity() == identity }
        }
      }
  }

  claim every disk: OnDisk {
    if succeeds and (old memory).agrees_with(disk) and blocks_agree_with(disk) {
      memory.agrees_with(disk)
    }
  }

  memory.begin_batch(@folder, @catalog, Wanted(batch))
  prove every disk: OnDisk {
    if (old memory).agrees_with(disk) and blocks_agree_with(disk) and @catalog.describes(disk) {
      every next in batch {
        memory.ledger.known.has(next.identity()) == disk.has_identity(next.identity())
          and (not memory.ledger.knows(next) or disk.has(next))
      }
    }
  }

  memory.judge(batch)
}

spec fn is_right(judgment: Judgment, batch: [Reading], disk: OnDisk) -> Bool {
  judgment.verdicts.size == batch.size
    // No reading is stored twice.
    and (every next in judgment.fresh { not disk.has_identity(next.identity()) })
    // One is stored if its identity is new, however low its number.
    and (every j in 0..batch.size {
      (judgment.verdicts[j] is :stored)
        == (not disk.has_identity(batch[j].identity())
          and every i in 0..j { batch[i].identity() != batch[j].identity() })
    })
    // One is refused only for contents that differ.
    and (every j in 0..batch.size {
      if judgment.verdicts[j] is :conflict(kept) { kept != batch[j].contents() } else { true }
    })
    // One is acknowledged only if those very contents are stored, or are about to be.
    and every j in 0..batch.size {
      judgment.verdicts[j] is :conflict(_) or disk.has(batch[j]) or judgment.fresh.has(batch[j])
    }
}
