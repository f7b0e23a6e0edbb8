part of ledger

// The counted readings all differ and are all in the segment, so if there are as many as it has,
// none is missing.
proof fn full_count_knows_all(ledger: Ledger, disk: OnDisk, segment: SegmentId, held: Reading) {
  require ledger.agrees_with(disk), disk.of(segment).has(held)
  require ledger.counts.get((segment, held.station)) is some(count)
    and count == disk.of(segment).count(next => next.station == held.station)
  claim ledger.knows(held)

  counted = ledger.counted.filter(filed => filed.is_among(segment, held.station))
  stored = disk.of(segment).filter(next => next.station == held.station)
  pigeonhole(counted, filed => filed.reading, stored)
}
