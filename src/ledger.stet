// Tells new readings from resends. It goes by each reading's exact identity, and never by a
// station's highest number, so a number that fills a gap is new.
part proofs/ledger

import ./catalog { Holding, OnDisk, Segment, SegmentId }
import ./reading { Contents, Identity, Reading }

// A conflict holds what's stored under that identity, which stays as it is.
pub type Verdict = stored | duplicate | conflict(Contents)

// The stored readings that a load knows of. A store's readings are never changed or removed, so
// this can't become wrong when another process writes. It can only be incomplete.
pub type Ledger {
  pub readonly known: Map<Identity, Contents> = Map(),

  // How many of a station's readings in a segment are known. When that's as many as the catalog
  // says it has, there's no need to read the segment.
  counts: Map<(SegmentId, Text), Size> = Map(),

  pub readonly counted: ProofOnly<List<Filed>> = proof_only([]),

  capacity: Size,
  size_before_batch: Size = 0,
}
  // The counts are of known readings, and none is counted twice.
  claim every segment: SegmentId {
    every station: Text {
      (@counts.get((segment, station)) else 0)
        == @counted.count(filed => filed.is_among(segment, station))
    }
  }
  claim every filed in @counted {
    @known.get(filed.reading.identity()) == filed.reading.contents()
  }
  claim @counted.all_distinct(filed => filed.reading.identity())

// A reading, and the segment that has it.
pub data Filed { segment: SegmentId, reading: Reading }

spec fn Filed.is_among(self, segment: SegmentId, station: Str) -> Bool {
  @segment == segment and @reading.station == station
}

pub spec fn Ledger.knows(self, reading: Reading) -> Bool {
  @known.get(reading.identity()) == reading.contents()
}

pub spec fn Ledger.has_counted(self, identity: Identity) -> Bool {
  any filed in @counted { filed.reading.identity() == identity }
}

// True between batches, when every known reading has a segment.
pub spec fn Ledger.is_settled(self) -> Bool {
  every identity: Identity {
    if @known.has(identity) { @has_counted(identity) }
  }
}

pub spec fn Ledger.extends(self, earlier: Ledger) -> Bool {
  every identity: Identity {
    if earlier.known.has(identity) { @known.get(identity) == earlier.known.get(identity) }
  }
}

// True if each reading that's counted really is in its segment.
pub spec fn Ledger.agrees_with(self, disk: OnDisk) -> Bool {
  every filed in @counted { disk.of(filed.segment).has(filed.reading) }
}

pub fn Ledger.new(capacity: Size = 1_000_000) -> Ledger {
  claim result.known.is_empty() and result.counted.is_empty()

  Ledger { capacity }
}

// Called after each batch. Forgets all it knows once that's more than the capacity, so that a load
// can run for months. The capacity grows to twice what any batch has needed, or a shuffled backlog
// would have the same segments read again for every batch.
pub fn Ledger.forget_if_full(edit self) {
  claim (identical(@known, old @known) and @counted == old @counted)
    or (@known.is_empty() and @counted.is_empty())

  @capacity = max(@capacity, 2 * (@known.size - @size_before_batch))
  if @known.size > @capacity { self = Ledger(@capacity) }
  @size_before_batch = @known.size
}

// There's a verdict for each reading of a batch, and `fresh` has the ones to store.
pub data Judgment { verdicts: List<Verdict> = [], fresh: List<Reading> = [] }

fn Ledger.judge_one(edit self, reading: Reading) -> Verdict {
  claim match (old @known).get(reading.identity()) {
    none => result is :stored and @known.get(reading.identity()) == reading.contents()
    some(first) => result == if first == reading.contents() { :duplicate } else { :conflict(first) }
  }

  claim every other: Identity {
    if other != reading.identity() or (old @known).has(other) {
      @known.get(other) == (old @known).get(other)
    }
  }

  identity = reading.identity()
  if @known.get(identity) is some(stored) {
    return if stored == reading.contents() { :duplicate } else { :conflict(stored) }
  }

  @known[identity] = reading.contents()
  :stored
}

spec fn is_same(a: Reading, b: Reading) -> Bool {
  a.station == b.station and a.sequence == b.sequence
}

// Judges the readings in order, so a batch may resend its own.
pub fn Ledger.judge(edit self, batch: [Reading]) -> Judgment {
  claim result.verdicts.size == batch.size

  // Nothing is made up, and nothing is stored twice.
  claim every reading in result.fresh { batch.has(reading) }
  claim every reading in result.fresh { not (old @known).has(reading.identity()) }
  claim every j in 0..result.fresh.size {
    every i in 0..j { not is_same(result.fresh[i], result.fresh[j]) }
  }

  // A reading is stored if its identity is new, whatever its number.
  claim every j in 0..batch.size {
    (result.verdicts[j] is :stored)
      == (not (old @known).has(batch[j].identity())
        and every i in 0..j { not is_same(batch[i], batch[j]) })
  }

  // A reading is acknowledged only if those very contents were stored, or are about to be.
  claim every j in 0..batch.size {
    if result.verdicts[j] is not :conflict(_) {
      (old @known).get(batch[j].identity()) == batch[j].contents() or result.fresh.has(batch[j])
    }
  }

  // It's refused only if other contents have its identity, and those are what's reported.
  claim every j in 0..batch.size {
    @known.get(batch[j].identity()) is some(kept) and match result.verdicts[j] {
      :conflict(reported) => reported == kept and kept != batch[j].contents()
      :stored | :duplicate => kept == batch[j].contents()
    }
  }

  // It comes to know the fresh readings and no others, and counts none until they're stored.
  claim @counted == old @counted and every reading in result.fresh { @knows(reading) }
  claim every identity: Identity {
    if @known.has(identity) {
      (old @known).has(identity) or any reading in result.fresh { reading.identity() == identity }
    }
  }

  // The first version stands.
  claim every identity, contents in old @known { @known.get(identity) == contents }

  var verdicts = List<Verdict>(), fresh = List<Reading>()
  for done, reading in batch {
    invariant verdicts.size == done
    invariant every identity: Identity {
      if (old @known).has(identity) { @known.get(identity) == (old @known).get(identity) }
    }

    invariant every identity: Identity {
      @known.has(identity)
        == ((old @known).has(identity) or any i in 0..done { batch[i].identity() == identity })
    }

    invariant every kept in fresh {
      not (old @known).has(kept.identity()) and @known.get(kept.identity()) == kept.contents()
    }

    invariant every identity: Identity {
      if @known.has(identity) {
        (old @known).has(identity) or any kept in fresh { kept.identity() == identity }
      }
    }

    invariant every j in 0..done {
      if verdicts[j] is not :conflict(_) {
        (old @known).get(batch[j].identity()) == batch[j].contents() or fresh.has(batch[j])
      }
    }

    verdict = @judge_one(reading)
    if verdict is :stored { fresh.push(reading) }
    verdicts.push(verdict)
  }

  Judgment { verdicts, fresh }
}

// A batch's sequence numbers for each station, in order.
pub type Wanted { numbers: Map<Text, List<u64>> }
  claim every _, list in @numbers { list.is_sorted() }

pub spec fn Wanted.has(self, station: Str, number: u64) -> Bool {
  @numbers.get(station) is some(list) and list.has(number)
}

pub fn Wanted.new(batch: [Reading]) -> Wanted {
  claim every reading in batch { result.has(reading.station, reading.sequence) }

  var numbers = Map<Text, List<u64>>()
  for reading in batch {
    numbers.get_or_insert(reading.station, []).push(reading.sequence)
  }

  for _, edit list in numbers { list.sort() }
  Wanted { numbers }
}

fn may_hold_any(holding: Holding, numbers: [u64]) -> Bool {
  claim if numbers.is_sorted() {
    result == any number in numbers { holding.lowest <= number <= holding.highest }
  }

  first = numbers.partition_point(number => number < holding.lowest)
  first < numbers.size and numbers[first] <= holding.highest
}

// Returns the stations whose readings have to be recalled from this segment before a batch can be
// judged. A station that sends in order is never among them.
pub fn Ledger.stations_to_recall(self, segment: Segment, wanted: Wanted) -> Set<Text> {
  // A segment that may hold a wanted reading is passed over only if the ledger has counted them
  // all.
  claim every station, holding in segment.stations {
    every number: u64 {
      if wanted.has(station, number) and segment.may_hold(station, number) {
        result.has(station) or @counts.get((segment.id, station)) == holding.count
      }
    }
  }

  // And then it knows every one of them.
  claim every disk: OnDisk {
    if @agrees_with(disk) and segment.describes(disk.of(segment.id)) {
      every held in disk.of(segment.id) {
        if wanted.has(held.station, held.sequence) { result.has(held.station) or @knows(held) }
      }
    }
  } by {
    prove every held in disk.of(segment.id) {
      if @counts.get((segment.id, held.station)) == segment.count_for(held.station) { @knows(held) }
    } by {
      full_count_knows_all(self, disk, segment.id, held)
    }
  }

  var stations = Set<Text>()
  for station, numbers in wanted.numbers {
    invariant every done, list in wanted.numbers {
      if not _rest.has(done)
          and segment.stations.get(done) is some(held)
          and list.any(number => held.lowest <= number <= held.highest) {
        stations.has(done) or @counts.get((segment.id, done)) == held.count
      }
    }

    holding = segment.stations.get(station) else continue
    if may_hold_any(holding, numbers) and @counts.get((segment.id, station)) != holding.count {
      stations.add(station)
    }
  }

  stations
}

// Learns of a reading that was read from a segment.
pub fn Ledger.recall(edit self, segment: SegmentId, reading: Reading) {
  claim if (old @known).has(reading.identity()) {
    identical(@known, old @known) and @counted == old @counted
  } else {
    @knows(reading) and @counted == old @counted + [Filed { segment, reading }]
  }

  claim every other: Identity {
    other == reading.identity() or @known.get(other) == (old @known).get(other)
  }

  known_before = @known.size
  _ = @known.get_or_insert(reading.identity(), reading.contents())
  if @known.size > known_before { @count(segment, reading) }
}

// Notes which segment has these known readings.
pub fn Ledger.count_all(edit self, segment: SegmentId, readings: [Reading]) {
  proved require readings.all_distinct(next => next.identity())
  proved require every next in readings { @knows(next) and not @has_counted(next.identity()) }
  claim @counted == old @counted + readings.map(reading => Filed { segment, reading })
  claim identical(@known, old @known)

  for next in readings { @count(segment, next) }
}

fn Ledger.count(edit self, segment: SegmentId, reading: Reading) {
  proved require @knows(reading) and not @has_counted(reading.identity())
  claim @counted == old @counted + [Filed { segment, reading }] and identical(@known, old @known)

  @counts.get_or_insert((segment, reading.station), 0) += 1
  @counted = proof_only(@counted + [Filed { segment, reading }])
}
