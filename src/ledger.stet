// Tells new readings from resends. It goes by each reading's exact identity, and never by a
// station's highest number, so a number that fills a gap is new.
import ./catalog { Holding, Segment, SegmentId }
import ./reading { Contents, Identity, Reading }

// A conflict holds what's stored under that identity, which stays as it is.
pub type Verdict = stored | duplicate | conflict(Contents)

// The stored readings that a load knows of. A store's readings are never changed or removed, so
// this can't become wrong when another process writes. It can only be incomplete.
pub type Ledger {
  pub readonly known: Map<Identity, Contents> = Map(),

  // How many of a station's readings in a segment are known. When that's as many as the catalog
  // says it has, there's no need to read the segment.
  counts: Map<(SegmentId, Text), Size> = Map(),

  capacity: Size,
  size_before_batch: Size = 0,
}

pub fn Ledger.new(capacity: Size = 1_000_000) -> Ledger { Ledger { capacity } }

// Forgets everything once there's more than the capacity, so that a load can run for months. The
// capacity grows to twice what any batch has needed, or a shuffled backlog would have the same
// segments read again for every batch.
pub fn Ledger.end_batch(edit self) {
  @capacity = max(@capacity, 2 * (@known.size - @size_before_batch))
  if @known.size > @capacity { self = Ledger(@capacity) }
  @size_before_batch = @known.size
}

// There's a verdict for each reading of a batch, and `fresh` has the ones to store.
pub data Judgment { verdicts: List<Verdict> = [], fresh: List<Reading> = [] }

fn Ledger.judge_one(edit self, reading: Reading) -> Verdict {
  claim match (old @known).get(reading.identity()) {
    none => result is :stored and @known.get(reading.identity()) == reading.contents()
    some(first) => result == if first == reading.contents() { :duplicate } else { :conflict(first) }
  }

  claim every other: Identity {
    if other != reading.identity() or (old @known).has(other) {
      @known.get(other) == (old @known).get(other)
    }
  }

  identity = reading.identity()
  if @known.get(identity) is some(stored) {
    return if stored == reading.contents() { :duplicate } else { :conflict(stored) }
  }

  @known[identity] = reading.contents()
  :stored
}

spec fn is_same(a: Reading, b: Reading) -> Bool {
  a.station == b.station and a.sequence == b.sequence
}

// Judges the readings in order, so a batch may resend its own.
pub fn Ledger.judge(edit self, batch: [Reading]) -> Judgment {
  claim result.verdicts.size == batch.size

  // Nothing is made up, and nothing is stored twice.
  claim every reading in result.fresh { batch.has(reading) }
  claim every reading in result.fresh { not (old @known).has(reading.identity()) }
  claim every j in 0..result.fresh.size {
    every i in 0..j { not is_same(result.fresh[i], result.fresh[j]) }
  }

  // A reading is stored if its identity is new, whatever its number.
  claim every j in 0..batch.size {
    (result.verdicts[j] is :stored)
      == (not (old @known).has(batch[j].identity())
        and every i in 0..j { not is_same(batch[i], batch[j]) })
  }

  // A reading is acknowledged only if those very contents were stored, or are about to be.
  claim every j in 0..batch.size {
    if result.verdicts[j] is not :conflict(_) {
      (old @known).get(batch[j].identity()) == batch[j].contents() or result.fresh.has(batch[j])
    }
  }

  // It's refused only if other contents have its identity, and those are what's reported.
  claim every j in 0..batch.size {
    @known.get(batch[j].identity()) is some(kept) and match result.verdicts[j] {
      :conflict(reported) => reported == kept and kept != batch[j].contents()
      :stored | :duplicate => kept == batch[j].contents()
    }
  }

  // The first version stands.
  claim every identity, contents in old @known { @known.get(identity) == contents }

  var verdicts = List<Verdict>(), fresh = List<Reading>()
  for done, reading in batch {
    invariant verdicts.size == done
    invariant every identity: Identity {
      if (old @known).has(identity) { @known.get(identity) == (old @known).get(identity) }
    }

    invariant every identity: Identity {
      @known.has(identity)
        == ((old @known).has(identity) or any i in 0..done { batch[i].identity() == identity })
    }

    invariant every kept in fresh {
      not (old @known).has(kept.identity()) and @known.get(kept.identity()) == kept.contents()
    }

    invariant every identity: Identity {
      if @known.has(identity) {
        (old @known).has(identity) or any kept in fresh { kept.identity() == identity }
      }
    }

    invariant every j in 0..done {
      if verdicts[j] is not :conflict(_) {
        (old @known).get(batch[j].identity()) == batch[j].contents() or fresh.has(batch[j])
      }
    }

    verdict = @judge_one(reading)
    if verdict is :stored { fresh.push(reading) }
    verdicts.push(verdict)
  }

  Judgment { verdicts, fresh }
}

// A batch's sequence numbers for each station, in order.
pub type Wanted { numbers: Map<Text, List<u64>> }
  claim every _, list in @numbers { list.is_sorted() }

spec fn Wanted.has(self, station: Str, number: u64) -> Bool {
  @numbers.get(station) is some(list) and list.has(number)
}

pub fn Wanted.new(batch: [Reading]) -> Wanted {
  claim every reading in batch { result.has(reading.station, reading.sequence) }

  var numbers = Map<Text, List<u64>>()
  for reading in batch {
    numbers.get_or_insert(reading.station, []).push(reading.sequence)
  }

  for _, edit list in numbers { list.sort() }
  Wanted { numbers }
}

fn may_hold_any(holding: Holding, numbers: [u64]) -> Bool {
  claim if numbers.is_sorted() {
    result == any number in numbers { holding.lowest <= number <= holding.highest }
  }

  first = numbers.partition_point(number => number < holding.lowest)
  first < numbers.size and numbers[first] <= holding.highest
}

// Returns the stations whose readings have to be recalled from this segment before a batch can be
// judged. A station that sends in order is never among them.
pub fn Ledger.stations_to_recall(self, segment: Segment, wanted: Wanted) -> Set<Text> {
  // A segment that may hold a wanted reading is passed over only if the ledger has counted them
  // all.
  claim every station, holding in segment.stations {
    every number: u64 {
      if wanted.has(station, number) and segment.may_hold(station, number) {
        result.has(station) or @counts.get((segment.id, station)) == holding.count
      }
    }
  }

  var stations = Set<Text>()
  for station, numbers in wanted.numbers {
    invariant every done, list in wanted.numbers {
      if not _rest.has(done)
          and segment.stations.get(done) is some(held)
          and list.any(number => held.lowest <= number <= held.highest) {
        stations.has(done) or @counts.get((segment.id, done)) == held.count
      }
    }

    holding = segment.stations.get(station) else continue
    if may_hold_any(holding, numbers) and @counts.get((segment.id, station)) != holding.count {
      stations.add(station)
    }
  }

  stations
}

// Learns of a reading that was read from a segment.
pub fn Ledger.recall(edit self, segment: SegmentId, reading: Reading) {
  if @known.put(reading.identity(), reading.contents()) is none { @count(segment, reading) }
}

// Notes which segment has a known reading.
pub fn Ledger.count(edit self, segment: SegmentId, reading: Reading) {
  @counts.get_or_insert((segment, reading.station), 0) += 1
}
