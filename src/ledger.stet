// Tells new readings from resends. It goes by each reading's exact identity, and never by a
// station's highest number, so a number that fills a gap is new.
import ./catalog { Holding, Segment, SegmentId }
import ./reading { Contents, Identity, Reading }

// A conflict holds what's stored under that identity, which stays as it is.
pub type Verdict = stored | duplicate | conflict(Contents)

// The stored readings that a load knows of. A store's readings are never changed or removed, so
// this can't become wrong when another process writes. It can only be incomplete.
pub type Ledger {
  pub readonly known: Map<Identity, Contents> = Map(),

  // How many of a station's readings in a segment are known. When that's as many as the catalog
  // says it has, there's no need to read the segment.
  counts: Map<(SegmentId, Text), Size> = Map(),

  capacity: Size,
  size_before_batch: Size = 0,
}

pub fn Ledger.new(capacity: Size = 1_000_000) -> Ledger { Ledger { capacity } }

// Forgets everything once there's more than the capacity, so that a load can run for months. The
// capacity grows to twice what any batch has needed, or a shuffled backlog would have the same
// segments read again for every batch.
pub fn Ledger.end_batch(edit self) {
  @capacity = max(@capacity, 2 * (@known.size - @size_before_batch))
  if @known.size > @capacity { self = Ledger(@capacity) }
  @size_before_batch = @known.size
}

// There's a verdict for each reading of a batch, and `fresh` has the ones to store.
pub data Judgment { verdicts: List<Verdict> = [], fresh: List<Reading> = [] }

fn Ledger.judge_one(edit self, reading: Reading) -> Verdict {
  identity = reading.identity()
  if @known.get(identity) is some(stored) {
    return if stored == reading.contents() { :duplicate } else { :conflict(stored) }
  }

  @known[identity] = reading.contents()
  :stored
}

// Judges the readings in order, so a batch may resend its own.
pub fn Ledger.judge(edit self, batch: [Reading]) -> Judgment {
  var verdicts = List<Verdict>(), fresh = List<Reading>()
  for reading in batch {
    verdict = @judge_one(reading)
    if verdict is :stored { fresh.push(reading) }
    verdicts.push(verdict)
  }

  Judgment { verdicts, fresh }
}

// A batch's sequence numbers for each station, in order.
pub type Wanted { numbers: Map<Text, List<u64>> }

pub fn Wanted.new(batch: [Reading]) -> Wanted {
  var numbers = Map<Text, List<u64>>()
  for reading in batch {
    numbers.get_or_insert(reading.station, []).push(reading.sequence)
  }

  for _, edit list in numbers { list.sort() }
  Wanted { numbers }
}

fn may_hold_any(holding: Holding, numbers: [u64]) -> Bool {
  first = numbers.partition_point(number => number < holding.lowest)
  first < numbers.size and numbers[first] <= holding.highest
}

// Returns the stations whose readings have to be recalled from this segment before a batch can be
// judged. A station that sends in order is never among them.
pub fn Ledger.stations_to_recall(self, segment: Segment, wanted: Wanted) -> Set<Text> {
  var stations = Set<Text>()
  for station, numbers in wanted.numbers {
    holding = segment.stations.get(station) else continue
    if may_hold_any(holding, numbers) and @counts.get((segment.id, station)) != holding.count {
      stations.add(station)
    }
  }

  stations
}

// Learns of a reading that was read from a segment.
pub fn Ledger.recall(edit self, segment: SegmentId, reading: Reading) {
  if @known.put(reading.identity(), reading.contents()) is none { @count(segment, reading) }
}

// Notes which segment has a known reading.
pub fn Ledger.count(edit self, segment: SegmentId, reading: Reading) {
  @counts.get_or_insert((segment, reading.station), 0) += 1
}
