// The list of a store's files, and the rule for which one a reading goes to. It uses no ports.
import bytes { Bytes }
import time { Timestamp }
import ./reading { Identity, Reading }

// Spans are counted from the earliest time there is, which is a midnight, so that each has a start.
const first_second = -62_167_219_200

// The length of each partition's span of time, in seconds.
pub type Span = Int where it >= 1

pub fn seconds_of(time: Timestamp) -> Int { time.to_parts().0 }

// True if a span begins at `start`, and the time falls within it.
pub spec fn is_in_span(span: Span, start: Timestamp, time: Timestamp) -> Bool {
  (seconds_of(start) - first_second) % span == 0
    and start.to_parts().1 == 0
    and seconds_of(start) <= seconds_of(time) < seconds_of(start) + span
}

// Spans don't overlap.
pub proof fn spans_are_apart(span: Span, start: Timestamp, time: Timestamp, later: Timestamp) {
  require is_in_span(span, start, time), is_in_span(span, later, later), start < later
  claim time < later
}

// Returns the start of the span that the time is in.
pub fn span_start(span: Span, time: Timestamp) -> Timestamp {
  claim result <= time and seconds_of(time) < seconds_of(result) + span
  claim is_in_span(span, result, time)

  second = seconds_of(time)
  start = second - (second - first_second) % span
  Timestamp.from_stand_in((start, 0)) else panic("a span starts between year 0 and its times")
}

// Returns true if the whole span that begins at `start` is before `time`.
pub fn has_ended(span: Span, start: Timestamp, time: Timestamp) -> Bool {
  seconds_of(time) - seconds_of(start) >= span
}

// Number 0 is a span's partition, and its correction segments count from 1.
pub data SegmentId { start: Timestamp, number: Size }
pub SegmentId is Bytes

// The file's name, such as 2027-01-06T060000Z.partition.
pub SegmentId is Shown {
  fn text(self) -> Text {
    kind = if @number == 0 { "partition" } else { "correction-{@number}" }
    start = "{@start}".replace(":", "")
    "{start}.{kind}"
  }
}

// Returns none unless the whole name is one that a segment could have, in a store of any span.
pub fn SegmentId.from_name(name: Str) -> SegmentId? {
  (stamp, some(kind)) = name.cut('.') else return none
  if stamp.size != "2027-01-06T060000Z".size or not stamp.is_ascii() { return none }
  start = Timestamp.parse("{stamp[..13]}:{stamp[13..15]}:{stamp[15..]}") catch _ { return none }
  digits = kind.strip_prefix("correction-") else "0"
  id = SegmentId { start, number: try Size.of(try digits.to_int()) }
  if "{id}" == name { id } else { none }  // Parsing alone lets some other spellings through.
}

fn is_segment_name(name: Str) -> Bool { SegmentId.from_name(name) is not none }

// What a segment has from one station. There may be gaps between the lowest and highest numbers.
pub data Holding { lowest: u64, highest: u64, count: Size }

// A partition or a correction segment. Only the first `size` bytes of its file count.
pub data Segment { id: SegmentId, size: Size = 0, stations: Map<Text, Holding> = Map() }
pub Segment is Bytes { is_saved = true }

pub fn Segment.count(self) -> Int { @stations.values().sum(holding => holding.count) }

pub spec fn Segment.may_hold(self, station: Str, number: u64) -> Bool {
  @stations.get(station) is some(holding) and holding.lowest <= number <= holding.highest
}

pub spec fn Segment.count_for(self, station: Str) -> Int {
  if @stations.get(station) is some(holding) { holding.count } else { 0 }
}

// True if the entry has each station's true count, and a range that includes all its numbers.
pub spec fn Segment.describes(self, readings: [Reading]) -> Bool {
  (every next in readings { @may_hold(next.station, next.sequence) }) and every station: Text {
    @count_for(station) == readings.count(next => next.station == station)
  }
}

pub fn Segment.record(edit self, reading: Reading) {
  // No resend can be missed for falling outside its segment's range.
  claim @may_hold(reading.station, reading.sequence)
  claim every station: Text {
    every number: u64 {
      if (old self).may_hold(station, number) { @may_hold(station, number) }
    }
  }

  claim every station: Text {
    @count_for(station) == (old self).count_for(station) + Int(station == reading.station)
  }

  claim @id == old @id and @size == old @size

  number = reading.sequence
  empty = Holding { lowest: number, highest: number, count: 0 }
  edit holding = @stations.get_or_insert(reading.station, empty)
  holding.lowest = min(holding.lowest, number)
  holding.highest = max(holding.highest, number)
  holding.count += 1
}

// Each state has a folder of that name.
pub type State = open | sealed

pub fn State.file_name(self, id: SegmentId) -> Text { "{@name}/{id}" }

// A segment's file, as a catalog lists it. A seal may have moved it since the catalog was read.
pub data SegmentFile { state: State, segment: read Segment }

pub fn Segment.file(self, state: State) -> SegmentFile { SegmentFile { state, segment: self } }

// Its name in the store's folder, such as open/2027-01-06T060000Z.partition.
pub fn SegmentFile.name(self) -> Text { @state.file_name(@segment.id) }

// A span has at most one open segment, which takes its new readings.
pub data Catalog { span: Span, open: List<Segment> = [], sealed: List<Segment> = [] }

// Returns the open files, and then the sealed ones.
pub fn Catalog.files(self) -> List<SegmentFile> {
  claim result.size == @open.size + @sealed.size
  claim every at, segment in @open { identical(result[at], SegmentFile { state: :open, segment }) }
  claim every at, segment in @sealed {
    identical(result[@open.size + at], SegmentFile { state: :sealed, segment })
  }

  @open.map(segment => segment.file(:open)) + @sealed.map(segment => segment.file(:sealed))
}

// The readings that each segment's file has. Claims about the store are made for every such value.
pub spec data OnDisk { segments: SpecMap<SegmentId, List<Reading>> }

pub spec fn OnDisk.of(self, id: SegmentId) -> [Reading] { @segments.get(id) else [] }

pub spec fn OnDisk.has(self, reading: Reading) -> Bool {
  any id: SegmentId { @of(id).has(reading) }
}

pub spec fn OnDisk.has_identity(self, identity: Identity) -> Bool {
  any id: SegmentId {
    any held in @of(id) { held.identity() == identity }
  }
}

// True if the catalog lists every segment that has readings, and describes each one truly.
pub spec fn Catalog.describes(self, disk: OnDisk) -> Bool {
  (every segment in @open + @sealed { segment.describes(disk.of(segment.id)) })
    and every id: SegmentId {
      disk.of(id).is_empty() or any segment in @open + @sealed { segment.id == id }
    }
}

// True if each of the readings belongs to the segment's span, and to a station that it lists.
pub spec fn Segment.covers(self, span: Span, readings: [Reading]) -> Bool {
  is_in_span(span, @id.start, @id.start) and every next in readings {
    is_in_span(span, @id.start, next.time) and @stations.has(next.station)
  }
}

// Returns the segment for a span's new readings: its partition until that's sealed, and then a
// correction segment.
pub fn Catalog.destination(self, start: Timestamp) -> Segment {
  claim result.id.start == start

  // It's an open segment, or a new one whose name no file has.
  claim @open.has(result)
    or (result.size == 0 and every other in @open + @sealed { other.id != result.id })

  if @open.first_where(segment => segment.id.start == start) is some(open) { return open }

  var number: Size = 0
  for done, segment in @sealed {
    invariant every other in @sealed[..done] { other.id.start != start or other.id.number < number }

    if segment.id.start == start { number = max(number, segment.id.number + 1) }
  }

  Segment { id: SegmentId { start, number } }
}

// Returns the first of the names that's a segment's, but not that of any listed segment.
pub fn Catalog.first_unlisted(self, names: [Text]) -> Text? {
  var listed = Set<Text>()
  for segment in @open { listed.add("{segment.id}") }
  for segment in @sealed { listed.add("{segment.id}") }
  names.first_where(name => not listed.has(name) and is_segment_name(name))
}

// Records an open segment that's new or has grown.
pub fn Catalog.put_open(edit self, take segment: Segment) {
  claim @open.has(old segment) and @span == old @span and identical(@sealed, old @sealed)
  claim every other in old @open { other.id == old segment.id or @open.has(other) }

  @open.retain(other => other.id != segment.id)
  @open.push(segment)
}

// True if the entry has no fewer readings from any station, and a place for each of their numbers.
spec fn Segment.has_room_for(self, earlier: Segment) -> Bool {
  every station: Text {
    @count_for(station) >= earlier.count_for(station) and every number: u64 {
      if earlier.may_hold(station, number) { @may_hold(station, number) }
    }
  }
}

// Returns true if each segment that was open is still listed, and nothing shows that it has shrunk.
pub fn has_only_grown(was_open: [Segment], open: [Segment], sealed_since: [Segment]) -> Bool {
  // It never accepts a catalog which shows that a reading has gone.
  claim if result {
    every earlier in was_open {
      any later in open + sealed_since { later.id == earlier.id and later.has_room_for(earlier) }
    }
  }

  still_open = Map.of(open, segment => (segment.id, segment))
  sealed = Map.of(sealed_since, segment => (segment.id, segment))
  was_open.all(earlier => {
    if sealed.get(earlier.id) is some(later) { return later.has_grown_from(earlier) }
    later = still_open.get(earlier.id) else return false
    later.size >= earlier.size and later.has_grown_from(earlier)
  })
}

// Returns true if adding readings to `earlier` could have led to this entry.
fn Segment.has_grown_from(self, earlier: Segment) -> Bool {
  claim if result { @has_room_for(earlier) }

  earlier.stations.all((station, was) => {
    now = @stations.get(station) else return false
    now == was
      or (now.count > was.count and now.lowest <= was.lowest and was.highest <= now.highest)
  })
}
