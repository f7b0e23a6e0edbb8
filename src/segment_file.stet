// The layout of a partition's or a correction segment's file, which is a run of blocks. A block is
// two frames: a heading, which lets a query skip the block, and then its readings.
import bytes { Bytes }
import io
import time { Timestamp }
import ./catalog { Segment, SegmentId }
import ./frames { Draft }
import ./reading { Reading }

const block_readings = 4096

// `size` is that of the frame that follows.
data Heading { earliest: Timestamp, latest: Timestamp, size: u64 }
Heading is Bytes { is_saved = true }

data Block { readings: List<Reading> }
Block is Bytes { is_saved = true }

// Each state has a folder of that name.
pub type State = open | sealed

pub fn State.file_name(self, id: SegmentId) -> Text { "{@name}/{id}" }

// The times from `from` up to but not including `to`. One that's none sets no limit.
pub data TimeRange { from: Timestamp? = none, to: Timestamp? = none }

pub spec fn TimeRange.includes(self, time: Timestamp) -> Bool {
  (if @from is some(from) { from <= time } else { true })
    and (if @to is some(to) { time < to } else { true })
}

pub fn TimeRange.has(self, time: Timestamp) -> Bool {
  claim result == @includes(time)

  @overlaps(time, time)
}

fn TimeRange.overlaps(self, earliest: Timestamp, latest: Timestamp) -> Bool {
  // A block that's skipped has no time that's in the range.
  claim every time: Timestamp {
    if earliest <= time <= latest and @includes(time) { result }
  }

  if @from is some(from) and latest < from { return false }
  if @to is some(to) and earliest >= to { return false }
  true
}

// Returns the blocks that add the readings to the end of a segment's file, and records them in it.
pub fn extend(edit segment: Segment, state: State, readings: [Reading]) -> Draft {
  var draft = Draft(state.file_name(segment.id), segment.size)
  for chunk in readings.chunks(block_readings) {
    var earliest = chunk[0].time, latest = chunk[0].time
    for reading in chunk {
      segment.record(reading)
      if reading.time < earliest { earliest = reading.time }
      if reading.time > latest { latest = reading.time }
    }

    block = bytes.encode(Block { readings: chunk })
    draft.add(bytes.encode(Heading { earliest, latest, size: u64(frames.framed_size(block)) }))
    draft.add(block)
  }

  segment.size = draft.end()
  draft
}

// An open file, which stays readable even if a seal then removes it.
pub type Source { pub readonly segment: Segment, reader: frames.Reader }

pub fn Source.open(folder: io.Folder, state: State, segment: Segment) -> Source {
  reader = frames.Reader.open(folder, state.file_name(segment.id), end: segment.size)
  Source { segment, reader }
}

// Visits the segment's readings that are in the range, in the order that they were written.
pub fn Source.scan<E>(take self, range: TimeRange, visit: fn(Reading) fails E) {
  while not @reader.is_done() {
    heading = @reader.read_value<Heading>()
    if not range.overlaps(heading.earliest, heading.latest) {
      @reader.skip(heading.size)
      continue
    }

    for reading in @reader.read_value<Block>().readings {
      if range.has(reading.time) { visit(reading) }
    }
  }
}

// Visits all the readings, and then fails unless they're the ones that the catalog describes.
pub fn Source.check<E>(take self, visit: fn(Reading) fails E) {
  expected = copy @segment.stations
  mismatch = @reader.damaged("it doesn't hold the readings that the catalog lists")
  var found = Segment { id: @segment.id }
  @scan(TimeRange {}, reading => {
    found.record(reading)
    visit(reading)
  })

  if found.stations != expected { fail mismatch }
}
