// The layout of a partition's or a correction segment's file, which is a run of blocks. A block is
// two frames: a heading, which lets a query skip the block, and then its readings.
part proofs/segment_file

import bytes { Bytes }
import io
import time { Timestamp }
import ./catalog { OnDisk, Segment, SegmentFile, SegmentId, State }
import ./frames { Damaged, Draft }
import ./reading { Reading }

const block_readings = 4096

// `size` is that of the frame that follows.
data Heading { earliest: Timestamp, latest: Timestamp, size: u64 }
Heading is Bytes { is_saved = true }

data Block { readings: List<Reading> }
Block is Bytes { is_saved = true }

// A block as it lies in a file.
spec data StoredBlock {
  heading: Heading,
  block: Block,
  heading_frame: List<u8>,
  block_frame: List<u8>,
}

spec fn StoredBlock.bytes(self) -> [u8] { @heading_frame + @block_frame }

// The frames are right, and the heading tells the truth.
spec fn StoredBlock.is_valid(self) -> Bool {
  frames.spells(@heading_frame, @heading)
    and frames.spells(@block_frame, @block)
    and @heading.size == @block_frame.size
    and every next in @block.readings { @heading.earliest <= next.time <= @heading.latest }
}

spec fn bytes_of(blocks: [StoredBlock]) -> [u8] { blocks.flat_map(stored => stored.bytes()) }

spec fn readings_of(blocks: [StoredBlock]) -> [Reading] {
  blocks.flat_map(stored => stored.block.readings)
}

spec data Layout { blocks: List<StoredBlock> }

spec fn Layout.describes(self, contents: [u8], readings: [Reading]) -> Bool {
  contents == bytes_of(@blocks)
    and readings == readings_of(@blocks)
    and every stored in @blocks { stored.is_valid() }
}

// True if the bytes are valid blocks that have just these readings, in this order.
pub spec fn holds(contents: [u8], readings: [Reading]) -> Bool {
  any layout: Layout { layout.describes(contents, readings) }
}

// The times from `from` up to but not including `to`. One that's none sets no limit.
pub data TimeRange { from: Timestamp? = none, to: Timestamp? = none }

pub spec fn TimeRange.includes(self, time: Timestamp) -> Bool {
  (if @from is some(from) { from <= time } else { true })
    and (if @to is some(to) { time < to } else { true })
}

pub fn TimeRange.has(self, time: Timestamp) -> Bool {
  claim result == @includes(time)

  @overlaps(time, time)
}

fn TimeRange.overlaps(self, earliest: Timestamp, latest: Timestamp) -> Bool {
  // A block that's skipped has no time that's in the range.
  claim every time: Timestamp {
    if earliest <= time <= latest and @includes(time) { result }
  }

  if @from is some(from) and latest < from { return false }
  if @to is some(to) and earliest >= to { return false }
  true
}

// The readings in a range of time, from one station or from all.
pub data Query { range: TimeRange = TimeRange {}, station: Text? = none }

pub spec fn Query.matches(self, next: Reading) -> Bool {
  @range.includes(next.time) and (@station is none or @station == next.station)
}

pub spec fn Query.among(self, readings: [Reading]) -> [Reading] {
  readings.filter(next => @matches(next))
}

// Returns the blocks that add the readings to the end of a segment's file, and records them in it.
pub fn extend(edit segment: Segment, state: State, readings: [Reading]) -> Draft {
  // No reading is lost or changed, and each block's heading covers its times.
  claim holds(result.bytes, readings)
  claim result.name == state.file_name(segment.id) and segment.id == old segment.id
  claim result.start == old segment.size and segment.size == result.start + result.bytes.size

  // The catalog's entry stays true of the file.
  claim every held: List<Reading> {
    if (old segment).describes(held) { segment.describes(held + readings) }
  }

  var draft = Draft(state.file_name(segment.id), segment.size)
  spec var blocks: List<StoredBlock> = []
  for chunk in readings.chunks(block_readings) {
    invariant Layout { blocks }.describes(draft.bytes, readings_of(blocks))
    invariant readings_of(blocks) + _rest.remaining().flat_map(part => part) == readings

    stored = add_block(edit draft, chunk)
    spec blocks += [stored]
  }

  for done, reading in readings {
    invariant every held: List<Reading> {
      if (old segment).describes(held) { segment.describes(held + readings[..done]) }
    }

    segment.record(reading)
  }

  segment.size = draft.end()
  draft
}

fn add_block(edit draft: Draft, readings: [Reading]) -> ProofOnly<StoredBlock> {
  require not readings.is_empty()
  claim result.is_valid() and result.block.readings == readings
  claim draft.bytes == old draft.bytes + result.bytes()
  claim draft.name == old draft.name and draft.start == old draft.start

  var earliest = readings[0].time, latest = readings[0].time
  for reading in readings {
    if reading.time < earliest { earliest = reading.time }
    if reading.time > latest { latest = reading.time }
  }

  block = Block { readings }
  payload = bytes.encode(block)
  heading = Heading { earliest, latest, size: u64(frames.framed_size(payload)) }
  spec start = draft.bytes.size
  draft.add(bytes.encode(heading))
  spec middle = draft.bytes.size
  draft.add(payload)
  proof_only(
    StoredBlock {
      heading,
      block,
      heading_frame: draft.bytes[start..middle],
      block_frame: draft.bytes[middle..],
    }
  )
}

// An open file, which stays readable even if a seal then removes it.
pub type Source { pub readonly segment: Segment, pub readonly state: State, reader: frames.Reader }

// True if the file's committed bytes hold these readings, as far as any read has shown.
pub spec fn Source.holds(self, contents: [u8], readings: [Reading]) -> Bool {
  io.holds(@reader.file.name, contents)
    and 0 == @reader.at <= @reader.end <= contents.size
    and holds(contents[..@reader.end], readings)
}

spec fn Source.has_layout(self, contents: [u8], layout: Layout) -> Bool {
  io.holds(@reader.file.name, contents)
    and 0 == @reader.at <= @reader.end <= contents.size
    and layout.describes(contents[..@reader.end], readings_of(layout.blocks))
}

pub fn Source.open(folder: io.Folder, file: SegmentFile) -> Source {
  claim if succeeds {
    result.reader.file.name == folder.name_of(file.state.file_name(file.segment.id))
      and result.reader.at == 0
      and result.reader.end == file.segment.size
      and identical(result.segment, file.segment)
      and result.state == file.state
  }

  reader = frames.Reader.open(folder, file.name(), end: file.segment.size)
  Source { segment: file.segment, state: file.state, reader }
}

pub fn Source.is_done(self) -> Bool { @reader.is_done() }

// Where the next block begins.
pub fn Source.position(self) -> Size { @reader.at }

pub fn Source.seek(edit self, position: Size) { @reader.seek(position) }

// Returns those of the next block's readings that match.
pub fn Source.read_block(edit self, query: Query = Query {}) -> List<Reading> {
  claim @segment.id == old @segment.id
  claim @reader.file.name == old @reader.file.name and @reader.end == old @reader.end
  claim every contents: List<u8> {
    every stored: StoredBlock {
      if succeeds
          and io.holds(@reader.file.name, contents)
          and stored.is_valid()
          and appears_at(contents, stored.bytes(), old @reader.at) {
        result == query.among(stored.block.readings)
          and @reader.at == old @reader.at + stored.bytes().size
      }
    }
  }

  heading = @reader.read_value<Heading>()
  if not query.range.overlaps(heading.earliest, heading.latest) {
    @reader.skip(heading.size)
    return []
  }

  var readings = @reader.read_value<Block>().readings
  readings.retain(
    next => query.range.has(next.time) and (query.station is none or query.station == next.station)
  )
  readings
}

// Returns the segment's readings that match, in the order that they were written.
pub fn Source.select(take self, query: Query) -> List<Reading> {
  claim never uses files except [files.read]

  // If the file holds what `extend` wrote, skipping blocks loses nothing.
  claim every contents: List<u8> {
    every readings: List<Reading> {
      if succeeds and (old self).holds(contents, readings) { result == query.among(readings) }
    }
  }

  var found = List<Reading>()
  spec var done = 0
  while not @reader.is_done() {
    invariant done >= 0
      and @reader.file.name == old @reader.file.name
      and @reader.end == old @reader.end
    invariant every contents: List<u8> {
      every layout: Layout {
        if (old self).has_layout(contents, layout) {
          done <= layout.blocks.size
            and @reader.at == bytes_of(layout.blocks[..done]).size
            and found == query.among(readings_of(layout.blocks[..done]))
        }
      }
    }

    found.append(@read_block(query))
    prove every contents: List<u8> {
      every layout: Layout {
        if (old self).has_layout(contents, layout) {
          found == query.among(readings_of(layout.blocks[..done + 1]))
        }
      }
    } by {
      prove done < layout.blocks.size
      next_block(layout.blocks, done, query)
      prove appears_at(contents, layout.blocks[done].bytes(), bytes_of(layout.blocks[..done]).size)
    }

    spec done += 1
  }

  prove every contents: List<u8> {
    every layout: Layout {
      if (old self).has_layout(contents, layout) { done == layout.blocks.size }
    }
  } by {
    if done < layout.blocks.size { next_block(layout.blocks, done, query) }
  }

  found
}

// True if no block that was read had a reading that its segment doesn't have.
pub spec fn blocks_agree_with(disk: OnDisk) -> Bool {
  every Source.read_block(source, _) returned readings {
    every next in readings { disk.of(source.segment.id).has(next) }
  }
}

// Reads the whole file, and fails if it's damaged.
pub fn Source.check(take self) {
  @each_block(_ => {})
}

// Visits each block's readings, and then fails unless they're the ones that the catalog describes.
pub fn Source.each_block<E>(take self, visit: fn([Reading]) fails E) {
  var found = Segment { id: @segment.id }
  while not @is_done() {
    block = @read_block()
    for reading in block { found.record(reading) }
    visit(block)
  }

  if found.stations != @segment.stations { fail mismatch(@segment.file(@state)) }
}

// Returns the committed bytes, without checking them.
pub fn Source.bytes(self) -> List<u8> {
  @reader.file.read_exact(0, @reader.end) else fail @reader.damaged("it's cut short")
}

pub fn mismatch(file: SegmentFile) -> Damaged {
  Damaged { file: file.name(), problem: "it doesn't hold the readings that the catalog lists" }
}
