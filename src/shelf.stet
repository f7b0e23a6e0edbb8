// Indexes by station the files that a load keeps coming back to. Without that, stations that
// resend one after another would each have it read all the others' readings. It uses no ports.
import ./catalog { OnDisk, SegmentFile, SegmentId, State }
import ./reading { Contents, Reading }

// Indexing a file costs about as much as reading it twice, so a few resends don't call for it.
const plain_visits = 2

// A file that isn't needed for this long is forgotten, so that a load can run for months.
const idle_limit = 1m

// `size` counts all its mixed readings, at 32 bytes each. At `capacity` it takes on no more files.
pub type Shelf {
  files: Map<(SegmentId, State), Index> = Map(),
  pub readonly size: Int = 0,
  capacity: Size,
}

// The catalog's entry changes as its file grows, so it can't be the key.
fn key(file: SegmentFile) -> (SegmentId, State) { (file.segment.id, file.state) }

// What's in a file's first `end` bytes. A file only grows, so this can only be incomplete.
data Index {
  visits: Int = 0,
  last_visit: MonotonicTime,
  end: Size = 0,

  // Where the blocks begin that have just one station's readings, and so are cheap to read again.
  own_blocks: Map<Text, List<Size>> = Map(),

  // The readings of the blocks that mix stations.
  mixed: Map<Text, List<Entry>> = Map(),
}

// A reading without its station's name.
data Entry { sequence: u64, contents: Contents }

fn Entry.reading(self, station: Str) -> Reading {
  Reading { station, sequence: @sequence, time: @contents.time, value: @contents.value }
}

fn Index.mixed_count(self) -> Int {
  var count = 0
  for _, entries in @mixed { count += entries.size }
  count
}

fn Index.is_idle(self, now: MonotonicTime) -> Bool { now - @last_visit >= idle_limit }

spec fn Index.is_within(self, held: [Reading]) -> Bool {
  every station, list in @mixed {
    every entry in list { held.has(entry.reading(station)) }
  }
}

// True if each reading that it has really is in its segment.
pub spec fn Shelf.agrees_with(self, disk: OnDisk) -> Bool {
  every (id, _), index in @files { index.is_within(disk.of(id)) }
}

pub fn Shelf.new(capacity: Size = 50_000_000) -> Shelf { Shelf { capacity } }

pub fn Shelf.forget_idle(edit self, now: MonotonicTime) {
  claim every disk: OnDisk {
    if (old self).agrees_with(disk) { @agrees_with(disk) }
  }

  for _, index in @files {
    if index.is_idle(now) { @size -= index.mixed_count() }
  }

  @files.retain((_, index) => not index.is_idle(now))
}

// Notes that a file is needed. Returns how far it's indexed, or none if it's to be read plainly.
pub fn Shelf.visit(edit self, file: SegmentFile, now: MonotonicTime) -> Size? {
  claim every disk: OnDisk {
    if (old self).agrees_with(disk) { @agrees_with(disk) }
  }

  edit index = @files.get_or_insert(key(file), Index { last_visit: now })
  index.visits += 1
  index.last_visit = now
  is_worth_it = index.visits > plain_visits and @size < @capacity
  if index.end > 0 or is_worth_it { index.end } else { none }
}

// Indexes a visited file's next block, which ends at `end`.
pub fn Shelf.add(edit self, file: SegmentFile, block: [Reading], end: Size) {
  claim every disk: OnDisk {
    if (old self).agrees_with(disk) and every next in block { disk.of(file.segment.id).has(next) } {
      @agrees_with(disk)
    }
  }

  edit index = @files[key(file)]
  if block.first() is some(first) and block.all(next => next.station == first.station) {
    index.own_blocks.get_or_insert(first.station, []).push(index.end)
  } else {
    index.add_mixed(block)
    @size += block.size
  }

  index.end = end
}

fn Index.add_mixed(edit self, block: [Reading]) {
  claim every disk: OnDisk {
    every id: SegmentId {
      if (old self).is_within(disk.of(id)) and every next in block { disk.of(id).has(next) } {
        @is_within(disk.of(id))
      }
    }
  }

  for next in block {
    invariant every disk: OnDisk {
      every id: SegmentId {
        if (old self).is_within(disk.of(id)) and every sent in block { disk.of(id).has(sent) } {
          @is_within(disk.of(id))
        }
      }
    }

    entry = Entry { sequence: next.sequence, contents: next.contents() }
    @mixed.get_or_insert(next.station, []).push(entry)
  }
}

// Returns where a visited file's blocks begin that have only this station's readings.
pub fn Shelf.own_blocks(self, file: SegmentFile, station: Str) -> List<Size> {
  @files[key(file)].own_blocks.get(station) else []
}

// Returns the station's readings from the file's blocks that mix stations.
pub fn Shelf.mixed_readings(self, file: SegmentFile, station: Str) -> List<Reading> {
  claim every disk: OnDisk {
    if @agrees_with(disk) {
      every next in result { disk.of(file.segment.id).has(next) }
    }
  }

  list = @files[key(file)].mixed.get(station) else return []
  list.map(entry => entry.reading(station))
}
