// Sorts out by station the segments that a load keeps coming back to. Without that, stations that
// resend one after another would each have it read all the others' readings. It uses no ports.
import ./catalog { OnDisk, SegmentFile, SegmentId, State }
import ./reading { Contents, Reading }

// Sorting a file out costs about as much as reading it twice, so a few resends don't call for it.
const plain_visits = 2

// A file that isn't needed for this long is forgotten, so that a load can run for months.
const keep_for = 1m

// `size` is how many readings it keeps, at 32 bytes each. At `capacity` it takes on no more files.
pub type Shelf {
  files: Map<(SegmentId, State), Sorted> = Map(),
  pub readonly size: Int = 0,
  capacity: Size,
}

// A segment's entry changes as its file grows, so that can't be the key.
fn key(file: SegmentFile) -> (SegmentId, State) { (file.segment.id, file.state) }

// What's in a file's first `end` bytes. A file only grows, so this can only be incomplete.
data Sorted {
  visits: Int = 0,
  last_visit: MonotonicTime,
  end: Size = 0,

  // Where the blocks begin that have just one station's readings, and so are cheap to read again.
  own_blocks: Map<Text, List<Size>> = Map(),

  // The readings of all other blocks, and how many those are.
  kept: Map<Text, List<Kept>> = Map(),
  size: Int = 0,
}

data Kept { sequence: u64, contents: Contents }

fn Kept.reading(self, station: Str) -> Reading {
  Reading { station, sequence: @sequence, time: @contents.time, value: @contents.value }
}

spec fn Sorted.is_within(self, held: [Reading]) -> Bool {
  every station, list in @kept {
    every kept in list { held.has(kept.reading(station)) }
  }
}

// True if each reading that's kept really is in its segment.
pub spec fn Shelf.agrees_with(self, disk: OnDisk) -> Bool {
  every (id, _), sorted in @files { sorted.is_within(disk.of(id)) }
}

pub fn Shelf.new(capacity: Size = 50_000_000) -> Shelf { Shelf { capacity } }

pub fn Shelf.forget_idle(edit self, now: MonotonicTime) {
  claim every disk: OnDisk {
    if (old self).agrees_with(disk) { @agrees_with(disk) }
  }

  @files.retain((_, sorted) => now - sorted.last_visit < keep_for)
  @size = 0
  for _, sorted in @files { @size += sorted.size }
}

// Notes that a file is needed. Returns how far it's sorted out, or none if it's to be read plainly.
pub fn Shelf.visit(edit self, file: SegmentFile, now: MonotonicTime) -> Size? {
  claim every disk: OnDisk {
    if (old self).agrees_with(disk) { @agrees_with(disk) }
  }

  edit sorted = @files.get_or_insert(key(file), Sorted { last_visit: now })
  sorted.visits += 1
  sorted.last_visit = now
  is_worth_it = sorted.visits > plain_visits and @size < @capacity
  if sorted.end > 0 or is_worth_it { sorted.end } else { none }
}

// Sorts out a visited file's next block, which ends at `end`.
pub fn Shelf.add(edit self, file: SegmentFile, block: [Reading], end: Size) {
  claim every disk: OnDisk {
    if (old self).agrees_with(disk) and every next in block { disk.of(file.segment.id).has(next) } {
      @agrees_with(disk)
    }
  }

  edit sorted = @files[key(file)]
  if block.first() is some(first) and block.all(next => next.station == first.station) {
    sorted.own_blocks.get_or_insert(first.station, []).push(sorted.end)
  } else {
    sorted.keep(block)
    @size += block.size
  }

  sorted.end = end
}

fn Sorted.keep(edit self, block: [Reading]) {
  claim every disk: OnDisk {
    every id: SegmentId {
      if (old self).is_within(disk.of(id)) and every next in block { disk.of(id).has(next) } {
        @is_within(disk.of(id))
      }
    }
  }

  for next in block {
    invariant every disk: OnDisk {
      every id: SegmentId {
        if (old self).is_within(disk.of(id)) and every sent in block { disk.of(id).has(sent) } {
          @is_within(disk.of(id))
        }
      }
    }

    kept = Kept { sequence: next.sequence, contents: next.contents() }
    @kept.get_or_insert(next.station, []).push(kept)
  }

  @size += block.size
}

// Returns where a visited file's blocks begin that have only this station's readings.
pub fn Shelf.own_blocks(self, file: SegmentFile, station: Str) -> List<Size> {
  @files[key(file)].own_blocks.get(station) else []
}

// Returns the station's readings from the file's other blocks.
pub fn Shelf.kept(self, file: SegmentFile, station: Str) -> List<Reading> {
  claim every disk: OnDisk {
    if @agrees_with(disk) {
      every next in result { disk.of(file.segment.id).has(next) }
    }
  }

  list = @files[key(file)].kept.get(station) else return []
  list.map(kept => kept.reading(station))
}
