// Works out what a batch's new readings add to which files. It uses no ports.
part proofs/filing

import time { Timestamp }
import ./catalog { Catalog, Segment, State, span_start }
import ./frames { Draft }
import ./reading { Reading }
import ./segment_file

// Readings for one open segment. `segment` is its entry in the catalog once the draft is written.
pub type Addition {
  pub readonly segment: Segment,
  pub readonly readings: List<Reading>,
  pub readonly draft: Draft,
}
  // The draft holds the readings, is for that segment's file, and is counted in its size.
  claim segment_file.holds(@draft.bytes, @readings)
  claim @draft.name == State.open.file_name(@segment.id) and @draft.name.starts_with("open/")
  claim @segment.size == @draft.start + @draft.bytes.size

// True if it goes after all that's committed to its segment, or starts one whose name is free.
pub spec fn Addition.continues(self, catalog: Catalog) -> Bool {
  (any earlier in catalog.open { earlier.id == @segment.id and earlier.size == @draft.start })
    or (@draft.start == 0
      and every other in catalog.open + catalog.sealed { other.id != @segment.id })
}

fn Addition.new(catalog: Catalog, start: Timestamp, take readings: List<Reading>) -> Addition {
  claim result.readings == old readings and result.segment.id.start == start
  claim result.continues(catalog)

  // If the catalog's entry was true of the file, the new entry is true of the longer file.
  claim every held: List<Reading> {
    if catalog.destination(start).describes(held) { result.segment.describes(held + old readings) }
  }

  var segment = catalog.destination(start)
  draft = segment_file.extend(edit segment, :open, readings)
  Addition { segment, readings, draft }
}

// Adds readings in blocks of their own.
fn Addition.add(edit self, readings: [Reading]) {
  claim @segment.id == old @segment.id and @draft.start == old @draft.start
  claim @readings == old @readings + readings

  more = segment_file.extend(edit @segment, :open, readings)
  proof segment_file.holds_both(@draft.bytes, @readings, more.bytes, readings)
  @draft.join(more)
  @readings.extend(readings)
}

// Readings as a file's blocks divide them. The same blocks make the same bytes.
pub type Blocks = List<List<Reading>>

// Returns an addition for each span's blocks, which are listed by the span's start.
pub fn plan_blocks(catalog: Catalog, spans: Map<Timestamp, Blocks>) -> List<Addition> {
  claim result.all_distinct(addition => addition.segment.id.start)
  claim every addition in result { addition.continues(catalog) }

  var additions = List<Addition>()
  for start, blocks in spans {
    invariant every done in additions { not _rest.has(done.segment.id.start) }
    invariant additions.all_distinct(done => done.segment.id.start)

    var addition = Addition(catalog, start, [])
    for block in blocks { addition.add(block) }
    additions.push(addition)
  }

  additions
}

// True if no identity is in two additions, or twice in one.
pub spec fn have_no_repeats(additions: [Addition]) -> Bool {
  (every addition in additions { addition.readings.all_distinct(next => next.identity()) })
    and every j in 0..additions.size {
      every i in 0..j {
        every a in additions[i].readings {
          every b in additions[j].readings { a.identity() != b.identity() }
        }
      }
    }
}

// Returns an addition for each span that has any of the readings.
pub fn plan(catalog: Catalog, readings: [Reading]) -> List<Addition> {
  // Each reading goes to one segment, which is of its own span, and nothing else goes there.
  claim every next in readings {
    any addition in result {
      addition.segment.id.start == span_start(catalog.span, next.time)
    }
  }

  claim result.all_distinct(addition => addition.segment.id.start)
  claim every addition in result {
    addition.readings
      == readings.filter(next => span_start(catalog.span, next.time) == addition.segment.id.start)
  }

  claim every addition in result { addition.continues(catalog) }

  // So no reading is left out, made up or doubled.
  claim every next in readings {
    any addition in result { addition.readings.has(next) }
  }

  claim every addition in result {
    every next in addition.readings { readings.has(next) }
  }

  claim if readings.all_distinct(next => next.identity()) { have_no_repeats(result) } by {
    prove every addition in result { addition.readings.all_distinct(next => next.identity()) } by {
      filter_has_no_repeats(
        readings,
        next => span_start(catalog.span, next.time) == addition.segment.id.start,
      )
    }
  }

  var additions = List<Addition>()
  groups = readings.group_by(next => span_start(catalog.span, next.time))
  for start, group in take groups { additions.push(Addition(catalog, start, group)) }
  additions
}
