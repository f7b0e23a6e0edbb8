// The query command: merges each span's partition with its correction segments.
import io
import ./catalog { Segment }
import ./reading { Reading }
import ./segment_file { TimeRange }
import ./store { Store }

pub data Query { range: TimeRange, station: Text? }

// Prints the readings in time order. Spans don't overlap, so it holds one span's at a time.
pub fn print(store: Store, query: Query) {
  io.with_stdout(write => {
    for files in store.files().chunks_by(file => file.segment.id.start) {
      var found = List<Reading>()
      for file in files {
        if not query.may_match(store.catalog.span, file.segment) { continue }
        store.source(file).scan(query.range, next => {
          if query.station is none or query.station == next.station { found.push(next) }
        })
      }

      reading.sort_by_time(edit found)
      for next in found { write("{next}\n") }
    }
  })
}

// Returns false if the catalog alone shows that none of the segment's readings match.
fn Query.may_match(self, span: catalog.Span, segment: Segment) -> Bool {
  claim every next: Reading {
    if catalog.span_start(span, next.time) == segment.id.start
        and segment.stations.has(next.station)
        and @range.includes(next.time)
        and (@station is none or @station == next.station) {
      result
    }
  }

  start = segment.id.start
  if @station is some(station) and not segment.stations.has(station) { return false }
  if @range.to is some(to) and to <= start { return false }
  if @range.from is some(from) and catalog.has_ended(span, start, from) { return false }
  true
}
