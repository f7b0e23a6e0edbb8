// The query command: merges each span's partition with its correction segments.
import io
import ./catalog { Segment }
import ./reading { Reading }
import ./segment_file { Query }
import ./store { Store }

// Prints the readings in time order. Spans don't overlap, so it holds one span's at a time.
pub fn print(store: Store, query: Query) {
  io.with_stdout(write => {
    for files in store.files().chunks_by(file => file.segment.id.start) {
      var found = List<Reading>()
      for file in files {
        if not may_match(query, store.catalog.span, file.segment) { continue }
        found.append(store.source(file).select(query))
      }

      reading.sort_by_time(edit found)
      for next in found { write("{next}\n") }
    }
  })
}

// Returns false if the catalog alone shows that none of the segment's readings match.
fn may_match(query: Query, span: catalog.Span, segment: Segment) -> Bool {
  claim every next: Reading {
    if catalog.span_start(span, next.time) == segment.id.start
        and segment.stations.has(next.station)
        and query.matches(next) {
      result
    }
  }

  start = segment.id.start
  if query.station is some(station) and not segment.stations.has(station) { return false }
  if query.range.to is some(to) and to <= start { return false }
  if query.range.from is some(from) and catalog.has_ended(span, start, from) { return false }
  true
}
