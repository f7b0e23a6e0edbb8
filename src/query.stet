// The query command: merges each span's partition with its correction segments.
part proofs/query

import io
import ./catalog { OnDisk, Segment, SegmentFile, Span }
import ./reading { Reading }
import ./segment_file { Query, Source }
import ./store { Store }

// True if each file that was read gave its matching readings, as `Source.select` claims to.
spec fn reads_agree_with(disk: OnDisk) -> Bool {
  every Source.select(source, query) returned found {
    found == query.among(disk.of(source.segment.id))
  }
}

spec fn are_filed_rightly(files: [SegmentFile], span: Span, disk: OnDisk) -> Bool {
  every file in files { file.segment.covers(span, disk.of(file.segment.id)) }
}

// How many times the query should print a reading: once for each copy that's stored, if it matches.
spec fn times_wanted(next: Reading, query: Query, files: [SegmentFile], disk: OnDisk) -> Int {
  files.sum(file => query.among(disk.of(file.segment.id)).count_of(next))
}

spec fn is_in_time_order(readings: [Reading]) -> Bool {
  every j in 0..readings.size {
    every i in 0..j { readings[i].time <= readings[j].time }
  }
}

spec fn listing(readings: [Reading]) -> [u8] { readings.flat_map(next => "{next}\n".bytes) }

// Prints the readings in time order. Spans don't overlap, so it holds one span's at a time. The
// result names the readings that were printed, for the claims.
pub fn print(store: Store, query: Query) -> ProofOnly<List<Reading>> {
  claim never uses files except [files.read]
  claim if succeeds { io.printed() == listing(result) }
  claim every disk: OnDisk {
    if succeeds
        and reads_agree_with(disk)
        and are_filed_rightly(store.files_by_time(), store.catalog.span, disk) {
      is_in_time_order(result) and every next: Reading {
        result.count_of(next) == times_wanted(next, query, store.files_by_time(), disk)
      }
    }
  }

  files = store.files_by_time()
  var done = 0
  spec var shown: List<Reading> = []
  while done < files.size {
    invariant 0 <= done <= files.size
    invariant io.printed() == listing(shown)
    invariant every disk: OnDisk {
      if reads_agree_with(disk) and are_filed_rightly(files, store.catalog.span, disk) {
        every next: Reading {
          shown.count_of(next) == times_wanted(next, query, files[..done], disk)
        }
      }
    }

    invariant every disk: OnDisk {
      if reads_agree_with(disk) and are_filed_rightly(files, store.catalog.span, disk) {
        is_in_time_order(shown)
          and (done == files.size
            or every next in shown { next.time < files[done].segment.id.start })
      }
    }

    start = files[done].segment.id.start
    end = files.partition_point(file => file.segment.id.start <= start)
    found = find(store, files[done..end], query)
    prove every disk: OnDisk {
      if reads_agree_with(disk) and are_filed_rightly(files, store.catalog.span, disk) {
        lie_between(found, files, done, end)
      }
    } by {
      span_comes_next(found, files, done, end, store.catalog.span, disk)
    }

    print_lines(found)
    spec shown += found
    done = end
  }

  proof_only(shown)
}

// Returns the matching readings of one span's files.
fn find(store: Store, files: [SegmentFile], query: Query) -> List<Reading> {
  claim if succeeds { is_in_time_order(result) }
  claim every disk: OnDisk {
    if succeeds and reads_agree_with(disk) and are_filed_rightly(files, store.catalog.span, disk) {
      every next: Reading {
        result.count_of(next) == times_wanted(next, query, files, disk)
      }
    }
  }

  claim every disk: OnDisk {
    if succeeds and reads_agree_with(disk) and are_filed_rightly(files, store.catalog.span, disk) {
      are_in_spans(result, files, store.catalog.span)
    }
  }

  var found = List<Reading>()
  for file in files {
    invariant every disk: OnDisk {
      if reads_agree_with(disk) and are_filed_rightly(files, store.catalog.span, disk) {
        are_in_spans(found, files, store.catalog.span)
      }
    }

    if may_match(query, store.catalog.span, file.segment) {
      found.append(store.source(file).select(query))
    }
  }

  reading.sort_by_time(edit found)
  found
}

fn print_lines(readings: [Reading]) {
  claim if succeeds { io.printed() == listing(readings) }

  io.with_stdout(write => for next in readings { write("{next}\n") })
}

// Returns false if the catalog alone shows that none of the segment's readings match.
fn may_match(query: Query, span: Span, segment: Segment) -> Bool {
  claim every next: Reading {
    if catalog.is_in_span(span, segment.id.start, next.time)
        and segment.stations.has(next.station)
        and query.matches(next) {
      result
    }
  }

  start = segment.id.start
  if query.station is some(station) and not segment.stations.has(station) { return false }
  if query.range.to is some(to) and to <= start { return false }
  if query.range.from is some(from) and catalog.has_ended(span, start, from) { return false }
  true
}
