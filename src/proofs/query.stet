part of query

spec fn are_in_spans(readings: [Reading], files: [SegmentFile], span: Span) -> Bool {
  every next in readings {
    any file in files { catalog.is_in_span(span, file.segment.id.start, next.time) }
  }
}

// True if the readings are from the start of one file's span up to that of another, if there is
// one.
spec fn lie_between(readings: [Reading], files: [SegmentFile], from: Int, to: Int) -> Bool {
  0 <= from < to <= files.size and every next in readings {
    files[from].segment.id.start <= next.time
      and (to == files.size or next.time < files[to].segment.id.start)
  }
}

// One span's readings come after those of the spans before it, and before those of the rest.
proof fn span_comes_next(
  found: [Reading],
  files: [SegmentFile],
  from: Int,
  to: Int,
  span: Span,
  disk: OnDisk,
) {
  require 0 <= from < to <= files.size, are_filed_rightly(files, span, disk)
  require every file in files[from..to] { file.segment.id.start == files[from].segment.id.start }
  require to == files.size or files[from].segment.id.start < files[to].segment.id.start
  require are_in_spans(found, files[from..to], span)
  claim lie_between(found, files, from, to)

  // Spans are aligned, so the next one starts after every time in this one.
  if to < files.size {
    later = files[to].segment.id.start
    prove every next in found { next.time < later } by {
      catalog.spans_are_apart(span, files[from].segment.id.start, next.time, later)
    }
  }
}
