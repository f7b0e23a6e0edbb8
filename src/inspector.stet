// Checks a span's files before a load adds to it. A query stops at a span that has any damage, so a
// reading that went there would be acknowledged and couldn't be read back.
import io
import ./catalog { Segment }
import ./frames
import ./segment_file { State }

// Reading a whole span for every batch would be slow, so bytes that passed are trusted this long.
const trust_for = 1m

// `passed` says how many bytes of each file have had their checksums checked since that time.
pub type Inspector { passed: Map<Text, Size>, since: MonotonicTime }

pub fn Inspector.new() -> Inspector { Inspector { passed: Map(), since: Clock.monotonic() } }

// Fails if the segment's file is missing, is cut short or has a wrong checksum.
pub fn Inspector.check(edit self, folder: io.Folder, state: State, segment: Segment) {
  if Clock.monotonic() - @since >= trust_for { self = Inspector() }

  name = state.file_name(segment.id)
  var reader = frames.Reader.open(folder, name, start: @passed.get(name) else 0, end: segment.size)
  while not reader.is_done() { _ = reader.read() }
  @passed[name] = segment.size
}
