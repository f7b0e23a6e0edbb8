// Checks files before a load acknowledges readings. A query stops at any damage to its span, so a
// reading there would be acknowledged and couldn't be read back.
import io
import ./frames

// Reading a whole span for every batch would be slow, so bytes that passed are trusted this long.
const trust_for = 1m

// `passed` says how many bytes of each file have had their checksums checked since that time.
pub type Inspector { passed: Map<Text, Size>, since: MonotonicTime }

pub fn Inspector.new() -> Inspector { Inspector { passed: Map(), since: Clock.monotonic() } }

// Fails if the file is missing, has fewer than `size` bytes or has a wrong checksum among them.
pub fn Inspector.check(edit self, folder: io.Folder, name: Str, size: Size) {
  if Clock.monotonic() - @since >= trust_for { self = Inspector() }

  var reader = frames.Reader.open(folder, name, start: @passed.get(name) else 0, end: size)
  while not reader.is_done() { _ = reader.read() }
  @passed[name] = size
}
