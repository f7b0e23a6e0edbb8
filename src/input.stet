// Divides a load's input into batches of whole lines.
import crc
import io
import tasks

// A batch ends at this much input, or this long after its first line, so a slow sender is answered
// promptly and a fast one shares each sync among many readings.
const batch_bytes = 4 << 20
const batch_wait = 100ms

// A file can be read twice, and a pipe or a terminal can't.
pub type Input = file(io.File) | stream(io.Reader)

// The input is a file, and it was overwritten or cut short while it was being read.
pub data InputChanged {}

// Opens standard input if there's no path.
pub fn Input.open(path: Path?) -> Input {
  opened = if path is some(named) { some(io.open(named)) } else { io.open_stdin() }
  file = take opened else return :stream(io.stdin())
  if file.stat().kind == :file { :file(file) } else { :stream(file.into_reader()) }
}

// Passes on each batch, which ends with a newline. Returns what follows the last one.
pub fn Input.each_batch<E>(take self, handle: fn([u8]) fails E) -> List<u8> {
  match take self {
    :file(file) => each_unchanged(file, handle)
    :stream(reader) => each_arrival(reader, handle)
  }
}

data Fingerprint { size: Size, checksum: u64 }

fn Fingerprint.of(lines: [u8]) -> Fingerprint {
  Fingerprint { size: lines.size, checksum: crc.crc64(0, lines) }
}

// If a file is overwritten between two reads, a line could get its start from one version and its
// end from the other. So it's read through first, and a batch is passed on only if it reads the
// same again. The file's time is no guide, since adding to it changes that too.
fn each_unchanged<E>(file: io.File, handle: fn([u8]) fails E) -> List<u8> {
  var batches = List<Fingerprint>(), at = 0
  rest = each_arrival(
    file.reader(),
    lines => batches.push(Fingerprint.of(lines)),
  ) catch io.Error { reason: :busy, .. } {
    fail InputChanged {}  // That's how a Reader says that its file has become shorter.
  }

  for batch in batches {
    lines = file.read_exact(at, batch.size) else fail InputChanged {}
    if Fingerprint.of(lines) != batch { fail InputChanged {} }
    handle(lines)
    at += batch.size
  }

  rest
}

fn each_arrival<E>(take input: io.Reader, handle: fn([u8]) fails E) -> List<u8> {
  while fill_batch(edit input) is some(size) {
    handle(input.buffered()[..size])
    input.skip(size)
  }

  input.buffered()
}

// Buffers the next whole lines and returns their size, or none at the end of the input.
fn fill_batch(edit input: io.Reader) -> Size? {
  var searched = 0
  while not input.buffered()[searched..].has('\n') {
    searched = input.buffered().size
    if input.fill(searched + 1) == searched { return none }
  }

  _ = tasks.limit_waits(batch_wait, () => input.fill(batch_bytes)) catch io.Error {
    reason: :busy | :canceled,
    ..,
  } {
    0
  }  // What has arrived is still buffered.

  1 + (input.buffered().find_last('\n') else panic("a newline was buffered"))
}
