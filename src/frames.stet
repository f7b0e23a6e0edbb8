// Every file in a store is a run of frames. A frame is its payload's size (8 bytes), a CRC-32C
// (4 bytes) and the payload, with numbers in little-endian order.
import bytes { Bytes }
import crc
import io

const header_size = 12

// A file isn't what the store wrote. `file` is its name in the store's folder.
pub data Damaged { file: Text, problem: Text }

pub Damaged is Shown {
  fn text(self) -> Text { "{@file} is damaged: {@problem}" }
}

// The file's name and the frame's offset count, so that a frame is only valid where it was written.
fn checksum(name: Str, at: Int, payload: [u8]) -> u32 {
  crc.crc32c(crc.crc32c(0, "{name} {at} {payload.size}"), payload)
}

pub fn framed_size(payload: [u8]) -> Size { header_size + payload.size }

// True if the bytes are one whole frame. What its checksum has to be is left to the tests.
pub spec fn is_frame(frame: [u8]) -> Bool {
  frame.size >= 12 and little_endian(frame[..8]) == frame.size - 12
}

// True if the bytes are one whole frame, whose payload is the value's encoding.
pub spec fn spells<T: Bytes<bytes.Anywhere>>(frame: [u8], value: T) -> Bool {
  is_frame(frame) and bytes.spells(frame[12..], value)
}

// Frames that are to go in the file `name`, from offset `start` on.
pub type Draft { pub readonly name: Text, pub readonly start: Size, pub readonly bytes: List<u8> }

pub fn Draft.new(name: Str, start: Size = 0) -> Draft { Draft { name, start, bytes: [] } }

pub fn Draft.end(self) -> Size { @start + @bytes.size }

pub fn Draft.add(edit self, payload: [u8]) {
  claim @name == old @name and @start == old @start
  claim (old @bytes).is_prefix_of(@bytes)
  claim is_frame(@bytes[old @bytes.size..]) and @bytes[old @bytes.size + 12..] == payload

  sum = checksum(@name, @end(), payload)
  @bytes.put_le64(u64(payload.size))
  @bytes.put_le32(sum)
  @bytes.extend(payload)
}

// Adds the frames of a draft that begins where this one ends.
pub fn Draft.join(edit self, next: Draft) {
  require next.name == @name and next.start == @end()

  @bytes.extend(next.bytes)
}

// Reads the frames between two offsets. What follows them was never committed, and is ignored.
pub type Reader {
  pub readonly file: io.File,
  name: Text,
  pub readonly at: Size,
  pub readonly end: Size,
}

// Without `end`, it reads the whole file.
pub fn Reader.open(folder: io.Folder, name: Str, start: Size = 0, end: Size? = none) -> Reader {
  claim if succeeds {
    result.file.name == folder.name_of(name)
      and result.at == start
      and (end is none or result.end == end)
  }

  file = folder.open(name) catch io.Error { reason: :missing, .. } {
    fail Damaged { file: name, problem: "it's missing" }
  }

  size = file.size()
  reader = Reader { file, name, at: start, end: end else size }
  if size < reader.end { fail reader.damaged("it's cut short") }
  reader
}

pub fn Reader.is_done(self) -> Bool { @at >= @end }

pub fn Reader.damaged(self, problem: Str) -> Damaged { Damaged { file: @name, problem } }

// Returns the next frame's payload.
pub fn Reader.read(edit self) -> List<u8> {
  claim @file.name == old @file.name and @end == old @end
  claim every contents: List<u8> {
    every frame: List<u8> {
      if succeeds
          and io.holds(@file.name, contents)
          and is_frame(frame)
          and appears_at(contents, frame, old @at) {
        result == frame[12..] and @at == old @at + frame.size
      }
    }
  }

  start = @at
  header = @take_bytes(header_size)
  payload = @take_bytes(header.load_le64(0))
  if header.load_le32(8) != checksum(@name, start, payload) {
    fail @damaged("the checksum at byte {start} is wrong")
  }

  payload
}

pub fn Reader.read_value<T: Bytes<bytes.Anywhere> + Owned>(edit self) -> T {
  claim @file.name == old @file.name and @end == old @end
  claim every contents: List<u8> {
    every frame: List<u8> {
      every value: T {
        if succeeds
            and io.holds(@file.name, contents)
            and spells(frame, value)
            and appears_at(contents, frame, old @at)
            and bytes.is_lossless<T>() {
          bytes.is_copy(some(result), value) and @at == old @at + frame.size
        }
      }
    }
  }

  start = @at
  payload = @read()
  bytes.try_decode<T>(payload) else fail @damaged("this version can't read what's at byte {start}")
}

pub fn Reader.seek(edit self, at: Size) { @at = at }

pub fn Reader.skip(edit self, size: u64) {
  if size > @end - @at { fail @damaged("a frame at byte {@at} runs past its end") }
  @at += Int(size)
}

fn Reader.take_bytes(edit self, size: u64) -> List<u8> {
  start = @at
  @skip(size)  // This comes first, so that a damaged size allocates nothing.
  @file.read_exact(start, @at - start) else fail @damaged("it's cut short")
}
