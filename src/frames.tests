import system { FakeDisk }

with Fs, Disk, FileInfo, FileControl = FakeDisk.new()

fn draft_of(payloads: [List<u8>]) -> Draft {
  var draft = Draft("file")
  for payload in payloads { draft.add(payload) }
  draft
}

// Saves the bytes as `name`, and reads the frames in the first `end` of them.
fn read_back(contents: [u8], end: Size, name: Str = "file") -> List<List<u8>> {
  folder = io.Folder.open_or_create("store")
  folder.save(name, contents)
  var reader = Reader.open(folder, name, end: end), payloads = List<List<u8>>()
  while not reader.is_done() { payloads.push(reader.read()) }
  payloads
}

test "frames read back, whatever follows them" (payloads: List<List<u8>>, torn_end: List<u8>) {
  draft = draft_of(payloads)
  expect read_back(draft.bytes + torn_end, draft.end()) == payloads
}

test "a flipped bit or a cut anywhere is damage" {
  draft = draft_of([[1, 2, 3], [], [4]])
  for at in 0..draft.end() {
    expect read_back(draft.bytes[..at], draft.end()) fails Damaged { .. }
    for bit in 0..8 {
      var flipped = copy draft.bytes
      flipped[at] ^= 1 << bit
      expect read_back(flipped, draft.end()) fails Damaged { .. }
    }
  }
}

test "zeros, and frames from another file or offset, are damage" {
  draft = draft_of([[1, 2, 3]])
  expect read_back([0; 24], 24) fails Damaged { .. }
  expect read_back(draft.bytes, draft.end(), name: "other") fails Damaged { .. }
  expect read_back(draft.bytes + draft.bytes, 2 * draft.end()) fails Damaged { .. }
}

// Stores on disk depend on these bytes. The checksum was worked out by another program.
test "a frame's layout doesn't change" {
  expect draft_of([[7, 9]]).bytes == [2, 0, 0, 0, 0, 0, 0, 0, 0xba, 0x4, 0xc4, 0xe3, 7, 9]
}
