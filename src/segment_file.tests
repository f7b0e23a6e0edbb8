import system { FakeDisk }
import ./reading { Value }

with Fs, Disk, FileInfo, FileControl = FakeDisk.new()

fn reading_at(nanos: Int) -> Reading {
  Reading {
    station: "KIL",
    sequence: u64(nanos),
    time: Timestamp.from_nanos(nanos),
    value: Value { bits: 0 },
  }
}

// Writes the batches one after another, and scans the file.
fn write_and_scan(batches: [List<Reading>], range: TimeRange) -> List<Reading> {
  var segment = Segment { id: SegmentId { start: Timestamp.from_nanos(0), number: 0 } }
  contents = batches.flat_map(batch => extend(edit segment, :open, batch).bytes)
  folder = io.Folder.open_or_create("store")
  folder.make_folders("open")
  folder.save(segment.file(:open).name(), contents)

  Source.open(folder, segment.file(:open)).select(Query { range })
}

test "a scan gives just the readings in its range" (times: List<List<u8>>, from: u8?, to: u8?) {
  range = TimeRange {
    from: from.map(nanos => Timestamp.from_nanos(nanos)),
    to: to.map(nanos => Timestamp.from_nanos(nanos)),
  }

  batches = times.map(batch => batch.map(nanos => reading_at(nanos)))
  wanted = times.flat_map(
    batch => batch.filter(n => (from else 0) <= n and (to is none or n < (to else 0)))
  )
  expect write_and_scan(batches, range) == wanted.map(nanos => reading_at(nanos))
}

test "a range may begin or end at the edge of a block" {
  readings = List.filled_by(2 * block_readings + 1, nanos => reading_at(nanos))
  from = each(block_readings - 1, block_readings)
  to = each(2 * block_readings, 2 * block_readings + 1)
  range = TimeRange { from: Timestamp.from_nanos(from), to: Timestamp.from_nanos(to) }
  expect write_and_scan([readings], range) == readings[from..to]
}
