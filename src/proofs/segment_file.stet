part of segment_file

pub proof fn holds_nothing() {
  claim holds([], [])

  prove Layout { blocks: [] }.describes([], [])
}

// A file that's extended holds its old readings, and then the new ones.
pub proof fn holds_both(file: [u8], readings: [Reading], added: [u8], new_readings: [Reading]) {
  require holds(file, readings), holds(added, new_readings)
  claim holds(file + added, readings + new_readings)

  prove every first: Layout {
    every second: Layout {
      if first.describes(file, readings) and second.describes(added, new_readings) {
        Layout { blocks: first.blocks + second.blocks }.describes(
          file + added,
          readings + new_readings,
        )
      }
    }
  }
}

proof fn next_block(blocks: [StoredBlock], done: Int, query: Query) {
  require 0 <= done < blocks.size
  claim bytes_of(blocks)
    == bytes_of(blocks[..done]) + blocks[done].bytes() + bytes_of(blocks[done + 1..])
  claim query.among(readings_of(blocks[..done + 1]))
    == query.among(readings_of(blocks[..done])) + query.among(blocks[done].block.readings)
}
