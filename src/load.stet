// The load command: stores its input a batch at a time, and answers each line.
import io
import ./answers
import ./input { Input }
import ./reading { Reading }
import ./store { Store }

pub data Tally { stored: Int = 0, duplicate: Int = 0, conflict: Int = 0, malformed: Int = 0 }

pub Tally is Shown {
  fn text(self) -> Text {
    "{@stored} stored, {@duplicate} duplicate, {@conflict} in conflict, {@malformed} malformed"
  }
}

data Batch { readings: List<Reading> = [], line_numbers: List<Int> = [] }

pub fn load(take store: Store, take input: Input, in_ranges: Bool) -> Tally {
  var tally = Tally {}, line_number = 0
  rest = input.each_batch(lines => {
    batch = parse_batch(lines, edit line_number, edit tally)
    if not batch.readings.is_empty() { store_and_answer(edit store, batch, in_ranges, edit tally) }
  })

  // A sender that was cut off may have left 12 of 12.75. If that were stored, the true reading
  // would be refused as a conflict.
  if not rest.trim().is_empty() {
    refuse_line(line_number + 1, "the line has no newline, so it may be cut short", edit tally)
  }

  tally
}

fn parse_batch(lines: [u8], edit line_number: Int, edit tally: Tally) -> Batch {
  var batch = Batch {}
  for raw_line in lines[..lines.size - 1].split('\n') {
    line_number += 1
    var line = raw_line.trim()
    while line.strip_prefix("\u{feff}") is some(rest) { line = rest.trim() }
    if line.is_empty() { continue }
    reading = Reading.parse(line) catch problem {
      refuse_line(line_number, problem.message, edit tally)
      continue
    }

    batch.readings.push(reading)
    batch.line_numbers.push(line_number)
  }

  batch
}

fn refuse_line(line_number: Int, reason: Str, edit tally: Tally) {
  tally.malformed += 1
  io.print_error("tremor: line {line_number}: {reason}")
}

fn store_and_answer(edit store: Store, batch: Batch, in_ranges: Bool, edit tally: Tally) {
  // Each reading is answered, in order, with its own verdict, and only once the batch is stored.
  claim if succeeds { io.write_stdout.calls.size == 1 }
  claim before io.write_stdout(printed) {
    any Store.add(_, sent) returned verdicts {
      sent == batch.readings
        and verdicts.size == sent.size
        and answers.are_right(printed, sent, verdicts, in_ranges)
    }
  }

  // Every conflict counts toward the exit code.
  claim if succeeds {
    any Store.add(_, _) returned verdicts {
      tally.conflict == old tally.conflict + verdicts.count(verdict => verdict is :conflict(_))
    }
  }

  verdicts = store.add(batch.readings)
  for at, verdict in verdicts {
    invariant tally.conflict
      == old tally.conflict + verdicts[..at].count(done => done is :conflict(_))

    match verdict {
      :stored => tally.stored += 1
      :duplicate => tally.duplicate += 1
      :conflict(contents) => {
        tally.conflict += 1
        sent = batch.readings[at]
        kept = Reading { ..sent, time: contents.time, value: contents.value }
        io.print_error("tremor: line {batch.line_numbers[at]}: refused {sent} and kept {kept}")
      }
    }
  }

  io.write_stdout(answers.text(batch.readings, verdicts, in_ranges))
}
