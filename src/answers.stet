// The lines that a load answers a batch with. It uses no ports.
import ./ledger { Verdict }
import ./reading { Reading }

// Readings that share a line, by their positions in the batch.
data Run { first: Size, last: Size }

// True if the runs follow one another, and take in each of `count` readings once.
spec fn divides(runs: [Run], count: Int) -> Bool {
  (every run in runs { run.first <= run.last < count })
    and (every at in 1..runs.size { runs[at].first == runs[at - 1].last + 1 })
    and if runs.is_empty() {
      count == 0
    } else {
      runs[0].first == 0 and runs[runs.size - 1].last == count - 1
    }
}

// True if the reading at `at` belongs on the line of the one before it.
spec fn shares_line(batch: [Reading], verdicts: [Verdict], at: Int) -> Bool {
  0 < at < min(batch.size, verdicts.size)
    and batch[at].station == batch[at - 1].station
    and batch[at].sequence == batch[at - 1].sequence + 1
    and (verdicts[at - 1], verdicts[at]) is (:stored, :stored) | (:duplicate, :duplicate)
}

// True if the runs end just where they have to.
spec fn are_longest(runs: [Run], batch: [Reading], verdicts: [Verdict]) -> Bool {
  every run in runs {
    not shares_line(batch, verdicts, run.first)
      and every at in run.first + 1..=run.last { shares_line(batch, verdicts, at) }
  }
}

// True if each number that a station would clear, on reading the run's line, is that of a reading
// that it sent and that got that verdict.
spec fn is_safe_to_clear(run: Run, batch: [Reading], verdicts: [Verdict]) -> Bool {
  max(run.first, run.last) < min(batch.size, verdicts.size)
    and every number in batch[run.first].sequence..=batch[run.last].sequence {
      any at in run.first..=run.last {
        batch[at].station == batch[run.first].station
          and batch[at].sequence == number
          and verdicts[at] == verdicts[run.first]
      }
    }
}

// A higher number isn't enough, since the station would clear those in the gap from its buffer.
fn is_next(earlier: Reading, later: Reading) -> Bool {
  later.station == earlier.station and earlier.sequence.checked_add(1) == later.sequence
}

fn find_runs(batch: [Reading], verdicts: [Verdict], in_ranges: Bool) -> List<Run> {
  require verdicts.size == batch.size
  claim divides(result, batch.size)
  claim if in_ranges {
    are_longest(result, batch, verdicts)
  } else {
    every run in result { run.first == run.last }
  }

  claim every run in result { is_safe_to_clear(run, batch, verdicts) }

  var runs = List<Run>()
  for at, verdict in verdicts {
    invariant divides(runs, at)
    invariant every run in runs {
      verdicts[run.last] == verdicts[run.first]
        and batch[run.last].station == batch[run.first].station
    }

    if in_ranges
        and at > 0
        and verdict is not :conflict(_)
        and verdict == verdicts[at - 1]
        and is_next(batch[at - 1], batch[at]) {
      runs[runs.size - 1].last = at
    } else {
      runs.push(Run { first: at, last: at })
    }
  }

  runs
}

// The verdict comes last on an answer's line, so a line that a kill cuts short acknowledges
// nothing.
spec fn answer_to(run: Run, batch: [Reading], verdicts: [Verdict]) -> [u8] {
  first = batch.get(run.first) else return []
  last = batch.get(run.last) else return []
  verdict = verdicts.get(run.first) else return []
  word = match verdict {
    :stored => "stored"
    :duplicate => "duplicate"
    :conflict(_) => "conflict"
  }

  "{first.station},{first.sequence}".bytes
    + (if run.first == run.last { [] } else { "-{last.sequence}".bytes })
    + [',']
    + word.bytes
    + ['\n']
}

// True if each reading is answered once, in order, with its own verdict.
pub spec fn are_right(
  printed: [u8],
  batch: [Reading],
  verdicts: [Verdict],
  in_ranges: Bool,
) -> Bool {
  any runs: List<Run> {
    divides(runs, batch.size)
      and printed == runs.flat_map(run => answer_to(run, batch, verdicts))
      and (every run in runs { is_safe_to_clear(run, batch, verdicts) })
      and if in_ranges {
        are_longest(runs, batch, verdicts)
      } else {
        every run in runs { run.first == run.last }
      }
  }
}

pub fn text(batch: [Reading], verdicts: [Verdict], in_ranges: Bool) -> Text {
  require verdicts.size == batch.size
  claim are_right(result.bytes, batch, verdicts, in_ranges)

  runs = find_runs(batch, verdicts, in_ranges)
  var lines = ""
  for done, run in runs {
    invariant lines.bytes == runs[..done].flat_map(earlier => answer_to(earlier, batch, verdicts))

    lines.add("{batch[run.first].station},{batch[run.first].sequence}")
    if run.last != run.first { lines.add("-{batch[run.last].sequence}") }
    match verdicts[run.first] {
      :stored => lines.add(",stored\n")
      :duplicate => lines.add(",duplicate\n")
      :conflict(_) => lines.add(",conflict\n")
    }
  }

  lines
}
