// Tells new readings from resends. It goes by each reading's exact identity, and never by a
// station's highest number, so a number that fills a gap is new.
import ./reading { Contents, Identity, Reading }

// A conflict holds what's stored under that identity, which stays as it is.
pub type Verdict = stored | duplicate | conflict(Contents)

// The stored readings that a load knows of.
pub type Ledger { pub readonly known: Map<Identity, Contents> = Map() }

pub fn Ledger.new() -> Ledger { Ledger {} }

// There's a verdict for each reading of a batch, and `fresh` has the ones to store.
pub data Judgment { verdicts: List<Verdict> = [], fresh: List<Reading> = [] }

fn Ledger.judge_one(edit self, reading: Reading) -> Verdict {
  identity = reading.identity()
  if @known.get(identity) is some(stored) {
    return if stored == reading.contents() { :duplicate } else { :conflict(stored) }
  }

  @known[identity] = reading.contents()
  :stored
}

// Judges the readings in order, so a batch may resend its own.
pub fn Ledger.judge(edit self, batch: [Reading]) -> Judgment {
  var verdicts = List<Verdict>(), fresh = List<Reading>()
  for reading in batch {
    verdict = @judge_one(reading)
    if verdict is :stored { fresh.push(reading) }
    verdicts.push(verdict)
  }

  Judgment { verdicts, fresh }
}
