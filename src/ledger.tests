fn reading(key: Str, minute: Int = 0, value: Int = 0) -> Reading {
  Reading.parse("{key},2027-01-06T06:{minute.zero_pad(2)}:00Z,{value}") catch _ {
    panic("that's a reading")
  }
}

test "a low number that fills a gap is new, and so is another station's" {
  var ledger = Ledger()
  _ = ledger.judge([reading("KIL,1"), reading("KIL,9")])
  late = [reading("KIL,5"), reading("KIL,0"), reading("MLO,9")]
  expect ledger.judge(late) == Judgment { verdicts: [:stored, :stored, :stored], fresh: late }
}

test "the first version stands, even within a batch" {
  first = reading("KIL,1")
  conflict = Verdict.conflict(first.contents())
  var ledger = Ledger()
  expect ledger.judge([first, reading("KIL,1", value: 2), reading("KIL,1", minute: 2), first])
    == Judgment { verdicts: [:stored, conflict, conflict, :duplicate], fresh: [first] }
}
