import ./samples { reading }

test "a low number that fills a gap is new, and so is another station's" {
  var ledger = Ledger()
  _ = ledger.judge([reading("KIL,1"), reading("KIL,9")])
  late = [reading("KIL,5"), reading("KIL,0"), reading("MLO,9")]
  expect ledger.judge(late) == Judgment { verdicts: [:stored, :stored, :stored], fresh: late }
}

test "the first version stands, even within a batch" {
  first = reading("KIL,1")
  conflict = Verdict.conflict(first.contents())
  var ledger = Ledger()
  expect ledger.judge([first, reading("KIL,1", value: 2), reading("KIL,1", "06:32"), first])
    == Judgment { verdicts: [:stored, conflict, conflict, :duplicate], fresh: [first] }
}

test "a segment is recalled only for numbers in its range, and again only if it has grown" {
  stored = [reading("KIL,3"), reading("KIL,7"), reading("MLO,1")]
  var segment = Segment { id: SegmentId { start: stored[0].time, number: 0 } }, ledger = Ledger()
  for each_one in stored { segment.record(each_one) }
  outside = Wanted([reading("KIL,8"), reading("KIL,2"), reading("AHU,5")])
  expect ledger.stations_to_recall(segment, outside).is_empty()

  inside = Wanted([reading("KIL,8"), reading("KIL,{each(3, 5, 7)}"), reading("KIL,2")])
  expect ledger.stations_to_recall(segment, inside).keys() == ["KIL"]
  for at in [0, 0] { ledger.recall(segment.id, stored[at]) }
  expect ledger.stations_to_recall(segment, inside).keys() == ["KIL"]
  ledger.recall(segment.id, stored[1])
  expect ledger.stations_to_recall(segment, inside).is_empty()

  segment.record(reading("KIL,4"))
  expect ledger.stations_to_recall(segment, inside).keys() == ["KIL"]
}

test "recalling an identity again neither replaces nor counts it" {
  first = reading("KIL,1")
  var segment = Segment { id: SegmentId { start: first.time, number: 0 } }, ledger = Ledger()
  for each_one in [first, reading("KIL,2")] { segment.record(each_one) }
  ledger.recall(segment.id, first)
  ledger.recall(segment.id, reading("KIL,1", value: 2))
  expect ledger.judge([first]).verdicts == [:duplicate]
  expect ledger.stations_to_recall(segment, Wanted([reading("KIL,2")])).keys() == ["KIL"]
}

test "a ledger forgets past its capacity, but has room for twice the largest batch" {
  var ledger = Ledger(capacity: 3), sizes = List<Int>(), next = 0
  for count in [1, 1, 1, 1, 5, 5, 1] {
    _ = ledger.judge(List.filled_by(count, n => reading("KIL,{next + n}")))
    next += count
    ledger.forget_if_full()
    sizes.push(ledger.known.size)
  }

  expect sizes == [1, 2, 3, 0, 5, 10, 0]
}
