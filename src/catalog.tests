fn at(text: Str) -> Timestamp {
  Timestamp.parse(text) catch _ { panic("that's a time") }
}

test "a span includes its first instant and not its end" {
  expect span_start(3600, at("2027-01-06T06:00:00Z")) == at("2027-01-06T06:00:00Z")
  expect span_start(3600, at("2027-01-06T06:59:59.999999999Z")) == at("2027-01-06T06:00:00Z")
  expect span_start(86_400, at("1969-12-31T23:59:59.5Z")) == at("1969-12-31T00:00:00Z")
}

test "the first and last times have a span, however long that is" (span: Span) {
  first = at("0000-01-01T00:00:00Z")
  last = at("9999-12-31T23:59:59.999999999Z")
  expect span_start(span, first) == first
  expect 0 <= seconds_of(last) - seconds_of(span_start(span, last)) < span
}

test "readings go to the partition until it's sealed, and then to each correction in turn" {
  start = at("2027-01-06T06:00:00Z")
  var catalog = Catalog { span: 3600 }
  for kind in ["partition", "correction-1", "correction-2"] {
    segment = Segment { ..catalog.destination(start), size: 99 }
    expect "{segment.id}" == "2027-01-06T060000Z.{kind}"
    catalog.put_open(segment)
    expect catalog.destination(start) == segment
    catalog.sealed.append(replace(edit catalog.open, []))
  }

  expect catalog.destination(at("2027-01-06T05:00:00Z")).id.number == 0
}

test "a segment records each station's range of numbers" {
  var segment = Catalog { span: 3600 }.destination(at("2027-01-06T06:00:00Z"))
  for key in ["KIL,5", "KIL,9", "MLO,1", "KIL,2"] {
    segment.record(Reading.parse("{key},2027-01-06T06:00:00Z,0"))
  }

  expect segment.stations.get("KIL") == Holding { lowest: 2, highest: 9, count: 3 }
  expect segment.count() == 4
}

fn segment_of(numbers: [u8]) -> Segment {
  var segment = Catalog { span: 3600 }.destination(at("2027-01-06T06:00:00Z"))
  for number in numbers {
    segment.record(Reading.parse("S{number % 3},{number},2027-01-06T06:00:00Z,0"))
  }

  segment
}

test "a segment that's only added to has only grown" (first: List<u8>, added: List<u8>) {
  earlier = segment_of(first)
  later = segment_of(first + added)
  expect has_only_grown([earlier], [later], []) and has_only_grown([earlier], [], [later])
  expect has_only_grown([later], [earlier], []) == added.is_empty()
}

test "only a segment's name counts as unlisted" {
  catalog = Catalog { span: 3600, sealed: [segment_of([])] }
  listed = "2027-01-06T060000Z.partition"
  others: List<Text> = [listed, "notes.txt", "{listed}.bak", ".{listed}.1f.saving~", "._{listed}"]
  expect catalog.first_unlisted(others) is none

  unlisted = each("2027-01-06T070000Z.partition", "2027-01-06T060000Z.correction-12")
  expect catalog.first_unlisted(others + [unlisted]) == unlisted
}
