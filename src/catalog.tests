fn at(text: Str) -> Timestamp {
  Timestamp.parse(text) catch _ { panic("that's a time") }
}

test "a span includes its first instant and not its end" {
  expect span_start(3600, at("2027-01-06T06:00:00Z")) == at("2027-01-06T06:00:00Z")
  expect span_start(3600, at("2027-01-06T06:59:59.999999999Z")) == at("2027-01-06T06:00:00Z")
  expect span_start(86_400, at("1969-12-31T23:59:59.5Z")) == at("1969-12-31T00:00:00Z")
}

test "the first and last times have a span, however long that is" (span: Span) {
  first = at("0000-01-01T00:00:00Z")
  last = at("9999-12-31T23:59:59.999999999Z")
  expect span_start(span, first) == first
  expect 0 <= seconds_of(last) - seconds_of(span_start(span, last)) < span
}

test "readings go to the partition until it's sealed, and then to each correction in turn" {
  start = at("2027-01-06T06:00:00Z")
  var catalog = Catalog { span: 3600 }
  for kind in ["partition", "correction-1", "correction-2"] {
    segment = Segment { ..catalog.destination(start), size: 99 }
    expect "{segment.id}" == "2027-01-06T060000Z.{kind}"
    catalog.put_open(segment)
    expect catalog.destination(start) == segment
    catalog.sealed.append(replace(edit catalog.open, []))
  }

  expect catalog.destination(at("2027-01-06T05:00:00Z")).id.number == 0
}

test "a segment records each station's range of numbers" {
  var segment = Catalog { span: 3600 }.destination(at("2027-01-06T06:00:00Z"))
  for key in ["KIL,5", "KIL,9", "MLO,1", "KIL,2"] {
    segment.record(Reading.parse("{key},2027-01-06T06:00:00Z,0"))
  }

  expect segment.stations.get("KIL") == Holding { lowest: 2, highest: 9, count: 3 }
  expect segment.count() == 4
}

fn segment_of(numbers: [u8]) -> Segment {
  var segment = Catalog { span: 3600 }.destination(at("2027-01-06T06:00:00Z"))
  for number in numbers {
    segment.record(Reading.parse("S{number % 3},{number},2027-01-06T06:00:00Z,0"))
  }

  segment
}

test "a segment that's only added to has only grown" (first: List<u8>, added: List<u8>) {
  earlier = segment_of(first)
  later = segment_of(first + added)
  expect has_only_grown([earlier], [later], []) and has_only_grown([earlier], [], [later])
  expect has_only_grown([later], [earlier], []) == added.is_empty()
}

test "only a segment's name counts as unlisted" {
  catalog = Catalog { span: 3600, sealed: [segment_of([])] }
  listed = "2027-01-06T060000Z.partition"
  others: List<Text> = [listed, "notes.txt", "{listed}.bak", ".{listed}.1f.saving~", "._{listed}"]
  expect catalog.first_unlisted(others) is none

  unlisted = each("2027-01-06T070000Z.partition", "2027-01-06T060000Z.correction-12")
  expect catalog.first_unlisted(others + [unlisted]) == unlisted
}

type Second = Int where first_second <= it <= 253_402_300_799

test "every name that a segment can get counts as one" (second: Second, number: Size) {
  start = Timestamp.from_stand_in((second, 0)) else panic("that's in the years 0 to 9999")
  expect is_segment_name("{SegmentId { start, number }}")
}

fn number_in(digits: Str) -> Int { digits.to_int() else panic("those are digits") }

// Goes by the calendar, and by no parser of times.
fn is_well_formed(name: Str) -> Bool {
  shape = name.bytes.map(byte => if byte.is_digit() { u8('9') } else { byte })
  if not shape.starts_with("9999-99-99T999999Z.") { return false }
  (year, month, day) = (number_in(name[..4]), number_in(name[5..7]), number_in(name[8..10]))
  is_leap = year % 4 == 0 and (year % 100 != 0 or year % 400 == 0)
  days = [31, 28 + Int(is_leap), 31, 30, 31, 30, 31, 31, 30, 31, 30, 31]
  if not (1 <= month <= 12 and 1 <= day <= days[month - 1]) { return false }
  if number_in(name[11..13]) > 23 or name[13] > '5' or name[15] > '5' { return false }

  digits = name[19..].strip_prefix("correction-") else return name[19..] == "partition"
  digits.parse_digits(10) is some(number) and number <= Size.largest() and digits[0] != '0'
}

test "a name that's one slip from a segment's counts as one only if a segment could have it" {
  real = each(
    "2027-01-05T060000Z.partition",
    "2016-12-31T235950Z.correction-1",
    "0000-02-29T200000Z.correction-72057594037927936",
  )

  for place in 0..=real.size {
    for removed in 0..=min(1, real.size - place) {
      for added in ["", "é", ".5", "bad-"] + List.filled_by(95, n => "{Char(u8(32 + n))}") {
        name = "{real[..place]}{added}{real[place + removed..]}"
        expect (name, is_segment_name(name)) == (name, is_well_formed(name))
      }
    }
  }
}
