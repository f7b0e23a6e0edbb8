test "a line is printed as it was read" {
  line = each(
    "KIL,7,2027-01-06T06:30:00.25Z,-1.5",
    "HV.Kīlauea,18446744073709551615,9999-12-31T23:59:59.999999999Z,0.1",
    "a,0,0000-01-01T00:00:00Z,12",
  )

  expect "{Reading.parse(line)}" == line
}

test "two spellings of a time or a value are the same reading" {
  expect Reading.parse("KIL,07,2027-01-05T20:30:00-10:00,1.50")
    == Reading.parse("KIL,7,2027-01-06T06:30:00.000Z,15e-1")
  expect Reading.parse("KIL,7,2027-01-06T06:30:00Z,-0")
    == Reading.parse("KIL,7,2027-01-06T06:30:00Z,0")
}

test "any reading survives being printed and read" (sequence: u64, nanos: Int, number: F64) {
  value = Value.parse("{number}") else {
    expect not number.is_finite()
    return
  }

  reading = Reading { station: "KIL", sequence, time: Timestamp.from_nanos(nanos), value }
  expect F64.from_bits(value.bits) == number
  expect Reading.parse("{reading}") == reading
}

test "each kind of malformed line is refused" {
  now = "2027-01-06T06:30:00Z"
  expect Reading.parse([0xff]) fails :not_utf8
  for line in ["", "KIL,1,{now}", "KIL,1,{now},1,5"] {
    expect Reading.parse(line) fails :wrong_fields
  }

  for name in ["", "KIL ", "\"KIL\"", "K\tL", "K\u{1b}L"] {
    expect Reading.parse("{name},1,{now},1") fails :bad_station
  }

  for number in ["", "-1", "1.0", "18446744073709551616"] {
    expect Reading.parse("KIL,{number},{now},1") fails :bad_sequence
  }

  for time in ["", "2027-01-06T06:30:00", "2027-02-29T00:00:00Z", "9999-12-31T23:00:00-05:00"] {
    expect Reading.parse("KIL,1,{time},1") fails :bad_time
  }

  for value in ["", "nan", "inf", "1e999", " 1"] {
    expect Reading.parse("KIL,1,{now},{value}") fails :bad_value
  }
}
