// A reading, and the line of text that stands for it in a load's input and a query's output.
import bytes { Bytes }
import time { Timestamp }

pub data Reading { station: Text, sequence: u64, time: Timestamp, value: Value }
pub Reading is Bytes

// What identifies a reading. Its time is no part of that, so a resend may name another span.
pub data Identity { station: Text, sequence: u64 }

pub fn Reading.identity(self) -> Identity { Identity { station: @station, sequence: @sequence } }

// What a resend has to repeat.
pub data Contents { time: Timestamp, value: Value }

pub fn Reading.contents(self) -> Contents { Contents { time: @time, value: @value } }

// Readings at one instant go by station and number, so the order never depends on their arrival.
pub fn sort_by_time(edit readings: [Reading]) {
  claim is_permutation(readings, old readings)
  claim every at in 1..readings.size { readings[at - 1].time <= readings[at].time }

  readings.sort_by(reading => (reading.time, reading.station[..], reading.sequence))
}

// A measurement. It's kept as a float's bits, so that readings compare exactly.
pub data Value { bits: u64 }
pub Value is Bytes

fn Value.parse(text: Str) -> Value? {
  number = try text.to_float()
  Value { bits: if number == 0.0 { 0 } else { number.bits() } }  // -0 is the same value as 0.
}

pub Value is Shown {
  fn text(self) -> Text { "{F64.from_bits(@bits)}" }
}

pub table Malformed | message: Str {
  not_utf8          | "the line isn't UTF-8"
  wrong_fields      | "expected STATION,SEQUENCE,TIME,VALUE"
  bad_station       | "a station needs a name, with no spaces, quotes or control characters"
  bad_sequence      | "the sequence number isn't a whole number from 0 to 2^64 - 1"
  bad_time          | "the time isn't like 2027-01-06T06:30:00.25Z"
  bad_value         | "the value isn't a finite number"
}

// Spaces and quotes are refused, since `KIL`, `KIL ` and `"KIL"` would be three stations. No name
// begins with a byte-order mark, since a load drops those from the start of a line.
pub fn is_station_name(name: Str) -> Bool {
  for c in name.chars {
    if c is ',' | '"' or c.is_space() or c.is_unsafe_to_print() { return false }
  }

  not name.is_empty() and not name.starts_with("\u{feff}")
}

pub fn Reading.parse(line: [u8]) -> Reading {
  text = line.utf8() else fail Malformed.not_utf8
  (station, some(after_station)) = text.cut(',') else fail Malformed.wrong_fields
  (sequence, some(after_sequence)) = after_station.cut(',') else fail Malformed.wrong_fields
  (time, some(value)) = after_sequence.cut(',') else fail Malformed.wrong_fields
  if value.has(',') { fail Malformed.wrong_fields }
  if not is_station_name(station) { fail Malformed.bad_station }

  Reading {
    station,
    sequence: sequence.to_u64() else fail Malformed.bad_sequence,
    time: Timestamp.parse(time) catch _ { fail Malformed.bad_time },
    value: Value.parse(value) else fail Malformed.bad_value,
  }
}

pub Reading is Shown {
  fn text(self) -> Text { "{@station},{@sequence},{@time},{@value}" }
}
