// Makes readings for tests. They're all on 2027-01-06.
import ./reading { Reading }

// A reading's line, such as line("KIL,1", "06:30").
pub fn line(identity: Str, clock: Str, value: Int = 1) -> Text {
  "{identity},2027-01-06T{clock}:00Z,{value}\n"
}

// The reading that such a line stands for.
pub fn reading(identity: Str, clock: Str = "06:30", value: Int = 1) -> Reading {
  Reading.parse(line(identity, clock, value).trim()) catch _ { panic("that's a reading") }
}

// Generated steps have few choices, so that identities and times often collide.
pub type UpToFive = Int where 0 <= it <= 5
pub type UpToSeven = Int where 0 <= it <= 7
