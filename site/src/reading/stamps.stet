// Reads a row's time stamp, and finds its zone by rule 11.
import time
import ../rules/log { Instant, Row }

// A stamp that gives no zone is read as UTC, until `Zones` has placed it.
pub data Stamp { at: Instant, zone: time.Offset? }

pub fn parse(written: Str) -> Stamp? {
  text = written.replace(" ", "T")
  if parse_zoned(text) is some(stamp) { return stamp }
  Stamp { at: (try parse_zoned("{text}Z")).at, zone: none }
}

fn parse_zoned(text: Str) -> Stamp? {
  (timestamp, zone) = time.Timestamp.parse_zoned(text) catch _ { return none }
  Stamp { at: try Instant.of(timestamp.moment().ms()), zone }
}

// The zones that a log's rows have given so far.
pub type Zones { first: time.Offset? = none, latest: time.Offset = 0 }

pub fn Zones.new() -> Zones { Zones {} }

// The zone that the log's times are shown in.
pub fn Zones.of_first_row(self) -> time.Offset { @first else 0 }

// Returns the time of the next row, which takes the nearest zone above it if it gives none. The
// first zone to be given also moves the rows `above`. Returns none if a time leaves the years 0 to
// 9999.
pub fn Zones.place(edit self, stamp: Stamp, edit above: List<Row>) -> Instant? {
  zone = stamp.zone else return in_zone(stamp.at, @latest)
  if @first is none {
    @first = zone
    for edit row in above { row.at = try in_zone(row.at, zone) }
  }

  @latest = zone
  stamp.at
}

// Moves a time that was read as UTC to the same reading of a clock in `zone`.
fn in_zone(as_utc: Instant, zone: time.Offset) -> Instant? { Instant.of(as_utc - zone * 60_000) }
