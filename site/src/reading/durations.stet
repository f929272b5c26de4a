// Reads a duration as a log writes it, by rule 3.
import time
import ../rules/log { Millis }

// No two times are this far apart, so any longer duration means the same as this one.
const most_seconds = (time.max_millis - time.min_millis) / 1000 + 1

// Reads digits, perhaps with a point and more digits, and drops what's finer than a millisecond.
pub fn parse(written: Str) -> Millis? {
  (whole, after_point) = written.cut('.')
  fraction = after_point else "0"
  if fraction.is_empty() or not fraction.bytes.all(byte => byte.is_digit()) { return none }
  seconds = min(try whole.parse_size_clamped(), most_seconds)
  seconds * 1000 + try fraction.first_bytes(3).pad_end(3, fill: '0').parse_digits(10)
}
