import ./log_files { problem_with }
import ./recording { read }

const with_durations = """
  time,action,tool,object,batch,duration
  2027-01-04 09:00:00,create,Floor,Slab

  """

fn duration_of(cell: Str) -> Int? {
  read("log", "{with_durations}2027-01-04 09:01:00,undo,,,,{cell}").log.rows[1].duration
}

test "a duration is read in seconds, and what's finer than a millisecond is dropped" {
  expect ["10", "12.5", "0", "2.0019", "0.0009", "1.05", " 007 "].map(cell => duration_of(cell))
    == [some(10_000), some(12_500), some(0), some(2001), some(0), some(1050), some(7000)]
  expect duration_of(each("", " ")) is none
}

test "any duration reads back, whatever digits follow its milliseconds" (millis: u32, finer: u64) {
  expect duration_of("{millis / 1000}.{Int(millis % 1000).zero_pad(3)}{finer}") == Int(millis)
}

test "a duration may have any number of digits" {
  expect duration_of("{"0".repeat(40)}1.{"9".repeat(40)}") == 1999
  expect duration_of("9".repeat(each(12..40))) is some(millis)
    and millis > time.max_millis - time.min_millis
}

test "a bad duration is refused at its line, also on an undo or the first row of a batch" {
  cell = each("-3", "1:30", "12 s", "+3", "5.", ".5", ".", "1.2.3", "1.0009x", "1e3", "1,5", "٣")
  at = "2027-01-04 09:01:00"
  rows = each(
    "{at},create,Wall,Wall 1,,\"{cell}\"",
    "{at},undo,,,,\"{cell}\"",
    "{at},create,Array,A,x,\"{cell}\"\n{at},create,Array,B,x,5",
  )
  expect problem_with(with_durations + rows)
    == "3: “{cell}” isn't a duration in seconds, such as 12.5"
}
