// Writes commands, times and shares for people to read.
import time
import ./rules/fates { Fate }
import ./rules/log { Row }
import ./rules/steps { Step }
import ./rules/struggles { Struggle }

pub fn tool(of: Row) -> Str {
  match of.verb {
    :undo => "Undo"
    :redo => "Redo"
    else => of.tool
  }
}

pub fn row(of: Row) -> Text {
  match of.verb {
    :create => "Created {of.object}"
    :modify if of.value.is_empty() => "Edited {of.object} ({of.property})"
    :modify => "Set the {of.property} of {of.object} to {of.value}"
    :delete => "Deleted {of.object}"
    :undo | :redo => tool(of)
  }
}

// Names a command by its first row, and how many actions it made, took back or restored.
pub fn command(first: Row, action_count: Int) -> Text {
  if action_count == 1 { return row(first) }
  actions = "{action_count.with_commas()} actions"
  if first.verb.is_action() { "{actions} with {first.tool}" } else { "{tool(first)} of {actions}" }
}

// Names the result that a struggle was after.
pub fn goal(struggle: Struggle, steps: [Step]) -> Text {
  (first, last) = (steps[struggle.first_row()].row, steps[struggle.last_row()].row)
  if last.verb == :modify { return "{last.object}: {last.property}" }
  if first.object == last.object { last.object } else { "{first.object} to {last.object}" }
}

// The class that gives a fate its color. An undo or a redo has no fate, and is gray.
pub fn fate_class(fate: Fate?) -> HtmlName {
  if fate is some(known) { "fate-{known.name}" } else { "fate-none" }
}

// Rounds to the two largest units.
pub fn duration(millis: Int) -> Text {
  seconds = (millis + 500) / 1000
  minutes = (millis + 30_000) / 60_000
  if seconds == 0 and millis > 0 { return "<1 s" }
  if seconds < 60 { return "{seconds} s" }
  if seconds < 3600 { in_sixties(seconds, "min", "s") } else { in_sixties(minutes, "h", "min") }
}

fn in_sixties(amount: Int, large: Str, small: Str) -> Text {
  whole = "{(amount / 60).with_commas()} {large}"
  if amount % 60 == 0 { whole } else { "{whole} {amount % 60} {small}" }
}

// Only nothing is 0%, and only everything is 100%.
pub fn share(part: Int, whole: Int) -> Text {
  if whole == 0 { return "–" }
  percent = (part * 200 + whole) / (whole * 2)
  if percent == 0 and part > 0 { return "<1%" }
  if percent == 100 and part < whole { ">99%" } else { "{percent}%" }
}

// The functions below take a time on the architect's own clock.
pub fn day(local: Int) -> Text {
  date = time.date(Moment.from_ms(local))
  weekday = ["Mon", "Tue", "Wed", "Thu", "Fri", "Sat", "Sun"][date.weekday() - 1]
  "{weekday} {date.day} {time.month_names[date.month - 1].first_bytes(3)}"
}

pub fn minute(local: Int) -> Text {
  clock = time.time_of_day(Moment.from_ms(local))
  "{clock.hour.zero_pad(2)}:{clock.minute.zero_pad(2)}"
}

pub fn second(local: Int) -> Text {
  "{minute(local)}:{time.time_of_day(Moment.from_ms(local)).second.zero_pad(2)}"
}

expect [0, 400, 59_499, 59_500, 85_000, 3_599_500, 7_170_000, 5_400_000].map(duration)
  == ["0 s", "<1 s", "59 s", "1 min", "1 min 25 s", "1 h", "2 h", "1 h 30 min"]

expect [0, 1, 5, 666, 999, 1000].map(part => share(part, 1000))
  == ["0%", "<1%", "1%", "67%", ">99%", "100%"]

expect share(0, 0) == "–"
expect day(-1) == "Wed 31 Dec" and second(3_723_000) == "01:02:03"
