// The logs that are open, and all that's worked out from the one that's showing.
import ../rules/recording { Recording }
import ../rules/steps
import ../rules/struggles
import ../rules/totals
import ../samples/samples
import ../words

pub var recordings: List<Recording> = samples.all()
pub var chosen: Size = 0
pub var idle_minutes: u8 = 5

pub live current = @recordings[@chosen]
pub live clock_offset = @current.utc_offset * 60_000
pub live all_steps = steps.of(@current.log, Int(@idle_minutes) * 60_000)
pub live all_struggles = struggles.find(@all_steps)
pub live sums = totals.of(@all_steps)

pub fn when(position: Size) -> Text {
  local = @all_steps[position].command.at + @clock_offset
  "{words.day(local)}, {words.second(local)}"
}

pub fn choose(position: Size) { @chosen = position }

pub fn set_idle_minutes(minutes: u8) { @idle_minutes = minutes }
