// The logs that are open, and all that's worked out from the one that's showing.
import ../rules/commands
import ../rules/ranking
import ../reading/recording { Recording }
import ../rules/steps
import ../rules/struggles
import ../rules/totals
import ../samples/samples
import ../words

pub var recordings: List<Recording> = samples.all()
pub var has_samples = true
pub var chosen: Size = 0
pub var idle_minutes: u8 = 5

pub live current = @recordings[@chosen]
pub live clock_offset = @current.utc_offset * 60_000
live idle_limit = Int(@idle_minutes) * 60_000
pub live all_steps = steps.of(@current.log, @idle_limit)
pub live all_commands = commands.of(@all_steps)
pub live numbers = commands.numbers(@all_steps)
pub live all_struggles = struggles.find(@all_steps)
pub live sums = totals.of(@all_steps)

// Each log is judged alone, so that nobody's undo reaches into another's work.
pub fn rank_across_logs() -> List<ranking.Score> {
  limit = @idle_limit
  ranking.rank(@recordings.flat_map(each => steps.of(each.log, limit)))
}

pub fn when(position: Size) -> Text {
  local = @all_steps[position].row.at + @clock_offset
  "{words.day(local)}, {words.second(local)}"
}

pub fn choose(position: Size) { @chosen = position }

// The first real log replaces the samples. Returns false, and just shows it, if it's already open.
pub fn add(take opened: Recording) -> Bool {
  if @has_samples { @recordings.clear() }
  @has_samples = false
  if @recordings.find_where(other => other.log == opened.log) is some(position) {
    @chosen = position
    return false
  }

  opened.name = unused_name(opened.name)
  @recordings.push(opened)
  @chosen = @recordings.size - 1
  true
}

// Two volunteers may well both send a log.csv.
fn unused_name(wanted: Str) -> Text {
  var name = "{wanted}", number = 1
  while @recordings.any(other => other.name == name) {
    number += 1
    name = "{wanted} ({number})"
  }

  name
}

// Closing the last log brings the samples back.
pub fn close_current() {
  _ = @recordings.remove(@chosen)
  @chosen = 0
  @has_samples = @recordings.is_empty()
  if @has_samples { @recordings = samples.all() }
}

pub fn set_idle_minutes(minutes: u8) { @idle_minutes = minutes }
