// The logs that are open, and all that's worked out from the one that's showing.
import ../reading/recording { Recording }
import ../rules/commands { Command, CommandNumber }
import ../rules/log { Instant, RowPosition }
import ../rules/ranking
import ../rules/steps
import ../rules/struggles
import ../rules/totals
import ../samples/samples
import ../words

pub var recordings: List<Recording> = samples.all()
pub var has_samples = true
pub var chosen: Size = 0
pub var idle_minutes: u8 = 5

pub live current = @recordings[@chosen]
pub live clock_offset = @current.utc_offset * 60_000
live idle_limit = Int(@idle_minutes) * 60_000
pub live all_steps = steps.of(@current.log, @idle_limit)
pub live all_commands = commands.of(@all_steps)
pub live all_struggles = struggles.find(@all_steps)
pub live sums = totals.of(@all_steps)

// Each log is judged alone, so that nobody's undo reaches into another's work.
pub fn rank_across_logs() -> List<ranking.Score> {
  limit = @idle_limit
  ranking.rank(@recordings.flat_map(each => steps.of(each.log, limit)))
}

pub fn command(number: CommandNumber) -> Command { @all_commands.list[number] }

pub fn command_with(row: RowPosition) -> CommandNumber { @all_commands.number_by_row[row] }

// How many actions a command made, took back or restored.
pub fn action_count(number: CommandNumber) -> Int { @all_commands.acted_on(number).size() }

pub fn title(number: CommandNumber) -> Text {
  words.command(command(number).first_step(@all_steps).row, action_count(number))
}

// Writes a time as it was on the architect's clock.
pub fn when(at: Instant) -> Text {
  local = at + @clock_offset
  "{words.day(local)}, {words.second(local)}"
}

pub fn choose(index: Size) { @chosen = index }

// The first real log replaces the samples. Returns false, and just shows it, if it's already open.
pub fn add(take opened: Recording) -> Bool {
  if @has_samples { @recordings.clear() }
  @has_samples = false
  if @recordings.find_where(other => other.log == opened.log) is some(index) {
    @chosen = index
    return false
  }

  opened.name = unused_name(opened.name)
  @recordings.push(opened)
  @chosen = @recordings.size - 1
  true
}

// Two volunteers may well both send a log.csv.
fn unused_name(wanted: Str) -> Text {
  var name = "{wanted}", number = 1
  while @recordings.any(other => other.name == name) {
    number += 1
    name = "{wanted} ({number})"
  }

  name
}

// Closing the last log brings the samples back.
pub fn close_current() {
  _ = @recordings.remove(@chosen)
  @chosen = 0
  @has_samples = @recordings.is_empty()
  if @has_samples { @recordings = samples.all() }
}

pub fn set_idle_minutes(minutes: u8) { @idle_minutes = minutes }
