// Finds the run that each edit continues, by rule 5. That's the one whose latest try had its goal.
import ./log { Instant, Row, RowPosition }
import ./runs { Run, are_runs, clock, is_choice, patience_minutes, with_try }
import ./steps { Step, is_replay, rows_in }
import ./tries

part edit_runs_proof

// The object and the property that an edit was after.
type Goal = (Text, Text)

// The run that it's in, and when it was made.
type LatestEdit { run: Size, at: Instant }

pub type EditRuns { latest: Map<Goal, LatestEdit> = Map() }

pub fn EditRuns.new() -> EditRuns { EditRuns {} }

// Whether it's up to date with `all`, which are the runs before the row at `now`.
pub spec fn EditRuns.follows(self, steps: [Step], now: Size, all: [Run]) -> Bool {
  rows = rows_in(steps)
  are_ends(rows, all, @latest)
    and if is_replay(steps) { has_open_edits(rows, all, @latest, clock(rows, now)) }
}

// Returns which of `all` the edit at `position` continues. If none, it starts the next run.
pub fn EditRuns.add(edit self, steps: [Step], position: RowPosition, all: [Run]) -> Size? {
  proved require position < steps.size and steps[position].row.verb == :modify
  proved require are_runs(position, all) and @follows(steps, position, all)
  claim is_choice(steps, position, all, result)
  claim @follows(steps, position + 1, with_try(all, result, position))

  proof if is_replay(steps) {
    finds_the_edit(rows_in(steps), position, all, @latest, clock(rows_in(steps), position))
  }

  row = steps[position].row
  goal = (row.object, row.property)
  continued = @open_run(goal, row.at)
  @latest[goal] = LatestEdit { run: continued else all.size, at: row.at }
  continued
}

fn EditRuns.open_run(self, goal: Goal, now: Instant) -> Size? {
  latest = try @latest.get(goal)
  if now - latest.at <= patience_minutes * 60_000 { latest.run } else { none }
}
