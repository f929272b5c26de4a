// Finds the run that each creation continues, by rule 6. OpenRuns makes the choice, once it has
// heard from Traffic what has come and gone.
import ./editor
import ./log { Row, RowPosition, Verb }
import ./open_runs { OpenRuns }
import ./runs { Run, are_runs, clock, is_choice, share_nothing, with_try }
import ./steps { Step, is_replay, rows_in }
import ./traffic { News, Traffic }
import ./tries

part creation_runs_proof

// `open` has heard what came and went before the row at `told`.
pub type CreationRuns { traffic: Traffic, open: OpenRuns = OpenRuns(), told: RowPosition = 0 }

pub fn CreationRuns.new(steps: [Step], is_lead: [Bool]) -> CreationRuns {
  require is_lead.size == steps.size

  CreationRuns { traffic: Traffic(steps, names_tried(steps, is_lead)) }
}

// Rule 6 only ever asks about an object that some command's lead created.
fn names_tried(steps: [Step], is_lead: [Bool]) -> Set<Text> {
  require is_lead.size == steps.size
  claim every i, step in steps {
    if is_lead[i] and step.row.verb == :create { result.has(step.row.object) }
  }

  var names = Set<Text>()
  for i, step in steps {
    if is_lead[i] and step.row.verb == :create { names.add(step.row.object) }
  }

  names
}

// Whether it's up to date with `all`, which are the runs before the row at `now`.
pub spec fn CreationRuns.follows(self, steps: [Step], now: Size, all: [Run]) -> Bool {
  rows = rows_in(steps)
  @told <= now <= rows.size
    and has_creations(rows, all, @open)
    and has_tries(rows, all, @open)
    and if is_replay(steps) {
      @traffic.is_of(rows)
        and (every i, row in rows {
          if tries.is_lead(rows, i) and row.verb == :create { @traffic.names.has(row.object) }
        })
        and @open.clock <= clock(rows, now)
        and knows_the_gone(rows, @told, @open)
        and follows_only(@traffic.names, @open)
    }
}

// Returns which of `all` the creation at `position` continues. If none, it starts the next run.
pub fn CreationRuns.add(edit self, steps: [Step], position: RowPosition, all: [Run]) -> Size? {
  spec rows = rows_in(steps)
  proved require position < steps.size and steps[position].row.verb == :create
  proved require are_runs(position, all) and @follows(steps, position, all)
  proved require if is_replay(steps) { tries.is_lead(rows, position) and share_nothing(all) }
  claim is_choice(steps, position, all, result)
  claim @follows(steps, position + 1, with_try(all, result, position))

  spec behind = @open
  news = @traffic.between(steps, @told, position)
  @open.hear(news)
  proof if is_replay(steps) {
    catches_up(rows, @told, position, @traffic.names, news, behind, @open)
  }

  spec before = @open
  continued = @open.add(steps[position].row, position, @traffic.moments[position], all.size)
  @told = position + 1
  proof if is_replay(steps) {
    finds_the_creation(rows, position, all, before, continued)
    keeps_up(rows, position, continued else all.size, before, @open)
  }

  continued
}
