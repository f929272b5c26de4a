// Groups repeated attempts at one result into struggles.
import ./creation_runs { CreationRuns }
import ./edit_runs { EditRuns }
import ./editor
import ./fates { Verdict }
import ./log { Row, RowPosition, Log, Millis, start_of }
import ./runs { Run, are_runs, is_run, share_nothing }
import ./steps { Step, rows_in, is_replay }
import ./tries

part struggles_proof

// A second try is a correction, and a third is a struggle.
pub const fewest_attempts = 3

// `attempts` has the positions of its commands' leads, in order.
pub data Struggle { attempts: List<RowPosition> } where attempts.size >= fewest_attempts

pub fn Struggle.first_row(self) -> RowPosition { @attempts[0] }

pub fn Struggle.last_row(self) -> RowPosition { @attempts[@attempts.size - 1] }

// The rows of one try.
fn command_led_by(steps: [Step], lead: RowPosition) -> [Step] {
  step = steps[lead]
  steps[step.start_row..step.end_row]
}

// The same, in words for claims to use.
spec fn rows_tried(steps: [Step], attempt: Size) -> [Step] {
  step = steps.get(attempt) else return []
  if step.start_row <= step.end_row <= steps.size {
    steps[step.start_row..step.end_row]
  } else {
    []
  }
}

pub fn Struggle.time_lost(self, steps: [Step]) -> Int {
  // It costs the time of every lost row of its tries, which leaves out any idle gap before them.
  claim result == @attempts.sum(attempt => rows_tried(steps, attempt).sum(step => step.time_lost()))

  @attempts.sum(lead => {
    tried = command_led_by(steps, lead)
    tried.sum(step => if step.is_lost() { step.work } else { 0 })
  })
}

// How many actions its largest try had.
pub fn Struggle.most_actions(self, steps: [Step]) -> Size {
  claim every attempt in @attempts { rows_tried(steps, attempt).size <= result }
  claim any attempt in @attempts { rows_tried(steps, attempt).size == result }

  sizes = @attempts.map(lead => command_led_by(steps, lead).size)
  sizes.max() else panic("a struggle has tries")
}

// Which of the attempts reached the final design, counting from 0. It needn't be the last. If
// several did, it's the latest of those.
pub fn Struggle.survivor(self, steps: [Step]) -> Size? {
  spec survives = @attempts.map(attempt => steps.get(attempt)?.verdict == some(Verdict.surviving))
  claim (result is none) == not survives.has(true)
  claim if result is some(kept) {
    kept < survives.size and survives[kept] and not survives[kept + 1..].has(true)
  }

  @attempts.find_last_where(attempt => steps[attempt].fate() == :surviving)
}

spec fn are_apart(rows: [Row], attempts: [Size]) -> Bool {
  every j, later in attempts {
    every earlier in attempts[..j] {
      earlier < later < rows.size
        and (rows[earlier].object == rows[later].object
          or not editor.stands(rows, rows[earlier].object, later + 1))
    }
  }
}

// Returns the struggles in the order that they began.
pub fn find(steps: [Step]) -> List<Struggle> {
  claim every struggle in result { is_run(steps, struggle.attempts) }

  // Given a log's steps, it finds every struggle that rules 5, 6 and 15 give, and no other.
  spec rows = rows_in(steps)
  claim if is_replay(steps) {
    result.map(struggle => struggle.attempts) == tries.struggles_in(rows)
  }

  // When a try is made, no earlier one stands beside it.
  claim if is_replay(steps) {
    every struggle in result { are_apart(rows, struggle.attempts) }
  }

  // No command is in two struggles, or twice in one.
  claim if is_replay(steps) {
    every i, one in result {
      every j, other in result {
        every k, a in one.attempts {
          every l, b in other.attempts {
            start_of(rows, a) != start_of(rows, b) or (i == j and k == l)
          }
        }
      }
    }
  }

  proof tries_are_apart(rows, rows.size)
  proof tries_are_leads(rows, rows.size)

  long_runs = runs_of_tries(steps).filter(run => run.size >= fewest_attempts)
  proof if is_replay(steps) { one_try_each(rows, long_runs) }
  long_runs.map(attempts => Struggle { attempts })
}

// No struggle over creations has two tries that both survive.
pub proof fn keeps_one_creation_at_most(log: Log, idle_limit: Millis) {
  spec all = steps.of(log, idle_limit)
  claim every struggle in find(all) {
    every j, later in struggle.attempts {
      every earlier in struggle.attempts[..j] {
        all[later].row.verb != :create or all[earlier].is_lost() or all[later].is_lost()
      }
    }
  }
}

// Each command's lead is a try, which continues a run or else starts one.
fn runs_of_tries(steps: [Step]) -> List<Run> {
  claim every attempts in result { is_run(steps, attempts) }
  claim share_nothing(result)
  claim if is_replay(steps) { result == tries.runs_before(rows_in(steps), steps.size) }

  is_lead = leads(steps)
  var all = List<Run>()
  var edits = EditRuns(), creations = CreationRuns(steps, is_lead)
  for position, step in steps {
    invariant are_right(steps, position, all)
    invariant edits.follows(steps, position, all) and creations.follows(steps, position, all)

    if not is_lead[position] { continue }
    continued = if step.row.verb == :create {
      creations.add(steps, position, all)
    } else {
      edits.add(steps, position, all)
    }

    if continued is some(run) { all[run].push(position) } else { all.push([position]) }
  }

  all
}

// Marks each command's first row that's a creation or an edit.
fn leads(steps: [Step]) -> List<Bool> {
  claim result.size == steps.size
  claim every i, is_lead in result { not is_lead or steps[i].row.verb is :create | :modify }
  claim if is_replay(steps) {
    every i, is_lead in result { is_lead == tries.is_lead(rows_in(steps), i) }
  }

  var found = List<Bool>()
  var has_lead = false
  for position, step in steps {
    invariant if is_replay(steps) and position > 0 {
      has_lead == any above in steps[position - 1].start_row..position {
        steps[above].row.verb is :create | :modify
      }
    }

    if step.is_first { has_lead = false }
    is_lead = not has_lead and step.row.verb is :create | :modify
    if is_lead { has_lead = true }
    found.push(is_lead)
  }

  found
}
