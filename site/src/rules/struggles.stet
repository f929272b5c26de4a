// Groups repeated attempts at one result into struggles.
import ./editor
import ./fates { Verdict }
import ./log { Row, RowPosition, Instant, Log, Millis, Verb, start_of }
import ./names { family }
import ./open_runs { OpenRuns, patience_minutes }
import ./steps { Step, rows_in, is_replay }
import ./traffic { News, Traffic }
import ./tries

part struggles_proof

// A second try is a correction, and a third is a struggle.
pub const fewest_attempts = 3

// `attempts` has the positions of its commands' leads, in order.
pub data Struggle { attempts: List<RowPosition> } where attempts.size >= fewest_attempts

pub fn Struggle.first_row(self) -> RowPosition { @attempts[0] }

pub fn Struggle.last_row(self) -> RowPosition { @attempts[@attempts.size - 1] }

// The rows of the command that an attempt leads.
spec fn rows_tried(steps: [Step], attempt: Size) -> [Step] {
  step = steps.get(attempt) else return []
  if step.start_row <= step.end_row <= steps.size {
    steps[step.start_row..step.end_row]
  } else {
    []
  }
}

pub fn Struggle.time_lost(self, steps: [Step]) -> Int {
  // It costs the time of every lost row of its tries, which leaves out any idle gap before them.
  claim result == @attempts.sum(attempt => rows_tried(steps, attempt).sum(step => step.time_lost()))

  @attempts.sum(attempt => {
    tried = steps[steps[attempt].start_row..steps[attempt].end_row]
    tried.sum(step => if step.is_lost() { step.work } else { 0 })
  })
}

// How many actions its largest try had.
pub fn Struggle.most_actions(self, steps: [Step]) -> Size {
  claim every attempt in @attempts { rows_tried(steps, attempt).size <= result }
  claim any attempt in @attempts { rows_tried(steps, attempt).size == result }

  sizes = @attempts.map(attempt => steps[steps[attempt].start_row..steps[attempt].end_row].size)
  sizes.max() else panic("a struggle has tries")
}

// Which of the attempts reached the final design, counting from 0. It needn't be the last. If
// several did, it's the latest of those.
pub fn Struggle.survivor(self, steps: [Step]) -> Size? {
  spec survives = @attempts.map(attempt => steps.get(attempt)?.verdict == some(Verdict.surviving))
  claim (result is none) == not survives.has(true)
  claim if result is some(kept) {
    kept < survives.size and survives[kept] and not survives[kept + 1..].has(true)
  }

  @attempts.find_last_where(attempt => steps[attempt].fate() == :surviving)
}

// An edit tries again at an edit of the same property. A creation tries again at one of the same
// name, or at one of its family that's gone at that moment, so that a row of columns is no
// struggle.
spec fn is_retry(steps: [Step], earlier: Size, later: Size) -> Bool {
  if not earlier < later < steps.size { return false }
  (before, after) = (steps[earlier].row, steps[later].row)
  if after.at - before.at > patience_minutes * 60_000 or before.verb != after.verb { return false }

  match after.verb {
    :modify => before.object == after.object and before.property == after.property
    :create => before.object == after.object
      or (family(before.object) == family(after.object)
        and if is_replay(steps) { not editor.stands(rows_in(steps), before.object, later) })
    else => false
  }
}

spec fn is_run(steps: [Step], attempts: [Size]) -> Bool {
  every i in 1..attempts.size { is_retry(steps, attempts[i - 1], attempts[i]) }
}

spec fn share_nothing(all: [List<Size>]) -> Bool {
  every j in 0..all.size {
    every i in 0..j {
      every attempt in all[i] { not all[j].has(attempt) }
    }
  }
}

spec fn are_apart(rows: [Row], attempts: [Size]) -> Bool {
  every j, later in attempts {
    every earlier in attempts[..j] {
      earlier < later < rows.size
        and (rows[earlier].object == rows[later].object
          or not editor.stands(rows, rows[earlier].object, later + 1))
    }
  }
}

// Returns the struggles in the order that they began.
pub fn find(steps: [Step]) -> List<Struggle> {
  claim every struggle in result { is_run(steps, struggle.attempts) }

  // Given a log's steps, it finds every struggle that rules 5, 6 and 15 give, and no other.
  spec rows = rows_in(steps)
  claim if is_replay(steps) {
    result.map(struggle => struggle.attempts) == tries.struggles_in(rows)
  }

  // When a try is made, no earlier one stands beside it.
  claim if is_replay(steps) {
    every struggle in result { are_apart(rows, struggle.attempts) }
  }

  // No action is in two struggles.
  claim every j in 0..result.size {
    every i in 0..j {
      every attempt in result[i].attempts { not result[j].attempts.has(attempt) }
    }
  }

  // No command is in two struggles, or twice in one.
  claim if is_replay(steps) {
    every i, one in result {
      every j, other in result {
        every k, a in one.attempts {
          every l, b in other.attempts {
            start_of(rows, a) != start_of(rows, b) or (i == j and k == l)
          }
        }
      }
    }
  }

  proof tries_are_apart(rows, rows.size)
  proof tries_are_leads(rows, rows.size)
  proof one_lead_each(rows)

  var found = List<Struggle>()
  for attempts in runs(steps) {
    if attempts.size >= fewest_attempts { found.push(Struggle { attempts }) }
  }

  prove if is_replay(steps) {
    every struggle in found {
      every attempt in struggle.attempts { tries.is_lead(rows, attempt) }
    }
  }

  found
}

// No struggle over creations has two tries that both survive.
pub proof fn keeps_one_creation_at_most(log: Log, idle_limit: Millis) {
  spec all = steps.of(log, idle_limit)
  claim every struggle in find(all) {
    every j, later in struggle.attempts {
      every earlier in struggle.attempts[..j] {
        all[later].row.verb != :create or all[earlier].is_lost() or all[later].is_lost()
      }
    }
  }
}

// Marks each command's first row that's a creation or an edit.
fn leads(steps: [Step]) -> List<Bool> {
  claim result.size == steps.size
  claim every i, is_lead in result { not is_lead or steps[i].row.verb is :create | :modify }
  claim if is_replay(steps) {
    every i, is_lead in result { is_lead == tries.is_lead(rows_in(steps), i) }
  }

  var found = List<Bool>()
  var has_lead = false
  for position, step in steps {
    invariant if is_replay(steps) and position > 0 {
      has_lead == any above in steps[position - 1].start_row..position {
        steps[above].row.verb is :create | :modify
      }
    }

    if step.is_first { has_lead = false }
    is_lead = not has_lead and step.row.verb is :create | :modify
    if is_lead { has_lead = true }
    found.push(is_lead)
  }

  found
}

// Rule 6 only ever asks about an object that some command's lead created.
fn names_tried(steps: [Step], is_lead: [Bool]) -> Set<Text> {
  require is_lead.size == steps.size
  claim every i, step in steps {
    if is_lead[i] and step.row.verb == :create { result.has(step.row.object) }
  }

  var names = Set<Text>()
  for i, step in steps {
    if is_lead[i] and step.row.verb == :create { names.add(step.row.object) }
  }

  names
}

// The object and the property that an edit was after.
type Goal = (Text, Text)

// The end of a run of edits: its place in the list of runs, and when its latest attempt was made.
type End { run: Size, at: Instant }

fn open_run(ends: Map<Goal, End>, goal: Goal, now: Instant) -> Size? {
  end = try ends.get(goal)
  if now - end.at <= patience_minutes * 60_000 { end.run } else { none }
}

// A lead that's an edit continues the run whose latest attempt had its goal, and one that's a
// creation the run that rule 6 gives. If there's none, it starts a run.
fn runs(steps: [Step]) -> List<List<Size>> {
  claim every attempts in result { is_run(steps, attempts) }
  claim share_nothing(result)

  // struggles_proof.stet has the words and the lemmas for this one.
  spec rows = rows_in(steps)
  spec is_real_log = is_replay(steps)
  claim if is_real_log { result == tries.runs_before(rows, rows.size) }

  is_lead = leads(steps)
  traffic = Traffic(steps, names_tried(steps, is_lead))
  var all = List<List<Size>>()
  var edits = Map<Goal, End>()
  var creations = OpenRuns()
  var told: Size = 0  // `creations` has heard what came and went before this row.
  for position, step in steps {
    invariant every attempts in all { is_run(steps, attempts) }
    invariant are_runs(position, all)
    invariant share_nothing(all)
    invariant are_ends(rows, all, edits)
    invariant has_creations(rows, all, creations)
    invariant has_tries(rows, all, creations)
    invariant if is_real_log { all == tries.runs_before(rows, position) }

    spec time = clock(rows, position)

    invariant if is_real_log { has_open_edits(rows, all, edits, time) }
    invariant if is_real_log { creations.clock <= time }
    invariant told <= position
    invariant if is_real_log { knows_the_gone(rows, told, creations) }
    invariant if is_real_log { follows_only(traffic.names, creations) }

    row = step.row
    if is_lead[position] {
      var continued: Size? = none
      if row.verb == :create {
        spec behind = creations
        news = traffic.between(steps, told, position)
        creations.hear(news)
        proof if is_real_log {
          catches_up(rows, told, position, traffic.names, news, behind, creations)
        }

        spec before = creations
        continued = creations.add(row, position, traffic.moments[position], all.size)
        told = position + 1
        proof if is_real_log { finds_the_creation(rows, position, all, before, continued) }
        proof if is_real_log {
          keeps_up(rows, position, continued else all.size, before, creations)
        }
      } else {
        goal = (row.object, row.property)
        proof if is_real_log { finds_the_edit(rows, position, all, edits, time) }
        continued = open_run(edits, goal, row.at)
        edits[goal] = End { run: continued else all.size, at: row.at }
      }

      prove if is_real_log { continued == tries.continued(rows, all, position) }
      if continued is some(run) { all[run].push(position) } else { all.push([position]) }
    }
  }

  all
}
