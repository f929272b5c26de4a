// Joins each row to its fate and its time. Everything that the page shows comes from these.
import ./editor
import ./fates { Fate, Verdict }
import ./history
import ./log { Row, Log }

pub type Millis = Int where it >= 0

pub data Step {
  row: Row,
  verdict: Verdict?,
  target: Size?,  // The action that an undo or a redo was about.
  parent: Size?,  // The newest action that was in force just before this command.
  // The gap since the command before is either all work or all idle.
  work: Millis,
  idle: Millis,
}

pub fn Step.fate(self) -> Fate? {
  claim result == match @verdict {
    some(:surviving) => some(Fate.surviving)
    some(:undone(_)) => some(Fate.undone)
    some(:overwritten(_)) => some(Fate.overwritten)
    some(:deleted(_)) => some(Fate.deleted)
    none => none
  }

  @verdict?.fate()
}

pub fn Step.ended_by(self) -> Size? { (try @verdict).ended_by() }

// Whether this is an action that didn't reach the final design.
pub fn Step.is_lost(self) -> Bool {
  claim result == (@fate() is some(:undone | :overwritten | :deleted))

  @ended_by() is not none
}

// The time that this command took, if it was work that didn't last.
pub spec fn Step.time_lost(self) -> Int {
  if @fate() is some(:undone | :overwritten | :deleted) { @work } else { 0 }
}

pub spec fn rows_in(steps: [Step]) -> [Row] { steps.map(step => step.row) }

// Whether these are a log's steps: they're in order, and each undo and redo has its true target.
pub spec fn is_replay(steps: [Step]) -> Bool {
  (every i in 0..steps.size { steps[i].target == editor.target(rows_in(steps), i) })
    and every j in 0..steps.size {
      every i in 0..j { steps[i].row.at <= steps[j].row.at }
    }
}

// A command is stamped when it finishes, so it took the time since the one before. A gap that's
// longer than `idle_limit` is a break, and none of it is charged.
pub fn of(log: Log, idle_limit: Millis) -> List<Step> {
  claim never panics
  claim terminates
  claim result.size == log.rows.size
  claim every i, step in result { identical(step.row, log.rows[i]) }
  claim every step in result { (step.verdict is not none) == step.row.verb.is_action() }
  spec undone_by = history.replay(log.rows).undone_by
  claim every i, step in result {
    if step.verdict is some(verdict) { fates.is_fair(log.rows, undone_by, i, verdict) }
  }

  // Each undo and redo takes the action that an editor would. The fates go by what that leaves in
  // force, and an action that's undone names the last undo or redo to touch it.
  spec in_force = editor.in_force(log.rows, log.rows.size)
  claim every i, step in result { step.target == editor.target(log.rows, i) }
  claim identical(rows_in(result), log.rows) and is_replay(result)
  claim every i, step in result { step.parent == editor.in_force(log.rows, i).last() }
  claim every i, step in result {
    (undone_by[i] is not none) == (step.row.verb is not :undo | :redo and not in_force.has(i))
  }

  claim every i, step in result {
    if step.verdict is some(:undone(by)) {
      i < by < result.size
        and result[by].row.verb == :undo
        and result[by].target == i
        and every later in by + 1..result.size { result[later].target != i }
    }
  }

  // No tool gets credit for work on an object that isn't in the final design.
  claim every i, step in result {
    if step.verdict == some(Verdict.surviving) and step.row.verb != :delete {
      editor.stands(log.rows, step.row.object, log.rows.size)
    }
  } by {
    editor.stands_until_deleted(log.rows, i, log.rows.size)
  }

  // A creation that survives stands beside the earlier work that does.
  claim every j, later in result {
    every i, earlier in result[..j] {
      if earlier.verdict == some(Verdict.surviving)
          and later.verdict == some(Verdict.surviving)
          and earlier.row.verb != :delete
          and later.row.verb == :create {
        earlier.row.object != later.row.object
          and editor.stands(log.rows, earlier.row.object, j + 1)
      }
    }
  } by {
    editor.stood_all_along(log.rows, i, j)
  }

  claim every step in result { step.work <= idle_limit }
  claim result[0].work == 0 and result[0].idle == 0
  claim every i in 1..result.size {
    gap = log.rows[i].at - log.rows[i - 1].at
    (result[i].work, result[i].idle) == if gap > idle_limit { (0, gap) } else { (gap, 0) }
  }

  // The steps share out the time from the first command to the last.
  claim result.sum(step => step.work + step.idle) == log.rows[log.rows.size - 1].at - log.rows[0].at

  replayed = history.replay(log.rows)
  verdicts = fates.judge(log.rows, replayed.undone_by)
  var steps = List<Step>()
  for i, row in log.rows {
    invariant steps.sum(step => step.work + step.idle)
      == log.rows[max(i - 1, 0)].at - log.rows[0].at

    gap = if i == 0 { 0 } else { row.at - log.rows[i - 1].at }
    idle = if gap > idle_limit { gap } else { 0 }
    steps.push(Step {
      row,
      verdict: verdicts[i],
      target: replayed.targets[i],
      parent: replayed.parents[i],
      work: gap - idle,
      idle,
    })
  }

  steps
}
