// Joins each row to its fate and its time. Everything that the page shows comes from these.
import ./charges { between_before, charge, equal_part, idle_before }
import ./editor
import ./fates { Fate, Verdict }
import ./history
import ./log { Log, Millis, Row, RowPosition, end_of, is_joined, rows_agree, start_of }

pub data Step {
  row: Row,
  verdict: Verdict?,
  // Its command has the rows from `start_row` up to `end_row`.
  start_row: RowPosition,
  end_row: RowPosition,
  is_first: Bool,
  target_row: RowPosition?,  // The start of the command that an undo or a redo was about.
  parent_row: RowPosition?,  // The start of the newest command in force just before this row.
  // The gap since the command before ends in work, which the command's rows share. Its first row
  // holds the rest, which is either all between commands or all idle.
  work: Millis,
  between: Millis,
  idle: Millis,
}

pub fn Step.fate(self) -> Fate? {
  claim result == match @verdict {
    some(:surviving) => some(Fate.surviving)
    some(:undone(_)) => some(Fate.undone)
    some(:overwritten(_)) => some(Fate.overwritten)
    some(:deleted(_)) => some(Fate.deleted)
    none => none
  }

  @verdict?.fate()
}

pub fn Step.ended_by(self) -> RowPosition? { (try @verdict).ended_by() }

// Whether this is an action that didn't reach the final design.
pub fn Step.is_lost(self) -> Bool {
  claim result == (@fate() is some(:undone | :overwritten | :deleted))

  @ended_by() is not none
}

// The time that this command took, if it was work that didn't last.
pub spec fn Step.time_lost(self) -> Int {
  if @fate() is some(:undone | :overwritten | :deleted) { @work } else { 0 }
}

pub spec fn rows_in(steps: [Step]) -> [Row] { steps.map(step => step.row) }

// Whether these are a log's steps: they're in order, each knows its command, and each undo and redo
// has its true target.
pub spec fn is_replay(steps: [Step]) -> Bool {
  rows = rows_in(steps)
  (every i, step in steps {
    step.start_row == start_of(rows, i) and step.end_row == end_of(rows, i)
  })
    and (every i, step in steps { step.is_first == not is_joined(rows, i) })
    and (every i, step in steps { step.target_row == editor.target(rows, i) })
    and every j in 0..steps.size {
      every i in 0..j { steps[i].row.at <= steps[j].row.at }
    }
}

pub fn of(log: Log, idle_limit: Millis) -> List<Step> {
  claim never panics
  claim terminates
  claim result.size == log.rows.size
  claim every i, step in result { identical(step.row, log.rows[i]) }
  claim every step in result { (step.verdict is not none) == step.row.verb.is_action() }
  spec undone_by = history.replay(log.rows).undone_rows(log.rows)
  claim every i, step in result {
    if step.verdict is some(verdict) { fates.is_fair(log.rows, undone_by, i, verdict) }
  }

  // Each undo and redo takes the command that an editor would. The fates go by what that leaves in
  // force, and an action that's undone names the last undo or redo to touch its command.
  claim every i, step in result { step.target_row == editor.target(log.rows, i) }
  claim identical(rows_in(result), log.rows) and is_replay(result)
  claim every i, step in result { step.parent_row == editor.in_force(log.rows, i).last() }
  claim every i, step in result {
    (undone_by[i] is not none)
      == (step.row.verb is not :undo | :redo and not editor.is_in_force(log.rows, i, log.rows.size))
  }

  claim every i, step in result {
    if step.verdict is some(:undone(by)) {
      i < by < result.size
        and result[by].row.verb == :undo
        and result[by].target_row == step.start_row
        and every later in by + 1..result.size { result[later].target_row != step.start_row }
    }
  }

  // A command is undone whole or not at all.
  claim every i, step in result {
    if step.verdict is some(:undone(_)) {
      every other in result[step.start_row..step.end_row] { other.verdict == step.verdict }
    }
  } by {
    rows_agree(log.rows, i)
  }

  // No tool gets credit for work on an object that isn't in the final design.
  claim every i, step in result {
    if step.verdict == some(Verdict.surviving) and step.row.verb != :delete {
      editor.stands(log.rows, step.row.object, log.rows.size)
    }
  } by {
    editor.stands_until_deleted(log.rows, i, log.rows.size)
  }

  // A creation that survives stands beside the earlier work that does.
  claim every j, later in result {
    every i, earlier in result[..j] {
      if earlier.verdict == some(Verdict.surviving)
          and later.verdict == some(Verdict.surviving)
          and earlier.row.verb != :delete
          and later.row.verb == :create {
        earlier.row.object != later.row.object
          and editor.stands(log.rows, earlier.row.object, j + 1)
      }
    }
  } by {
    editor.stood_all_along(log.rows, i, j)
  }

  claim every step in result { step.work <= idle_limit }

  // A long break never passes for time between commands, and a short one never counts as idle.
  claim every step in result {
    step.between <= idle_limit
      and (step.idle == 0 or (step.idle > idle_limit and step.between == 0))
  }

  claim result[0].work == 0 and result[0].between == 0 and result[0].idle == 0
  claim every i, step in result { step.between == between_before(log, i, idle_limit) }
  claim every i, step in result { step.idle == idle_before(log, i, idle_limit) }

  // A command's rows share its charge equally, and the earliest take the odd milliseconds.
  claim every i, step in result {
    step.work == equal_part(
      charge(log, step.start_row, idle_limit),
      step.end_row - step.start_row,
      i - step.start_row,
    )
  }

  // Their times add up to exactly that charge, which is nothing if it took longer than the limit.
  claim every step in result {
    result[step.start_row..step.end_row].sum(other => other.work)
      == charge(log, step.start_row, idle_limit)
  }

  // The steps share out the time from the first command to the last.
  claim result.sum(step => step.work + step.between + step.idle)
    == log.rows[log.rows.size - 1].at - log.rows[0].at

  replayed = history.replay(log.rows)
  verdicts = fates.judge(log.rows, replayed.undone_rows(log.rows))
  shares = charges.of(log, idle_limit)
  var steps = List<Step>()
  for i, share in shares {
    invariant steps.sum(step => step.work + step.between + step.idle)
      == shares[..i].sum(done => done.work + done.between + done.idle)

    steps.push(Step {
      row: log.rows[i],
      verdict: verdicts[i],
      start_row: share.start,
      end_row: share.end,
      is_first: i == share.start,
      target_row: replayed.target_rows[i],
      parent_row: replayed.parent_rows[i],
      work: share.work,
      between: share.between,
      idle: share.idle,
    })
  }

  prove every step in steps {
    steps[step.start_row..step.end_row].sum(other => other.work)
      == shares[step.start_row..step.end_row].sum(share => share.work)
  } by {
    prove steps[step.start_row..step.end_row].map(other => other.work)
      == shares[step.start_row..step.end_row].map(share => share.work)
  }

  steps
}
