// Replays the undo stack, to find which command each undo and redo was about. Every number here is
// a row's position, and a command is known by the row that it starts at.
import ./editor
import ./log { Row, RowPosition, Verb, is_joined, start_of }

pub type History {
  pub readonly verbs: List<Verb> = [],
  // For each undo or redo, the start of the command that it took back or restored, if there was
  // one.
  pub readonly target_rows: List<RowPosition?> = [],
  // At the start of each command that's undone now, the undo that did it.
  pub readonly undone_by: List<RowPosition?> = [],
  // For each row, the start of the newest command that was in force just before it.
  pub readonly parent_rows: List<RowPosition?> = [],
  undoable: List<RowPosition> = [],
  redoable: List<RowPosition> = [],
}
  claim @target_rows.size == @verbs.size and @undone_by.size == @verbs.size
  claim @parent_rows.size == @verbs.size
  claim every start_row in @undoable { start_row < @verbs.size and @verbs[start_row].is_action() }
  claim every start_row in @redoable { start_row < @verbs.size and @verbs[start_row].is_action() }
  claim every i, target in @target_rows {
    if target is some(start_row) { start_row < i and @verbs[start_row].is_action() }
  }
  // A command counts as undone if, and only if, an undo was the last thing to touch it.
  claim every undo, target in @target_rows {
    if target is some(start_row) and @verbs[undo] == :undo {
      @undone_by[start_row] == undo
        or any later in undo + 1..@verbs.size { @target_rows[later] == start_row }
    }
  }
  claim every start_row, by in @undone_by {
    if by is some(undo) {
      undo < @verbs.size
        and @verbs[undo] == :undo
        and @target_rows[undo] == start_row
        and every later in undo + 1..@verbs.size { @target_rows[later] != start_row }
    }
  }

// An undo takes back the newest command in force, and a redo restores the latest one taken back. A
// new command abandons all that could have been redone.
fn History.record(edit self, verb: Verb) {
  claim @verbs == old @verbs + [verb]
  claim if verb == :undo { @target_rows[old @verbs.size] == old @undoable.last() }
  claim if verb == :redo { @target_rows[old @verbs.size] == old @redoable.last() }
  claim if verb.is_action() { @undoable.last() == old @verbs.size and @redoable.is_empty() }

  position = @verbs.size
  parent = @undoable.last()
  var target: RowPosition? = none
  match verb {
    :undo => {
      target = @undoable.pop()
      if target is some(start_row) {
        @redoable.push(start_row)
        @undone_by[start_row] = position
      }
    }
    :redo => {
      target = @redoable.pop()
      if target is some(start_row) {
        @undoable.push(start_row)
        @undone_by[start_row] = none
      }
    }
    else => {
      @undoable.push(position)
      @redoable.clear()
    }
  }

  @verbs.push(verb)
  @target_rows.push(target)
  @undone_by.push(none)
  @parent_rows.push(parent)
}

// A command's later rows leave the stacks alone.
fn History.extend(edit self, verb: Verb) {
  @verbs.push(verb)
  @target_rows.push(none)
  @undone_by.push(none)
  @parent_rows.push(@undoable.last())
}

pub fn replay(rows: [Row]) -> History {
  claim result.verbs == rows.map(row => row.verb)
  claim every i, target in result.target_rows { target == editor.target(rows, i) }
  claim every i, parent in result.parent_rows { parent == editor.in_force(rows, i).last() }

  // A command is undone if, and only if, it isn't in force at the end.
  claim every i, row in rows {
    (result.undone_by[i] is not none)
      == (row.verb.is_action()
        and not is_joined(rows, i)
        and not editor.in_force(rows, rows.size).has(i))
  }

  var history = History {}
  for now, row in rows {
    spec state = editor.at(rows, now)

    // The stacks are the two halves of the editor's line, and their tops meet at `current`.
    invariant history.undoable == state.line[..state.current]
    invariant history.redoable.size == state.line.size - state.current
    invariant every i, start_row in history.redoable {
      start_row == state.line[state.line.size - 1 - i]
    }

    invariant every i, undo in history.undone_by {
      (undo is not none)
        == (rows[i].verb.is_action() and not is_joined(rows, i) and not history.undoable.has(i))
    }

    if now > 0 and row.joins(rows[now - 1]) {
      history.extend(row.verb)
    } else {
      history.record(row.verb)
    }
  }

  history
}

// For each row that's undone at the end, the undo that took its command.
pub fn History.undone_rows(self, rows: [Row]) -> List<RowPosition?> {
  require rows.size == @verbs.size
  claim result.size == rows.size
  claim every i, undo in result { undo == @undone_by[start_of(rows, i)] }

  var found = List<RowPosition?>()
  for i, row in rows {
    found.push(if i > 0 and row.joins(rows[i - 1]) { found[i - 1] } else { @undone_by[i] })
  }

  found
}

fn followed_by(take history: History, verb: Verb) -> History? {
  history.record(verb)
  history
}

// An undo marks its command as undone, and a redo straight after it leaves no trace of that.
pub proof fn redo_cancels_undo(
  before: History,
  undone: History,
  redone: History,
  start_row: RowPosition,
) {
  require before.undoable.last() == start_row
  require followed_by(before, :undo) == some(undone)
  require followed_by(undone, :redo) == some(redone)
  claim undone.undone_by[start_row] == before.verbs.size
  claim redone.undone_by[start_row] is none
  claim redone.undoable == before.undoable and redone.redoable == before.redoable
}
