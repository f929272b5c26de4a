// Replays the undo stack, to find which command each undo and redo was about. A command is known by
// its first row.
import ./editor
import ./log { Row, Verb, is_joined, start_of }

pub type History {
  pub readonly verbs: List<Verb> = [],
  // For each undo or redo, the command that it took back or restored, if there was one.
  pub readonly targets: List<Size?> = [],
  // For each command that's undone now, the undo that did it.
  pub readonly undone_by: List<Size?> = [],
  // For each row, the newest command that was in force just before it.
  pub readonly parents: List<Size?> = [],
  undoable: List<Size> = [],
  redoable: List<Size> = [],
}
  claim @targets.size == @verbs.size and @undone_by.size == @verbs.size
  claim @parents.size == @verbs.size
  claim every action in @undoable { action < @verbs.size and @verbs[action].is_action() }
  claim every action in @redoable { action < @verbs.size and @verbs[action].is_action() }
  claim every i, target in @targets {
    if target is some(action) { action < i and @verbs[action].is_action() }
  }
  // A command counts as undone if, and only if, an undo was the last thing to touch it.
  claim every undo, target in @targets {
    if target is some(action) and @verbs[undo] == :undo {
      @undone_by[action] == undo or any later in undo + 1..@verbs.size { @targets[later] == action }
    }
  }
  claim every action, by in @undone_by {
    if by is some(undo) {
      undo < @verbs.size
        and @verbs[undo] == :undo
        and @targets[undo] == action
        and every later in undo + 1..@verbs.size { @targets[later] != action }
    }
  }

// An undo takes back the newest command in force, and a redo restores the latest one taken back. A
// new command abandons all that could have been redone.
fn History.record(edit self, verb: Verb) {
  claim @verbs == old @verbs + [verb]
  claim if verb == :undo { @targets[old @verbs.size] == old @undoable.last() }
  claim if verb == :redo { @targets[old @verbs.size] == old @redoable.last() }
  claim if verb.is_action() { @undoable.last() == old @verbs.size and @redoable.is_empty() }

  position = @verbs.size
  parent = @undoable.last()
  var target: Size? = none
  match verb {
    :undo => {
      target = @undoable.pop()
      if target is some(action) {
        @redoable.push(action)
        @undone_by[action] = position
      }
    }
    :redo => {
      target = @redoable.pop()
      if target is some(action) {
        @undoable.push(action)
        @undone_by[action] = none
      }
    }
    else => {
      @undoable.push(position)
      @redoable.clear()
    }
  }

  @verbs.push(verb)
  @targets.push(target)
  @undone_by.push(none)
  @parents.push(parent)
}

// A command's later rows leave the stacks alone.
fn History.extend(edit self, verb: Verb) {
  @verbs.push(verb)
  @targets.push(none)
  @undone_by.push(none)
  @parents.push(@undoable.last())
}

pub fn replay(rows: [Row]) -> History {
  claim result.verbs == rows.map(row => row.verb)
  claim every i, target in result.targets { target == editor.target(rows, i) }
  claim every i, parent in result.parents { parent == editor.in_force(rows, i).last() }

  // A command is undone if, and only if, it isn't in force at the end.
  claim every i, row in rows {
    (result.undone_by[i] is not none)
      == (row.verb.is_action()
        and not is_joined(rows, i)
        and not editor.in_force(rows, rows.size).has(i))
  }

  var history = History {}
  for now, row in rows {
    spec state = editor.at(rows, now)

    // The stacks are the two halves of the editor's line, and their tops meet at `current`.
    invariant history.undoable == state.line[..state.current]
    invariant history.redoable.size == state.line.size - state.current
    invariant every i, action in history.redoable { action == state.line[state.line.size - 1 - i] }
    invariant every i, undo in history.undone_by {
      (undo is not none)
        == (rows[i].verb.is_action() and not is_joined(rows, i) and not history.undoable.has(i))
    }

    if now > 0 and row.joins(rows[now - 1]) {
      history.extend(row.verb)
    } else {
      history.record(row.verb)
    }
  }

  history
}

// For each row that's undone at the end, the undo that took its command.
pub fn History.undone_rows(self, rows: [Row]) -> List<Size?> {
  require rows.size == @verbs.size
  claim result.size == rows.size
  claim every i, undo in result { undo == @undone_by[start_of(rows, i)] }

  var found = List<Size?>()
  for i, row in rows {
    found.push(if i > 0 and row.joins(rows[i - 1]) { found[i - 1] } else { @undone_by[i] })
  }

  found
}

fn followed_by(take history: History, verb: Verb) -> History? {
  history.record(verb)
  history
}

// An undo marks its command as undone, and a redo straight after it leaves no trace of that.
pub proof fn redo_cancels_undo(before: History, undone: History, redone: History, action: Size) {
  require before.undoable.last() == action
  require followed_by(before, :undo) == some(undone)
  require followed_by(undone, :redo) == some(redone)
  claim undone.undone_by[action] == before.verbs.size
  claim redone.undone_by[action] is none
  claim redone.undoable == before.undoable and redone.redoable == before.redoable
}
