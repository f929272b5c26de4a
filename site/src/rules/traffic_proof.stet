// Why the last action to move an object says where it is after an undo or a redo, and since when.
part of traffic

// The first of the rows that the row at `position` puts into effect or takes back.
spec fn first_taken(rows: [Row], position: Size) -> Size {
  require position < rows.size

  editor.target(rows, position) else position
}

// `after` has all of `before`, and says how some other objects were just after this row.
spec fn adds_to(rows: [Row], names: Set<Text>, position: Size, before: News, after: News) -> Bool {
  require position < rows.size

  every object: Text {
    if before.has(object) {
      after.get(object) == before.get(object)
    } else if after.get(object) is some(went) {
      names.has(object) and went == gone_since(rows, object, position + 1)
    }
  }
}

// Of the rows that a row takes, only actions move anything.
proof fn takes_actions(rows: [Row], position: Size) {
  require position < rows.size

  spec start = first_taken(rows, position)
  claim every action in start..start + beats(rows, position) {
    action < rows.size and every object: Text {
      rows[action].verb.is_action() or not moves(rows, action, object)
    }
  }

  if editor.target(rows, position) is none and not rows[position].verb.is_action() {
    editor.takes_nothing(rows, position)
  }
}

proof fn stays_put(rows: [Row], from: Size, to: Size, object: Text) {
  require from <= to <= rows.size and leave_alone(rows, from, to, object)
  claim every now in from..to + 1 { stands(rows, object, now) == stands(rows, object, from) }

  if from < to { stays_put(rows, from, to - 1, object) }
}

proof fn changes_nothing_else(rows: [Row], position: Size) {
  require position < rows.size

  spec start = first_taken(rows, position)
  spec end = start + beats(rows, position)
  claim every object: Text {
    if leave_alone(rows, start, end, object) {
      gone_since(rows, object, position + 1) == gone_since(rows, object, position)
    }
  } by {
    editor.beats_join_up(rows, position)
    stays_put(rows, start, end, object)
  }
}

proof fn last_taken_back(rows: [Row], position: Size, action: Size, object: Text) {
  require position < rows.size
    and rows[position].verb == :undo
    and editor.target(rows, position) is not none

  spec start = first_taken(rows, position)
  spec end = start + beats(rows, position)

  require start <= action < end
    and moves(rows, action, object)
    and leave_alone(rows, start, action, object)

  claim gone_since(rows, object, position + 1)
    == if stands(rows, object, action) {
      none
    } else {
      some(editor.moment(rows, position) + end - 1 - action)
    }

  editor.beats_join_up(rows, position)
  stays_put(rows, start, action, object)
  prove editor.likeness(rows, position, end - 1 - action) == action + 1
}

proof fn last_put_in_effect(rows: [Row], position: Size, action: Size, object: Text) {
  require position < rows.size and rows[position].verb != :undo

  spec start = first_taken(rows, position)
  spec end = start + beats(rows, position)

  require start <= action < end
    and moves(rows, action, object)
    and leave_alone(rows, action + 1, end, object)

  claim gone_since(rows, object, position + 1)
    == if stands(rows, object, action + 1) {
      none
    } else {
      some(editor.moment(rows, position) + action - start)
    }

  editor.beats_join_up(rows, position)
  stays_put(rows, action + 1, end, object)
  prove editor.likeness(rows, position, action - start) == action
}
