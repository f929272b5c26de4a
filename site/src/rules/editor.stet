// Rules 2 and 13, in words for claims to use. They're stated as an editor sees them, with no
// stacks: there's a line of commands, of which the first few are in force. A command is known by
// its first row. Nothing here runs.
import ./log { Row, end_of, is_joined, start_of }

// Undo and redo move `current` along the line, and a new command cuts off whatever lies ahead.
pub spec data Editor { line: [Size], current: Int }

// The editor just before the row at `now`.
pub spec fn at(rows: [Row], now: Size) -> Editor {
  require now <= rows.size
  claim 0 <= result.current <= result.line.size
  claim every command in result.line {
    command < now and rows[command].verb.is_action() and not is_joined(rows, command)
  }

  claim every j in 0..result.line.size {
    every i in 0..j { result.line[i] < result.line[j] }
  }

  claim if now > 0 and rows[now - 1].verb.is_action() {
    result.current == result.line.size and result.line.last() == start_of(rows, now - 1)
  }

  if now == 0 { return Editor { line: [], current: 0 } }
  before = at(rows, now - 1)
  if is_joined(rows, now - 1) { return before }
  (line, current) = (before.line, before.current)
  match rows[now - 1].verb {
    :undo => Editor { line, current: max(current - 1, 0) }
    :redo => Editor { line, current: min(current + 1, line.size) }
    else => Editor { line: line[..current] + [now - 1], current: current + 1 }
  }
}

// The commands in force just before the row at `now`, with the oldest first.
pub spec fn in_force(rows: [Row], now: Size) -> [Size] {
  require now <= rows.size

  at(rows, now).line[..at(rows, now).current]
}

// An action is in force from when it's made, whenever its command is.
pub spec fn is_in_force(rows: [Row], action: Size, now: Size) -> Bool {
  require now <= rows.size

  action < now and in_force(rows, now).has(start_of(rows, action))
}

// The command that an undo takes back or a redo restores, if there's one to take.
pub spec fn target(rows: [Row], position: Size) -> Size? {
  require position < rows.size

  editor = at(rows, position)
  match rows[position].verb {
    :undo => editor.line.get(editor.current - 1)
    :redo => editor.line.get(editor.current)
    else => none
  }
}

// An undo takes back the newest command in force, and nothing else.
pub proof fn undo_takes_the_newest(rows: [Row], undo: Size, command: Size) {
  require undo < rows.size and rows[undo].verb == :undo

  spec (before, after) = (in_force(rows, undo), in_force(rows, undo + 1))
  claim (target(rows, undo) == command)
    == (before.has(command) and every other in before { other <= command })
  claim after.has(command) == (before.has(command) and target(rows, undo) != command)
}

// A command that's undone when a new one is made never comes back, however many redos follow.
pub proof fn abandoned_for_good(rows: [Row], command: Size, newer: Size, now: Size) {
  require command < newer < now <= rows.size and rows[newer].verb.is_action()
  require not in_force(rows, newer).has(command)
  claim not at(rows, now).line.has(command)
}

// Rule 9: an object that the log doesn't begin by creating was there already.
pub spec fn was_there(rows: [Row], object: Text) -> Bool {
  first = rows.find_where(row => row.verb.is_action() and row.object == object) else return false
  rows[first].verb != :create
}

pub spec fn acts_on(row: Row, object: Text) -> Bool {
  row.object == object and row.verb.is_action()
}

// The latest action on an object that's in force just before the row at `now`.
pub spec fn latest_on(rows: [Row], object: Text, now: Size) -> Size? {
  opaque

  require now <= rows.size
  claim if result is some(latest) {
    is_in_force(rows, latest, now) and acts_on(rows[latest], object)
  }

  claim every action in 0..now {
    if is_in_force(rows, action, now) and acts_on(rows[action], object) {
      result is some(latest) and action <= latest
    }
  }

  range_list(0, now)
    .find_last_where(action => is_in_force(rows, action, now) and acts_on(rows[action], object))
}

// An object is in the model while its latest action that's in force is a creation or an edit.
pub spec fn stands(rows: [Row], object: Text, now: Size) -> Bool {
  opaque

  require now <= rows.size

  latest = latest_on(rows, object, now) else return was_there(rows, object)
  rows[latest].verb != :delete
}

// Rule 13: rows take effect in order, and are taken back in reverse order. So an undo or a redo has
// a beat for each row of its command. Any other row has one.
pub spec fn beats(rows: [Row], position: Size) -> Size {
  require position < rows.size
  claim result >= 1

  command = target(rows, position) else return 1
  end_of(rows, command) - command
}

// After this many beats of the row at `position`, the model is as it was just before the row that's
// returned.
pub spec fn likeness(rows: [Row], position: Size, beat: Size) -> Size {
  require position < rows.size and beat <= beats(rows, position)
  claim result <= rows.size

  command = target(rows, position) else return position + beat
  if rows[position].verb == :undo { end_of(rows, command) - beat } else { command + beat }
}

// How many beats come before the row at `now`.
pub spec fn moment(rows: [Row], now: Size) -> Int {
  require now <= rows.size
  claim result >= 0

  if now == 0 { 0 } else { moment(rows, now - 1) + beats(rows, now - 1) }
}

// The last of a row's beats that began with an object in the model.
pub spec fn last_beat(rows: [Row], object: Text, position: Size) -> Size? {
  opaque

  require position < rows.size
  claim if result is some(beat) {
    beat < beats(rows, position) and stands(rows, object, likeness(rows, position, beat))
  }

  claim every beat in 0..beats(rows, position) {
    if stands(rows, object, likeness(rows, position, beat)) {
      result is some(last) and beat <= last
    }
  }

  range_list(0, beats(rows, position))
    .find_last_where(beat => stands(rows, object, likeness(rows, position, beat)))
}

// The last moment before the row at `now` at which an object was in the model, or -1.
pub spec fn last_stood(rows: [Row], object: Text, now: Size) -> Int {
  require now <= rows.size
  claim -1 <= result < moment(rows, now)

  if now == 0 { return -1 }
  beat = last_beat(rows, object, now - 1) else return last_stood(rows, object, now - 1)
  moment(rows, now - 1) + beat
}

// That moment, for an object that isn't in the model.
pub spec fn gone_since(rows: [Row], object: Text, now: Size) -> Int? {
  require now <= rows.size

  if stands(rows, object, now) { none } else { last_stood(rows, object, now) }
}

// An object that's created or edited stands for as long as that's in force and no later deletion
// is.
pub proof fn stands_until_deleted(rows: [Row], action: Size, now: Size) {
  require now <= rows.size and is_in_force(rows, action, now)
  require rows[action].verb != :delete

  spec object = rows[action].object

  require every later in action + 1..now {
    not is_in_force(rows, later, now) or rows[later].object != object or rows[later].verb != :delete
  }

  claim stands(rows, object, now)
}

// What was in force beneath a command when it was made stays so for as long as it can be redone.
pub proof fn rests_on_its_past(rows: [Row], now: Size) {
  require now <= rows.size

  spec line = at(rows, now).line
  claim every i, command in line { in_force(rows, command + 1) == line[..i + 1] }

  if now > 0 { rests_on_its_past(rows, now - 1) }
}

// So if two actions last, and the first one's object is never deleted for good, it stood when the
// second was made.
pub proof fn stood_all_along(rows: [Row], action: Size, newer: Size) {
  require action < newer
    and is_in_force(rows, action, rows.size)
    and is_in_force(rows, newer, rows.size)
  require rows[action].verb != :delete

  spec object = rows[action].object

  require every later in action + 1..rows.size {
    not is_in_force(rows, later, rows.size)
      or rows[later].object != object
      or rows[later].verb != :delete
  }

  claim stands(rows, object, newer + 1)

  rests_on_its_past(rows, rows.size)
}

// An action changes its own object, and no other.
pub proof fn takes_effect(rows: [Row], action: Size) {
  require action < rows.size and rows[action].verb.is_action()
  claim every object: Text {
    stands(rows, object, action + 1)
      == if object == rows[action].object {
        rows[action].verb != :delete
      } else {
        stands(rows, object, action)
      }
  }
}

// Which commands are in force is all that decides the model, between one command and the next.
proof fn same_model(rows: [Row], earlier: Size, later: Size) {
  require earlier <= later <= rows.size and not is_joined(rows, earlier)
  require in_force(rows, earlier) == in_force(rows, later)
  claim every object: Text { stands(rows, object, earlier) == stands(rows, object, later) }
}

// A command's later rows leave the editor as it was.
proof fn rests_within(rows: [Row], position: Size) {
  require position < rows.size
  claim in_force(rows, position + 1) == in_force(rows, start_of(rows, position) + 1)

  if is_joined(rows, position) { rests_within(rows, position - 1) }
}

// A row's beats lead from the model as it was before that row to the model after it.
pub proof fn beats_join_up(rows: [Row], position: Size) {
  require position < rows.size
  claim every object: Text {
    stands(rows, object, likeness(rows, position, 0)) == stands(rows, object, position)
      and stands(rows, object, likeness(rows, position, beats(rows, position)))
        == stands(rows, object, position + 1)
  }

  if target(rows, position) is some(command) {
    spec end = end_of(rows, command)
    rests_on_its_past(rows, position)
    rests_within(rows, end - 1)
    spec (with_it, without) = if rows[position].verb == :undo {
      (position, position + 1)
    } else {
      (position + 1, position)
    }

    // One side of the undo or redo is like the command's end, and the other like its start.
    prove in_force(rows, with_it) == in_force(rows, without) + [command]
    same_model(rows, end, with_it)
    same_model(rows, command, without)
  }
}

// An undo or a redo with nothing to take changes nothing.
pub proof fn takes_nothing(rows: [Row], position: Size) {
  require position < rows.size
    and not rows[position].verb.is_action()
    and target(rows, position) is none
  claim every object: Text {
    stands(rows, object, position + 1) == stands(rows, object, position)
  }
}

// Each beat changes one object at most, so no two go at once.
pub proof fn go_one_at_a_time(rows: [Row], a: Text, b: Text, now: Size) {
  require now <= rows.size and a != b and not stands(rows, a, now) and not stands(rows, b, now)
  claim last_stood(rows, a, now) != last_stood(rows, b, now) or last_stood(rows, a, now) == -1

  if now > 0 {
    spec position = now - 1
    beats_join_up(rows, position)
    if last_beat(rows, a, position) is some(beat) {
      if last_beat(rows, b, position) == beat {
        spec (before, after) = (likeness(rows, position, beat), likeness(rows, position, beat + 1))
        prove not stands(rows, a, after) and not stands(rows, b, after)
        if rows[min(before, after)].verb.is_action() {
          takes_effect(rows, min(before, after))
        } else {
          takes_nothing(rows, position)
        }
      }
    } else if last_beat(rows, b, position) is none {
      go_one_at_a_time(rows, a, b, position)
    }
  }
}
