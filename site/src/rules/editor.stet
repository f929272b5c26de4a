// Rules 2 and 13, in words for claims to use. They're stated as an editor sees them, with no
// stacks: there's a line of commands, of which the first few are in force. A command is known by
// its first row. Nothing here runs.
import ./log { Row, Verb, is_joined, start_of }

// Undo and redo move `current` along the line, and a new command cuts off whatever lies ahead.
pub spec data Editor { line: [Size], current: Int }

// The editor just before the row at `now`.
pub spec fn at(rows: [Row], now: Size) -> Editor {
  require now <= rows.size
  claim 0 <= result.current <= result.line.size
  claim every command in result.line {
    command < now and rows[command].verb.is_action() and not is_joined(rows, command)
  }

  claim every j in 0..result.line.size {
    every i in 0..j { result.line[i] < result.line[j] }
  }

  claim if now > 0 and rows[now - 1].verb.is_action() {
    result.current == result.line.size and result.line.last() == start_of(rows, now - 1)
  }

  if now == 0 { return Editor { line: [], current: 0 } }
  before = at(rows, now - 1)
  if is_joined(rows, now - 1) { return before }
  (line, current) = (before.line, before.current)
  match rows[now - 1].verb {
    :undo => Editor { line, current: max(current - 1, 0) }
    :redo => Editor { line, current: min(current + 1, line.size) }
    else => Editor { line: line[..current] + [now - 1], current: current + 1 }
  }
}

// The commands in force just before the row at `now`, with the oldest first.
pub spec fn in_force(rows: [Row], now: Size) -> [Size] {
  require now <= rows.size

  at(rows, now).line[..at(rows, now).current]
}

// An action is in force from when it's made, whenever its command is.
pub spec fn is_in_force(rows: [Row], action: Size, now: Size) -> Bool {
  require now <= rows.size

  action < now and in_force(rows, now).has(start_of(rows, action))
}

// The command that an undo takes back or a redo restores, if there's one to take.
pub spec fn target(rows: [Row], position: Size) -> Size? {
  require position < rows.size

  editor = at(rows, position)
  match rows[position].verb {
    :undo => editor.line.get(editor.current - 1)
    :redo => editor.line.get(editor.current)
    else => none
  }
}

// An undo takes back the newest command in force, and nothing else.
pub proof fn undo_takes_the_newest(rows: [Row], undo: Size, command: Size) {
  require undo < rows.size and rows[undo].verb == :undo

  spec (before, after) = (in_force(rows, undo), in_force(rows, undo + 1))
  claim (target(rows, undo) == command)
    == (before.has(command) and every other in before { other <= command })
  claim after.has(command) == (before.has(command) and target(rows, undo) != command)
}

// A command that's undone when a new one is made never comes back, however many redos follow.
pub proof fn abandoned_for_good(rows: [Row], command: Size, newer: Size, now: Size) {
  require command < newer < now <= rows.size and rows[newer].verb.is_action()
  require not in_force(rows, newer).has(command)
  claim not at(rows, now).line.has(command)
}

// Rule 9: an object that the log doesn't begin by creating was there already.
pub spec fn was_there(rows: [Row], object: Text) -> Bool {
  first = rows.find_where(row => row.verb.is_action() and row.object == object) else return false
  rows[first].verb != :create
}

// What those of `actions` that are on an object did to it. If it was there already, this begins
// with the creation that the log doesn't show.
spec fn life_in(rows: [Row], object: Text, actions: [Size]) -> [Verb] {
  require every action in actions { action < rows.size }
  claim if every action in actions { rows[action].object != object } {
    result == if was_there(rows, object) { [Verb.create] } else { [] }
  }

  claim if actions.find_last_where(action => acts_on(rows[action], object)) is some(latest) {
    result.last() == rows[actions[latest]].verb
  }

  last = actions.last() else return if was_there(rows, object) { [:create] } else { [] }
  earlier = life_in(rows, object, actions[..actions.size - 1])
  if acts_on(rows[last], object) { earlier + [rows[last].verb] } else { earlier }
}

spec fn acts_on(row: Row, object: Text) -> Bool { row.object == object and row.verb.is_action() }

// Those that are in force just before the row at `now`.
pub spec fn life(rows: [Row], object: Text, now: Size) -> [Verb] {
  opaque

  require now <= rows.size

  life_in(rows, object, in_force(rows, now))
}

// An object is in the model while its latest action that's in force is a creation or an edit.
pub spec fn stands(rows: [Row], object: Text, now: Size) -> Bool {
  require now <= rows.size

  life(rows, object, now).last() is some(:create | :modify)
}

// A command adds to the life of at most one object, or takes its last entry off.
pub proof fn lives_go_on(rows: [Row], now: Size) {
  require now < rows.size

  spec action = rows[target(rows, now) else now]
  claim every object: Text {
    (before, after) = (life(rows, object, now), life(rows, object, now + 1))
    if not acts_on(action, object) {
      after == before
    } else if rows[now].verb == :undo {
      before == after + [action.verb]
    } else {
      after == before + [action.verb]
    }
  }
}

// The first action on an object says whether it was there already.
pub proof fn life_begins(rows: [Row], now: Size) {
  require now < rows.size and rows[now].verb.is_action()

  spec object = rows[now].object

  require every i in 0..now { not rows[i].verb.is_action() or rows[i].object != object }

  claim life(rows, object, now) == if rows[now].verb == :create { [] } else { [Verb.create] }
}

// An object that's created or edited stands for as long as that's in force and no later deletion
// is.
pub proof fn stands_until_deleted(rows: [Row], action: Size, now: Size) {
  require now <= rows.size and in_force(rows, now).has(action)
  require rows[action].verb != :delete

  spec object = rows[action].object

  require every later in in_force(rows, now) {
    later <= action or rows[later].object != object or rows[later].verb != :delete
  }

  claim stands(rows, object, now)
}

// What was in force beneath an action when it was made stays so for as long as it can be redone.
pub proof fn rests_on_its_past(rows: [Row], now: Size) {
  require now <= rows.size

  spec line = at(rows, now).line
  claim every i, action in line { in_force(rows, action + 1) == line[..i + 1] }

  if now > 0 { rests_on_its_past(rows, now - 1) }
}

// So if two actions last, and the first one's object is never deleted for good, it stood when the
// second was made.
pub proof fn stood_all_along(rows: [Row], action: Size, newer: Size) {
  spec lasting = in_force(rows, rows.size)

  require action < newer and lasting.has(action) and lasting.has(newer)
  require rows[action].verb != :delete

  spec object = rows[action].object

  require every later in lasting {
    later <= action or rows[later].object != object or rows[later].verb != :delete
  }

  claim stands(rows, object, newer + 1)

  rests_on_its_past(rows, rows.size)
}
