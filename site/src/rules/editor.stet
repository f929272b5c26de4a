// Rule 2, in words for claims to use. It's stated as an editor sees it, with no stacks: there's a
// line of actions, of which the first few are in force. Nothing here runs.
import ./log { Command, Verb }

// Undo and redo move `current` along the line, and a new action cuts off whatever lies ahead.
pub spec data Editor { line: [Size], current: Int }

// The editor just before the command at `now`.
pub spec fn at(commands: [Command], now: Size) -> Editor {
  require now <= commands.size
  claim 0 <= result.current <= result.line.size
  claim every action in result.line { action < now and commands[action].verb.is_action() }
  claim every j in 0..result.line.size {
    every i in 0..j { result.line[i] < result.line[j] }
  }

  if now == 0 { return Editor { line: [], current: 0 } }
  before = at(commands, now - 1)
  (line, current) = (before.line, before.current)
  match commands[now - 1].verb {
    :undo => Editor { line, current: max(current - 1, 0) }
    :redo => Editor { line, current: min(current + 1, line.size) }
    else => Editor { line: line[..current] + [now - 1], current: current + 1 }
  }
}

// The actions in force just before the command at `now`, with the oldest first.
pub spec fn in_force(commands: [Command], now: Size) -> [Size] {
  require now <= commands.size

  at(commands, now).line[..at(commands, now).current]
}

// The action that an undo takes back or a redo restores, if there's one to take.
pub spec fn target(commands: [Command], position: Size) -> Size? {
  require position < commands.size

  editor = at(commands, position)
  match commands[position].verb {
    :undo => editor.line.get(editor.current - 1)
    :redo => editor.line.get(editor.current)
    else => none
  }
}

// An undo takes back the newest action in force, and nothing else.
pub proof fn undo_takes_the_newest(commands: [Command], undo: Size, action: Size) {
  require undo < commands.size and commands[undo].verb == :undo

  spec (before, after) = (in_force(commands, undo), in_force(commands, undo + 1))
  claim (target(commands, undo) == action)
    == (before.has(action) and every other in before { other <= action })
  claim after.has(action) == (before.has(action) and target(commands, undo) != action)
}

// An action that's undone when a new one is made never comes back, however many redos follow.
pub proof fn abandoned_for_good(commands: [Command], action: Size, newer: Size, now: Size) {
  require action < newer < now <= commands.size and commands[newer].verb.is_action()
  require not in_force(commands, newer).has(action)
  claim not at(commands, now).line.has(action)
}

// Rule 9: an object that the log doesn't begin by creating was there already.
pub spec fn was_there(commands: [Command], object: Text) -> Bool {
  first = commands.find_where(command => command.verb.is_action() and command.object == object)
    else return false
  commands[first].verb != :create
}

// What those of `actions` that are on an object did to it. If it was there already, this begins
// with the creation that the log doesn't show.
spec fn life_in(commands: [Command], object: Text, actions: [Size]) -> [Verb] {
  require every action in actions { action < commands.size }
  claim if every action in actions { commands[action].object != object } {
    result == if was_there(commands, object) { [Verb.create] } else { [] }
  }

  claim if actions.find_last_where(action => acts_on(commands[action], object)) is some(latest) {
    result.last() == commands[actions[latest]].verb
  }

  last = actions.last() else return if was_there(commands, object) { [:create] } else { [] }
  earlier = life_in(commands, object, actions[..actions.size - 1])
  if acts_on(commands[last], object) { earlier + [commands[last].verb] } else { earlier }
}

spec fn acts_on(command: Command, object: Text) -> Bool {
  command.object == object and command.verb.is_action()
}

// Those that are in force just before the command at `now`.
pub spec fn life(commands: [Command], object: Text, now: Size) -> [Verb] {
  opaque

  require now <= commands.size

  life_in(commands, object, in_force(commands, now))
}

// An object is in the model while its latest action that's in force is a creation or an edit.
pub spec fn stands(commands: [Command], object: Text, now: Size) -> Bool {
  require now <= commands.size

  life(commands, object, now).last() is some(:create | :modify)
}

// A command adds to the life of at most one object, or takes its last entry off.
pub proof fn lives_go_on(commands: [Command], now: Size) {
  require now < commands.size

  spec action = commands[target(commands, now) else now]
  claim every object: Text {
    (before, after) = (life(commands, object, now), life(commands, object, now + 1))
    if not acts_on(action, object) {
      after == before
    } else if commands[now].verb == :undo {
      before == after + [action.verb]
    } else {
      after == before + [action.verb]
    }
  }
}

// The first action on an object says whether it was there already.
pub proof fn life_begins(commands: [Command], now: Size) {
  require now < commands.size and commands[now].verb.is_action()

  spec object = commands[now].object

  require every i in 0..now {
    not commands[i].verb.is_action() or commands[i].object != object
  }

  claim life(commands, object, now)
    == if commands[now].verb == :create { [] } else { [Verb.create] }
}

// An object that's created or edited stands for as long as that's in force and no later deletion
// is.
pub proof fn stands_until_deleted(commands: [Command], action: Size, now: Size) {
  require now <= commands.size and in_force(commands, now).has(action)
  require commands[action].verb != :delete

  spec object = commands[action].object

  require every later in in_force(commands, now) {
    later <= action or commands[later].object != object or commands[later].verb != :delete
  }

  claim stands(commands, object, now)
}

// What was in force beneath an action when it was made stays so for as long as it can be redone.
pub proof fn rests_on_its_past(commands: [Command], now: Size) {
  require now <= commands.size

  spec line = at(commands, now).line
  claim every i, action in line { in_force(commands, action + 1) == line[..i + 1] }

  if now > 0 { rests_on_its_past(commands, now - 1) }
}

// So if two actions last, and the first one's object is never deleted for good, it stood when the
// second was made.
pub proof fn stood_all_along(commands: [Command], action: Size, newer: Size) {
  spec lasting = in_force(commands, commands.size)

  require action < newer and lasting.has(action) and lasting.has(newer)
  require commands[action].verb != :delete

  spec object = commands[action].object

  require every later in lasting {
    later <= action or commands[later].object != object or commands[later].verb != :delete
  }

  claim stands(commands, object, newer + 1)

  rests_on_its_past(commands, commands.size)
}
