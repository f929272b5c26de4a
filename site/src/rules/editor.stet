// Rule 2, in words for claims to use. It's stated as an editor sees it, with no stacks: there's a
// line of actions, of which the first few are in force. Nothing here runs.
import ./log { Command }

// Undo and redo move `current` along the line, and a new action cuts off whatever lies ahead.
pub spec data Editor { line: [Size], current: Int }

// The editor just before the command at `now`.
pub spec fn at(commands: [Command], now: Size) -> Editor {
  require now <= commands.size
  claim 0 <= result.current <= result.line.size
  claim every action in result.line { action < now and commands[action].verb.is_action() }
  claim every j in 0..result.line.size {
    every i in 0..j { result.line[i] < result.line[j] }
  }

  if now == 0 { return Editor { line: [], current: 0 } }
  before = at(commands, now - 1)
  (line, current) = (before.line, before.current)
  match commands[now - 1].verb {
    :undo => Editor { line, current: max(current - 1, 0) }
    :redo => Editor { line, current: min(current + 1, line.size) }
    else => Editor { line: line[..current] + [now - 1], current: current + 1 }
  }
}

// The actions in force just before the command at `now`, with the oldest first.
pub spec fn in_force(commands: [Command], now: Size) -> [Size] {
  require now <= commands.size

  at(commands, now).line[..at(commands, now).current]
}

// The action that an undo takes back or a redo restores, if there's one to take.
pub spec fn target(commands: [Command], position: Size) -> Size? {
  require position < commands.size

  editor = at(commands, position)
  match commands[position].verb {
    :undo => editor.line.get(editor.current - 1)
    :redo => editor.line.get(editor.current)
    else => none
  }
}

// An undo takes back the newest action in force, and nothing else.
pub proof fn undo_takes_the_newest(commands: [Command], undo: Size, action: Size) {
  require undo < commands.size and commands[undo].verb == :undo

  spec (before, after) = (in_force(commands, undo), in_force(commands, undo + 1))
  claim (target(commands, undo) == action)
    == (before.has(action) and every other in before { other <= action })
  claim after.has(action) == (before.has(action) and target(commands, undo) != action)
}

// An action that's undone when a new one is made never comes back, however many redos follow.
pub proof fn abandoned_for_good(commands: [Command], action: Size, newer: Size, now: Size) {
  require action < newer < now <= commands.size and commands[newer].verb.is_action()
  require not in_force(commands, newer).has(action)
  claim not at(commands, now).line.has(action)
}
