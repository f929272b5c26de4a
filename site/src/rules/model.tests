import ./log { Command }
import ./logs { Move, commands_of, create, modify, script, steps_of, undo }
import ./shape

fn outlined(command: Command, text: Str) -> Command {
  Command { ..command, shape: shape.parse(text) else panic("that's a shape") }
}

test "an object has the latest outline that's in force" {
  all = steps_of([
    outlined(create(0, "A"), "wall 0 1 2 3"),
    outlined(modify(1, "A", "place"), "wall -4 2 1 5"),
    modify(2, "A", "color"),
    undo(3),
    undo(4),
  ])
  expect figures(all[..3], passages(all), true) == [Figure { action: 1, is_ghost: false }]
  expect figures(all, passages(all), true)
    == [Figure { action: 1, is_ghost: true }, Figure { action: 0, is_ghost: false }]
  expect bounds(all) == Bounds { left: -4.0, bottom: 1.0, right: 2.0, top: 5.0 }
}

// Each object that's drawn has the action that gave it its form.
data Document { drawn: List<Size>, objects: Set<Text> }

// A plain editor keeps a whole copy of the document for each undo level. This returns what's drawn
// after each command.
fn plans(commands: [Command], by_shape: Bool) -> List<List<Size>> {
  there_already = commands.map(command => command.object).filter(object => {
    commands.first_where(first => first.object == object)?.verb is some(:modify | :delete)
  })

  var versions: List<Document> = [Document { drawn: [], objects: Set.of(there_already) }]
  var current = 0
  var seen = List<List<Size>>()
  for position, command in commands {
    match command.verb {
      :undo => current = max(current - 1, 0)
      :redo => current = min(current + 1, versions.size - 1)
      else => {
        has_outline = not command.shape.is_empty()
        is_drawn = match command.verb {
          :create => has_outline or not by_shape
          :modify => if by_shape {
            has_outline
          } else {
            not versions[current].objects.has(command.object)
          }
          else => false
        }

        var next = copy versions[current]
        if is_drawn or command.verb != :modify {
          next.drawn.retain(action => commands[action].object != command.object)
        }

        if is_drawn { next.drawn.push(position) }
        if command.verb is :create | :modify { next.objects.add(command.object) }
        if command.verb == :delete { next.objects.swap_remove(command.object) }
        versions.truncate(current + 1)
        versions.push(next)
        current += 1
      }
    }

    seen.push(versions[current].drawn)
  }

  seen
}

test "at each command, the plan has what an editor would show, over the ghosts of lost work" (
  moves: List<Move>,
  by_shape: Bool,
) {
  // Two of the three tools draw an outline.
  commands = commands_of(moves).map(command => if command.tool is "pen" | "ruler" {
    outlined(command, "line 0 0 1 1")
  } else {
    command
  })

  all = steps_of(commands)
  shown = plans(commands, by_shape)
  for position, standing in shown {
    ghosts = List.filled_by(position + 1, action => action).filter(action => {
      shown[action].has(action) and not standing.has(action) and all[action].fate() != :surviving
    })

    expect figures(all[..position + 1], passages(all), by_shape)
      == ghosts.map(action => Figure { action, is_ghost: true })
        + standing.map(action => Figure { action, is_ghost: false })
  }
}

test "the final design has each creation that survived, and no other" (moves: List<Move>) {
  all = steps_of(commands_of(moves))
  found =
    figures(all, passages(all), false).filter(figure => all[figure.action].command.verb == :create)
  expect found.size == all.count(step => step.command.verb == :create)
  for figure in found {
    expect figure.is_ghost == (all[figure.action].fate() != :surviving)
  }
}

test "every object with work that survived is counted as standing" (moves: List<Move>) {
  all = steps_of(commands_of(moves))
  kept = all.filter(step => step.fate() == :surviving and step.command.verb != :delete)
  expect census(all, passages(all)).standing >= Set.of(kept.map(step => step.command.object)).size
}

fn counted(text: Str) -> (Int, Int) {
  all = steps_of(script(text))
  found = census(all, passages(all))
  (found.standing, found.thrown_away)
}

test "an edit brings back an object that's gone, as one more object" {
  expect counted("Wall 1, delete Wall 1, edit Wall 1") == (2, 1)
  expect counted("Wall 1, delete Wall 1, edit Wall 1, undo") == (1, 2)
  expect counted("Wall 1, delete Wall 1, edit Wall 1, undo, redo") == (2, 1)
  expect counted("Wall 1, undo, edit Wall 1") == (2, 1)
  expect counted("Wall 1, delete Wall 1, edit Wall 1, Wall 2, undo, Wall 3") == (3, 2)
  expect counted("Wall 1, delete Wall 1, edit Wall 1, undo, Wall 2, undo, Wall 3") == (2, 3)
}
