import ./log { Row }
import ./logs { Move, batched, script, grouped, rows_of, create, modify, outlined, steps_of, undo }

test "an object has the latest outline that's in force" {
  all = steps_of([
    outlined(create(0, "A"), "wall 0 1 2 3"),
    outlined(modify(1, "A", "place"), "wall -4 2 1 5"),
    modify(2, "A", "color"),
    undo(3),
    undo(4),
  ])
  expect figures(all[..3], passages.of(all), true) == Figures { standing: [1] }
  expect figures(all, passages.of(all), true) == Figures { ghosts: [1], standing: [0] }
  expect bounds(all) == Bounds { left: -4.0, bottom: 1.0, right: 2.0, top: 5.0 }
}

// Each object that's drawn has the action that gave it its form.
data Document { drawn: List<Size>, objects: Set<Text> }

// A plain editor keeps a whole copy of the document for each undo level. This returns what's drawn
// after each row.
fn plans(rows: [Row], by_shape: Bool) -> List<List<Size>> {
  there_already = rows.map(row => row.object).filter(object => {
    rows.first_where(first => first.object == object)?.verb is some(:modify | :delete)
  })

  var versions: List<Document> = [Document { drawn: [], objects: Set.of(there_already) }]
  var current = 0
  var seen = List<List<Size>>()
  starts = grouped(rows).map(command => command[0])
  for position, row in rows {
    match row.verb {
      :undo => current = max(current - 1, 0)
      :redo => current = min(current + 1, versions.size - 1)
      else => {
        has_outline = not row.shape.is_empty()
        is_drawn = match row.verb {
          :create => has_outline or not by_shape
          :modify => if by_shape {
            has_outline
          } else {
            not versions[current].objects.has(row.object)
          }
          else => false
        }

        var next = copy versions[current]
        if is_drawn or row.verb != :modify {
          next.drawn.retain(action => rows[action].object != row.object)
        }

        if is_drawn { next.drawn.push(position) }
        if row.verb is :create | :modify { next.objects.add(row.object) }
        if row.verb == :delete { next.objects.swap_remove(row.object) }
        if starts.has(position) { current += 1 }
        versions.truncate(current)
        versions.push(next)
      }
    }

    seen.push(versions[current].drawn)
  }

  seen
}

test "at each command, the plan has what an editor would show, over the ghosts of lost work" (
  moves: List<Move>,
  by_shape: Bool,
) {
  // Two of the three tools draw an outline.
  rows = each(rows_of(moves), batched(moves))
    .map(row => if row.tool is "pen" | "ruler" { outlined(row, "line 0 0 1 1") } else { row })

  all = steps_of(rows)
  shown = plans(rows, by_shape)
  for position, standing in shown {
    ghosts = List.filled_by(position + 1, action => Size(action)).filter(action => {
      shown[action].has(action) and not standing.has(action) and all[action].fate() != :surviving
    })

    expect figures(all[..position + 1], passages.of(all), by_shape) == Figures { ghosts, standing }
  }
}

test "a figure is left out just if the limit's worth of its own kind come later in the log" (
  moves: List<Move>,
  by_shape: Bool,
) {
  most = each(0..4)
  steps = steps_of(batched(moves).map(row => outlined(row, "line 0 0 1 1")))
  all = figures(steps, passages.of(steps), by_shape)
  latest = all.latest(most)
  for (kind, kept) in [(all.ghosts, latest.ghosts), (all.standing, latest.standing)] {
    expect kept == kind.filter(action => kind.count(other => other > action) < most)
  }
}

test "the final design has each creation that survived, and no other" (moves: List<Move>) {
  all = steps_of(each(rows_of(moves), batched(moves)))
  found = figures(all, passages.of(all), false)
  for action, step in all {
    if step.row.verb != :create { continue }
    expected = if step.fate() == :surviving { (1, 0) } else { (0, 1) }
    expect (found.standing.count(it => it == action), found.ghosts.count(it => it == action))
      == expected
  }
}

test "every object with work that survived is counted as standing" (moves: List<Move>) {
  all = steps_of(each(rows_of(moves), batched(moves)))
  kept = all.filter(step => step.fate() == :surviving and step.row.verb != :delete)
  expect census(all, passages.of(all)).standing >= Set.of(kept.map(step => step.row.object)).size
}

fn counted(text: Str) -> (Int, Int) {
  all = steps_of(script(text))
  found = census(all, passages.of(all))
  (found.standing, found.thrown_away)
}

test "an edit brings back an object that's gone, as one more object" {
  expect counted("Wall 1, delete Wall 1, edit Wall 1") == (2, 1)
  expect counted("Wall 1, delete Wall 1, edit Wall 1, undo") == (1, 2)
  expect counted("Wall 1, delete Wall 1, edit Wall 1, undo, redo") == (2, 1)
  expect counted("Wall 1, undo, edit Wall 1") == (2, 1)
  expect counted("Wall 1, delete Wall 1, edit Wall 1, Wall 2, undo, Wall 3") == (3, 2)
  expect counted("Wall 1, delete Wall 1, edit Wall 1, undo, Wall 2, undo, Wall 3") == (2, 3)
}

test "the count of objects follows a whole command's undo and redo" {
  split = "Wall 1, Split [delete Wall 1, Wall 2, Wall 3], undo"
  expect counted(split) == (2, 2) and counted("{split}, redo") == (3, 1)
  expect counted("Wall 1, Mend [delete Wall 1, edit Wall 1], undo") == (2, 1)
}

test "three arrays leave one standing, and without their batches nearly all three" {
  arrays = "Array [Column 1 to Column 8], undo, Array [Column 9 to Column 18], undo, Array [Column 19 to Column 30]"
  expect counted(arrays) == (13, 18)
  all = steps_of(script(arrays).map(row => Row { ..row, batch: "" }))
  expect census(all, passages.of(all)) == Census { standing: 29, thrown_away: 2 }
}
