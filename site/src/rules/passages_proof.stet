// Why an object's list in `passages.of` ends with its latest action that's in force.
part of passages

// Whether it has actions on the object, in order, including each that belongs to one of `commands`.
spec fn is_life(rows: [Row], object: Text, now: Size, commands: [Size], life: Life) -> Bool {
  opaque

  require now <= rows.size

  life.was_there == editor.was_there(rows, object)
    and (every action in life.actions { action < now and editor.acts_on(rows[action], object) })
    and (every j, later in life.actions {
      every i in 0..j { life.actions[i] < later }
    })
    and every action in 0..now {
      if editor.acts_on(rows[action], object) and commands.has(start_of(rows, action)) {
        life.actions.has(action)
      }
    }
}

// Whether each command before `now` is marked, at its first row, just if it's undone.
spec fn marks_the_undone(rows: [Row], now: Size, is_undone: [Bool]) -> Bool {
  require now <= rows.size

  is_undone.size == rows.size and every i, row in rows {
    if row.verb.is_action() and not is_joined(rows, i) {
      is_undone[i] == (i < now and not editor.in_force(rows, now).has(i))
    }
  }
}

// A new action cuts off all that was undone, so none of that is missed.
proof fn life_goes_on(rows: [Row], now: Size, before: Life, after: Life) {
  require now < rows.size and rows[now].verb.is_action()
  require is_life(rows, rows[now].object, now, editor.in_force(rows, now), before)
  require after.was_there == before.was_there and after.actions == before.actions + [now]
  claim is_life(rows, rows[now].object, now + 1, editor.at(rows, now + 1).line, after)
}

// No row makes an older action possible to restore again.
proof fn other_lives_go_on(rows: [Row], now: Size, lives: Map<Text, Life>) {
  require now < rows.size
  require every object, life in lives {
    is_life(rows, object, now, editor.at(rows, now).line, life)
  }

  claim every object, life in lives {
    editor.acts_on(rows[now], object)
      or is_life(rows, object, now + 1, editor.at(rows, now + 1).line, life)
  }
}

// The first action on an object says whether it was there already.
proof fn life_begins(rows: [Row], now: Size) {
  require now < rows.size and rows[now].verb.is_action()
  require every i in 0..now { not editor.acts_on(rows[i], rows[now].object) }
  claim is_life(rows, rows[now].object, now, editor.at(rows, now).line, Life {
    was_there: rows[now].verb != :create,
  })
}
