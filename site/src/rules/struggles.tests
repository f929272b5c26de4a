import ./logs { Move, commands_of, create, delete, modify, steps_of, undo }

fn attempts_in(commands: [Command]) -> List<List<Size>> {
  find(steps_of(commands)).map(struggle => struggle.attempts)
}

expect family("Stair 12") == "Stair" and family("Wall#0042") == "Wall"
expect family("Façade é 2") == "Façade é" and family("4711") == "4711"

test "three edits of one property are a struggle, even with other work between them" {
  commands = [
    modify(0, "A", "x"), modify(1, "A", "y"), modify(2, "A", "x"), modify(3, "B", "x"),
    modify(4, "A", "y"), modify(5, "A", "x"),
  ]
  expect attempts_in(commands) == [[0, 2, 5]]
}

test "an object that's made again under new numbers is one struggle" {
  commands = [
    create(0, "Stair 1"), undo(1), create(2, "Stair 2"), delete(3, "Stair 2"), create(4, "Stair 3"),
    create(5, "Stair 4"),
  ]
  expect attempts_in(commands) == [[0, 2, 4]]
}

test "a row of columns is no struggle, even if it's deleted afterward" {
  commands = [
    create(0, "Column 1"), create(1, "Column 2"), create(2, "Column 3"),
    delete(3, "Column 1"), delete(4, "Column 2"), delete(5, "Column 3"),
  ]
  expect attempts_in(commands).is_empty()
}

test "two objects that are made and undone together are each followed by name" {
  pair: List<Command> = [create(0, "Wall 1"), create(0, "Wall 2"), undo(0), undo(0)]
  expect attempts_in(pair + pair + pair) == [[0, 4, 8], [1, 5, 9]]
}

test "a wait of over half an hour ends a struggle" {
  start: List<Command> = [modify(0, "A", "x"), modify(1, "A", "x")]
  expect attempts_in(start + [modify(1801, "A", "x")]) == [[0, 1, 2]]
  expect attempts_in(start + [modify(1802, "A", "x")]).is_empty()
}

test "a struggle can end by going back to an earlier attempt" {
  all = steps_of([modify(0, "A", "x"), modify(10, "A", "x"), modify(30, "A", "x"), undo(70)])
  struggle = find(all)[0]
  expect struggle.survivor(all) == 1 and struggle.time_lost(all) == 20_000
}

test "every struggle lost something, and no action is in two" (moves: List<Move>) {
  all = steps_of(commands_of(moves))
  found = find(all)
  expect found.all(struggle => struggle.attempts.any(attempt => all[attempt].is_lost()))
  attempts = found.flat_map(struggle => struggle.attempts)
  expect Set.of(attempts).size == attempts.size
}
