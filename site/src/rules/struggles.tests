import ./logs {
  Move, batched, nine_o_clock, retimed, rows_of, create, delete, modify, room, script, steps_of,
  undo,
}

fn attempts_in(rows: [Row]) -> List<List<Size>> {
  find(steps_of(rows)).map(struggle => struggle.attempts)
}

// Gives each struggle's objects, the try that was kept and the cost.
fn listed(rows: [Row]) -> List<Text> {
  all = steps_of(rows)
  find(all).map(struggle => {
    objects = struggle.attempts.map(attempt => all[attempt].row.object).join(", ")
    kept = struggle.survivor(all).map(index => "{index + 1}") else "none"
    "{objects}: kept {kept}, cost {struggle.time_lost(all) / 1000} s"
  })
}

test "three edits of one property are a struggle, even with other work between them" {
  rows = [
    modify(0, "A", "x"), modify(1, "A", "y"), modify(2, "A", "x"), modify(3, "B", "x"),
    modify(4, "A", "y"), modify(5, "A", "x"),
  ]
  expect attempts_in(rows) == [[0, 2, 5]]
}

test "an object that's made again under new numbers is one struggle" {
  rows = [
    create(0, "Stair 1"), undo(1), create(2, "Stair 2"), delete(3, "Stair 2"), create(4, "Stair 3"),
    create(5, "Stair 4"),
  ]
  expect attempts_in(rows) == [[0, 2, 4]]
}

test "a number in brackets is a number too" {
  rows = script("Stair (1), undo, Stair (2), undo") + [create(nine_o_clock + 300, "Stair [3]")]
  expect listed(rows) == ["Stair (1), Stair (2), Stair [3]: kept 3, cost 120 s"]
  expect listed(script("Stair (east), undo, Stair (west), undo, Stair (north)")).is_empty()
}

test "trying three sizes of stud is a struggle" {
  expect listed(script("Stud 2x4 1, undo, Stud 2x6 1, undo, Stud 2x8 1"))
    == ["Stud 2x4 1, Stud 2x6 1, Stud 2x8 1: kept 3, cost 120 s"]
}

test "a row of columns is no struggle, even if it's deleted afterward" {
  rows = [
    create(0, "Column 1"), create(1, "Column 2"), create(2, "Column 3"),
    delete(3, "Column 1"), delete(4, "Column 2"), delete(5, "Column 3"),
  ]
  expect attempts_in(rows).is_empty()
}

test "two objects that are made and undone together are each followed by name" {
  pair: List<Row> = [create(0, "Wall 1"), create(0, "Wall 2"), undo(0), undo(0)]
  expect attempts_in(pair + pair + pair) == [[0, 4, 8], [1, 5, 9]]
}

test "two walls that are drawn three times under new numbers are two struggles" {
  expect listed(script("Wall 1, Wall 2, undo, undo, Wall 3, Wall 4, undo, undo, Wall 5, Wall 6"))
    == ["Wall 1, Wall 3, Wall 5: kept 3, cost 120 s", "Wall 2, Wall 4, Wall 6: kept 3, cost 120 s"]
}

test "a room that's drawn six times is a struggle for each wall" {
  expect listed(room()) == [
    "Wall 1, Wall 5, Wall 9, Wall 13, Wall 17, Wall 21: kept 6, cost 50 s",
    "Wall 2, Wall 6, Wall 10, Wall 14, Wall 18, Wall 22: kept 6, cost 50 s",
    "Wall 3, Wall 7, Wall 11, Wall 15, Wall 19, Wall 23: kept 6, cost 50 s",
    "Wall 4, Wall 8, Wall 12, Wall 16, Wall 20, Wall 24: kept 6, cost 50 s",
  ]
}

test "another stair may be placed between the tries at one" {
  expect listed(script("Stair 1, delete Stair 1, Stair 2, Stair 3, delete Stair 2, Stair 4"))
    == ["Stair 1, Stair 2, Stair 4: kept 3, cost 120 s"]
}

test "the half hour runs from when the last try was made, and not from when it went" {
  start = script("Stair 1, delete Stair 1, Stair 2, Stair 3, delete Stair 2")
  expect listed(start + [create(nine_o_clock + 180 + 1800, "Stair 4")])
    == ["Stair 1, Stair 2, Stair 4: kept 3, cost 120 s"]
  expect listed(start + [create(nine_o_clock + 180 + 1801, "Stair 4")]).is_empty()
}

test "undoing back to the first stair leaves the struggle, which kept that one" {
  expect listed(script("Stair 1, delete Stair 1, Stair 2, undo, Stair 3, undo, undo"))
    == ["Stair 1, Stair 2, Stair 3: kept 1, cost 120 s"]
}

test "a new wall follows the one that went most recently" {
  start = "Wall 1, undo, Wall 2, Wall 3"
  expect listed(script("{start}, delete Wall 3, delete Wall 2, Wall 4"))
    == ["Wall 1, Wall 2, Wall 4: kept 3, cost 120 s"]
  expect listed(script("{start}, delete Wall 2, delete Wall 3, Wall 4")).is_empty()
}

test "the same name counts for more than having gone recently" {
  expect listed(script("Wall 1, undo, Wall 1, Wall 2, delete Wall 1, delete Wall 2, Wall 1"))
    == ["Wall 1, Wall 1, Wall 1: kept 3, cost 120 s"]
}

test "a wall that has come back isn't followed, until a redo takes it away again" {
  start = "Wall 1, undo, Wall 2, delete Wall 2, undo"
  expect listed(script("{start}, Wall 3")).is_empty()
  expect listed(script("{start}, redo, Wall 3")) == ["Wall 1, Wall 2, Wall 3: kept 3, cost 120 s"]
}

test "a wall isn't gone if undoing it brings back an older one of that name" {
  expect listed(script("Wall 1, Wall 1, undo, Wall 2")).is_empty()
  expect listed(script("Wall 1, delete Wall 1, Wall 1, undo, undo, Wall 2")).is_empty()
}

test "a wall that was there before the log began can come back too" {
  redrawn = script("Wall 1, undo, Wall 2, undo, Wall 3")
  expect listed(redrawn) == ["Wall 1, Wall 2, Wall 3: kept 3, cost 120 s"]
  expect listed([modify(0, "Wall 1", "height")] + redrawn).is_empty()
}

test "a wall that an edit has brought back isn't followed, until that edit is undone" {
  start = "Wall 1, delete Wall 1, edit Wall 1"
  expect listed(script("{start}, Wall 2, undo, Wall 3")).is_empty()
  expect listed(script("{start}, undo, Wall 2, undo, Wall 3"))
    == ["Wall 1, Wall 2, Wall 3: kept 3, cost 120 s"]
  expect listed(script("{start}, undo, redo, Wall 2, undo, Wall 3")).is_empty()
}

test "a run is passed over while an earlier try stands" {
  start = "Stair 1, delete Stair 1, Stair 2, undo, undo"
  expect listed(script("{start}, {each("Stair 3", "Stair 2")}")).is_empty()
}

test "a run that's passed over can be continued once that try has gone again" {
  start = "Stair 1, delete Stair 1, Stair 2, undo, undo"
  expect listed(script("{start}, delete Stair 1, Stair 3"))
    == ["Stair 1, Stair 2, Stair 3: kept 3, cost 120 s"]
  expect listed(script("{start}, Stair 3, delete Stair 1, Stair 4"))
    == ["Stair 1, Stair 2, Stair 4: kept 3, cost 120 s"]
}

test "a standing try with the creation's own name doesn't bar its run" {
  expect listed(script("Stair 1, delete Stair 1, Stair 2, undo, undo, Stair 1"))
    == ["Stair 1, Stair 2, Stair 1: kept 3, cost 120 s"]
}

test "a try that an edit has brought back bars its run too" {
  expect listed(script("Stair 1, undo, Stair 2, undo, edit Stair 1, Stair 3")).is_empty()
}

test "of two runs whose latest attempts have one name, the one tried most recently goes on" {
  start = "Stair 1, delete Stair 1, Stair 2, undo, undo, Stair 2, delete Stair 1, delete Stair 2"
  rows = script("{start}, Stair 2, undo, Stair 3")
  expect attempts_in(rows) == [[6, 9, 11]]
  expect listed(rows) == ["Stair 2, Stair 2, Stair 3: kept 3, cost 120 s"]
  expect attempts_in(script("{start}, Stair 3, undo, Stair 4")) == [[6, 9, 11]]
}

test "a wait of over half an hour ends a struggle" {
  start: List<Row> = [modify(0, "A", "x"), modify(1, "A", "x")]
  expect attempts_in(start + [modify(1801, "A", "x")]) == [[0, 1, 2]]
  expect attempts_in(start + [modify(1802, "A", "x")]).is_empty()
}

test "a struggle can end by going back to an earlier attempt" {
  all = steps_of([modify(0, "A", "x"), modify(10, "A", "x"), modify(30, "A", "x"), undo(70)])
  struggle = find(all)[0]
  expect struggle.survivor(all) == 1 and struggle.time_lost(all) == 20_000
}

test "a struggle can keep nothing, and a break before a try adds nothing to its cost" {
  rows = [
    create(0, "Slab"), create(10, "Stair 1"), undo(15), create(1000, "Stair 2"), undo(1005),
    create(1045, "Stair 3"), delete(1050, "Stair 3"),
  ]
  expect listed(rows) == ["Stair 1, Stair 2, Stair 3: kept none, cost 50 s"]
}

test "every struggle lost something, and no command is in two" (moves: List<Move>) {
  all = steps_of(each(rows_of(moves), batched(moves)))
  found = find(all)
  expect found.all(struggle => struggle.attempts.any(attempt => all[attempt].is_lost()))
  attempts = found.flat_map(struggle => struggle.attempts)
  expect Set.of(attempts.map(attempt => all[attempt].start_row)).size == attempts.size
}

test "an array that's tried three times is one struggle, named by its leads" {
  arrays = "Array [Column 1 to Column 8], undo, Array [Column 9 to Column 18], undo"
  rows = script("{arrays}, Array [Column 19 to Column 30]")
  expect listed(rows) == ["Column 1, Column 9, Column 19: kept 3, cost 120 s"]
  expect listed(rows.map(row => Row { ..row, batch: "" })).is_empty()
}

test "a selection that's moved three times is a struggle over its lead, if that's always first" {
  (move, swapped) = ("Move [edit Desk, edit Chair]", "Move [edit Chair, edit Desk]")
  rows = script("{move}, {move}, {move}, edit Chair")
  expect steps_of(rows).count(step => step.fate() == :overwritten) == 5
  expect listed(rows) == ["Desk, Desk, Desk: kept 3, cost 150 s"]
  expect listed(script("{move}, {swapped}, {move}, edit Chair")).is_empty()
}

test "a command that edits one object three times is one try" {
  rows = script("Move [edit Desk, edit Desk, edit Desk]")
  expect steps_of(rows).sum(step => if step.is_lost() { step.work } else { 0 }) == 40_000
  expect listed(rows).is_empty()
}

test "a command's deletions take effect in order" {
  rest = "Stair 3, undo, Stair 4"
  expect listed(script("Stair 1, Stair 2, Delete [delete Stair 1, delete Stair 2], {rest}"))
    == ["Stair 2, Stair 3, Stair 4: kept 3, cost 120 s"]
  expect listed(script("Stair 1, Stair 2, Delete [delete Stair 2, delete Stair 1], {rest}"))
    == ["Stair 1, Stair 3, Stair 4: kept 3, cost 120 s"]
}

test "a lead sees what the rows above it deleted, and not what those below it will" {
  expect listed(script("Stair 1, Swap [delete Stair 1, Stair 2], Swap [delete Stair 2, Stair 3]"))
    == ["Stair 1, Stair 2, Stair 3: kept 3, cost 90 s"]
  expect listed(script("Stair 1, Swap [Stair 2, delete Stair 1], Swap [Stair 3, delete Stair 2]"))
    .is_empty()
}

test "a try is kept only if its lead is, and costs its lost rows above the lead too" {
  tried = "Swap [delete Slab, Wall 1], undo, Wall 2, undo, Array [Wall 3 to Wall 6]"
  expect listed(script("{tried}, delete Wall 3"))
    == ["Wall 1, Wall 2, Wall 3: kept none, cost 135 s"]
}

test "an undo takes a command's rows back in reverse order, and a redo in order again" {
  start = "Wall 1, undo, Wall 2, Wall 3, Delete [delete Wall 2, delete Wall 3], Fit [edit Wall 2, edit Wall 3]"
  expect listed(script("{start}, undo, Wall 4")) == ["Wall 1, Wall 2, Wall 4: kept 3, cost 120 s"]
  expect listed(script("{start}, undo, undo, redo, Wall 4")).is_empty()
}

test "a row that's no try can still bring one back, and bar its run" {
  start = "Wall 1, undo, Wall 2, undo, Paste [Door 1, Wall 1]"
  expect listed(script("{start}, Wall 3")).is_empty()
  expect listed(script("{start}, undo, Wall 3")) == ["Wall 1, Wall 2, Wall 3: kept 3, cost 120 s"]
}

test "the half hour runs between the commands' times, and not their leads'" {
  rows = script("edit Desk, Move [edit Desk, edit Chair], Move [edit Desk, edit Chair]")
  expect attempts_in(retimed(rows, [0, 0, 100, 1900, 1900])) == [[1, 2, 4]]
  expect attempts_in(retimed(rows, [0, 0, 100, 100, 1901])).is_empty()
}
