import ./logs { Move, batched, case, grouped, retimed, steps_of }

test "a command's rows share its time, and the earliest take the odd milliseconds" {
  all = steps_of(retimed(case("Array [Column 1 to Column 3], Array [A 1 to A 7]"), [1, 2, 10]))
  expect all.map(step => step.work)
    == [0, 3334, 3333, 3333, 15_715, 15_715, 15_714, 15_714, 15_714, 15_714, 15_714]
}

test "the idle limit applies to the whole gap, and not to each row's part of it" {
  all = steps_of(retimed(case("Array [Column 1, Column 2]"), [180, 360]))
  expect all.map(step => (step.work, step.idle)) == [(0, 0), (0, 360_000), (0, 0)]
}

test "a log's first command is charged nothing, however long its rows took" {
  all = steps_of(retimed(case("Array [Column 1, Column 2], undo"), [10, 50, 60])[1..])
  expect all.map(step => (step.work, step.idle)) == [(0, 0), (0, 0), (10_000, 0)]
}

test "a command's rows add up to its gap, or to nothing if that's idle" (moves: List<Move>) {
  rows = batched(moves)
  all = steps_of(rows)
  var before: Int? = none
  for command in grouped(rows) {
    at = rows[command[command.size - 1]].at
    gap = at - (before else at)
    expect command.sum(row => all[row].work) == if gap > 300_000 { 0 } else { gap }
    expect command.sum(row => all[row].work + all[row].idle) == gap
    before = at
  }
}
