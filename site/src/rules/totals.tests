import ./logs { Move, rows_of, create, delete, modify, steps_of, timed, undo }

test "each action's time goes to its fate, and an undo's to none" {
  totals = of(steps_of([
    create(0, "A"), create(1, "B"), modify(3, "A", "x"), modify(7, "A", "x"), modify(15, "A", "y"),
    undo(31), delete(63, "B"),
  ]))
  expect totals.time == Tally { surviving: 36_000, undone: 8000, overwritten: 2000, deleted: 1000 }
  expect totals.actions == Tally { surviving: 3, undone: 1, overwritten: 1, deleted: 1 }
  expect totals.backtracking == 16_000
}

test "a gap at the limit is work, and one a second longer is all idle" {
  totals = of(steps_of([create(0, "A"), create(300, "B"), create(601, "C"), undo(9601)]))
  expect totals.time.total() == 300_000 and totals.backtracking == 0
  expect totals.idle == 9_301_000 and totals.breaks == 2
}

test "the totals add up to the length of the log" (moves: List<Move>) {
  all = steps_of(each(rows_of(moves), timed(moves)))
  totals = of(all)
  expect totals.time.total() + totals.backtracking + totals.between + totals.idle
    == all[all.size - 1].row.at - all[0].row.at
  if all.all(step => step.row.duration is none) { expect totals.between == 0 }
}
