import ./logs { Move, batched, rows_of, create, delete, redo, steps_of, undo }

test "a story has each undo and redo, and then the end" {
  episodes = of(steps_of([create(0, "A"), undo(1), redo(2), delete(3, "A")]), 0)
  expect episodes.map(episode => (episode.position, episode.turn))
    == [(1, :undone), (2, :redone), (3, :deleted)]
}

test "a story can go on after the end" {
  all = steps_of([create(0, "A"), delete(1, "A"), undo(2), undo(3), redo(4), redo(5)])
  expect of(all, 0).map(episode => episode.turn) == [:deleted, :undone, :redone]
}

test "a story is in order, and has the command that decided the fate" (moves: List<Move>) {
  all = steps_of(each(rows_of(moves), batched(moves)))
  for action, step in all {
    positions = of(all, action).map(episode => episode.position)
    expect positions == positions.sorted()
    if step.ended_by() is some(end) { expect positions.has(end) }
    if step.fate() == :undone { expect positions.last() == step.ended_by() }
  }
}

test "each row's story has its command's undos and redos" {
  all = steps_of(logs.script("Array [Column 1 to Column 4], undo, redo, delete Column 4"))
  expect of(all, 2).map(episode => (episode.position, episode.turn)) == [(5, :undone), (6, :redone)]
  expect of(all, 4).map(episode => episode.turn) == [:undone, :redone, :deleted]
}
