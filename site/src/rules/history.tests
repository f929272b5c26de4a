fn history_of(verbs: [Verb]) -> History { replay(verbs.map(verb => Row { at: 0, verb })) }

test "undos go back through the commands, and redos come forward again" {
  history = history_of([:create, :modify, :undo, :undo, :redo])
  expect history.target_rows == [none, none, 1, 0, 0]
  expect history.undone_by == [none, 2, none, none, none]
}

test "a new command abandons what could have been redone" {
  history = history_of([:create, :modify, :undo, :delete, :redo])
  expect history.target_rows == [none, none, 1, none, none]
  expect history.undone_by[1] == 2
  expect history.parent_rows[1] == 0 and history.parent_rows[3] == 0
}

test "an undo or a redo with nothing to act on does nothing" {
  history = history_of([:undo, :redo, :create, :undo, :undo, :redo])
  expect history.target_rows == [none, none, none, 2, none, 2]
  expect history.undone_by.all(undo => undo is none)
}

test "a command that's undone twice was undone by the second undo" {
  expect history_of([:create, :undo, :redo, :undo]).undone_by[0] == 3
}
