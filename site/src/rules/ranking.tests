import ./logs { Move, batched, script, grouped, rows_of, create, delete, modify, steps_of, undo }

test "tools are ranked by time lost, and not by time spent or by actions lost" {
  ranked = rank(steps_of([
    create(0, "A"), create(200, "B"),
    modify(203, "A", "x"), modify(207, "A", "x"), modify(212, "A", "x"),
    create(242, "C", tool: "Stair"), undo(250),
    create(270, "D", tool: "Roof"), delete(271, "D"),
  ]))
  expect ranked.map(score => "{score.tool} {score.time.lost() / 1000}")
    == ["Stair 30", "Roof 20", "Move 7", "Delete 0", "Wall 0"]
}

test "a tool isn't blamed for the lunch before it was used" {
  ranked = rank(steps_of([create(0, "A"), create(3600, "B", tool: "Stair"), undo(3601)]))
  expect ranked[0] == Score { tool: "Stair", uses: 1 }
}

test "the tools' losses add up to the log's" (moves: List<Move>) {
  rows = each(rows_of(moves), batched(moves))
  all = steps_of(rows)
  expect rank(all).sum(score => score.time.lost()) == totals.of(all).time.lost()
  expect rank(all).sum(score => score.uses)
    == grouped(rows).count(command => rows[command[0]].verb.is_action())
}

test "tools that tie are in order of name, whichever was used first or most" {
  ranked = rank(steps_of([
    create(0, "A", tool: "Wall"),
    create(10, "B", tool: "Stair"),
    create(15, "C", tool: "Roof"),
    create(20, "D", tool: "Roof"),
    create(30, "E", tool: "Door"),
    undo(31),
    undo(32),
    undo(33),
    undo(34),
  ]))
  expect ranked.map(score => score.tool) == ["Door", "Roof", "Stair", "Wall"]
}

test "the download has each fate in its own column, and no tool's name can run as a formula" {
  time = Tally { surviving: 1500, undone: 20_000, overwritten: 300_000, deleted: 1 }
  text = to_csv([Score { tool: "Trim, \"exact\"", time, uses: 15 }, Score { tool: "=1+1" }])
  expect text.lines()[1..].map(line => "{line}")
    == [`"Trim, ""exact""",15,320.001,1.5,20,300,0.001`, `"'=1+1","0","0","0","0","0","0"`]
}

test "a command is one use, whatever its rows' fates" {
  ranked = rank(steps_of(script("Array [Column 1 to Column 4], undo, redo, delete Column 4")))
  expect ranked[0]
    == Score { tool: "Array", time: Tally { surviving: 45_000, deleted: 15_000 }, uses: 1 }
}

test "a selection that's moved three times, and then a chair alone, is four uses" {
  move = "Move [edit Desk, edit Chair]"
  expect rank(steps_of(script("{move}, {move}, {move}, edit Chair")))[0].uses == 4
}
