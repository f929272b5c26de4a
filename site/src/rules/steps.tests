import ./logs {
  Move, batched, script, create, grouped, lasting, redo, retimed, steps_of, timed, undo,
}
import ./struggles

test "a command's rows share its time, and the earliest take the odd milliseconds" {
  all = steps_of(retimed(script("Array [Column 1 to Column 3], Array [A 1 to A 7]"), [1, 2, 10]))
  expect all.map(step => step.work)
    == [0, 3334, 3333, 3333, 15_715, 15_715, 15_714, 15_714, 15_714, 15_714, 15_714]
}

test "the idle limit applies to the whole gap, and not to each row's part of it" {
  all = steps_of(retimed(script("Array [Column 1, Column 2]"), [180, 360]))
  expect all.map(step => (step.work, step.idle)) == [(0, 0), (0, 360_000), (0, 0)]
}

test "a log's first command is charged nothing, however long its rows took" {
  all = steps_of(retimed(script("Array [Column 1, Column 2], undo"), [10, 50, 60])[1..])
  expect all.map(step => (step.work, step.idle)) == [(0, 0), (0, 0), (10_000, 0)]
}

// Each row's work, time between commands and idle time, in seconds.
fn times_of(rows: [Row]) -> List<(Int, Int, Int)> {
  steps_of(rows).map(step => (step.work / 1000, step.between / 1000, step.idle / 1000))
}

test "a command takes its duration, but no more than its gap, and the first still takes nothing" {
  expect times_of([
    lasting(create(0, "A"), 45), lasting(create(240, "B"), 10), lasting(create(250, "C"), 12),
    lasting(create(260, "D"), 0), lasting(undo(320), 1), lasting(redo(330), 4), create(390, "E"),
  ]) == [(0, 0, 0), (10, 230, 0), (10, 0, 0), (0, 10, 0), (1, 59, 0), (4, 6, 0), (60, 0, 0)]
}

test "a batch's duration is its last row's, even if that's blank" {
  var rows = script("Array [Column 1 to Column 3]")
  (rows[1].duration, rows[3].duration) = (50_000, 10_000)
  expect steps_of(rows).map(step => (step.work, step.between))
    == [(0, 0), (3334, 50_000), (3333, 0), (3333, 0)]
  (rows[2].duration, rows[3].duration) = (10_000, none)
  expect times_of(rows)[1..] == [(20, 0, 0), (20, 0, 0), (20, 0, 0)]
}

fn times_after(gap: u32, duration: u32) -> (Int, Int, Int) {
  times_of([create(0, "A"), lasting(create(gap, "B"), duration)])[1]
}

test "what a duration leaves over is idle just when that's over the limit" {
  expect times_after(310, 10) == (10, 300, 0)
  expect times_after(311, 10) == (10, 0, 301)
  expect times_after(3600, 300) == (300, 0, 3300)
}

test "a tool that's held through a break isn't charged for it" {
  expect times_after(3600, each(301, 3590, 3600, 9000)) == (0, 0, 3600)
  expect times_after(301, 301) == (0, 0, 301)
  expect times_after(300, 9000) == (300, 0, 0)
}

test "each command's gap is split as a plain reading of rule 3 says" (moves: List<Move>) {
  rows = each(batched(moves), timed(moves))
  all = steps_of(rows)
  var before: Int? = none
  for command in grouped(rows) {
    last = rows[command[command.size - 1]]
    ended = before else last.at
    began = max(last.at - (last.duration else last.at - ended), ended)
    expected = if last.at - began > 300_000 {
      (0, 0, last.at - ended)
    } else if began - ended > 300_000 {
      (last.at - began, 0, began - ended)
    } else {
      (last.at - began, began - ended, 0)
    }

    own = command.map(row => all[row])
    expect (own.sum(it => it.work), own.sum(it => it.between), own.sum(it => it.idle)) == expected
    before = last.at
  }
}

test "a duration changes no fate, and no struggle's tries" (moves: List<Move>) {
  (given, blank) = (steps_of(timed(moves)), steps_of(batched(moves)))
  expect given.map(step => step.verdict) == blank.map(step => step.verdict)
  expect struggles.find(given) == struggles.find(blank)
}
