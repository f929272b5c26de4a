import ./history
import ./logs {
  Move, batched, script, grouped, steps_of, rows_of, create, delete, modify, redo, undo,
}

fn verdicts_of(rows: [Row]) -> List<Verdict> {
  judge(rows, history.replay(rows).undone_rows(rows)).filter_map(verdict => verdict)
}

test "an edit is overwritten only by an edit of the same property of the same object" {
  rows = [
    create(0, "A"), modify(1, "A", "height"), modify(2, "A", "color"), modify(3, "B", "height"),
    modify(4, "A", "height"),
  ]
  expect verdicts_of(rows) == [:surviving, :overwritten(4), :surviving, :surviving, :surviving]
}

test "an edit that was overwritten stays so when its object is deleted" {
  rows = [create(0, "A"), modify(1, "A", "height"), modify(2, "A", "height"), delete(3, "A")]
  expect verdicts_of(rows) == [:deleted(3), :overwritten(2), :deleted(3), :surviving]
}

test "an action that's undone harms nothing" {
  rows = [modify(0, "A", "height"), modify(1, "A", "height"), delete(2, "A"), undo(3), undo(4)]
  expect verdicts_of(rows) == [:surviving, :undone(4), :undone(3)]
}

test "an action that's undone and redone is judged by what happens afterward" {
  start: List<Row> = [modify(0, "A", "height"), undo(1), redo(2)]
  expect verdicts_of(start)[0] == :surviving
  expect verdicts_of(start + [undo(3)])[0] == :undone(3)
  expect verdicts_of(start + [modify(3, "A", "height")])[0] == :overwritten(3)
  expect verdicts_of(start + [delete(3, "A")])[0] == :deleted(3)
}

test "an edit of an object that has already gone survives" {
  expect verdicts_of([create(0, "A"), delete(1, "A"), modify(2, "A", "height")])[2] == :surviving
  expect verdicts_of([create(0, "A"), undo(1), modify(2, "A", "height")])[1] == :surviving
}

test "an undo never reaches back past the start of the log" {
  expect verdicts_of([create(0, "A"), undo(1), undo(2), redo(3)]) == [:surviving]
}

test "using a name again doesn't bring back the old object's work" {
  rows = [create(0, "A"), delete(1, "A"), create(2, "A"), modify(3, "A", "color"), create(4, "A")]
  expect verdicts_of(rows)
    == [:deleted(1), :surviving, :overwritten(4), :overwritten(4), :surviving]
}

fn fates_in(text: Str) -> List<Fate> {
  verdicts_of(script(text))[1..].map(verdict => verdict.fate())
}

test "an undo or a redo takes a whole command, whatever kinds of action it mixes" {
  start = "Wall 1, Split [delete Wall 1, Wall 2, Wall 3], undo"
  expect fates_in(start) == [:surviving, :undone, :undone, :undone]
  expect fates_in("{start}, redo") == [:deleted, :surviving, :surviving, :surviving]
}

test "each row of a command has its own fate" {
  expect fates_in("Array [Column 1 to Column 4], undo, redo, delete Column 4")
    == [:surviving, :surviving, :surviving, :deleted, :surviving]
  expect fates_in("Move [edit Desk, edit Desk, edit Desk]")
    == [:overwritten, :overwritten, :surviving]
}

test "blank batches, an undo's batch and one that comes up again join nothing" {
  var rows = script("A, B, C, D, E, undo, undo")
  for i, batch in ["x", "x", "", "", "x", "x", "x"] { rows[i + 1].batch = batch }
  expect steps_of(rows).map(step => step.start_row) == [0, 1, 1, 3, 4, 5, 6, 7]
  expect verdicts_of(rows)[1..] == [:surviving, :surviving, :surviving, :undone(7), :undone(6)]
}

// A plain model works as a simple editor does. It keeps a whole copy of the document for each undo
// level, and each copy lists the actions that went into it, with their fates so far.
type Document = List<(Int, Fate)>

fn applied(take document: Document, rows: [Row], position: Int) -> Document {
  row = rows[position]
  for edit entry in document {
    earlier = rows[entry.0]
    if entry.1 != :surviving or earlier.verb == :delete or earlier.object != row.object { continue }

    if row.verb == :delete {
      entry.1 = :deleted
    } else if row.verb == :create or earlier.property == row.property {
      entry.1 = :overwritten
    }
  }

  document.push((position, :surviving))
  document
}

test "the fates match those of an editor that copies its document at each step" (
  moves: List<Move>,
) {
  rows = each(rows_of(moves), batched(moves))
  var versions: List<Document> = [[]]
  var current = 0
  for command in grouped(rows) {
    match rows[command[0]].verb {
      :undo => current = max(current - 1, 0)
      :redo => current = min(current + 1, versions.size - 1)
      else => {
        versions.truncate(current + 1)
        var next = copy versions[current]
        for position in command { next = applied(next, rows, position) }
        versions.push(next)
        current += 1
      }
    }
  }

  verdicts = steps_of(rows).map(step => step.verdict)
  for position, row in rows {
    if not row.verb.is_action() { continue }
    expected = versions[current].first_where(entry => entry.0 == position)?.1 else Fate.undone
    expect verdicts[position]?.fate() == expected
  }
}

test "undoing some actions and redoing them all changes no fate" (
  before: List<Move>,
  depth: u8,
  after: List<Move>,
) {
  start = rows_of(before) + [create(0, "Slab")]
  count = Int(depth) % 4 + 1
  detour = List.filled(count, undo(0)) + List.filled(count, redo(0))
  expect verdicts_of(start + detour + rows_of(after)[1..]).map(verdict => verdict.fate())
    == verdicts_of(start + rows_of(after)[1..]).map(verdict => verdict.fate())
}
