import ../rules/logs {
  Move, batched, script, rows_of, create, delete, lasting, modify, redo, commands_of, undo,
}
import ./axis { Axis }
import ./viewport { Viewport }

test "a branch of a branch hangs from where it forked" {
  all = commands_of([
    create(0, "A"), create(1, "B"), create(2, "C"), undo(3), create(4, "D"), undo(5), undo(6),
    create(7, "E"), undo(8), redo(9),
  ])
  expect scene.depths(all.list).items == [0, 1, 2, 2, 2, 2, 1, 0, 0, 0]
}

test "a command that straddles two columns is shared between them" {
  // These lie at 0-20, 20-50, 50-60, 60-70, 70-75 and 75-80 seconds, and a column holds 40.
  all = commands_of([
    create(0, "A"), modify(30, "B", "x"), modify(40, "B", "x"), create(50, "C"), undo(55),
    delete(60, "A"),
  ])
  axis = Axis(all.list, true)
  found = gather(
    Frame { axis, viewport: Viewport(0, 80_000, 80_000), width: 12.0 },
    all,
    scene.depths(all.list),
  )
  expect found.map(column => column.depth) == [0, 1]
  expect found[0].filled == Tally { deleted: 20_000, overwritten: 20_000 }
  expect found[1].bands() == [
    Band { fate: :surviving, y: 128.0, height: 30.0 },
    Band { fate: :overwritten, y: 108.0, height: 20.0 },
  ]
}

test "the columns leave the time between commands empty" {
  all = commands_of([create(0, "A"), lasting(create(100, "B"), 10)])
  axis = Axis(all.list, true)
  frame = Frame { axis, viewport: Viewport(0, 120_000, 120_000), width: 18.0 }
  expect gather(frame, all, scene.depths(all.list)).map(column => column.filled.total())
    == [20_000, 0, 10_000]
}

test "at any width, the columns hold each fate's whole length, and none of it twice" (
  moves: List<Move>,
  is_folded: Bool,
  extra_pixels: u8,
) {
  all = commands_of(each(rows_of(moves), batched(moves)))
  axis = Axis(all.list, is_folded)
  viewport = Viewport(0, axis.length, axis.length)
  found =
    gather(Frame { axis, viewport, width: 100.0 + F64(extra_pixels) }, all, scene.depths(all.list))
  for fate in Fate.all {
    lengths = List.filled_by(all.list.size, i => if all.list[i].actions.of(fate) > 0 {
      (axis.slots.items[i].end - axis.slots.items[i].start) * all.list[i].actions.of(fate)
        / (all.list[i].end_row - all.list[i].start_row)
    } else {
      0
    })

    expect found.sum(column => column.filled.of(fate)) == lengths.sum()
  }
}

test "an undone command hangs one level down, however many rows it has" {
  all = commands_of(script("Array [A 1 to A 5], Array [B 1 to B 3], undo, undo, Array [C 1, C 2]"))
  expect scene.depths(all.list).items == [0, 1, 2, 2, 1, 0]
}
