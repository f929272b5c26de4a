import ./log { Command }
import ./logs { create, modify, steps_of, undo }
import ./shape

fn outlined(command: Command, text: Str) -> Command {
  Command { ..command, shape: shape.parse(text) else panic("that's a shape") }
}

test "an object has the latest outline that's in force" {
  all = steps_of([
    outlined(create(0, "A"), "wall 0 1 2 3"),
    outlined(modify(1, "A", "place"), "wall -4 2 1 5"),
    modify(2, "A", "color"),
    undo(3),
    undo(4),
  ])
  expect figures(all[..3], true) == [Figure { action: 1, is_ghost: false }]
  expect figures(all, true)
    == [Figure { action: 1, is_ghost: true }, Figure { action: 0, is_ghost: false }]
  expect bounds(all) == Bounds { left: -4.0, bottom: 1.0, right: 2.0, top: 5.0 }
}
