// A week's work on a library round a courtyard. Its auditorium is cut on Thursday.
import ../reading/recording { Recording }
import ../rules/shape { Point }
import ./architect { Architect }
import ./sketch { arc, around, at, box, path }
import ./toolbox { Part }

const apse = at(36.0, 11.0)
const stage = at(9.0, 3.0)

pub fn record() -> Recording {
  var architect = Architect(7)
  raise_shell(edit architect)
  architect.go_over(:dimension)

  architect.start_day(1)
  divide_rooms(edit architect)
  auditorium_start = architect.built.size
  add_auditorium(edit architect)
  auditorium_end = architect.built.size
  architect.go_over(:fire_rating)

  architect.start_day(2)
  glaze(edit architect)
  architect.go_over(:cost)

  architect.start_day(3)
  architect.demolish(auditorium_start, auditorium_end)
  add_stairs_and_roofs(edit architect)
  architect.go_over(:carbon)

  architect.start_day(4)
  architect.go_over(:tag)
  furnish(edit architect)
  architect.finish("Courtyard library")
}

fn join_up(edit architect: Architect, part: Part, corners: [Point]) {
  for i in 1..corners.size {
    architect.build(part, path(if part == :wall { :wall } else { :glass }, corners[i - 1..i + 1]))
  }
}

fn raise_shell(edit architect: Architect) {
  for i in 0..=6 {
    architect.build(:grid, path(:dashed, [at(F64(i * 6), -1.5), at(F64(i * 6), 24.0)]))
  }

  architect.build(:slab, box(:area, at(0.0, 0.0), 12.0, 22.0))
  architect.build(
    :slab,
    box(:area, at(12.0, 0.0), 12.0, 6.0) + box(:area, at(12.0, 14.0), 12.0, 8.0),
  )
  architect.build(:slab, box(:area, at(24.0, 0.0), 12.0, 22.0))
  architect.build(:slab, arc(:area, apse, 6.0, from: -0.25, to: 0.25))
  join_up(edit architect, :wall, [
    at(16.9, 0.0), at(0.0, 0.0), at(0.0, 22.0), at(36.0, 22.0), at(36.0, 17.0),
  ])
  join_up(edit architect, :wall, [at(19.1, 0.0), at(36.0, 0.0), at(36.0, 5.0)])
  for i in 1..=6 {
    for y in [6.0, 14.0] { architect.build(:column, sketch.column(at(F64(i * 6), y))) }
  }

  architect.try_out(:column, List.filled_by(8, i => sketch.column(at(F64(21 + i * 2), -3.0))))
  architect.build(:door, sketch.door(at(16.9, 0.0), 0.75) + sketch.door(at(19.1, 0.0), 0.5))
}

fn divide_rooms(edit architect: Architect) {
  for room in 0..6 {
    x = F64(room) * 5.0
    join_up(edit architect, :wall, [at(x + 1.4, 17.5), at(x + 5.0, 17.5), at(x + 5.0, 22.0)])
    architect.build(:door, sketch.door(at(x + 1.4, 17.5), 0.25))
  }
}

fn add_auditorium(edit architect: Architect) {
  for angle in [0.62, 0.88] {
    architect.build(:wall, path(:wall, [around(stage, 4.4, angle), around(stage, 12.0, angle)]))
  }

  architect.build(:wall, arc(:wall, stage, 12.0, from: 0.62, to: 0.88))
  for row in 0..6 {
    for from in [0.635, 0.76] {
      architect.build(:bench, arc(:glass, stage, F64(row) + 5.8, from: from, to: from + 0.105))
    }
  }

  architect.build(:roof, arc(:dashed, stage, 12.8, from: 0.61, to: 0.89))
}

fn glaze(edit architect: Architect) {
  join_up(edit architect, :glazing, box(:glass, at(12.0, 6.0), 12.0, 8.0)[0].points)
  for bay in 0..6 {
    from = F64(bay) / 12.0 - 0.25
    architect.build(:glazing, arc(:glass, apse, 6.0, from: from, to: from + 1.0 / 12.0))
  }

  for i in 0..7 {
    architect.build(:window, box(:line, at(F64(i * 5) + 1.4, 21.6), 2.2, 0.8))
  }

  for i in 0..5 {
    architect.build(:window, box(:line, at(-0.4, F64(i * 3) + 1.8), 0.8, 1.6))
  }
}

fn add_stairs_and_roofs(edit architect: Architect) {
  architect.build(:stair, sketch.flight(at(2.0, 1.0), 6.0, 2.0))
  architect.build(:stair, sketch.wheel(at(33.0, 19.2), 2.1, 14))
  architect.build(:roof, box(:dashed, at(-1.0, -1.0), 38.0, 24.0))
  architect.try_out(:window, List.filled_by(5, i => box(:line, at(F64(25 + i * 2), 7.0), 1.0, 8.0)))
  architect.build(:stair, sketch.flight(at(28.0, 1.0), 6.0, 2.0))
  architect.build(:roof, arc(:dashed, apse, 7.0, from: -0.23, to: 0.23))
}

fn furnish(edit architect: Architect) {
  for row in 0..7 {
    for x in [1.4, 6.8] {
      architect.build(:shelf, box(:line, at(x, 4.8 + F64(row) * 1.7), 3.8, 0.6))
    }
  }

  for i in 0..9 {
    architect.build(:desk, sketch.table_and_chairs(at(F64(27 + i % 3 * 3), F64(8 + i / 3 * 3))))
  }

  for angle in [-0.15, 0.0, 0.15] {
    architect.build(:desk, sketch.table_and_chairs(around(apse, 3.8, angle)))
  }

  architect.build(:tree, sketch.tree(at(16.0, 10.4), 2.4))
  architect.build(:tree, sketch.tree(at(21.0, 8.6), 1.5))
  for i in 0..4 {
    architect.build(:tree, sketch.tree(at(F64(23 + i * 5), -6.5), 2.1))
  }
}
