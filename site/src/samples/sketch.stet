// Draws the parts of the sample buildings. Lengths are in meters, and angles in whole turns.
import math { tau }
import ../rules/shape { Pen, Point, Shape, Stroke }

pub fn at(x: F64, y: F64) -> Point { Point { x, y } }

pub fn around(center: Point, radius: F64, angle: F64) -> Point {
  at(center.x + radius * (angle * tau).cos(), center.y + radius * (angle * tau).sin())
}

pub fn path(pen: Pen, points: [Point]) -> Shape { [Stroke { pen, points }] }

pub fn box(pen: Pen, corner: Point, width: F64, depth: F64) -> Shape {
  (x, y) = (corner.x, corner.y)
  path(pen, [corner, at(x + width, y), at(x + width, y + depth), at(x, y + depth), corner])
}

pub fn arc(pen: Pen, center: Point, radius: F64, from: F64 = 0.0, to: F64 = 1.0) -> Shape {
  pieces = if radius > 2.0 { 36 } else { 12 }
  path(
    pen,
    List.filled_by(
      pieces + 1,
      i => around(center, radius, from + (to - from) * F64(i) / F64(pieces)),
    ),
  )
}

pub fn column(center: Point) -> Shape { box(:wall, at(center.x - 0.1, center.y - 0.1), 0.2, 0.2) }

pub fn door(hinge: Point, angle: F64) -> Shape {
  path(:line, [hinge, around(hinge, 1.1, angle)])
    + arc(:line, hinge, 1.1, from: angle, to: angle + 0.25)
}

pub fn flight(corner: Point, length: F64, width: F64) -> Shape {
  var strokes = box(:line, corner, length, width)
  for tread in 1..10 {
    x = corner.x + length * F64(tread) / 10.0
    strokes += path(:line, [at(x, corner.y), at(x, corner.y + width)])
  }

  strokes
}

pub fn wheel(center: Point, radius: F64, spokes: Int) -> Shape {
  var strokes = arc(:line, center, radius)
  for spoke in 0..spokes {
    strokes += path(:line, [center, around(center, radius, F64(spoke) / F64(spokes))])
  }

  strokes
}

pub fn table_and_chairs(center: Point) -> Shape {
  var strokes = arc(:line, center, 0.55)
  for chair in 0..4 {
    strokes += arc(:line, around(center, 0.9, (F64(chair) + 0.5) / 4.0), 0.2)
  }

  strokes
}

pub fn tree(center: Point, radius: F64) -> Shape {
  arc(:area, center, radius) + arc(:line, center, 0.12)
}

// Turns a shape about its first point, and then moves it.
pub fn askew(take shape: Shape, angle: F64, shift: Point) -> Shape {
  pivot = copy shape[0].points[0]
  (cos, sin) = ((angle * tau).cos(), (angle * tau).sin())
  for edit stroke in shape {
    for edit point in stroke.points {
      (x, y) = (point.x - pivot.x, point.y - pivot.y)
      point = at(pivot.x + shift.x + x * cos - y * sin, pivot.y + shift.y + x * sin + y * cos)
    }
  }

  shape
}
