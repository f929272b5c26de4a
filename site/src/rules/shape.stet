// How an object looks in plan. A log may give this, and no fate depends on it.

pub type Pen = wall | glass | line | dashed | area

pub data Point { x: F64, y: F64 }
pub data Stroke { pen: Pen, points: List<Point> }
pub type Shape = List<Stroke>

// This is more than the Earth's width in millimeters, and keeps the drawing's sums finite.
const farthest = 1e12

// Reads strokes such as "wall 0 0 6 0; line 6 0 6 1 7 1". Blank text is a shape with none.
pub fn parse(text: Str) -> Shape? {
  var strokes = List<Stroke>()
  for part in text.split(';') {
    if not part.is_blank() { strokes.push(try parse_stroke(part)) }
  }

  strokes
}

fn parse_stroke(text: Str) -> Stroke? {
  words = text.words().list()
  if words.size < 5 or words.size % 2 == 0 { return none }

  var points = List<Point>()
  for i in 1..words.size by 2 {
    points.push(Point { x: try coordinate(words[i]), y: try coordinate(words[i + 1]) })
  }

  Stroke { pen: try Pen.from_name(words[0]), points }
}

fn coordinate(word: Str) -> F64? {
  number = try word.to_float()
  if number.abs() <= farthest { number } else { none }
}

expect parse(" ") == some([])

expect parse("wall 0 0 6 -1.5;")
  == some([Stroke { pen: :wall, points: [Point { x: 0.0, y: 0.0 }, Point { x: 6.0, y: -1.5 }] }])

expect parse(
  each("wall 0 0", "wall 0 0 1 1 2", "rope 0 0 1 1", "line 0 0 1 NaN", "line 0 0 1 1e99")
) is none
