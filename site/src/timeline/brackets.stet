// Places a bracket over each struggle.
import ../rules/commands { Commands }
import ../rules/struggles { Struggle }
import ./frame { Frame }

pub const height = 13.0
const top = 40.0

// `struggle` is a position in the list of them.
pub data Bracket { key struggle: Size, x: F64, y: F64, width: F64 }

// There are two lanes, for struggles that overlap. A third at the same time gets no bracket.
pub fn place(frame: Frame, struggles: [Struggle], commands: Commands) -> List<Bracket> {
  var placed = List<Bracket>()
  var lane_ends = [-10.0, -10.0]
  for i, struggle in struggles {
    first = commands.number_by_row[struggle.first_row()]
    last = commands.number_by_row[struggle.last_row()]
    if last < frame.first() or first > frame.last() { continue }
    x = frame.x(frame.axis.slots[first].start)
    width = max(frame.x(frame.axis.slots[last].end) - x - 1.0, 2.0)
    lane = lane_ends.find_where(end => end <= x) else continue
    lane_ends[lane] = x + width
    placed.push(Bracket { struggle: i, x, y: top + F64(1 - lane) * (height + 2.0), width })
  }

  placed
}

// A narrow bracket can be hit from a little way off.
pub fn at(brackets: [Bracket], x: F64, y: F64) -> Size? {
  nearest = try brackets.filter(it => it.y <= y <= it.y + height).min_by(it => it.distance(x))
  if nearest.distance(x) <= 4 { nearest.struggle } else { none }
}

fn Bracket.distance(self, x: F64) -> Int {
  max(@x - x, x - @x - @width).ceil().to_int_clamped(0, 1000)
}
