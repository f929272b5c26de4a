import ../rules/logs { Move, rows_of, create, commands_of, lasting, timed }
import ./axis { Axis }
import ./viewport { Viewport }

// These have two minutes of work on a Thursday, and two more on the Saturday.
fn two_sittings(is_folded: Bool) -> Axis {
  Axis(
    commands_of([
      create(30, "A"), create(150, "B"), create(172_830, "C"), create(172_950, "D"),
    ]).list,
    is_folded,
  )
}

fn whole(axis: Axis, width: F64) -> Frame {
  Frame { axis, viewport: Viewport(0, axis.length, axis.length), width }
}

fn described(marks: [Mark]) -> List<Text> {
  marks.map(mark => "{mark.label} at {mark.x.to_fixed(0)}")
}

test "a folded axis skips the times and the days in its gaps" {
  // The axis has 20 + 120 + 30 + 20 + 120 seconds, at two pixels each.
  axis = two_sittings(true)
  frame = whole(axis, 620.0)
  expect described(ticks(frame, 0))
    == ["00:01 at 100", "00:02 at 220", "00:01 at 440", "00:02 at 560"]
  expect described(days(frame, 0)) == ["Thu 1 Jan at 0", "Sat 3 Jan at 340"]
  expect described(gaps(frame)) == ["Idle for 47 h 58 min at 280"]
}

test "the time between commands has ticks, and isn't marked as idle" {
  // The axis has 20 + 170 + 10 seconds, a fold of 30, and 60 more, at two pixels each.
  all = commands_of([create(0, "A"), lasting(create(180, "B"), 10), lasting(create(3840, "C"), 60)])
  axis = Axis(all.list, true)
  frame = whole(axis, 580.0)
  expect described(ticks(frame, 0))
    == ["00:00 at 0", "00:01 at 160", "00:02 at 280", "01:03 at 460"]
  expect described(gaps(frame)) == ["Idle for 1 h at 400"]
}

test "an unfolded axis has every day" {
  axis = two_sittings(false)
  expect days(whole(axis, 620.0), 0).map(mark => mark.label) == ["Thu 1 Jan", "Fri 2 Jan", ""]
}

test "labels are on the architect's clock" {
  axis = two_sittings(true)
  expect ticks(whole(axis, 620.0), -3_600_000)[0].label == "23:01"
  expect days(whole(axis, 620.0), -3_600_000)[0].label == "Wed 31 Dec"
}

test "ticks never crowd each other" (moves: List<Move>, is_folded: Bool) {
  axis = Axis(commands_of(each(rows_of(moves), timed(moves))).list, is_folded)
  marks = ticks(whole(axis, 900.0), 0)
  for i in 1..marks.size { expect marks[i].x - marks[i - 1].x > 50.0 }
}

// In Chromium, a time is 28 pixels wide, or 43 with its seconds.
test "every time has room before the next day's line and the edge" (
  moves: List<Move>,
  is_folded: Bool,
  hours_ahead: u8,
) {
  axis = Axis(commands_of(rows_of(moves)).list, is_folded)
  offset = Int(hours_ahead) * 3_600_000
  for width in 300..340 {
    frame = whole(axis, F64(width))
    stops = days(frame, offset).map(mark => mark.x) + [frame.width]
    for tick in ticks(frame, offset) {
      end = tick.x + 4.0 + if tick.label.size == 5 { 28.0 } else { 43.0 }
      expect tick.label.is_empty() or not stops.any(stop => tick.x < stop <= end)
    }
  }
}

// The widest names, such as "Wed 28 May", take 69 pixels.
test "a day's name isn't cut off by the edge" {
  axis = two_sittings(false)
  frame = Frame {
    axis,
    viewport: Viewport(0, each(1440..1800) * 60_000, axis.length),
    width: 620.0,
  }

  expect days(frame, 0).all(mark => mark.label.is_empty() or mark.x + 6.0 + 69.0 <= frame.width)
}
