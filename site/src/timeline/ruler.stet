// Labels the axis with days, times and idle gaps. `offset` is how many milliseconds the architect's
// clock is ahead of UTC.
import ../words
import ./frame { Frame }

const day = 86_400_000
const tick_seconds = [5, 10, 30, 60, 120, 300, 600, 1800, 3600, 7200, 21_600, 43_200]
const label_width = 76.0
const gap_label_width = 22.0

pub data Mark { x: F64, width: F64 = 0.0, label: Text }

// How far a time's label reaches past its tick, with a little to spare for a wider font.
fn room_for(label: Str) -> F64 { 4.0 + 6.5 * F64(label.size) }

// Ticks fall on round times, and never inside a fold. One has no label if a day's line or the edge
// would cut through it.
pub fn ticks(frame: Frame, offset: Int) -> List<Mark> {
  seconds =
    tick_seconds.first_where(choice => choice * 1000 >= frame.reach(label_width)) else return []
  interval = seconds * 1000
  day_lines = days(frame, offset).map(mark => mark.x)
  var marks = List<Mark>()
  var from = frame.viewport.start
  var earliest = frame.axis.time_at(from)
  while from < frame.viewport.end() {
    local = (max(earliest, frame.axis.time_at(from)) + offset).ceil_div(interval) * interval
    place = frame.axis.place_of(local - offset) else break
    earliest = local - offset + 1
    if from <= place < frame.viewport.end() and frame.axis.past_fold(place) == place {
      x = frame.x(place)
      label = if seconds < 60 { words.second(local) } else { words.minute(local) }
      is_cut =
        x + room_for(label) > frame.width or day_lines.any(line => x < line < x + room_for(label))
      marks.push(Mark { x, label: if is_cut { "" } else { label } })
      from = place + frame.reach(label_width * 0.75)
    } else {
      from = max(from, frame.axis.past_fold(place))
    }
  }

  marks
}

// A day that's too narrow for its name has none, and one that's wholly in a fold is left out.
pub fn days(frame: Frame, offset: Int) -> List<Mark> {
  var marks = List<Mark>()
  var from = frame.axis.past_fold(frame.viewport.start)
  var earliest = frame.axis.time_at(from)
  while from < frame.viewport.end() {
    local = max(earliest, frame.axis.time_at(from)) + offset
    earliest = (local.floor_div(day) + 1) * day - offset
    midnight = frame.axis.place_of(earliest) else frame.axis.length
    to = frame.axis.past_fold(max(midnight, from + frame.reach(8.0)))
    width = min(frame.x(to), frame.width) - frame.x(from)
    marks.push(Mark {
      x: frame.x(from),
      width,
      label: if width < label_width { "" } else { words.day(local) },
    })

    from = to
  }

  marks
}

pub fn gaps(frame: Frame) -> List<Mark> {
  var marks = List<Mark>()
  for number in frame.first()..=frame.last() {
    slot = frame.axis.slots[number]
    if not slot.is_idle { continue }
    width = frame.x(slot.start) - frame.x(slot.gap)
    if width < 1.0 { continue }
    label = if width < gap_label_width {
      ""
    } else {
      "Idle for {words.duration(slot.began - slot.since)}"
    }

    marks.push(Mark { x: frame.x(slot.gap), width, label })
  }

  marks
}

// A gap's label runs up its middle, or steps aside from a line there. Returns none if it can't.
pub fn label_x(gap: Mark, lines: [Mark]) -> F64? {
  middle = gap.x + gap.width / 2.0
  [middle, middle - 16.0, middle + 16.0].first_where(x => {
    (x - middle).abs() * 2.0 + gap_label_width <= gap.width
      and lines.all(line => (line.x - x).abs() >= 8.0)
  })
}
