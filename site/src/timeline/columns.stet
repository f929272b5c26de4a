// From far away, commands are too thin to see, so the timeline shows a column for each few pixels.
import ../rules/fates { Fate }
import ../rules/commands { ByCommand, Commands }
import ../rules/totals { Tally }
import ./frame { Frame }
import ./scene

const column_pixels = 6.0

// `filled` says how much of the column's `span` each fate takes, and `depth` how far its longest
// abandoned branch hangs.
pub data Column { x: F64, width: F64, span: Int, filled: Tally = Tally {}, depth: Int = 0 }

pub data Band { key fate: Fate, y: F64, height: F64 }

// Columns start at multiples of their span, so that they don't flicker as the timeline is dragged.
// With `only`, they hold just the commands that it marks.
pub fn gather(
  frame: Frame,
  commands: Commands,
  depths: ByCommand<Int>,
  only: read ByCommand<Bool>? = none,
) -> List<Column> {
  span = frame.reach(column_pixels)
  var columns = List<Column>()
  for index in frame.viewport.start / span..frame.viewport.end().ceil_div(span) {
    (from, to) = (index * span, (index + 1) * span)
    var column = Column {
      x: frame.x(from),
      width: max(frame.x(to) - frame.x(from) - 1.0, 0.0),
      span,
    }

    for number in frame.axis.command_at(from)..=frame.axis.command_at(to - 1) {
      slot = frame.axis.slots[number]
      (left, right) = (max(slot.start, from) - slot.start, min(slot.end, to) - slot.start)
      (actions, count) = (commands.list[number].actions, commands.list[number].actions.total())
      if right <= left or count == 0 or (only is some(marks) and not marks[number]) { continue }

      // Rounding each edge leaves a fate the same length, wherever the columns divide it.
      for fate in Fate.all {
        column.filled.add(fate, right * actions.of(fate) / count - left * actions.of(fate) / count)
      }

      column.depth = max(column.depth, depths[number])
    }

    columns.push(column)
  }

  columns
}

// Stacks the work that stayed in the trunk. What was undone leaves a notch, and hangs below it.
pub fn Column.bands(self) -> List<Band> { stack(@filled, @span, scene.trunk_bottom) }

// Stacks the amounts upward from `bottom`, so that `whole` would be as tall as the trunk.
pub fn stack(amounts: Tally, whole: Int, bottom: F64) -> List<Band> {
  var bands = List<Band>()
  var y = bottom
  for fate in [Fate.surviving, Fate.overwritten, Fate.deleted] {
    height = (scene.trunk_bottom - scene.trunk_top) * F64(amounts.of(fate)) / F64(whole)
    y -= height
    if height > 0.0 { bands.push(Band { fate, y, height }) }
  }

  bands
}
