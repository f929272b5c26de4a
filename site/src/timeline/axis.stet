// Lays the commands end to end. A place on the axis is counted in milliseconds, but it isn't a
// time, since an idle gap may be folded and the quickest commands are widened to be seen.
import ../rules/commands { Command }

const narrowest_command = 3000

// Nobody knows how long the first command took, or one that follows an idle gap.
const untimed_command = 20_000

// A command lies from `start` to `end`, and any idle gap before it from `gap` to `start`.
pub data Slot { gap: Int, start: Int, end: Int, since: Int, until: Int }

// The places between which the clock runs from `since` to `until`.
fn Slot.running(self) -> (Int, Int) {
  if @gap < @start { (@gap, @start) } else { (@start, @end) }
}

pub type Axis { pub readonly slots: List<Slot>, pub readonly length: Int, is_folded: Bool }
  claim not @slots.is_empty() and are_end_to_end(@slots, @length)

// The slots fill the axis in order, and each command has at least three seconds of it.
spec fn are_end_to_end(slots: [Slot], length: Int) -> Bool {
  length == (slots.last()?.end else 0) and every i, slot in slots {
    slot.gap == (if i == 0 { 0 } else { slots[i - 1].end })
      and 0 <= slot.gap <= slot.start
      and slot.start + 3000 <= slot.end
  }
}

pub fn Axis.new(commands: [Command], is_folded: Bool) -> Axis {
  require not commands.is_empty()
  claim result.slots.size == commands.size

  // A fold is a few pixels wide when the whole log shows.
  fold = max(commands.sum(command => command.work) / 300, 30_000)
  var slots = List<Slot>()
  var length = 0
  for i, command in commands {
    start = length + if is_folded { min(command.idle, fold) } else { command.idle }
    end = start
      + if i == 0 or command.idle > 0 {
        untimed_command
      } else {
        max(command.work, narrowest_command)
      }

    until = command.at
    slots.push(Slot { gap: length, start, end, since: until - command.work - command.idle, until })
    length = end
  }

  Axis { slots, length, is_folded }
}

// Returns the command at this place, or the one that follows the idle gap there.
pub fn Axis.command_at(self, place: Int) -> Size {
  claim result < @slots.size
  claim if 0 <= place < @length { @slots[result].gap <= place < @slots[result].end }

  min(@slots.partition_point(slot => slot.end <= place), @slots.size - 1)
}

// Returns the place itself, unless it's in a fold, and then where that ends.
pub fn Axis.past_fold(self, place: Int) -> Int {
  if @is_folded { max(place, @slots[@command_at(place)].start) } else { place }
}

pub fn Axis.time_at(self, place: Int) -> Int {
  slot = @slots[@command_at(place)]
  (from, to) = slot.running()
  slot.since + rescale(place.clamp(from, to) - from, to - from, slot.until - slot.since)
}

// Returns none for a time after the last command.
pub fn Axis.place_of(self, time: Int) -> Int? {
  slot = try @slots.get(@slots.partition_point(other => other.until < time))
  (from, to) = slot.running()
  if time <= slot.since { return from }
  from + rescale(time - slot.since, slot.until - slot.since, to - from)
}

fn rescale(part: Int, whole: Int, new_whole: Int) -> Int {
  (F64(part) / F64(whole) * F64(new_whole)).round().to_int_clamped(0, new_whole)
}
