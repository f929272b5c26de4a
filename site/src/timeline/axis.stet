// Lays the commands end to end. A place on the axis is counted in milliseconds, but it isn't a
// time, since an idle gap may be folded and the quickest commands are widened to be seen.
import ../rules/commands { ByCommand, Command, CommandNumber }

const narrowest_command = 3000

// A command that isn't timed gets this much of the axis.
const untimed_command = 20_000

// A command lies from `start` to `end`, and any gap before it from `gap` to `start`. That's either
// idle or time between commands. At those three places, the clock says `since`, `began` and
// `until`.
pub data Slot { gap: Int, start: Int, end: Int, since: Int, began: Int, until: Int, is_idle: Bool }

pub type Axis { pub readonly slots: ByCommand<Slot>, pub readonly length: Int, is_folded: Bool }
  claim not @slots.is_empty() and are_end_to_end(@slots.items, @length)

// The slots fill the axis in order, and each command has at least three seconds of it.
spec fn are_end_to_end(slots: [Slot], length: Int) -> Bool {
  length == (slots.last()?.end else 0) and every i, slot in slots {
    slot.gap == (if i == 0 { 0 } else { slots[i - 1].end })
      and 0 <= slot.gap <= slot.start
      and slot.start + 3000 <= slot.end
  }
}

pub fn Axis.new(commands: [Command], is_folded: Bool) -> Axis {
  require not commands.is_empty()
  claim result.slots.items.size == commands.size

  // The time between commands is left empty at its full length, and the mark begins after it.
  claim every i, slot in result.slots.items {
    command = commands[i]
    slot.began == command.at - command.work
      and (command.idle > 0 or slot.start - slot.gap == command.between)
  }

  // A fold is a few pixels wide when the whole log shows.
  fold = max(commands.sum(command => command.work + command.between) / 300, 30_000)
  var slots = List<Slot>()
  var length = 0
  for command in commands {
    idle = if is_folded { min(command.idle, fold) } else { command.idle }
    start = length + command.between + idle
    width = if command.is_timed() { max(command.work, narrowest_command) } else { untimed_command }
    end = start + width
    began = command.at - command.work
    slots.push(Slot {
      gap: length,
      start,
      end,
      since: began - command.between - command.idle,
      began,
      until: command.at,
      is_idle: command.idle > 0,
    })

    length = end
  }

  Axis { slots: ByCommand<Slot> { items: slots }, length, is_folded }
}

// Returns the command at this place, or the one that follows the gap there.
pub fn Axis.command_at(self, place: Int) -> CommandNumber {
  claim Int(result) < @slots.items.size
  claim if 0 <= place < @length { @slots[result].gap <= place < @slots[result].end }

  CommandNumber(min(@slots.items.partition_point(slot => slot.end <= place), @slots.items.size - 1))
}

// Returns the place itself, unless it's in a fold, and then where that ends.
pub fn Axis.past_fold(self, place: Int) -> Int {
  slot = @slots[@command_at(place)]
  if @is_folded and slot.is_idle { max(place, slot.start) } else { place }
}

pub fn Axis.time_at(self, place: Int) -> Int {
  slot = @slots[@command_at(place)]
  if slot.gap <= place < slot.start {
    slot.since + rescale(place - slot.gap, slot.start - slot.gap, slot.began - slot.since)
  } else {
    slot.began + rescale(place - slot.start, slot.end - slot.start, slot.until - slot.began)
  }
}

// Returns none for a time after the last command.
pub fn Axis.place_of(self, time: Int) -> Int? {
  slot = try @slots.items.get(@slots.items.partition_point(other => other.until < time))
  if time <= slot.since { return slot.gap }
  if time <= slot.began {
    slot.gap + rescale(time - slot.since, slot.began - slot.since, slot.start - slot.gap)
  } else {
    slot.start + rescale(time - slot.began, slot.until - slot.began, slot.end - slot.start)
  }
}

fn rescale(part: Int, whole: Int, new_whole: Int) -> Int {
  (F64(part) / F64(whole) * F64(new_whole)).round().to_int_clamped(0, new_whole)
}
