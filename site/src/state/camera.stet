// Where the timeline is looking.
import extra/gestures { Motion }
import ../rules/commands { CommandNumber }
import ../timeline/axis { Axis }
import ../timeline/scene
import ../timeline/viewport { Viewport }
import ./study

const minute = 60_000
const day = 24 * 60 * minute
const glide_millis = 380.0

pub table Level | label: Str {
  whole         | "All"
  day           | "Day"
  hour          | "Hour"
  commands      | "Commands"
}

pub var width = 1000.0
pub var is_folded = true

// This is none until the person moves, and the whole log shows.
var window: Viewport? = none

// Where a glide will end, so that two quick presses of a button go twice as far.
var destination: Viewport? = none

pub live line = Axis(study.all_commands.list, @is_folded)
pub live depths = scene.depths(study.all_commands.list)
live whole = Viewport(0, @line.length, @line.length)
pub live shown = @window else @whole
live aim = @destination else @shown

pub fn resize(pixels: F64) { @width = max(pixels.round(), 100.0) }

pub fn reset() { jump(none) }

pub fn follow(motion: Motion) {
  jump(@shown.panned(-motion.dx / @width).zoomed(motion.scale, motion.x / @width))
}

pub fn zoom(scale: F64, fraction: F64) { glide(@aim.zoomed(scale, fraction)) }

// Keeps the command where it is if it's on screen, and otherwise zooms about the middle.
pub fn zoom_about(command: CommandNumber?, scale: F64) {
  fraction =
    command.map(at => @aim.fraction_at((@line.slots[at].start + @line.slots[at].end) / 2)) else 0.5
  zoom(scale, if 0.0 <= fraction <= 1.0 { fraction } else { 0.5 })
}

pub fn command_under(x: F64) -> CommandNumber { @line.command_at(@shown.place_at(x / @width)) }

pub fn keep_in_view(command: CommandNumber) {
  slot = @line.slots[command]
  if slot.end <= @aim.start or slot.start >= @aim.end() {
    jump(Viewport(slot.start - @aim.span / 5, @aim.span, @line.length))
  }
}

// Frames the commands from `first` to `last`, with some room on each side.
pub fn show(first: CommandNumber, last: CommandNumber) {
  tight = around(first, last)
  glide(tight.centered(tight.middle(), tight.span * 5 / 4))
}

// Zooms to the command that's given, or else to the one in the middle.
pub fn zoom_to(level: Level, command: CommandNumber?) {
  slot = @line.slots[command else @line.command_at(@aim.middle())]
  middle = (slot.start + slot.end) / 2
  glide(match level {
    :whole => @whole
    :day => day_around(slot.until)
    :hour => @aim.centered(middle, 60 * minute)
    :commands => @aim.centered(middle, close_span())
  })
}

// At three pixels a second, most commands have room for their names.
fn close_span() -> Int { (@width / 3.0).to_int_clamped(1, 3600) * 1000 }

fn day_around(time: Int) -> Viewport {
  midnight = (time + study.clock_offset).floor_div(day) * day - study.clock_offset
  first = @line.slots.items.partition_point(slot => slot.until < midnight)
  end = @line.slots.items.partition_point(slot => slot.until < midnight + day)
  around(CommandNumber(first), CommandNumber(end - 1))
}

fn around(first: CommandNumber, last: CommandNumber) -> Viewport {
  start = @line.slots[first].start
  Viewport(start, @line.slots[last].end - start, @line.length)
}

// Both of these settings move every place on the axis, so the view is found again by its commands.
pub fn reshape(is_folded: Bool, idle_minutes: u8) {
  (first, last) = (@line.command_at(@aim.start), @line.command_at(@aim.end() - 1))
  @is_folded = is_folded
  study.set_idle_minutes(idle_minutes)
  jump(around(first, last))
}

fn jump(to: Viewport?) {
  glide.stop()
  @window = to
  @destination = none
}

action glide(goal: Viewport) {
  restart if running

  from = @shown
  @destination = goal
  if not Window.matches_media("(prefers-reduced-motion: reduce)") {
    began = await Window.next_frame()
    loop {
      progress = (await Window.next_frame() - began) / glide_millis
      if progress >= 1.0 { break }
      @window = from.toward(goal, progress * progress * (3.0 - 2.0 * progress))
    }
  }

  @window = goal
  @destination = none
}
