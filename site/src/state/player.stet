// The command that's selected, which is also where the replay has reached.
import ../rules/commands { CommandNumber }
import ../rules/log { RowPosition }
import ./camera
import ./study

pub table Speed | label: Str | commands_per_second: F64 {
  slow          | "Slow"     | 2.0
  brisk         | "Brisk"    | 40.0
  fast          | "Fast"     | 400.0
}

const first = CommandNumber(0)

// With none selected, the page shows the final design.
pub var cursor: CommandNumber? = none
var picked_row: RowPosition? = none
pub var is_playing = false
var chosen_speed: Speed? = none

pub live last = study.all_commands.last()

// A short log would be over in a blink at any speed but the slowest.
pub live speed: Speed = @chosen_speed else if @last.shown() <= 100 { :slow } else { :brisk }

// The row that's followed to its fate. A command of one row needs no picking.
pub live row: RowPosition? = if @cursor is some(number) and study.command(number).size() == 1 {
  study.command(number).start_row
} else {
  @picked_row
}

// The picked row's object, or else all those that the command acted on, took back or restored.
pub live objects: Set<Text> = if @picked_row is some(position)
    and study.all_steps[position].verdict is not none {
  Set.of([study.all_steps[position].row.object])
} else if @cursor is some(number) {
  Set.of(study.all_commands.acted_on(number).steps(study.all_steps).map(step => step.row.object))
} else {
  Set()
}

pub fn set_speed(to: Speed) { @chosen_speed = to }

pub fn select(number: CommandNumber) {
  @is_playing = false
  move_to(number)
}

pub fn select_row(position: RowPosition) {
  select(study.command_with(position))
  @picked_row = position
}

pub fn clear() {
  @is_playing = false
  @cursor = none
  @picked_row = none
}

pub fn go_back() {
  select(if @cursor is some(at) { study.all_commands.moved(at, -1) } else { @last })
}

pub fn go_forward() {
  select(if @cursor is some(at) { study.all_commands.moved(at, 1) } else { first })
}

pub fn toggle() {
  if not @is_playing and (@cursor else @last) == @last { select(first) }
  @is_playing = not @is_playing
}

task play {
  run while @is_playing

  var due = 0.0
  var last_frame = await Window.next_frame()
  while @cursor is some(at) and at < @last {
    now = await Window.next_frame()

    // A hidden tab gets no frames, and shouldn't race ahead when it comes back.
    due += min(now - last_frame, 250.0) / 1000.0 * @speed.commands_per_second
    last_frame = now
    count = due.floor().to_int_clamped(0, 1000)
    due -= F64(count)
    if count > 0 { move_to(study.all_commands.moved(@cursor else first, count)) }
  }

  @is_playing = false
}

fn move_to(number: CommandNumber) {
  @cursor = number
  @picked_row = none
  camera.keep_in_view(number)
}
