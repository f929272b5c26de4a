// Places the commands in the picture. Those that stayed in force form the trunk, and each
// abandoned branch hangs below it, a level deeper for every command.
import ../rules/commands { ByCommand, Command, CommandNumber, Commands }
import ./frame { Frame }

pub const height = 340.0
pub const trunk_top = 78.0
pub const trunk_bottom = 158.0
const branch_height = 22.0

// With less room than this for each command, they're gathered into columns.
const pixels_per_command = 7.0

pub fn shows_commands(frame: Frame) -> Bool {
  F64(frame.command_count()) * pixels_per_command <= frame.width
}

// A command hangs below the trunk only if it was undone, and then a level below its parent.
spec fn hangs_right(commands: [Command], depths: [Int]) -> Bool {
  depths.size <= commands.size and every i, depth in depths {
    if commands[i].actions.undone > 0 {
      above = if commands[i].parent is some(parent) { depths.get(Int(parent)) } else { some(0) }
      depth >= 1 and above == depth - 1
    } else {
      depth == 0 or (depth > 0 and commands[i].target is not none)
    }
  }
}

// How far each command hangs below the trunk. An undo or a redo is level with its target.
pub fn depths(commands: [Command]) -> ByCommand<Int> {
  claim result.items.size == commands.size and hangs_right(commands, result.items)

  var found = ByCommand<Int>.new()
  for command in commands {
    depth = if command.is_undone() {
      1 + if command.parent is some(parent) { found[parent] } else { 0 }
    } else if command.target is some(target) {
      found[target]
    } else {
      0
    }

    found.push(depth)
  }

  found
}

// The levels get closer as they go down, so that a branch of any length fits.
pub fn level_top(depth: Int) -> F64 {
  (trunk_bottom + 14.0 + 140.0 * (1.0 - (-0.2 * F64(depth - 1)).exp())).round()
}

pub data Block { key number: CommandNumber, x: F64, y: F64, width: F64, height: F64 }

pub fn block(
  frame: Frame,
  commands: Commands,
  depths: ByCommand<Int>,
  number: CommandNumber,
) -> Block {
  slot = frame.axis.slots[number]
  (top, tall) = if depths[number] > 0 {
    (level_top(depths[number]), branch_height)
  } else if commands.list[number].actions.total() == 0 {
    (trunk_bottom - branch_height - 2.0, branch_height)
  } else {
    (trunk_top, trunk_bottom - trunk_top)
  }

  x = frame.x(slot.start)
  Block { number, x, y: top, width: max(frame.x(slot.end) - x - 1.0, 1.0), height: tall }
}

// Returns the path that hangs an undone command from the one before it, or else from the trunk.
pub fn stem(
  frame: Frame,
  commands: Commands,
  depths: ByCommand<Int>,
  number: CommandNumber,
) -> Text? {
  if not commands.list[number].is_undone() { return none }
  child = block(frame, commands, depths, number)
  x = child.x + min(child.width / 2.0, 12.0)
  if commands.list[number].parent is some(above) and depths[above] > 0 {
    parent = block(frame, commands, depths, above)
    (from, y) = (parent.x + parent.width, parent.y + 6.0)
    return "M{from} {y} H{max(from, x - 8.0)} Q{x} {y} {x} {y + 8.0} V{child.y}"
  }

  "M{x} {trunk_bottom} V{child.y}"
}

// Returns a path that arches from the top of one block to the top of another.
pub fn thread(from: Block, to: Block) -> Text {
  (start, end) = (from.x + from.width / 2.0, to.x + to.width / 2.0)
  top = min(from.y, to.y) - 9.0
  bend = min((end - start) / 2.0, 8.0)
  "M{start} {from.y} Q{start} {top} {start + bend} {top} H{end - bend} Q{end} {top} {end} {to.y}"
}

// Returns two lines above a block, so that it looks like the front sheet of a pile.
pub fn pile(block: Block) -> Text {
  inset = min(block.width / 6.0, 2.5)
  "M{inset} -2 H{block.width - inset} M{2.0 * inset} -5 H{block.width - 2.0 * inset}"
}

fn letters_in(width: F64) -> Int { ((width - 8.0) / 6.2).to_int_clamped(0, 1000) }

// Returns the first label that fits whole in this many pixels, or else nothing.
pub fn first_to_fit(labels: [Text], width: F64) -> Text {
  labels.first_where(label => label.char_count() <= letters_in(width)) else ""
}

// Shortens a label to what fits in this many pixels.
pub fn fit(label: Str, width: F64) -> Text {
  room = letters_in(width)
  if label.size <= room {
    label
  } else if room < 5 {
    ""
  } else {
    "{label.first_bytes(room - 1).trim()}…"
  }
}
