// A simulated architect, who builds what's asked for with a person's misses, doubts and breaks.
import random
import ../reading/recording { Recording }
import ../rules/log { Row, Log, Verb }
import ../rules/shape { Shape }
import ./sketch
import ./toolbox { Part, Setting }

const minute = 60_000
const monday_morning = 1_799_053_200_000  // This is 09:00 on January 4, 2027.
const most_misses = 8

pub data Built { name: Text, part: Part }

pub type Architect {
  rng: random.Rng,
  rows: List<Row> = [],
  now: Int = monday_morning,
  next_break: Int = monday_morning + 70 * minute,
  numbers: Map<Part, Int> = Map(),
  pub readonly built: List<Built> = [],
}

pub fn Architect.new(seed: Int) -> Architect { Architect { rng: random.new(seed) } }

// Monday is day 0.
pub fn Architect.start_day(edit self, day: Int) {
  @now = max(@now, monday_morning + (day * 24 * 60 + @rng.between(-20, 30)) * minute)
  @next_break = @now + 70 * minute
}

pub fn Architect.build(edit self, part: Part, shape: Shape) {
  for _ in 0..@misses(part.miss) { @miss(part, shape) }
  name = @create(part, shape)
  for setting in toolbox.settings_of(part) { @adjust(name, setting) }

  @built.push(Built { name, part })
  @wander()
}

// Gives everything that's been built a value for one more setting.
pub fn Architect.go_over(edit self, setting: Setting) {
  for object in copy @built {
    @adjust(object.name, setting)
    @wander()
  }
}

// Deletes the objects that were built from position `from` up to `to`.
pub fn Architect.demolish(edit self, from: Size, to: Size) {
  for i in reverse from..to { @delete(copy @built[i].name) }
  @built.remove_range(from, to)
}

// Roughs out an idea, and then takes it all back.
pub fn Architect.try_out(edit self, part: Part, shapes: [Shape]) {
  for shape in shapes { _ = @create(part, shape) }
  @repeat(:undo, shapes.size)
}

pub fn Architect.finish(take self, name: Str) -> Recording {
  Recording { name, log: Log.of(@rows) else panic("the architect's clock only goes forward") }
}

fn Architect.misses(edit self, chance: F64) -> Int {
  var count = 0
  while count < most_misses and @rng.chance(chance) { count += 1 }

  count
}

fn Architect.miss(edit self, part: Part, shape: Shape) {
  shift = sketch.at(@rng.float() * 3.0 - 1.5, @rng.float() * 3.0 - 1.5)
  angle = if part == :stair { F64(@rng.below(4)) / 4.0 } else { 0.0 }
  name = @create(part, sketch.askew(shape, angle, shift))
  is_adjusted = @rng.chance(0.35)
  if is_adjusted { @set(name, toolbox.settings_of(part)[0]) }
  if @rng.chance(0.3) {
    @delete(name)
  } else {
    @repeat(:undo, if is_adjusted { 2 } else { 1 })
  }
}

fn Architect.adjust(edit self, object: Str, setting: Setting) {
  for _ in 0..@misses(setting.miss) {
    @set(object, setting)
    if @rng.chance(0.3) { @repeat(:undo, 1) }
  }

  @set(object, setting)
}

fn Architect.wander(edit self) {
  match @rng.below(100) {
    0..=7 => @explore()
    8..=12 => @compare()
    13..=22 => @revise()
    else => {}
  }
}

// Goes down one path, backs up partway to try another, and gives up on both.
fn Architect.explore(edit self) {
  (first, second) = (@rng.between(2, 6), @rng.below(3))
  for _ in 0..first { @revise() }
  @repeat(:undo, first / 2)
  for _ in 0..second { @revise() }
  @repeat(:undo, first - first / 2 + second)
}

// Looks at how things were a moment ago, and comes back.
fn Architect.compare(edit self) {
  count = @rng.between(1, 2)
  @repeat(:undo, count)
  @repeat(:redo, count)
}

fn Architect.revise(edit self) {
  earlier = @rng.choice(@built) else panic("something has been built")
  @set(
    earlier.name,
    @rng.choice(toolbox.settings_of(earlier.part)) else panic("each part has a setting"),
  )
}

fn Architect.create(edit self, part: Part, shape: Shape) -> Text {
  @numbers.get_or_insert(part, 0) += 1
  object = "{part.title} {@numbers[part]}"
  at = @spend(part.seconds)
  @rows.push(Row { at, verb: :create, tool: part.tool, object, shape })
  object
}

fn Architect.set(edit self, object: Str, setting: Setting) {
  value = "{setting.usual * @rng.between(12, 28) / 20}{setting.unit}"
  at = @spend(setting.seconds)
  @rows.push(Row {
    at,
    verb: :modify,
    tool: setting.tool,
    object,
    property: setting.property,
    value,
  })
}

fn Architect.delete(edit self, object: Str) {
  at = @spend(6.0)
  @rows.push(Row { at, verb: :delete, tool: "Delete", object })
}

fn Architect.repeat(edit self, verb: Verb, count: Int) {
  for i in 0..count {
    at = @spend(if i == 0 { 12.0 } else { 5.0 })
    @rows.push(Row { at, verb })
  }
}

// Moves the clock on by about this long, after a break if one is due, and returns the time.
fn Architect.spend(edit self, seconds: F64) -> Int {
  if @now > @next_break {
    @now += @rng.between(12, 75) * minute
    @next_break = @now + @rng.between(40, 90) * minute
  }

  @now += (seconds * (0.5 + @rng.float())).to_int_clamped(1, 3600) * 1000
  @now
}
