// What the timeline picks out, while it dims the rest.
import ../rules/struggles { Struggle }
import ../words
import ./study

pub var tool: Text? = none

// A struggle can be picked from among a tool's, and then it alone is lit.
pub var struggle: Struggle? = none

pub live title: Text? = if @struggle is some(picked) {
  words.goal(picked, study.all_steps)
} else {
  @tool
}

// Which commands are lit, or none if nothing is picked out.
pub live lit: List<Bool>? = if @struggle is some(picked) {
  marks_of(picked.attempts.map(attempt => study.numbers[attempt]), study.all_commands.size)
} else if @tool is some(name) {
  study.all_commands.map(command => study.all_steps[command.start_row].row.tool == name)
} else {
  none
}

fn marks_of(numbers: [Size], count: Size) -> List<Bool> {
  var marks = List.filled(count, false)
  for number in numbers { marks[number] = true }

  marks
}

pub fn is_dimmed(number: Size) -> Bool { @lit is some(marks) and not marks[number] }

pub fn toggle_tool(name: Str) {
  @tool = if @tool == name { none } else { name }
  @struggle = none
}

pub fn pick_struggle(picked: Struggle) { @struggle = picked }

// Goes from a struggle back to the tool that was picked, and from there to everything.
pub fn widen() {
  if @struggle is none { @tool = none } else { @struggle = none }
}

pub fn clear() {
  @tool = none
  @struggle = none
}
