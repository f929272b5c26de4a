// What the timeline picks out, while it dims the rest.
import ../rules/commands { ByCommand, CommandNumber }
import ../rules/struggles { Struggle }
import ../words
import ./study

pub var tool: Text? = none

// A struggle can be picked from among a tool's, and then it alone is lit.
pub var struggle: Struggle? = none

pub live title: Text? = if @struggle is some(picked) {
  words.goal(picked, study.all_steps)
} else {
  @tool
}

// Which commands are lit, or none if nothing is picked out.
pub live lit: ByCommand<Bool>? = if @struggle is some(picked) {
  tries_of(picked)
} else if @tool is some(name) {
  ByCommand<Bool>.filled_by(
    study.all_commands.list,
    command => command.first_step(study.all_steps).row.tool == name,
  )
} else {
  none
}

fn tries_of(picked: Struggle) -> ByCommand<Bool> {
  var marks = ByCommand<Bool>.filled(study.all_commands.list, false)
  for lead in picked.attempts { marks[study.command_with(lead)] = true }

  marks
}

pub fn is_dimmed(number: CommandNumber) -> Bool { @lit is some(marks) and not marks[number] }

pub fn toggle_tool(name: Str) {
  @tool = if @tool == name { none } else { name }
  @struggle = none
}

pub fn pick_struggle(picked: Struggle) { @struggle = picked }

// Goes from a struggle back to the tool that was picked, and from there to everything.
pub fn widen() {
  if @struggle is none { @tool = none } else { @struggle = none }
}

pub fn clear() {
  @tool = none
  @struggle = none
}
