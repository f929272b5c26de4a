// What the timeline picks out, while it dims the rest.
import ./study

pub var tool: Text? = none

// Which commands are lit, or none if nothing is picked out.
pub live lit: List<Bool>? = if @tool is some(name) {
  study.all_steps.map(step => step.command.tool == name)
} else {
  none
}

pub fn is_dimmed(position: Size) -> Bool { @lit is some(flags) and not flags[position] }

pub fn toggle_tool(name: Str) {
  @tool = if @tool == name { none } else { name }
}

pub fn clear() { @tool = none }
