// Gathers the steps into commands, which is what the timeline shows. A command is known by its
// number, counting from 0.
import ./fates { Fate }
import ./log { Instant }
import ./steps { Millis, Step, is_replay }
import ./totals { Tally }

// It has the rows from `start` up to `end`.
pub data Command {
  start: Size,
  end: Size,
  at: Instant,
  work: Millis,
  idle: Millis,
  actions: Tally,  // How many of its rows met each fate.
  target: Size?,   // The command that an undo or a redo was about.
  parent: Size?,   // The newest command that was in force just before this one.
}

pub fn Command.size(self) -> Int { @end - @start }

pub fn Command.is_undone(self) -> Bool { @actions.undone > 0 }

// The number of each row's command.
pub fn numbers(steps: [Step]) -> List<Size> {
  var found = List<Size>()
  var count: Size = 0
  for step in steps {
    if step.is_first { count += 1 }
    found.push(count - 1)
  }

  found
}

// A command has its own rows' time and fates, and no others.
spec fn sums_up(command: Command, steps: [Step]) -> Bool {
  command.start < steps.size
    and steps[command.start].is_first
    and command.end == steps[command.start].end
    and command.start <= command.end <= steps.size
    and command.work == steps[command.start..command.end].sum(step => step.work)
    and every fate: Fate {
      command.actions.of(fate)
        == steps[command.start..command.end].count(step => step.fate() == fate)
    }
}

pub fn of(steps: [Step]) -> List<Command> {
  claim every command in result { sums_up(command, steps) }

  // Every row is in just one command.
  claim if is_replay(steps) {
    (result.last()?.end else 0) == steps.size and every i, command in result {
      command.start == if i == 0 { 0 } else { result[i - 1].end }
    }
  }

  number_of = numbers(steps)
  var found = List<Command>()
  for start, first in steps {
    if not first.is_first { continue }
    own = steps[start..first.end]
    found.push(Command {
      start,
      end: first.end,
      at: first.row.at,
      work: own.sum(step => step.work),
      idle: first.idle,
      actions: totals.of(own).actions,
      target: first.target.map(row => number_of[row]),
      parent: first.parent.map(row => number_of[row]),
    })
  }

  found
}
