// Gathers the steps into commands, which is what the timeline shows.
import ./fates { Fate }
import ./log { Instant, Millis, RowPosition }
import ./steps { Step, is_replay }
import ./totals { Tally }

pub type Commands {
  pub readonly list: List<Command>,
  pub readonly number_by_row: List<CommandNumber>,
}

// Where a command is among the log's commands, counting from 0. The compiler won't let it stand for
// a row's position.
pub type CommandNumber = index of Commands.list

// A list with a value for each command.
pub type ByCommand<T> = SideTable<CommandNumber, T>

// The page counts commands from 1.
pub fn CommandNumber.shown(self) -> Int { Int(self) + 1 }

// It has the rows from `start_row` up to `end_row`.
pub data Command {
  start_row: RowPosition,
  end_row: RowPosition,
  at: Instant,
  duration: Millis?,  // What the log gave, which isn't always what's charged.
  work: Millis,
  between: Millis,
  idle: Millis,
  actions: Tally,          // How many of its rows met each fate.
  target: CommandNumber?,  // The command that an undo or a redo was about.
  parent: CommandNumber?,  // The newest command that was in force just before this one.
}

pub fn Command.size(self) -> Int { @end_row - @start_row }

pub fn Command.rows(self) -> List<RowPosition> { List.filled_by(@size(), i => @start_row + i) }

// These two take the whole log's steps.
pub fn Command.steps(self, all: [Step]) -> [Step] { all[@start_row..@end_row] }

pub fn Command.first_step(self, all: [Step]) -> read Step { all[@start_row] }

pub fn Command.is_undone(self) -> Bool { @actions.undone > 0 }

// Nobody knows how long the first command took, or one after an idle gap unless it's charged its
// duration.
pub fn Command.is_timed(self) -> Bool { @start_row > 0 and (@idle == 0 or @duration == @work) }

pub fn Commands.last(self) -> CommandNumber { CommandNumber(@list.size - 1) }

// Goes this many commands forward or back, and stops at either end.
pub fn Commands.moved(self, from: CommandNumber, by: Int) -> CommandNumber {
  CommandNumber((Int(from) + by).clamp(0, @list.size - 1))
}

// The command whose actions this one made, took back or restored.
pub fn Commands.acted_on(self, number: CommandNumber) -> read Command {
  @list[@list[number].target else number]
}

// How many commands began before the one that has this row.
spec fn number_at(steps: [Step], position: RowPosition) -> Int {
  steps[..min(position + 1, steps.size)].count(step => step.is_first) - 1
}

fn numbers_by_row(steps: [Step]) -> List<CommandNumber> {
  claim result.size == steps.size
    and every i, number in result { Int(number) == number_at(steps, i) }

  var found = List<CommandNumber>()
  var count: Size = 0
  for position, step in steps {
    invariant count == steps[..position].count(done => done.is_first)

    if step.is_first { count += 1 }
    found.push(CommandNumber(count - 1))
  }

  found
}

// A command has its own rows' time and fates, and no others.
spec fn sums_up(command: Command, steps: [Step]) -> Bool {
  command.start_row < steps.size
    and steps[command.start_row].is_first
    and command.end_row == steps[command.start_row].end_row
    and command.start_row <= command.end_row <= steps.size
    and (command.at, command.idle)
      == (steps[command.start_row].row.at, steps[command.start_row].idle)
    and command.between == steps[command.start_row].between
    and command.duration == steps[command.start_row..command.end_row].last()?.row.duration
    and command.work == steps[command.start_row..command.end_row].sum(step => step.work)
    and every fate: Fate {
      command.actions.of(fate)
        == steps[command.start_row..command.end_row].count(step => step.fate() == fate)
    }
}

spec fn is_numbered(steps: [Step], row: RowPosition?, number: CommandNumber?) -> Bool {
  position = row else return number is none
  number is some(known) and Int(known) == number_at(steps, position)
}

pub fn of(steps: [Step]) -> Commands {
  claim every command in result.list { sums_up(command, steps) }

  // It's known by its place in the list, also to the commands that are made on it or take it back.
  claim every i, command in result.list {
    first = steps[command.start_row]
    number_at(steps, command.start_row) == i
      and is_numbered(steps, first.parent_row, command.parent)
      and is_numbered(steps, first.target_row, command.target)
  }

  claim result.number_by_row.size == steps.size
  claim every row, number in result.number_by_row { Int(number) == number_at(steps, row) }

  // Every row is in just one command.
  claim if is_replay(steps) {
    (result.list.last()?.end_row else 0) == steps.size and every i, command in result.list {
      command.start_row == if i == 0 { 0 } else { result.list[i - 1].end_row }
    }
  }

  number_by_row = numbers_by_row(steps)
  var found = List<Command>()
  for start, first in steps {
    invariant found.size == steps[..start].count(done => done.is_first)
    invariant if is_replay(steps) {
      (found.last()?.end_row else 0) == (if start == 0 { 0 } else { steps[start - 1].end_row })
        and every i, command in found {
          command.start_row == if i == 0 { 0 } else { found[i - 1].end_row }
        }
    }

    if not first.is_first { continue }
    own = steps[start..first.end_row]
    found.push(Command {
      start_row: start,
      end_row: first.end_row,
      at: first.row.at,
      duration: own.last()?.row.duration,
      work: own.sum(step => step.work),
      between: first.between,
      idle: first.idle,
      actions: totals.of(own).actions,
      target: first.target_row.map(row => number_by_row[row]),
      parent: first.parent_row.map(row => number_by_row[row]),
    })
  }

  Commands { list: found, number_by_row }
}
