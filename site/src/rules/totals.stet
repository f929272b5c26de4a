// Adds up where a log's time went.
import ./charges { between_before, charge, idle_before }
import ./fates { Fate }
import ./log { Log, Millis }
import ./steps { Step }

// An amount for each fate, such as a time or a count.
pub data Tally { surviving: Int = 0, undone: Int = 0, overwritten: Int = 0, deleted: Int = 0 }

pub fn Tally.of(self, fate: Fate) -> Int {
  match fate {
    :surviving => @surviving
    :undone => @undone
    :overwritten => @overwritten
    :deleted => @deleted
  }
}

pub fn Tally.add(edit self, fate: Fate, amount: Int) {
  match fate {
    :surviving => @surviving += amount
    :undone => @undone += amount
    :overwritten => @overwritten += amount
    :deleted => @deleted += amount
  }
}

pub fn Tally.lost(self) -> Int {
  claim result == Fate.all.sum(fate => if fate == :surviving { 0 } else { @of(fate) })

  @undone + @overwritten + @deleted
}

pub fn Tally.total(self) -> Int {
  claim result == Fate.all.sum(fate => @of(fate))

  @surviving + @lost()
}

pub data Totals {
  time: Tally = Tally {},
  actions: Tally = Tally {},
  backtracking: Int = 0,  // The time that undos and redos took, which belongs to no tool.
  between: Int = 0,       // What durations left over, apart from idle gaps.
  idle: Int = 0,
  breaks: Int = 0,
}

pub fn of(steps: [Step]) -> Totals {
  claim every fate: Fate {
    result.time.of(fate) == steps.sum(step => if step.fate() == fate { step.work } else { 0 })
  }

  claim every fate: Fate {
    result.actions.of(fate) == steps.count(step => step.fate() == fate)
  }

  claim result.actions.total() == steps.count(step => step.verdict is not none)
  claim result.time.lost() == steps.sum(step => step.time_lost())
  claim result.backtracking == steps.sum(step => if step.verdict is none { step.work } else { 0 })
  claim result.between == steps.sum(step => step.between)
  claim result.idle == steps.sum(step => step.idle)
  claim result.breaks == steps.count(step => step.idle > 0)

  // Every millisecond is counted, and none twice.
  claim result.time.surviving
      + result.time.undone
      + result.time.overwritten
      + result.time.deleted
      + result.backtracking
      + result.between
      + result.idle
    == steps.sum(step => step.work + step.between + step.idle)

  var totals = Totals {}
  for step in steps {
    if step.fate() is some(fate) {
      totals.time.add(fate, step.work)
      totals.actions.add(fate, 1)
    } else {
      totals.backtracking += step.work
    }

    totals.between += step.between
    totals.idle += step.idle
    if step.idle > 0 { totals.breaks += 1 }
  }

  totals
}

// What the totals say about the log itself. The time from its first command to its last is either
// idle, between commands, backtracking or editing, and the gaps and durations alone say which.
pub proof fn account_for_the_log(log: Log, idle_limit: Millis) {
  spec totals = of(steps.of(log, idle_limit))
  spec positions = range_list(0, log.rows.size)
  claim totals.time.total() + totals.backtracking + totals.between + totals.idle
    == log.rows[log.rows.size - 1].at - log.rows[0].at
  claim totals.between == positions.sum(i => between_before(log, i, idle_limit))
  claim totals.idle == positions.sum(i => idle_before(log, i, idle_limit))
  claim totals.breaks == positions.count(i => idle_before(log, i, idle_limit) > 0)
  claim totals.backtracking == positions.sum(i => {
    if log.rows[i].verb is :undo | :redo { charge(log, i, idle_limit) } else { 0 }
  })

  claim totals.actions.total() == log.rows.count(row => row.verb is :create | :modify | :delete)

  // An undo or a redo is a command by itself, so it has the whole of its charge.
  prove every i, step in steps.of(log, idle_limit) {
    if step.verdict is none {
      step.start_row == i and step.end_row == i + 1 and step.work == charge(log, i, idle_limit)
    }
  }
}
