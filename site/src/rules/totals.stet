// Adds up where a log's time went.
import ./fates { Fate }
import ./steps { Step }

// An amount for each fate, such as a time or a count.
pub data Tally { surviving: Int = 0, undone: Int = 0, overwritten: Int = 0, deleted: Int = 0 }

pub fn Tally.of(self, fate: Fate) -> Int {
  match fate {
    :surviving => @surviving
    :undone => @undone
    :overwritten => @overwritten
    :deleted => @deleted
  }
}

pub fn Tally.add(edit self, fate: Fate, amount: Int) {
  match fate {
    :surviving => @surviving += amount
    :undone => @undone += amount
    :overwritten => @overwritten += amount
    :deleted => @deleted += amount
  }
}

pub fn Tally.lost(self) -> Int { @undone + @overwritten + @deleted }

pub fn Tally.total(self) -> Int { @surviving + @lost() }

pub data Totals {
  time: Tally = Tally {},
  actions: Tally = Tally {},
  backtracking: Int = 0,  // The time that undos and redos took, which belongs to no tool.
  idle: Int = 0,
  breaks: Int = 0,
}

pub fn of(steps: [Step]) -> Totals {
  claim every fate: Fate {
    result.time.of(fate) == steps.sum(step => if step.fate() == fate { step.work } else { 0 })
  }

  // Every millisecond is counted, and none twice.
  claim result.time.surviving
      + result.time.undone
      + result.time.overwritten
      + result.time.deleted
      + result.backtracking
      + result.idle
    == steps.sum(step => step.work + step.idle)

  var totals = Totals {}
  for step in steps {
    if step.fate() is some(fate) {
      totals.time.add(fate, step.work)
      totals.actions.add(fate, 1)
    } else {
      totals.backtracking += step.work
    }

    totals.idle += step.idle
    if step.idle > 0 { totals.breaks += 1 }
  }

  totals
}
