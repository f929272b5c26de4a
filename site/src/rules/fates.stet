// Decides what became of each editing action.
import ./log { Row, RowPosition }

pub table Fate | label: Str    | meaning: Str {
  surviving    | "Surviving"   | "in the final design"
  undone       | "Undone"      | "taken back for good"
  overwritten  | "Overwritten" | "replaced later"
  deleted      | "Deleted"     | "lost with the object"
}

// An action's fate, with the position of the row that ended it.
pub type Verdict =
  | surviving
  | undone(by: RowPosition)
  | overwritten(by: RowPosition)
  | deleted(by: RowPosition)

pub fn Verdict.fate(self) -> Fate {
  match self {
    :surviving => :surviving
    :undone(_) => :undone
    :overwritten(_) => :overwritten
    :deleted(_) => :deleted
  }
}

pub fn Verdict.ended_by(self) -> RowPosition? {
  match self {
    :surviving => none
    :undone(by) | :overwritten(by) | :deleted(by) => by
  }
}

// Deleting an object, or creating it afresh, wipes out all the work on it. An edit only wipes out
// an edit of the same property. Nothing wipes out a deletion, since what it removed stays removed.
spec fn wipes_out(later: Row, earlier: Row) -> Bool {
  earlier.verb is :create | :modify and later.object == earlier.object and match later.verb {
    :create | :delete => true
    :modify => earlier.verb == :modify and later.property == earlier.property
    :undo | :redo => false
  }
}

// Whether no action that's still in force wipes out `action` before the position `until`.
spec fn lasts_until(rows: [Row], undone_by: [Size?], action: Size, until: Size) -> Bool {
  require action < rows.size and until <= rows.size and undone_by.size == rows.size

  every later in action + 1..until {
    undone_by[later] is not none or not wipes_out(rows[later], rows[action])
  }
}

// The rule: an action that's undone is just that. Any other is judged by the first action still in
// force that wiped it out, and survives if there's none.
pub spec fn is_fair(rows: [Row], undone_by: [Size?], action: Size, verdict: Verdict) -> Bool {
  require action < rows.size and undone_by.size == rows.size

  match verdict {
    :undone(by) => undone_by[action] == by
    :surviving => undone_by[action] is none and lasts_until(rows, undone_by, action, rows.size)
    :overwritten(by) | :deleted(by) => {
      undone_by[action] is none
        and action < by < rows.size
        and undone_by[by] is none
        and wipes_out(rows[by], rows[action])
        and lasts_until(rows, undone_by, action, by)
        and (verdict is :deleted(_)) == (rows[by].verb == :delete)
    }
  }
}

// The rule never allows an action two verdicts.
pub proof fn only_one_verdict(
  rows: [Row],
  undone_by: [Size?],
  action: Size,
  a: Verdict,
  b: Verdict,
) {
  require action < rows.size and undone_by.size == rows.size
  require is_fair(rows, undone_by, action, a) and is_fair(rows, undone_by, action, b)
  claim a == b
}

// Returns a verdict for each action, and none for each undo or redo.
pub fn judge(rows: [Row], undone_by: [Size?]) -> List<Verdict?> {
  require undone_by.size == rows.size
  claim result.size == rows.size
  claim every i, row in rows { (result[i] is not none) == row.verb.is_action() }
  claim every i, found in result {
    if found is some(verdict) { is_fair(rows, undone_by, i, verdict) }
  }

  // No tool gets credit for work on an object that was later deleted for good.
  claim every later, deletion in rows {
    every i in 0..later {
      if deletion.verb == :delete
          and undone_by[later] is none
          and rows[i].object == deletion.object {
        rows[i].verb == :delete or result[i] != some(Verdict.surviving)
      }
    }
  }

  // A deletion that stays in force survives, even if its name is used again.
  claim every i, row in rows {
    if row.verb == :delete and undone_by[i] is none { result[i] == some(Verdict.surviving) }
  }

  // The final design never has two creations of one object, or two values of one property.
  claim every j, later in rows {
    every i, earlier in rows[..j] {
      is_same = (earlier.verb, earlier.object) == (later.verb, later.object)
        and (later.verb == :create
          or (later.verb == :modify and earlier.property == later.property))
      not (is_same
        and result[i] == some(Verdict.surviving)
        and result[j] == some(Verdict.surviving))
    }
  }

  // Going backward, these hold the nearest later action in force: the creation or deletion of each
  // object, and the edit of each of its properties.
  var next_reset = Map<Text, Size>()
  var next_edit = Map<(Text, Text), Size>()
  var verdicts = List<Verdict?>.filled(rows.size, none)
  for i, row in reverse rows {
    // Every verdict so far is fair. The other invariants are what make the next one so.
    invariant every done, found in verdicts {
      if found is some(verdict) { is_fair(rows, undone_by, done, verdict) }
    }

    invariant every object, at in next_reset {
      i <= at < rows.size
        and undone_by[at] is none
        and rows[at].verb is :create | :delete
        and rows[at].object == object
    }

    invariant every slot, at in next_edit {
      i <= at < rows.size
        and undone_by[at] is none
        and rows[at].verb == :modify
        and (rows[at].object, rows[at].property) == slot
    }

    invariant every at, later in rows {
      if at >= i and undone_by[at] is none and later.verb is :create | :delete {
        next_reset.get(later.object) is some(nearest) and nearest <= at
      }
    }

    invariant every at, later in rows {
      if at >= i and undone_by[at] is none and later.verb == :modify {
        next_edit.get((later.object, later.property)) is some(nearest) and nearest <= at
      }
    }

    if not row.verb.is_action() { continue }
    if undone_by[i] is some(undo) {
      verdicts[i] = Verdict.undone(undo)
      continue
    }

    reset = next_reset.get(row.object)
    if row.verb == :modify {
      ender = earliest(reset, next_edit.get((row.object, row.property)))
      verdicts[i] = verdict_by(rows, ender)
      next_edit[(row.object, row.property)] = i
    } else {
      verdicts[i] = if row.verb == :create { verdict_by(rows, reset) } else { Verdict.surviving }

      next_reset[row.object] = i
    }
  }

  verdicts
}

fn earliest(a: Size?, b: Size?) -> Size? {
  first = a else return b
  min(first, b else first)
}

fn verdict_by(rows: [Row], ender: Size?) -> Verdict {
  by = ender else return :surviving
  if rows[by].verb == :delete { :deleted(by) } else { :overwritten(by) }
}
