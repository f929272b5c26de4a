// What edit_runs.stet and creation_runs.stet both know about runs of tries. A run is known by its
// place in the list of them.
import ./editor
import ./log { Row, RowPosition }
import ./names { family }
import ./steps { Step, is_replay, rows_in }
import ./tries

// Someone who comes back to a thing after longer than this has changed their mind about it.
pub const patience_minutes = 30

// A run has the positions of its tries, in order.
pub type Run = List<RowPosition>

// The rest is for claims, and never runs.

// An edit tries again at an edit of the same property. A creation tries again at one of the same
// name, or at one of its family that's gone at that moment, so that a row of columns is no
// struggle.
pub spec fn is_retry(steps: [Step], earlier: Size, later: Size) -> Bool {
  if not earlier < later < steps.size { return false }
  (before, after) = (steps[earlier].row, steps[later].row)
  if after.at - before.at > patience_minutes * 60_000 or before.verb != after.verb { return false }

  match after.verb {
    :modify => before.object == after.object and before.property == after.property
    :create => before.object == after.object
      or (family(before.object) == family(after.object)
        and if is_replay(steps) { not editor.stands(rows_in(steps), before.object, later) })
    else => false
  }
}

pub spec fn is_run(steps: [Step], attempts: [Size]) -> Bool {
  every i in 1..attempts.size { is_retry(steps, attempts[i - 1], attempts[i]) }
}

// Each run has some attempts, which were all made before `now`.
pub spec fn are_runs(now: Size, all: [Run]) -> Bool {
  every attempts in all {
    attempts.size > 0 and every attempt in attempts { attempt < now }
  }
}

pub spec fn share_nothing(all: [Run]) -> Bool {
  every j in 0..all.size {
    every i in 0..j {
      every attempt in all[i] { not all[j].has(attempt) }
    }
  }
}

// The time of the row before `now`, or of the first.
pub spec fn clock(rows: [Row], now: Size) -> Int { rows.get(max(now - 1, 0))?.at else 0 }

// Whether the try at `now` may continue this run, or start one if it's none. For a log's steps,
// that's the very choice that rules 5 and 6 make.
pub spec fn is_choice(steps: [Step], now: Size, all: [Run], continued: Size?) -> Bool {
  (if continued is some(run) {
    run < all.size and is_retry(steps, tries.latest(all[run]), now)
  }) and if is_replay(steps) { continued == tries.continued(rows_in(steps), all, now) }
}

// The runs once that choice has been made.
pub spec fn with_try(all: [Run], continued: Size?, now: Size) -> [Run] {
  if continued is some(run) and run < all.size {
    all.with_item_at(run, all[run] + [now])
  } else {
    all + [[now]]
  }
}
