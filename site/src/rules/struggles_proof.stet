// What follows from rules 5, 6 and 15, about the runs that they give.
part of struggles

// Whether these are the runs before the row at `now`.
spec fn are_right(steps: [Step], now: Size, all: [Run]) -> Bool {
  now <= steps.size
    and are_runs(now, all)
    and (every attempts in all { is_run(steps, attempts) })
    and share_nothing(all)
    and if is_replay(steps) { all == tries.runs_before(rows_in(steps), now) }
}

// The rules never give a run in which an earlier try stands beside a later one.
proof fn tries_are_apart(rows: [Row], now: Size) {
  require now <= rows.size
  claim every run in tries.runs_before(rows, now) {
    are_apart(rows, run) and are_alike(rows, now, run)
  }

  if now > 0 {
    tries_are_apart(rows, now - 1)
    spec before = tries.runs_before(rows, now - 1)
    if tries.is_lead(rows, now - 1) and tries.continued(rows, before, now - 1) is some(run) {
      stays_apart(rows, before[run], now - 1)
    }
  }
}

// The attempts were made before `now`, and are all creations, or all edits of one object.
spec fn are_alike(rows: [Row], now: Size, attempts: [Size]) -> Bool {
  require now <= rows.size

  attempts.last() is some(latest) and latest < now and every attempt in attempts {
    attempt < now
      and rows[attempt].verb == rows[latest].verb
      and (rows[latest].verb == :create or rows[attempt].object == rows[latest].object)
  }
}

// A run that's continued has no other try standing, and making one object brings no other back.
proof fn stays_apart(rows: [Row], run: [Size], now: Size) {
  require now < rows.size and rows[now].verb.is_action()
  require are_apart(rows, run) and are_alike(rows, now, run)
  require tries.could_repeat(rows, run, now) or tries.could_replace(rows, run, now)
  claim are_apart(rows, run + [now]) and are_alike(rows, now + 1, run + [now])

  editor.takes_effect(rows, now)
}

proof fn tries_are_leads(rows: [Row], now: Size) {
  require now <= rows.size
  claim every run in tries.runs_before(rows, now) {
    every attempt in run { tries.is_lead(rows, attempt) }
  }

  if now > 0 { tries_are_leads(rows, now - 1) }
}

// A command has one lead, so it's one try in one run.
proof fn one_try_each(rows: [Row], all: [Run]) {
  require share_nothing(all)
  require every run in all {
    are_apart(rows, run) and every lead in run { tries.is_lead(rows, lead) }
  }

  claim every i, one in all {
    every j, other in all {
      every k, a in one {
        every l, b in other {
          start_of(rows, a) != start_of(rows, b) or (i == j and k == l)
        }
      }
    }
  }
}
