// Rules 5, 6 and 15, in words for claims to use. Nothing here runs, and it has its own copy of each
// limit.
import ./editor { last_stood }
import ./log { Row, start_of }
import ./names { family }

// A command's lead is its first row that's a creation or an edit. No other row is a try.
pub spec fn is_lead(rows: [Row], position: Size) -> Bool {
  position < rows.size
    and rows[position].verb is :create | :modify
    and every above in start_of(rows, position)..position { rows[above].verb == :delete }
}

// A run has the positions of its attempts, in order, and is never empty.
pub spec fn latest(run: [Size]) -> Size { run.last() else 0 }

// Whether the row at `now` is of the same kind as `attempt`, and no more than half an hour
// later.
spec fn is_recent(rows: [Row], attempt: Size, now: Size) -> Bool {
  attempt < now < rows.size
    and rows[attempt].verb == rows[now].verb
    and rows[now].at - rows[attempt].at <= 1_800_000
}

// A creation passes over a run that has a try standing, unless that try has its own name.
pub spec fn is_passed_over(rows: [Row], run: [Size], now: Size) -> Bool {
  now < rows.size and rows[now].verb == :create and any attempt in run {
    attempt < now
      and rows[attempt].object != rows[now].object
      and editor.stands(rows, rows[attempt].object, now)
  }
}

// It creates the same name as the run's latest attempt, or edits the same property of the same
// object.
pub spec fn could_repeat(rows: [Row], run: [Size], now: Size) -> Bool {
  attempt = latest(run)
  is_recent(rows, attempt, now)
    and not is_passed_over(rows, run, now)
    and rows[attempt].object == rows[now].object
    and (rows[now].verb == :create or rows[attempt].property == rows[now].property)
}

// Of the runs that it could repeat, this one was tried most recently.
pub spec fn repeats(rows: [Row], runs: [[Size]], run: [Size], now: Size) -> Bool {
  could_repeat(rows, run, now) and every other in runs {
    if could_repeat(rows, other, now) { latest(other) <= latest(run) }
  }
}

// It creates an object of the same family, when the latest attempt's own is gone from the model.
pub spec fn could_replace(rows: [Row], run: [Size], now: Size) -> Bool {
  attempt = latest(run)
  is_recent(rows, attempt, now)
    and not is_passed_over(rows, run, now)
    and rows[now].verb == :create
    and family(rows[attempt].object) == family(rows[now].object)
    and not editor.stands(rows, rows[attempt].object, now)
}

// Of the runs whose latest attempts it could replace, this one's object went most recently. Of
// those that share that object's name, it was tried most recently.
pub spec fn replaces(rows: [Row], runs: [[Size]], run: [Size], now: Size) -> Bool {
  could_replace(rows, run, now) and every other in runs {
    if could_replace(rows, other, now) {
      (own, rival) = (rows[latest(run)].object, rows[latest(other)].object)
      last_stood(rows, rival, now) <= last_stood(rows, own, now)
        and (rival != own or latest(other) <= latest(run))
    }
  }
}

// Which of the runs the creation or edit at `now` continues, if any.
pub spec fn continued(rows: [Row], runs: [[Size]], now: Size) -> Int? {
  opaque

  claim if result is some(run) {
    0 <= run < runs.size
      and (could_repeat(rows, runs[run], now) or could_replace(rows, runs[run], now))
  }

  if runs.find_where(run => repeats(rows, runs, run, now)) is some(run) { return run }
  runs.find_where(run => replaces(rows, runs, run, now))
}

// The runs that the rows before `now` make, in the order that they began.
pub spec fn runs_before(rows: [Row], now: Size) -> [[Size]] {
  require now <= rows.size

  if now == 0 { return [] }
  runs = runs_before(rows, now - 1)
  if not is_lead(rows, now - 1) { return runs }
  match continued(rows, runs, now - 1) {
    some(run) => runs.with_item_at(run, runs[run] + [now - 1])
    none => runs + [[now - 1]]
  }
}

// Every run of three or more attempts is a struggle.
pub spec fn struggles_in(rows: [Row]) -> [[Size]] {
  runs_before(rows, rows.size).filter(run => run.size >= 3)
}
