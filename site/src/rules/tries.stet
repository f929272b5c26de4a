// Rules 5 and 6, in words for claims to use. Nothing here runs, and it has its own copy of each
// limit.
import ./editor
import ./log { Command }
import ./names { family }

// A run has the positions of its attempts, in order, and is never empty.
pub spec fn latest(run: [Size]) -> Size { run.last() else 0 }

// Whether the command at `now` is of the same kind as `attempt`, and no more than half an hour
// later.
spec fn is_recent(commands: [Command], attempt: Size, now: Size) -> Bool {
  attempt < now < commands.size
    and commands[attempt].verb == commands[now].verb
    and commands[now].at - commands[attempt].at <= 1_800_000
}

// A creation passes over a run that has a try standing, unless that try has its own name.
pub spec fn is_passed_over(commands: [Command], run: [Size], now: Size) -> Bool {
  now < commands.size and commands[now].verb == :create and any attempt in run {
    attempt < now
      and commands[attempt].object != commands[now].object
      and editor.stands(commands, commands[attempt].object, now)
  }
}

// It creates the same name as the run's latest attempt, or edits the same property of the same
// object.
pub spec fn could_repeat(commands: [Command], run: [Size], now: Size) -> Bool {
  attempt = latest(run)
  is_recent(commands, attempt, now)
    and not is_passed_over(commands, run, now)
    and commands[attempt].object == commands[now].object
    and (commands[now].verb == :create or commands[attempt].property == commands[now].property)
}

// Of the runs that it could repeat, this one was tried most recently.
pub spec fn repeats(commands: [Command], runs: [[Size]], run: [Size], now: Size) -> Bool {
  could_repeat(commands, run, now) and every other in runs {
    if could_repeat(commands, other, now) { latest(other) <= latest(run) }
  }
}

// It creates an object of the same family, when the latest attempt's own is gone from the model.
pub spec fn could_replace(commands: [Command], run: [Size], now: Size) -> Bool {
  attempt = latest(run)
  is_recent(commands, attempt, now)
    and not is_passed_over(commands, run, now)
    and commands[now].verb == :create
    and family(commands[attempt].object) == family(commands[now].object)
    and not editor.stands(commands, commands[attempt].object, now)
}

// The last moment before `now` at which an object was in the model, or -1.
pub spec fn last_stood(commands: [Command], object: Text, now: Size) -> Int {
  require now <= commands.size
  claim -1 <= result < now

  if now == 0 { return -1 }
  if editor.stands(commands, object, now - 1) {
    now - 1
  } else {
    last_stood(commands, object, now - 1)
  }
}

// Of the runs whose latest attempts it could replace, this one's object went most recently. Of
// those that share that object's name, it was tried most recently.
pub spec fn replaces(commands: [Command], runs: [[Size]], run: [Size], now: Size) -> Bool {
  could_replace(commands, run, now) and every other in runs {
    if could_replace(commands, other, now) {
      (own, rival) = (commands[latest(run)].object, commands[latest(other)].object)
      last_stood(commands, rival, now) <= last_stood(commands, own, now)
        and (rival != own or latest(other) <= latest(run))
    }
  }
}

// Which of the runs the creation or edit at `now` continues, if any.
pub spec fn continued(commands: [Command], runs: [[Size]], now: Size) -> Int? {
  opaque

  claim if result is some(run) {
    0 <= run < runs.size
      and (could_repeat(commands, runs[run], now) or could_replace(commands, runs[run], now))
  }

  if runs.find_where(run => repeats(commands, runs, run, now)) is some(run) { return run }
  runs.find_where(run => replaces(commands, runs, run, now))
}

// The runs that the commands before `now` make, in the order that they began.
pub spec fn runs_before(commands: [Command], now: Size) -> [[Size]] {
  require now <= commands.size

  if now == 0 { return [] }
  runs = runs_before(commands, now - 1)
  if commands[now - 1].verb is not :create | :modify { return runs }
  match continued(commands, runs, now - 1) {
    some(run) => runs.with_item_at(run, runs[run] + [now - 1])
    none => runs + [[now - 1]]
  }
}

// Every run of three or more attempts is a struggle.
pub spec fn struggles_in(commands: [Command]) -> [[Size]] {
  runs_before(commands, commands.size).filter(run => run.size >= 3)
}
