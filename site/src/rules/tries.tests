// Compares the struggles with a plain reading of their rule, on logs of much redrawing.
import random
import ./logs { create, delete, grouped, join, modify, redo, steps_of, undo }
import ./struggles

// These pauses often add up to just half an hour, or to a second more.
const pauses = [0, 0, 0, 0, 0, 0, 0, 0, 0, 1, 600, 900]

// Most of the creations take a new number. The other commands name one of the last few objects,
// whether or not it's still there.
fn redrawing(seed: Int) -> List<Row> {
  var rng = random.new(seed)
  var rows = List<Row>()
  var names: List<Text> = ["Wall 0"]
  var second: u32 = 0
  for _ in 0..60 {
    second += u32(pauses[rng.below(pauses.size)])
    recent = copy names[names.size - 1 - rng.below(min(names.size, 4))]
    rows.push(match rng.below(14) {
      0..=2 => {
        names.push("{if rng.below(4) == 0 { "Stair" } else { "Wall" }} {names.size}")
        create(second, names[names.size - 1])
      }
      3..=4 => create(second, recent)
      5..=7 => delete(second, recent)
      8 => modify(second, recent, if rng.below(4) == 0 { "color" } else { "height" })
      9..=12 => undo(second)
      else => redo(second)
    })
  }

  rows
}

// In every other log, about half of the actions join the one above.
fn with_batches(seed: Int) -> List<Row> {
  var rng = random.new(seed)
  var rows = redrawing(seed / 2)
  for position in 1..rows.size {
    if seed % 2 == 1 and rng.below(2) == 0 { join(edit rows, position) }
  }

  rows
}

// `seen` has the objects in the model after each row that took effect or was taken back, and
// `before` says how far that had got when each row began.
data Film { seen: List<Set<Text>>, before: List<Size> }

// This works as a simple editor does. Each undo level has a whole copy of the document for each of
// its rows, as it was before that row and after the last.
fn documents(rows: [Row]) -> Film {
  there_already = rows.map(row => row.object).filter(object => {
    rows.first_where(first => first.object == object)?.verb is some(:modify | :delete)
  })

  var levels = List<List<Set<Text>>>()
  var current = 0
  var seen: List<Set<Text>> = [Set.of(there_already)]
  var before = List<Size>()
  for command in grouped(rows) {
    start = seen.size - 1
    before.extend(List.filled_by(command.size, i => start + i))
    match rows[command[0]].verb {
      :undo => if current > 0 {
        current -= 1
        seen.extend(levels[current].reversed())
      }
      :redo => if current < levels.size {
        seen.extend(levels[current])
        current += 1
      }
      else => {
        for row in command.map(position => rows[position]) {
          var next = copy seen[seen.size - 1]
          if row.verb is :create | :modify { _ = next.add(row.object) }
          if row.verb == :delete { _ = next.swap_remove(row.object) }
          seen.push(next)
        }

        levels.truncate(current)
        levels.push(seen[start..])
        current += 1
      }
    }
  }

  Film { seen, before }
}

fn plain_struggles(rows: [Row]) -> List<List<Size>> {
  film = documents(rows)
  commands = grouped(rows)
  times =
    commands.flat_map(command => List.filled(command.size, rows[command[command.size - 1]].at))
  var runs = List<List<Size>>()
  for command in commands {
    now = command.first_where(position => rows[position].verb is :create | :modify) else continue
    (row, past, standing) = (rows[now], film.seen[..film.before[now]], film.seen[film.before[now]])

    // These are in the order that they were tried, with the most recent first.
    latest = runs
      .filter(run => run.all(at => {
        rows[at].object == row.object or not standing.has(rows[at].object)
      }))
      .map(run => run[run.size - 1])
      .filter(at => rows[at].verb == row.verb and times[now] - times[at] <= 1_800_000)
      .sorted_by(at => -at)
    namesake = latest.first_where(at => {
      (rows[at].object, rows[at].property) == (row.object, row.property)
    })

    last_gone = latest
      .filter(at => row.verb == :create and not standing.has(rows[at].object))
      .filter(at => rows[at].object.cut(' ').0 == row.object.cut(' ').0)
      .max_by(at => (past.find_last_where(it => it.has(rows[at].object)) else -1, at))
    followed = if namesake is none { last_gone } else { namesake }
    match runs.find_where(run => run.last() == followed) {
      some(run) => runs[run].push(now)
      none => runs.push([now])
    }
  }

  runs.filter(run => run.size >= 3)
}

fn found_in(rows: [Row]) -> List<List<Size>> {
  struggles.find(steps_of(rows)).map(struggle => struggle.attempts)
}

test "every struggle that the rule gives is found, and no other" {
  rows = with_batches(each(0..2000))
  expect found_in(rows) == plain_struggles(rows)
}

test "when a try is made, no earlier one stands beside it" {
  rows = with_batches(each(0..2000))
  film = documents(rows)
  for attempts in found_in(rows) {
    for i, later in attempts {
      for earlier in attempts[..i].map(attempt => rows[attempt].object) {
        expect earlier == rows[later].object or not film.seen[film.before[later] + 1].has(earlier)
      }
    }
  }
}

test "no two tries of a struggle both reach the final design" {
  all = steps_of(with_batches(each(0..2000)))
  for struggle in struggles.find(all) {
    expect struggle.attempts.count(attempt => not all[attempt].is_lost()) <= 1
  }
}

// The two families of a log, under names that a careless reading would mix up or cut in two.
const stems: List<(Text, Text)> = [
  ("Wall", "Wall panel"), ("Wall", "wall"), ("Level 2 wall", "Level 3 wall"),
  ("2 by 4 stud", "2 by 6 stud"), ("Door (left)", "Door (right)"), ("Façade é", "Façade è"),
  ("壁", "壁面"), ("A", "B"),
]

// Each of these writes a number as some modeling program does. Number 0 is often left off.
fn numbered(stem: Str, number: Int) -> Text {
  if number == 0 { return stem }
  match number % 10 {
    0 => "{stem}{number}"
    1 => "{stem} {number}"
    2 => "{stem}#{number.zero_pad(4)}"
    3 => "{stem}.{number.zero_pad(3)}"
    4 => "{stem}_{number}"
    5 => "{stem}-{number}"
    6 => "{stem} - {number}.9"
    7 => "{stem} ({number})"
    8 => "{stem} [{number}]"
    else => "{stem} #{number}"
  }
}

// Gives each "Wall 3" or "Stair 3" the name that `name` makes from its kind and its number.
fn renamed(rows: [Row], name: fn(Bool, Int) -> Text) -> List<Row> {
  rows.map(row => {
    (kind, some(digits)) = row.object.cut(' ') else return row
    Row { ..row, object: name(kind == "Wall", digits.to_int() else panic("that's a number")) }
  })
}

// The plain reading gets the plain names, so it shares no idea with `family` of what a number is.
test "the struggles are the same, whatever the objects are called and however they're numbered" {
  seed = each(0..1000)
  rows = redrawing(seed)
  (wall, stair) = stems[seed % stems.size]
  others = renamed(rows, (is_wall, number) => numbered(if is_wall { wall } else { stair }, number))
  expect found_in(others) == plain_struggles(rows)
}

test "objects that have only a number are followed by that alone" {
  rows = renamed(redrawing(each(0..200)), (_, number) => "#{4700 + number}")
  expect found_in(rows) == plain_struggles(rows)
}
