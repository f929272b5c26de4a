// Groups repeated attempts at one result into struggles.
import ./log { Command }
import ./steps { Step }

// A second try is a correction, and a third is a struggle.
pub const fewest_attempts = 3

// Someone who comes back to a thing after longer than this has changed their mind about it.
pub const patience_minutes = 30

// `attempts` has the positions of the actions, in order.
pub data Struggle { attempts: List<Size> } where attempts.size >= fewest_attempts

pub fn Struggle.first(self) -> Size { @attempts[0] }

pub fn Struggle.last(self) -> Size { @attempts[@attempts.size - 1] }

pub fn Struggle.time_lost(self, steps: [Step]) -> Int {
  @attempts.sum(attempt => if steps[attempt].is_lost() { steps[attempt].work } else { 0 })
}

// Which of the attempts reached the final design, counting from 0. It needn't be the last.
pub fn Struggle.survivor(self, steps: [Step]) -> Size? {
  @attempts.find_last_where(attempt => steps[attempt].fate() == :surviving)
}

// Modeling programs number each new object, so "Stair 3" may be another try at "Stair 2".
pub fn family(object: Str) -> Str {
  last_letter =
    object.bytes.find_last_where(byte => byte is not '0'..='9' | ' ' | '#' | '-' | '_' | '.')
  object.first_bytes((last_letter else return object) + 1)
}

// An edit tries again at an edit of the same property. A creation tries again at one of the same
// name, or at one of its family that's already gone, so that a row of columns is no struggle.
fn is_retry(steps: [Step], earlier: Size, later: Size) -> Bool {
  if not (earlier < later < steps.size) { return false }
  (before, after) = (steps[earlier].command, steps[later].command)
  if after.at - before.at > patience_minutes * 60_000 or before.verb != after.verb { return false }

  is_gone = steps[earlier].ended_by() is some(end) and end < later
  match after.verb {
    :modify => before.object == after.object and before.property == after.property
    :create =>
      before.object == after.object or (is_gone and family(before.object) == family(after.object))
    else => false
  }
}

type Goal = property(object: Text, name: Text) | object(Text) | family(Text)

// The results that a command may have been after, with the likeliest first.
fn goals(command: Command) -> List<Goal> {
  match command.verb {
    :modify => [:property(command.object, command.property)]
    :create => [:object(command.object), :family(family(command.object))]
    else => []
  }
}

spec fn is_chain(steps: [Step], attempts: [Size]) -> Bool {
  every i in 1..attempts.size { is_retry(steps, attempts[i - 1], attempts[i]) }
}

// Returns the struggles in the order that they began.
pub fn find(steps: [Step]) -> List<Struggle> {
  claim every struggle in result { is_chain(steps, struggle.attempts) }

  var found = List<Struggle>()
  for attempts in chains(steps) {
    if attempts.size >= fewest_attempts { found.push(Struggle { attempts }) }
  }

  found
}

// Each creation and edit goes on the end of the latest chain with its goal, or else starts one.
fn chains(steps: [Step]) -> List<List<Size>> {
  claim every attempts in result { is_chain(steps, attempts) }

  var all = List<List<Size>>()
  var latest = Map<Goal, Size>()
  for position, step in steps {
    wanted = goals(step.command)
    if wanted.is_empty() { continue }

    continued = wanted.filter_map(goal => latest.get(goal)).first_where(chain => {
      all[chain].last() is some(attempt) and is_retry(steps, attempt, position)
    })

    for goal in wanted { latest[goal] = continued else all.size }
    if continued is some(chain) { all[chain].push(position) } else { all.push([position]) }
  }

  all
}
