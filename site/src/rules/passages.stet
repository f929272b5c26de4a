// Says which actions brought an object into the model or took one out. The plan and rule 6 both go
// by this.
import ./editor
import ./log { Row, is_joined, start_of }
import ./steps { Step, rows_in, is_replay }

part passages_proof

// An action may bring its object into the model, or take it out.
pub type Passage = came | went

// Whether `passage` is the whole of what the action at `position` did to the model's objects.
pub spec fn tells(rows: [Row], position: Size, passage: Passage?) -> Bool {
  require position < rows.size

  every object: Text {
    (stood, still) =
      (editor.stands(rows, object, position), editor.stands(rows, object, position + 1))
    own = if object == rows[position].object { passage } else { none }
    (own == some(Passage.came)) == (still and not stood)
      and (own == some(Passage.went)) == (stood and not still)
  }
}

// An object's actions, oldest first. Some may have been undone.
type Life { was_there: Bool, actions: List<Size> = [] }

// Adds the action at `position`, and returns what it did.
fn Life.add(edit self, steps: [Step], is_undone: [Bool], position: Size) -> Passage? {
  require position < steps.size

  spec rows = rows_in(steps)
  spec object = rows[position].object
  spec is_up_to_date = is_replay(steps)
    and rows[position].verb.is_action()
    and marks_the_undone(rows, position, is_undone)
    and is_life(rows, object, position, editor.at(rows, position).line, old self)
  claim if is_up_to_date {
    tells(rows, position, result)
      and is_life(rows, object, position + 1, editor.at(rows, position + 1).line, self)
  }

  // What's undone when an action is made never comes back.
  while @actions.last() is some(action) and is_undone[steps[action].start_row] {
    invariant if is_up_to_date {
      is_life(rows, object, position, editor.in_force(rows, position), self)
    }

    _ = @actions.pop()
  }

  stood = if @actions.last() is some(action) {
    steps[action].row.verb != :delete
  } else {
    @was_there
  }

  prove if is_up_to_date { @actions.last() == editor.latest_on(rows, object, position) }
  prove if is_up_to_date { stood == editor.stands(rows, object, position) }
  proof if is_up_to_date { editor.takes_effect(rows, position) }
  spec kept = self
  @actions.push(position)
  proof if is_up_to_date { life_goes_on(rows, position, kept, self) }
  match (stood, steps[position].row.verb) {
    (true, :delete) => Passage.went
    (false, :create | :modify) => Passage.came
    else => none
  }
}

// Returns what each action did when it was made. An object is known by its name, and is in the
// model while its latest action that's in force is a creation or an edit.
pub fn of(steps: [Step]) -> List<Passage?> {
  spec rows = rows_in(steps)
  claim result.size == steps.size
  claim if is_replay(steps) {
    every i, passage in result {
      if rows[i].verb.is_action() { tells(rows, i, passage) } else { passage is none }
    }
  }

  var lives = Map<Text, Life>()
  var is_undone = List.filled(steps.size, false)
  var found = List<Passage?>.filled(steps.size, none)
  for position, step in steps {
    invariant every i in position..found.size { found[i] is none }
    invariant if is_replay(steps) {
      every i in 0..position {
        if rows[i].verb.is_action() { tells(rows, i, found[i]) } else { found[i] is none }
      }
    }

    invariant if is_replay(steps) { marks_the_undone(rows, position, is_undone) }
    invariant every i in 0..position { not rows[i].verb.is_action() or lives.has(rows[i].object) }
    invariant if is_replay(steps) {
      every object, life in lives {
        is_life(rows, object, position, editor.at(rows, position).line, life)
      }
    }

    proof if is_replay(steps) { other_lives_go_on(rows, position, lives) }
    row = step.row
    if row.verb.is_action() {
      proof if not lives.has(row.object) { life_begins(rows, position) }

      // An object that the log doesn't begin by creating was there already.
      edit life = lives.get_or_insert(row.object, Life { was_there: row.verb != :create })
      found[position] = life.add(steps, is_undone, position)
    } else if step.target_row is some(start_row) {
      is_undone[start_row] = row.verb == :undo
    }
  }

  found
}
