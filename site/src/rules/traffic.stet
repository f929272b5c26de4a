// Says which objects came and went between two rows, for rule 6. A command of thousands of rows may
// be undone and redone thousands of times, so this doesn't go through every row each time.
import ./editor { beats, gone_since, stands }
import ./log { Row, end_of }
import ./passages { Passage }
import ./steps { Step, is_replay, rows_in }

part traffic_proof

pub type Traffic {
  // It follows only the objects that have these names.
  pub readonly names: Set<Text>,
  // Each row has a beat for each action that it puts into effect or takes back, and this counts
  // those before it.
  pub readonly moments: List<Size>,
  passages: List<Passage?>,
  // The actions that made one of those objects come or go, in order.
  notable: List<Size>,
}

// Each object that came or went has the moment that it last stood, or none if it's standing.
pub type News = Map<Text, Size?>

// Whether the action at `position` made an object come or go.
spec fn moves(rows: [Row], position: Size, object: Text) -> Bool {
  position < rows.size and stands(rows, object, position) != stands(rows, object, position + 1)
}

spec fn leave_alone(rows: [Row], from: Size, to: Size, object: Text) -> Bool {
  every action in from..to { not moves(rows, action, object) }
}

// Whether this is the traffic of these rows.
pub spec fn Traffic.is_of(self, rows: [Row]) -> Bool {
  @moments.size == rows.size
    and @passages.size == rows.size
    and (every i, moment in @moments { moment == editor.moment(rows, i) })
    and (every j, later in @notable {
      every i in 0..j { @notable[i] < later }
    })
    and (every action in @notable {
      action < rows.size
        and rows[action].verb.is_action()
        and @names.has(rows[action].object)
        and moves(rows, action, rows[action].object)
        and @passages[action]
          == if stands(rows, rows[action].object, action) {
            some(Passage.went)
          } else {
            some(Passage.came)
          }
    })
    and every action, row in rows {
      every object in @names {
        if row.verb.is_action() and moves(rows, action, object) {
          row.object == object and @notable.has(action)
        }
      }
    }
}

pub fn Traffic.new(steps: [Step], take names: Set<Text>) -> Traffic {
  claim identical(result.names, old names)
  claim if is_replay(steps) { result.is_of(rows_in(steps)) }

  passages = passages.of(steps)
  var moments = List<Size>(), notable = List<Size>()
  var moment: Size = 0
  for position, step in steps {
    invariant moments.size == position
    invariant if is_replay(steps) {
      moment == editor.moment(rows_in(steps), position)
        and every i, earlier in moments { earlier == editor.moment(rows_in(steps), i) }
    }

    invariant every j, later in notable {
      every i in 0..j { notable[i] < later }
    }

    invariant every action in notable {
      action < position and passages[action] is not none and names.has(steps[action].row.object)
    }

    invariant every action in 0..position {
      if passages[action] is not none and names.has(steps[action].row.object) {
        notable.has(action)
      }
    }

    moments.push(moment)
    moment += if step.target_row is some(start_row) {
      steps[start_row].end_row - start_row
    } else {
      1
    }

    if passages[position] is not none and names.has(step.row.object) { notable.push(position) }
  }

  Traffic { names, moments, passages, notable }
}

// Whether `news` is all that the rows from `from` up to `to` did to the objects with these names.
pub spec fn is_news(rows: [Row], names: Set<Text>, from: Size, to: Size, news: News) -> Bool {
  require from <= to <= rows.size

  every object: Text {
    if news.get(object) is some(went) {
      names.has(object) and went == gone_since(rows, object, to)
    } else {
      not names.has(object) or gone_since(rows, object, from) == gone_since(rows, object, to)
    }
  }
}

// Returns what the rows from `from` up to `to` did. It goes backward, since only the last thing
// that happened to an object counts.
pub fn Traffic.between(self, steps: [Step], from: Size, to: Size) -> News {
  require from <= to <= steps.size

  spec rows = rows_in(steps)
  spec is_real_log = is_replay(steps) and @is_of(rows)
  claim if is_real_log { is_news(rows, @names, from, to, result) }

  var news = News()
  var seen = Set<Size>()
  for position in reverse from..to {
    invariant if is_real_log { is_news(rows, @names, position, to, news) }
    invariant if is_real_log {
      every start_row in seen {
        start_row < rows.size and every object in @names {
          news.has(object) or leave_alone(rows, start_row, end_of(rows, start_row), object)
        }
      }
    }

    proof changes_nothing_else(rows, position)

    // A later undo or redo of the same command has had the last word on all its objects.
    if steps[position].target_row is some(start_row) and not seen.add(start_row) { continue }
    @add_news(edit news, steps, position)
  }

  news
}

// Adds what the row at `position` did to each object that has no later news.
fn Traffic.add_news(self, edit news: News, steps: [Step], position: Size) {
  require position < steps.size

  spec rows = rows_in(steps)
  spec is_real_log = is_replay(steps) and @is_of(rows)
  claim if is_real_log { adds_to(rows, @names, position, old news, news) }
  claim if is_real_log {
    every object in @names {
      news.has(object)
        or leave_alone(
          rows,
          first_taken(rows, position),
          first_taken(rows, position) + beats(rows, position),
          object,
        )
    }
  }

  step = steps[position]
  (start, end) = if step.target_row is some(start_row) {
    (start_row, steps[start_row].end_row)
  } else {
    (position, position + 1)
  }

  prove if is_real_log {
    start == first_taken(rows, position) and end == start + beats(rows, position)
  }

  from = @notable.partition_point(action => action < start)
  to = @notable.partition_point(action => action < end)
  prove if is_real_log {
    every i, action in @notable { (from <= i < to) == (start <= action < end) }
  }

  proof takes_actions(rows, position)
  prove if is_real_log {
    every object in @names {
      every action in start..end {
        if moves(rows, action, object) { rows[action].object == object and @notable.has(action) }
      }
    }
  }

  if step.row.verb == :undo {
    for i in from..to {
      invariant if is_real_log { adds_to(rows, @names, position, old news, news) }
      invariant if is_real_log {
        every done in from..i { news.has(rows[@notable[done]].object) }
      }

      action = @notable[i]
      went = if @passages[action] == some(Passage.came) {
        some(@moments[position] + end - 1 - action)
      } else {
        none
      }

      proof if is_real_log and not news.has(rows[action].object) {
        last_taken_back(rows, position, action, rows[action].object)
      }

      _ = news.get_or_insert(steps[action].row.object, went)
    }
  } else {
    for i in reverse from..to {
      invariant if is_real_log { adds_to(rows, @names, position, old news, news) }
      invariant if is_real_log {
        every done in i..to { news.has(rows[@notable[done]].object) }
      }

      action = @notable[i]
      went = if @passages[action] == some(Passage.went) {
        some(@moments[position] + action - start)
      } else {
        none
      }

      proof if is_real_log and not news.has(rows[action].object) {
        last_put_in_effect(rows, position, action, rows[action].object)
      }

      _ = news.get_or_insert(steps[action].row.object, went)
    }
  }
}
