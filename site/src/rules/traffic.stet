// Says which objects came and went between two rows, for rule 6. A command of thousands of rows may
// be undone and redone thousands of times, so this doesn't go through every row each time.
import ./editor { gone_since }
import ./model { Passage }
import ./steps { Step, is_replay, rows_in }

pub type Traffic {
  // It follows only the objects that have these names.
  pub readonly names: Set<Text>,
  // Each row has a beat for each action that it puts into effect or takes back, and this counts
  // those before it.
  pub readonly moments: List<Size>,
  passages: List<Passage?>,
  // The actions that made one of those objects come or go, in order.
  notable: List<Size>,
}

// Each object that came or went has the moment that it last stood, or none if it's standing.
pub type News = Map<Text, Size?>

pub fn Traffic.new(steps: [Step], take names: Set<Text>) -> Traffic {
  passages = model.passages(steps)
  var moments = List<Size>(), notable = List<Size>()
  var moment: Size = 0
  for position, step in steps {
    moments.push(moment)
    moment += if step.target is some(command) { steps[command].end - command } else { 1 }
    if passages[position] is not none and names.has(step.row.object) { notable.push(position) }
  }

  Traffic { names, moments, passages, notable }
}

// Returns what the rows from `from` up to `to` did. It goes backward, since only the last thing
// that happened to an object counts.
pub fn Traffic.between(self, steps: [Step], from: Size, to: Size) -> News {
  require from <= to <= steps.size

  var news = News()
  var seen = Set<Size>()
  for position in reverse from..to {
    // A later undo or redo of the same command has had the last word on all its objects.
    if steps[position].target is some(command) and not seen.add(command) { continue }
    @add_news(edit news, steps, position)
  }

  news
}

// Adds what the row at `position` did to each object that has no later news.
fn Traffic.add_news(self, edit news: News, steps: [Step], position: Size) {
  step = steps[position]
  (start, end) = if step.target is some(command) {
    (command, steps[command].end)
  } else {
    (position, position + 1)
  }

  from = @notable.partition_point(action => action < start)
  to = @notable.partition_point(action => action < end)
  if step.row.verb == :undo {
    for action in @notable[from..to] {
      went = if @passages[action] == some(Passage.came) {
        some(@moments[position] + end - 1 - action)
      } else {
        none
      }

      _ = news.get_or_insert(steps[action].row.object, went)
    }
  } else {
    for action in reverse @notable[from..to] {
      went = if @passages[action] == some(Passage.went) {
        some(@moments[position] + action - start)
      } else {
        none
      }

      _ = news.get_or_insert(steps[action].row.object, went)
    }
  }
}
