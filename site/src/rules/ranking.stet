// Ranks the tools by the time spent on work that didn't last.
import csv
import ./fates { Fate }
import ./steps { Step }
import ./totals { Tally }

// `uses` counts commands, however many rows each has.
pub data Score { tool: Text, time: Tally = Tally {}, uses: Int = 0 }

spec fn time_spent(steps: [Step], tool: Str, fate: Fate) -> Int {
  steps.sum(step => if step.row.tool == tool and step.fate() == fate { step.work } else { 0 })
}

spec fn uses(steps: [Step], tool: Str) -> Int {
  steps.count(step => step.row.tool == tool and step.verdict is not none and step.is_first)
}

spec fn time_lost(steps: [Step], tool: Str) -> Int {
  time_spent(steps, tool, :undone)
    + time_spent(steps, tool, :overwritten)
    + time_spent(steps, tool, :deleted)
}

spec fn is_used(steps: [Step], tool: Str) -> Bool {
  steps.any(step => step.verdict is not none and step.row.tool == tool)
}

// A score has all of its own tool's actions, and no others.
spec fn is_fair(score: Score, steps: [Step]) -> Bool {
  score.uses == uses(steps, score.tool)
    and every fate: Fate { score.time.of(fate) == time_spent(steps, score.tool, fate) }
}

// This is `score.time.lost()`, with no limit on its size.
spec fn blame(score: Score) -> Int {
  score.time.undone + score.time.overwritten + score.time.deleted
}

// The worst tool comes first, and tools that tie are in order of name.
pub fn rank(steps: [Step]) -> List<Score> {
  claim every score in result { is_fair(score, steps) }
  claim every j in 0..result.size {
    every i in 0..j {
      (above, below) = (time_lost(steps, result[i].tool), time_lost(steps, result[j].tool))
      above > below or (above == below and result[i].tool < result[j].tool)
    }
  }

  // No tool escapes the ranking, none is made up, and none is in it twice.
  claim every step in steps {
    step.verdict is none or any score in result { score.tool == step.row.tool }
  }

  claim every score in result { is_used(steps, score.tool) }
  claim result.all_distinct(score => score.tool)

  // The tools are blamed for all the time that was lost, and no more.
  claim result.sum(blame) == steps.sum(step => step.time_lost())

  var ranked = scores_by_tool(steps).values()
  ranked.sort_by(score => (-score.time.lost(), score.tool[..]))
  ranked
}

fn scores_by_tool(steps: [Step]) -> Map<Text, Score> {
  claim every tool, score in result { score.tool == tool and is_fair(score, steps) }
  claim every tool, _ in result { is_used(steps, tool) }
  claim result.values().sum(blame) == steps.sum(step => step.time_lost())
  claim every step in steps { step.verdict is none or result.has(step.row.tool) }

  var scores = Map<Text, Score>()
  for at, step in steps {
    invariant every tool, score in scores { score.tool == tool and is_fair(score, steps[..at]) }
    invariant every tool, _ in scores { is_used(steps, tool) }
    invariant every tool: Text { scores.has(tool) or is_fair(Score { tool }, steps[..at]) }
    invariant every done in steps[..at] { done.verdict is none or scores.has(done.row.tool) }
    invariant scores.values().sum(blame) == steps[..at].sum(done => done.time_lost())

    fate = step.fate() else continue
    edit score = scores.get_or_insert(step.row.tool, Score { tool: step.row.tool })
    score.time.add(fate, step.work)
    if step.is_first { score.uses += 1 }
  }

  scores
}

pub fn to_csv(scores: [Score]) -> Text {
  var writer = csv.Writer.for_people(',')
  writer.write_row(["tool", "uses", "lost_seconds"] + Fate.all.map(fate => "{fate.name}_seconds"))
  for score in scores {
    times = [score.time.lost()] + Fate.all.map(fate => score.time.of(fate))
    writer.write_row([score.tool, "{score.uses}"] + times.map(millis => "{F64(millis) / 1000.0}"))
  }

  writer.take_text()
}
