// Ranks the tools by the time spent on work that didn't last.
import csv
import ./fates { Fate }
import ./steps { Step }
import ./totals { Tally }

pub data Score { tool: Text, time: Tally = Tally {}, actions: Tally = Tally {} }

spec fn time_spent(steps: [Step], tool: Str, fate: Fate) -> Int {
  steps.sum(step => if step.command.tool == tool and step.fate() == fate { step.work } else { 0 })
}

// The worst tool comes first, and tools that tie are in order of name.
pub fn rank(steps: [Step]) -> List<Score> {
  claim every score in result {
    every fate: Fate { score.time.of(fate) == time_spent(steps, score.tool, fate) }
  }

  claim every i in 1..result.size { result[i - 1].time.lost() >= result[i].time.lost() }

  // No tool escapes the ranking.
  claim every step in steps {
    step.verdict is none or any score in result { score.tool == step.command.tool }
  }

  var ranked = scores_by_tool(steps).values()
  ranked.sort_by(score => (-score.time.lost(), score.tool[..]))
  ranked
}

fn scores_by_tool(steps: [Step]) -> Map<Text, Score> {
  claim every tool, score in result {
    score.tool == tool and every fate: Fate { score.time.of(fate) == time_spent(steps, tool, fate) }
  }

  claim every step in steps { step.verdict is none or result.has(step.command.tool) }

  var scores = Map<Text, Score>()
  for step in steps {
    fate = step.fate() else continue
    edit score = scores.get_or_insert(step.command.tool, Score { tool: step.command.tool })
    score.time.add(fate, step.work)
    score.actions.add(fate, 1)
  }

  scores
}

pub fn to_csv(scores: [Score]) -> Text {
  var writer = csv.Writer.for_people(',')
  writer.write_row(["tool", "uses", "lost_seconds"] + Fate.all.map(fate => "{fate.name}_seconds"))
  for score in scores {
    times = [score.time.lost()] + Fate.all.map(fate => score.time.of(fate))
    writer.write_row(
      [score.tool, "{score.actions.total()}"] + times.map(millis => "{F64(millis) / 1000.0}")
    )
  }

  writer.take_text()
}
