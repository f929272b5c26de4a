// The log's verdict in one sentence, and the four fates, which are also the key to the colors.
import ../rules/fates { Fate }
import ../rules/ranking
import ../rules/totals { Totals }
import ../state/camera
import ../state/study
import ../words
import ./tally_bar { TallyBar }

pub view Summary() {
  live time = study.sums.time
  live worst = ranking.rank(study.all_steps).first()

  <section class="summary" aria-label="Summary">
    <div>
      <h2>
        if @time.total() == 0 {
          "No editing time was charged in this log."
        } else {
          <strong>{words.share(@time.surviving, @time.total())}</strong>
          " of {words.duration(@time.total())} of editing reached the final design."
        }
      </h2>
      if @worst is some(score) and score.time.lost() > 0 {
        <p class="worst">
          <strong>{score.tool}</strong> " lost the most: {words.duration(score.time.lost())}."
        </p>
      }
      <Uncharged/>
    </div>
    <div>
      <TallyBar tally={@time} scale={@time.total()} order={Fate.all}/>
      <dl>
        for fate in Fate.all {
          <div class="fate-{fate.name}">
            <dt>{fate.label}</dt>
            <dd class="time">{words.duration(@time.of(fate))}</dd>
            <dd class="count">
              "{study.sums.actions.of(fate).with_noun("action", "actions")} {fate.meaning}"
            </dd>
          </div>
        }
      </dl>
    </div>
  </section>
}

view Uncharged() {
  <p class="uncharged">
    <span>"{uncharged(study.sums)} of over "</span>
    <select
      aria-label="Idle limit"
      value={study.idle_minutes}
      on.change={camera.reshape(camera.is_folded, value)}
    >
      for minutes in [1, 2, 5, 10, 30] { <option value="{minutes}">"{minutes} min"</option> }
    </select>
  </p>
}

// The sentence goes on to give the idle limit.
fn uncharged(sums: Totals) -> Text {
  var parts = List<Text>()
  if sums.backtracking > 0 {
    parts.push("{words.duration(sums.backtracking)} of undoing and redoing")
  }

  if sums.between > 0 {
    parts.push("{words.duration(sums.between)} between commands")
  }

  if sums.breaks > 0 {
    parts.push("{words.duration(sums.idle)} in {sums.breaks.with_noun("idle gap", "idle gaps")}")
  }

  last = parts.pop() else return "There are no idle gaps"
  listed = if parts.is_empty() { last } else { "{parts.join(", for ")}, or for {last}" }
  "No tool is charged for {listed}{if sums.breaks == 0 { ". There are no idle gaps" } else { "" }}"
}
