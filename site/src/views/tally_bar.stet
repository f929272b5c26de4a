import ../rules/fates { Fate }
import ../rules/totals { Tally }

// A bar with a part for each fate in `order`. Its full length stands for `scale`.
pub view TallyBar(tally: Tally, scale: Int, order: [Fate]) {
  <span class="tally-bar" aria-hidden="true">
    for fate in order if tally.of(fate) > 0 {
      percent = 100.0 * F64(tally.of(fate)) / F64(scale)
      <span class="fate-{fate.name}" style.width="{(percent * 100.0).round() / 100.0}%"></span>
    }
  </span>
}
