// Changes that reach across the page's state.
import ../reading/recording { Recording }
import ../rules/struggles { Struggle }
import ./camera
import ./player
import ./spotlight
import ./study

pub fn choose_log(index: Size) {
  start_afresh()
  study.choose(index)
}

pub fn add_log(take opened: Recording) -> Bool {
  start_afresh()
  study.add(opened)
}

pub fn close_log() {
  start_afresh()
  study.close_current()
}

// Selects the last attempt, so that the plan has the ghosts of all those before it.
pub fn show_struggle(struggle: Struggle) {
  last = study.command_with(struggle.last_row())
  spotlight.pick_struggle(struggle)
  camera.show(study.command_with(struggle.first_row()), last)
  player.select(last)
  Window.scroll_into_view("timeline")
}

// This has to come before any change of log, since positions in one mean nothing in another.
pub fn start_afresh() {
  player.clear()
  spotlight.clear()
  camera.reset()
}
