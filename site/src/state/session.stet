// Changes that reach across the page's state.
import ./camera
import ./player
import ./spotlight
import ./study

pub fn choose_log(position: Size) {
  start_afresh()
  study.choose(position)
}

// Positions in one log mean nothing in another.
fn start_afresh() {
  player.clear()
  spotlight.clear()
  camera.reset()
}
