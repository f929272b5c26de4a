// The timeline's panel, and the ways to move about in it.
import icons { Icon }
import page
import extra/gestures
import ../state/camera { Level }
import ../state/player
import ../state/session
import ../state/spotlight
import ../state/study
import ../timeline/brackets
import ../timeline/frame { Frame }
import ./chart { Chart }
import ./inspector { Inspector }
import ./transport { Transport }

pub view Timeline() {
  <section class="panel timeline" id="timeline" aria-label="Timeline">
    <header>
      <h2>"Timeline"</h2>
      if spotlight.title is some(title) {
        <div class="spotlit">
          <button class="small" aria-label="Stop picking out {title}" on.click={spotlight.widen()}>
            <span>{title}</span> <Icon name={icons.x}/>
          </button>
        </div>
      } else {
        <p>"Struggles above, abandoned branches below."</p>
      }
      <ZoomControls/>
    </header>
    <Surface/>
    <Transport/>
    <Inspector/>
  </section>
}

view ZoomControls() {
  <label>
    <input
      type="checkbox"
      role="switch"
      checked={camera.is_folded}
      on.change={camera.reshape(checked, study.idle_minutes)}
    />
    "Fold idle gaps"
  </label>
  <div class="zoom" role="group" aria-label="Zoom">
    for level in Level.all {
      <button class="ghost small" on.click={camera.zoom_to(level, player.cursor)}>
        {level.label}
      </button>
    }
    <button
      class="ghost small icon"
      aria-label="Zoom out"
      disabled={camera.shown.is_whole()}
      on.click={camera.zoom_about(player.cursor, 0.5)}
    >
      <Icon name={icons.minus}/>
    </button>
    <button
      class="ghost small icon"
      aria-label="Zoom in"
      disabled={camera.shown.is_closest()}
      on.click={camera.zoom_about(player.cursor, 2.0)}
    >
      <Icon name={icons.plus}/>
    </button>
  </div>
}

view Surface() {
  var pointers = gestures.Pointers.new()
  var taps = gestures.Taps.new()

  task follow_width {
    await page.watch_rect("#chart", box => if box is some(found) { camera.resize(found.width) })
  }

  fn tap(event: PointerEvent) {
    if struggle_under(event) is some(found) {
      session.show_struggle(copy study.all_struggles[found])
      return
    }

    player.select(camera.command_under(event.x))
    if @taps.is_double(event) { camera.zoom(4.0, event.x / camera.width) }
  }

  <svg
    id="chart"
    role="img"
    aria-label="Commands over time"
    on.pointerdown={if event.button == 0 { @pointers.press(event) }}
    on.pointermove={if @pointers.move(event) is some(motion) { camera.follow(motion) }}
    on.pointerup={if @pointers.lift(event) { tap(event) }}
    on.pointercancel={@pointers.cancel(event)}
    on.wheel={turn_wheel(event)}
  >
    <Chart/>
  </svg>
}

fn struggle_under(event: PointerEvent) -> Size? {
  seen = Frame { axis: camera.line, viewport: camera.shown, width: camera.width }
  brackets.at(brackets.place(seen, study.all_struggles, study.all_commands), event.x, event.y)
}

fn turn_wheel(event: PointerEvent) {
  motion = gestures.wheel(event, always_zooms: event.dy.abs() > event.dx.abs())

  // Once there's no further out to go, the wheel scrolls the page again.
  if camera.shown.is_whole() and motion.scale < 1.0 and not event.ctrl { return }
  event.prevent_default()
  camera.follow(motion)
}
