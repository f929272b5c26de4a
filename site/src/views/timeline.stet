// The timeline's panel.
import page
import ../state/camera
import ../timeline/scene
import ./chart { Chart }

pub view Timeline() {
  task follow_width {
    await page.watch_rect("#chart", box => if box is some(found) { camera.resize(found.width) })
  }

  <section class="panel timeline" id="timeline" aria-label="Timeline">
    <header><h2>"Timeline"</h2></header>
    <svg id="chart" height={scene.height} role="img" aria-label="Commands over time">
      <Chart/>
    </svg>
  </section>
}
