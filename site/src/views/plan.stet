// The design as it stood at the selected command. Each object has the color of its final fate, so
// work that's doomed shows as soon as it's drawn.
import ../rules/log { RowPosition }
import ../rules/model { Bounds, Figures }
import ../rules/passages
import ../rules/shape { Point, Stroke }
import ../state/player
import ../state/spotlight
import ../state/study
import ../words

// A browser slows down with many more figures, so the plan has this many ghosts at most, and as
// many that stand.
const most_of_a_kind = 1500

// Chromium stops picking outlines in a drawing that's a few hundred times as large as this.
const most_units_across = 1e6

data Figure { key action: RowPosition, is_ghost: Bool }

// The ghosts lie beneath what stands. They're drawn from one list, so that a figure keeps its
// element, and the focus, when it changes kind.
fn in_layers(figures: Figures, shows_ghosts: Bool) -> List<Figure> {
  standing = figures.standing.map(action => Figure { action, is_ghost: false })
  if not shows_ghosts { return standing }
  figures.ghosts.map(action => Figure { action, is_ghost: true }) + standing
}

pub view Plan() {
  var shows_ghosts = true
  live bounds = model.bounds(study.all_steps)
  live all_passages = passages.of(study.all_steps)
  live steps_so_far = study.command(player.cursor else player.last).end_row
  live figures = model.figures(study.all_steps[..@steps_so_far], @all_passages, @bounds is not none)
  live census = model.census(study.all_steps[..@steps_so_far], @all_passages)
  live drawn = in_layers(@figures.latest(most_of_a_kind), @shows_ghosts)

  <section class="panel plan" aria-label="Plan">
    <header>
      <h2>
        if player.cursor is some(number) {
          {study.when(study.command(number).at)}
        } else {
          "The final design"
        }
      </h2>
      <label><input type="checkbox" role="switch" checked={edit @shows_ghosts}/>"Lost work"</label>
    </header>
    <div class="sheet">
      if @bounds is some(bounds) {
        <Drawing figures={@drawn} bounds={bounds}/>
      } else {
        <Names figures={@drawn}/>
      }
    </div>
    <p class="caption">
      "{@census.standing.with_noun("object", "objects")} standing, "
      "and {@census.thrown_away.with_commas()} thrown away."
      if @bounds is not none and @figures.standing.size < @census.standing {
        " Only those with outlines are drawn."
      }
      if @figures.standing.size > most_of_a_kind {
        " Only the latest {most_of_a_kind.with_commas()} standing are shown."
      }
      if @shows_ghosts and @figures.ghosts.size > most_of_a_kind {
        " Only the latest {most_of_a_kind.with_commas()} of the lost are shown."
      }
    </p>
  </section>
}

view Drawing(figures: [Figure], bounds: Bounds) {
  (width, height) = place(Point { x: bounds.right, y: bounds.bottom }, bounds)
  margin = max(max(width, height) * 0.04, 0.001)

  <svg
    viewBox="{-margin} {-margin} {width + 2.0 * margin} {height + 2.0 * margin}"
    role="img"
    aria-label="Floor plan"
  >
    for figure in figures { <Outline figure={figure} bounds={bounds}/> }
  </svg>
}

view Outline(figure: Figure, bounds: Bounds) {
  live is_picked = picked(figure)

  step = study.all_steps[figure.action]

  <g
    class="figure {words.fate_class(step.fate())}"
    class.gone={figure.is_ghost}
    class.picked={@is_picked}
    data-tip={step.row.object}
    on.pointerup={player.select_row(figure.action)}
  >
    for i, stroke in step.row.shape key i {
      <polyline class="pen-{stroke.pen.name}" points={points(stroke, bounds)}/>
    }
  </g>
}

fn points(stroke: Stroke, bounds: Bounds) -> Text {
  stroke.points.map(point => place(point, bounds)).map(((x, y)) => "{x},{y}").join(" ")
}

// A browser loses outlines whose numbers are as large as a survey grid's. So a point is measured
// from the plan's own northwest corner, and a vast plan is shrunk. North is up in a plan, and down
// in SVG.
fn place(point: Point, bounds: Bounds) -> (F64, F64) {
  across = max(bounds.right - bounds.left, bounds.top - bounds.bottom)
  unit = max(across / most_units_across, 1.0)
  ((point.x - bounds.left) / unit, (bounds.top - point.y) / unit)
}

view Names(figures: [Figure]) {
  has_edits = figures.any(figure => study.all_steps[figure.action].row.verb == :modify)

  <div class="names">
    <p>
      "This log has no outlines to draw, so these are the objects that it created"
      if has_edits { " or brought back." } else { "." }
    </p>
    for figure in figures.reversed() {
      step = study.all_steps[figure.action]
      <button
        class="plain figure {words.fate_class(step.fate())}"
        class.gone={figure.is_ghost}
        class.picked={picked(figure)}
        on.click={player.select_row(figure.action)}
      >
        {step.row.object}
      </button>
    }
  </div>
}

fn picked(figure: Figure) -> Bool {
  is_lit = not spotlight.is_dimmed(study.command_with(figure.action))
  if spotlight.struggle is not none and is_lit { return true }
  player.objects.has(study.all_steps[figure.action].row.object)
}
