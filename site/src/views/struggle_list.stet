// The log's struggles, with the costliest first.
import fields
import extra/data_table
import ../rules/struggles { Struggle }
import ../state/session
import ../state/spotlight
import ../state/study
import ../words

const most_dots = 12

// The table sorts by these fields.
data StruggleRow { position: Int, goal: Text, attempts: Int, lost: Int }
StruggleRow is fields.Fields

fn row_of(position: Int) -> StruggleRow {
  struggle = study.all_struggles[position]
  goal = words.goal(struggle, study.all_steps)
  StruggleRow {
    position,
    goal,
    attempts: struggle.attempts.size,
    lost: struggle.time_lost(study.all_steps),
  }
}

// These are in the order that they were first tried.
fn tools_of(struggle: Struggle) -> List<Text> {
  Set.of(struggle.attempts.map(attempt => study.all_steps[attempt].row.tool)).keys()
}

fn is_listed(row: StruggleRow) -> Bool {
  tool = spotlight.tool else return true
  tools_of(study.all_struggles[row.position]).has(tool)
}

pub view StruggleList() {
  live rows = List
    .filled_by(study.all_struggles.size, position => row_of(position))
    .filter(row => is_listed(row))
  live columns = [
    data_table.column("goal", "Result", cell_class: "wrap"),
    data_table.column("attempts", "Attempts", width: 170),
    data_table.column("lost", "Cost", width: 140),
  ]
  live table = data_table.table(
    @rows,
    row => "{row.position}",
    @columns,
    default_sort: "-lost",
    is_paged: false,
  )

  <section class="panel struggles" aria-label="Struggles">
    <header>
      <h2>
        {@rows.size.with_noun("struggle", "struggles")}
        if spotlight.tool is some(tool) { " with {tool}" }
      </h2>
      <p>"{struggles.fewest_attempts} or more tries at one result."</p>
    </header>
    <data_table.Table
      table={@table}
      label="Struggles"
      empty="Nothing here took that many tries."
      class="findings"
    >
      view cell(row, field) {
        struggle = study.all_struggles[row.position]
        match field {
          "goal" => <Goal title={row.goal} struggle={struggle}/>
          "attempts" => <Attempts struggle={struggle}/>
          else => <strong>{words.duration(row.lost)}</strong>
        }
      }
    </data_table.Table>
  </section>
}

view Goal(title: Str, struggle: Struggle) {
  began = study.all_steps[struggle.first_row()].row.at

  <button
    class="plain row-link"
    aria-current={if spotlight.struggle == struggle { "true" } else { none }}
    on.click={session.show_struggle(struggle)}
  >
    {title}
  </button>
  <small>"{tools_of(struggle).join(", ")} · {study.when(began)}"</small>
}

view Attempts(struggle: Struggle) {
  count = struggle.attempts.size
  most_actions = struggle.most_actions(study.all_steps)

  <span class="dots" aria-hidden="true">
    if count > most_dots { "…" }
    for attempt in struggle.attempts[max(count - most_dots, 0)..] {
      <i class={words.fate_class(study.all_steps[attempt].fate())}></i>
    }
  </span>
  <small class="outcome">
    if struggle.survivor(study.all_steps) is some(kept) {
      "kept try {(kept + 1).with_commas()} of {count.with_commas()}"
    } else {
      "kept none of {count.with_commas()}"
    }
  </small>
  if most_actions > 1 {
    <small class="largest">"largest had {most_actions.with_commas()} actions"</small>
  }
}
