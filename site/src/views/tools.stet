// The ranking of tools.
import fields
import icons { Icon }
import extra/data_table
import ../rules/ranking { Score }
import ../rules/totals { Tally }
import ../state/spotlight
import ../state/study
import ../words
import ./tally_bar { TallyBar }

// The table sorts by these fields.
data ToolRow { rank: Int, tool: Text, lost: Int, share: F64, uses: Int }
ToolRow is fields.Fields

fn row_of(rank: Int, score: Score) -> ToolRow {
  lost = score.time.lost()
  share = if lost == 0 { 0.0 } else { F64(lost) / F64(score.time.total()) }
  ToolRow { rank, tool: score.tool, lost, share, uses: score.uses }
}

pub view Tools() {
  var is_pooled = false
  live scores = if @is_pooled { study.rank_across_logs() } else { ranking.rank(study.all_steps) }
  live busiest = @scores.map(score => score.time.total()).max() else 0
  live rows = List.filled_by(@scores.size, rank => row_of(rank, @scores[rank]))
  live columns = [
    data_table.column("tool", "Tool"),
    data_table.column("lost", "Time lost", width: 140),
    data_table.column("fates", "Time by fate", has_data: false),
    data_table.column("share", "Share lost", width: 110),
    data_table.column("uses", "Uses", width: 90),
  ]
  live table =
    data_table.table(@rows, row => row.tool, @columns, default_sort: "-lost", is_paged: false)

  <section class="panel tools" aria-label="Tools">
    <header>
      <h2>"Tools that lose the most time"</h2>
      <p>"Pick one to find it on the timeline."</p>
      if study.recordings.size > 1 {
        <label>
          <input type="checkbox" role="switch" checked={edit @is_pooled}/>
          "All {study.recordings.size} logs"
        </label>
      }
      <button
        class="ghost small icon"
        aria-label="Download the ranking"
        data-tip="Download as CSV"
        on.click={download(@scores)}
      >
        <Icon name={icons.download}/>
      </button>
    </header>
    <data_table.Table
      table={@table}
      label="Tools"
      empty="This log has no editing actions."
      class="findings"
    >
      view cell(row, field) {
        <ToolCell row={row} field={field} time={@scores[row.rank].time} scale={@busiest}/>
      }
    </data_table.Table>
  </section>
}

view ToolCell(row: ToolRow, field: Str, time: Tally, scale: Int) {
  match field {
    "tool" => {
      <button
        class="plain row-link"
        aria-current={if spotlight.tool == row.tool { "true" } else { none }}
        on.click={pick(row.tool)}
      >
        {row.tool}
      </button>
    }
    "lost" => <strong>{words.duration(row.lost)}</strong>
    "fates" => <TallyBar
      tally={time}
      scale={scale}
      order={[:undone, :overwritten, :deleted, :surviving]}
    />
    "share" => <span>{words.share(row.lost, time.total())}</span>
    else => <span>{row.uses.with_commas()}</span>
  }
}

// Excel needs the byte-order mark to read the file as UTF-8.
fn download(scores: [Score]) {
  text = "\u{feff}{ranking.to_csv(scores)}"
  Files.download(Files.from_bytes("tool-ranking.csv", "text/csv", text.bytes))
}

fn pick(tool: Str) {
  spotlight.toggle_tool(tool)
  Window.scroll_into_view("timeline")
}
