import ../rules/logs { Move, rows_of }
import ./log_files { LogFile, problem_with, usual_header }
import ./recording { read }

table Zone | text: Str | minutes: Int {
  utc      | "Z"       | 0
  paris    | "+01:00"  | 60
  new_york | "-05:00"  | -300
  nepal    | "+05:45"  | 345
}

test "a log's times are the same, whichever rows leave out a zone that they'd take anyway" (
  records: List<(Move, Zone?)>,
  first: Zone?,
) {
  rows = rows_of(records.map(record => record.0))
  given = [first] + records.map(record => record.1)
  zones = List.filled_by(given.size, i => {
    above = given[..i + 1].filter_map(zone => zone).last()
    above else given[i..].filter_map(zone => zone).first() else Zone.utc
  })

  var file = LogFile(rows)
  for i, row in rows {
    on_the_clock = "{Moment.from_ms(row.at + zones[i].minutes * 60_000)}"
    file.records[i + 1][0] = on_the_clock.replace("Z", given[i]?.text else "")
  }

  recording = read("log", file.quoted().text())
  expect recording.log.rows == rows and recording.utc_offset == zones[0].minutes
}

test "a time is checked in the zone that it takes" {
  expect problem_with(usual_header + "2027-01-04 09:00:10,undo\n2027-01-04 09:00:00-05:00,undo")
    == "3: its time is earlier than the line before"
  expect problem_with(usual_header + "0000-01-01 00:00:00,undo\n2027-01-04 09:00:00+01:00,undo")
    == "3: a time falls outside the years 0 to 9999"
  expect problem_with(usual_header + "2027-01-04 09:00:00-05:00,undo\n9999-12-31 23:00:00,undo")
    == "3: a time falls outside the years 0 to 9999"
}
