// Finds the columns that a log's header names.

pub table Column | is_required: Bool {
  time           | true
  action         | true
  tool           | true
  object         | true
  property       | false
  value          | false
  shape          | false
  batch          | false
  duration       | false
}

pub const required_names: List<Text> =
  Column.all.filter(column => column.is_required).map(column => "{column.name}")

// `places` says where each column is first named. `size` counts the header's other columns too.
pub type Header { places: List<Size?>, pub readonly size: Size, pub readonly fault: Fault? }

pub type Fault = missing(Column) | twice(Column)

pub fn Fault.reason(self) -> Text {
  match self {
    :missing(column) => "the header has no “{column.name}” column"
    :twice(column) => "the header has “{column.name}” twice"
  }
}

pub fn Header.new(cells: [Text]) -> Header {
  named = cells.map(cell => Column.from_name(cell.trim().lower_ascii()))
  Header {
    places: Column.all.map(column => named.find(column)),
    size: cells.size,
    fault: first_fault(named),
  }
}

fn first_fault(named: [Column?]) -> Fault? {
  for column in Column.all {
    count = named.count(other => other == column)
    if count > 1 { return Fault.twice(column) }
    if count == 0 and column.is_required { return Fault.missing(column) }
  }

  none
}

pub fn Header.place_of(self, column: Column) -> Size? { @places[Int(column)] }
