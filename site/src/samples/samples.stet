// The logs that the page opens with. None of them comes from a real person.
import ../rules/recording { Recording }
import ./library

pub const primer_csv: Str = embed "primer.csv"

pub fn all() -> List<Recording> {
  primer = recording.read("Garden studio, a primer", primer_csv) catch _ {
    panic("the primer is a valid log")
  }

  [library.record(), primer]
}
