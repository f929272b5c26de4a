// The logs that the page opens with. None of them comes from a real person.
import ../reading/recording { Recording }
import ./library

pub const primer_csv: Str = embed "primer.csv"
pub const colonnade_csv: Str = embed "colonnade.csv"

pub fn all() -> List<Recording> {
  [
    library.record(),
    read("Garden studio, a primer", primer_csv),
    read("Colonnade, in batches", colonnade_csv),
  ]
}

fn read(name: Str, text: Str) -> Recording {
  recording.read(name, text) catch _ { panic("each sample is a valid log") }
}
