// A line may end in LF, in CR and LF, or in CR alone, as on an old Mac.
import csv

pub fn has_break(text: Str) -> Bool { text.has('\n') or text.has('\r') }

// Every CR becomes an LF, so a line that ends in both gains a blank one after it.
pub fn as_line_feeds(text: Str) -> Text { text.replace("\r", "\n") }

// Returns a file whose line ends the CSV reader accepts, with each line at the number that it had.
pub fn repaired(text: Str, separator: csv.Separator) -> Text {
  // In an old Mac's file, `csv.repair` would leave a note's lines uncounted.
  if text.has('\n') { csv.repair(text, separator) } else { as_line_feeds(text) }
}
