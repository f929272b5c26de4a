// Finds what separates a log's cells. Only the header has a say, since bad rows may well fit
// another separator better.
import csv
import ./line_ends

const candidates: List<csv.Separator> = [',', ';', '\t', '|']

// Returns the one that sets apart the most of `names` in the header. Of those that tie, it prefers
// one that makes sense of the header's quotes.
pub fn find(text: Str, names: [Text]) -> csv.Separator {
  header = through_header(text)
  candidates.max_by(each => (names_in(header, each, names).size, quotes_fit(header, each)))
    else panic("there are candidates")
}

// Returns the text up to the end of the first row that has a letter.
fn through_header(text: Str) -> Str {
  var has_letter = false, is_in_quotes = false
  for at, byte in text.bytes {
    match byte {
      'a'..='z' | 'A'..='Z' => has_letter = true
      '"' => is_in_quotes = not is_in_quotes
      '\n' | '\r' if has_letter and not is_in_quotes => return text.first_bytes(at)
      else => {}
    }
  }

  text
}

// Returns those of `names` that stand between separators or line breaks. It ignores quotes, since
// one of them may be stray.
pub fn names_in(text: Str, separator: csv.Separator, names: [Text]) -> Set<Text> {
  var found = Set<Text>()
  for line in line_ends.as_line_feeds(text).replace("\"", "").lower_ascii().lines() {
    for cell in line.split(separator) {
      if names.has(cell.trim()) { found.add(cell.trim()) }
    }
  }

  found
}

fn quotes_fit(header: Str, separator: csv.Separator) -> Bool {
  if not header.has('"') { return true }
  _ = csv.rows(header, separator) catch _ { return false }
  true
}
