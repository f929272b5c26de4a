// Takes the number off an object's name, for rule 6.

// What a name's number can be made of: digits, and the marks that go around and between them.
spec fn is_numbering(bytes: [u8]) -> Bool {
  every byte in bytes { "0123456789 #-_.()[]".has(byte) }
}

// Modeling programs number each new object, so "Stair 3" may be another try at "Stair 2".
pub fn family(object: Str) -> Str {
  // A name that's nothing but a number is its own family. Any other loses its number, and no more.
  claim result.bytes.is_prefix_of(object.bytes) and is_numbering(object.bytes[result.size..])
  claim if is_numbering(object.bytes) {
    result == object
  } else {
    result.size > 0 and not is_numbering(result.bytes[result.size - 1..])
  }

  last_letter = object.bytes.find_last_where(
    byte => byte is not '0'..='9' | ' ' | '#' | '-' | '_' | '.' | '(' | ')' | '[' | ']'
  )
  object.first_bytes((last_letter else return object) + 1)
}

// However many digits it has, a number makes no difference.
pub proof fn numbers_are_ignored(stem: Text, numbered: Text, number: Size) {
  require not is_numbering(stem.bytes) and numbered == "{stem} {number}"
  claim family(numbered) == family(stem)
}

expect family("Stair 12") == "Stair" and family("Wall#0042") == "Wall"
expect family("Façade é 2") == "Façade é" and family("4711") == "4711"
