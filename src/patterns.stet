// Matches a section's pattern, such as b17_*_p#, with the start of a filename.
import ./names { Surroundings }

// The text between the stars, on each side of the #.
pub type Pattern { before: Pieces, after: Pieces }

type Pieces = List<Text> where not it.is_empty()

// Returns none unless there's exactly one #.
pub fn parse(text: Str) -> Pattern? {
  (before, some(after)) = text.cut('#') else return none
  if after.has('#') { return none }

  // A name only has to begin with the pattern, so any text may follow.
  Pattern { before: pieces_of(before), after: pieces_of("{after}*") }
}

fn pieces_of(text: Str) -> Pieces { Pieces(text.split_text("*").map(piece => "{piece}")) }

pub fn Pattern.matches(self, name: Surroundings) -> Bool {
  matches_all(@before, name.before) and matches_all(@after, name.after)
}

// Whether the text is these pieces in order, with anything between them.
fn matches_all(pieces: Pieces, text: Str) -> Bool {
  var rest = text.strip_prefix(pieces[0]) else return false
  if pieces.size == 1 { return rest.is_empty() }

  // The earliest place for each piece leaves the most room for the others.
  for piece in pieces[1..pieces.size - 1] {
    at = rest.find_bytes(piece) else return false
    rest = rest[at + piece.size..]
  }

  rest.ends_with(pieces[pieces.size - 1])
}
