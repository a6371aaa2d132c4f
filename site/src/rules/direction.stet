// A browser draws a run of right-to-left words backwards, with the numbers and signs between them.
// So two such names in a line would trade places, unless each is marked off from its neighbors.

const isolate_start = '\u{2068}'
const isolate_end = '\u{2069}'

// Returns a name as it's shown in a line of text. The marks that this adds can't be seen.
pub fn isolated(name: Str) -> Text {
  if not name.chars.any(c => is_right_to_left(c) or is_turn(c) or upsets_isolate(c)) { return name }
  var inside = ""
  for c in name.chars {
    if not upsets_isolate(c) { inside.push_char(c) }
  }

  "{isolate_start}{inside}{isolate_end}"
}

// These are the blocks that Unicode keeps for right-to-left scripts.
fn is_right_to_left(c: Char) -> Bool {
  c is '\u{590}'..='\u{8ff}' | '\u{fb1d}'..='\u{fdff}' | '\u{fe70}'..='\u{fefe}'
    | '\u{10800}'..='\u{10fff}' | '\u{1e800}'..='\u{1efff}'
}

// An unseen character that changes the direction of the text around it.
fn is_turn(c: Char) -> Bool { c is '\u{200f}' | '\u{202a}'..='\u{202e}' }

// The marks of another isolate could pair up with ours, and the end of a paragraph ends one early.
fn upsets_isolate(c: Char) -> Bool { c is '\u{2066}'..='\u{2069}' | '\u{1c}'..='\u{1e}' }
