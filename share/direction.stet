// Keeps a name that someone typed from changing the order of the words around it.

// A browser draws the result in the name's own direction, as one piece of its sentence. Markup such
// as <bdi> wouldn't do for a title, an option or a mail, and a name could break out of it.
pub fn isolated(name: Str) -> Text {
  var plain = "", needs_isolate = false
  for c in name.chars {
    if sets_a_direction(c) { continue }
    plain.push_char(if is_a_separator(c) { ' ' } else { c })
    if is_right_to_left(c) { needs_isolate = true }
  }

  if needs_isolate { "\u{2068}{plain}\u{2069}" } else { plain }
}

pub fn has_controls(name: Str) -> Bool { name.chars.any(c => sets_a_direction(c)) }

// The embeddings, overrides and isolates, and the characters that end them.
fn sets_a_direction(c: Char) -> Bool { c is '\u{202a}'..='\u{202e}' | '\u{2066}'..='\u{2069}' }

// An isolate ends with its paragraph, and a tab goes back to the paragraph's direction.
fn is_a_separator(c: Char) -> Bool {
  c is '\t'..='\r' | '\u{1c}'..='\u{1f}' | '\u{85}' | '\u{2029}'
}

// The right-to-left mark, and the blocks that Unicode keeps for such scripts and their digits.
fn is_right_to_left(c: Char) -> Bool {
  c is '\u{200f}' | '\u{590}'..='\u{8ff}' | '\u{fb1d}'..='\u{fdff}' | '\u{fe70}'..='\u{fefe}'
    | '\u{10800}'..='\u{10fff}' | '\u{1e800}'..='\u{1efff}'
}
