// Keeps what one person typed from changing how the words around it read.

// These embed, override or isolate a direction, or end that. None of them can be seen.
fn is_control(c: Char) -> Bool { c is '\u{202a}'..='\u{202e}' | '\u{2066}'..='\u{2069}' }

pub fn has_control(text: Str) -> Bool { text.chars.any(c => is_control(c)) }

// It's in one of Unicode's blocks for such scripts, or is the invisible mark that counts as a
// letter of one.
fn is_right_to_left(c: Char) -> Bool {
  c is '\u{590}'..='\u{8ff}' | '\u{200f}' | '\u{fb1d}'..='\u{fdff}' | '\u{fe70}'..='\u{fefe}'
    | '\u{10800}'..='\u{10fff}' | '\u{1e800}'..='\u{1efff}'
}

fn ends_paragraph(c: Char) -> Bool {
  c is '\n' | '\r' | '\u{1c}'..='\u{1e}' | '\u{85}' | '\u{2029}'
}

const begin_isolate = "\u{2068}"
const end_isolate = "\u{2069}"

// How to show any text that someone typed. Its own controls are left out, since they could end an
// isolate early, even a <bdi>'s. It's then only isolated if it needs to be, so most text is the
// same.
pub fn isolated(text: Str) -> Text {
  needs_isolate = text.chars.any(c => is_right_to_left(c))
  (begin, end) = if needs_isolate { (begin_isolate, end_isolate) } else { ("", "") }
  var shown = Text(begin)
  for c in text.chars {
    if ends_paragraph(c) {
      shown.add("{end}{c}{begin}")
    } else if not is_control(c) {
      shown.push_char(c)
    }
  }

  shown + end
}

expect isolated("Año\nSeñal") == "Año\nSeñal"
expect isolated("\u{202e}AVI\u{202c}") == "AVI"
expect isolated("\u{5d0}\u{2069}\u{2029}1") == "\u{2068}\u{5d0}\u{2069}\u{2029}\u{2068}1\u{2069}"
