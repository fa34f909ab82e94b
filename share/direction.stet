// Keeps what one person typed from changing how the words around it read.

// These embed, override or isolate a direction, or end that. None of them can be seen.
fn is_control(c: Char) -> Bool { c is '\u{202a}'..='\u{202e}' | '\u{2066}'..='\u{2069}' }

pub fn has_control(text: Str) -> Bool { text.chars.any(c => is_control(c)) }
