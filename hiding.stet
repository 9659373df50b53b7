// Finds the characters that let a name show as another, though their keys differ.

part of lookalike

// These can put the characters around them in another order, so it's no help to ignore them.
fn changes_direction(c: Char) -> Bool {
  c is '\u{61c}' | '\u{200e}' | '\u{200f}' | '\u{202a}'..='\u{202e}' | '\u{2066}'..='\u{2069}'
}

pub spec fn hides_any(chars: [Char]) -> Bool {
  any c in chars { changes_direction(c) }
}
