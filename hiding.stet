// Finds the characters that let a name show as another, though their keys differ.

part of lookalike

// A character that a name hides. It starts `at` bytes into the name.
pub data Hidden { at: Size, char: Char }

pub Hidden is Shown {
  fn text(self) -> Text { "{quoted("{@char}")} at byte {@at}" }
}

// Returns the first character that a name hides, or none if it hides none.
fn Table.first_hidden(self, name: Str) -> Hidden? {
  claim (result is not none) == @hides_any(name.char_list())
  claim if result is some(hidden) { @is_first_hidden(name, hidden) }

  chars = name.char_list()
  first_shown = chars.find_where(c => not @is_padding(c)) else chars.size
  last_shown = chars.find_last_where(c => not @is_padding(c)) else -1
  var at: Size = 0
  for index, c in chars {
    // Nothing before this character is hidden.
    invariant every earlier in 0..index { not @is_hidden(chars, earlier) }

    proof next_char(name, at, chars[index..])
    is_outer_space = c.is_space() and not (first_shown < index < last_shown)
    if changes_direction(c) or ((is_unseen(c) or is_outer_space) and not @has_empty_key(c)) {
      return Hidden { at, char: c }
    }

    at += c.utf8_size()
  }

  none
}

// These can put the characters around them in another order, so it's no help to ignore them.
fn changes_direction(c: Char) -> Bool {
  c is '\u{61c}' | '\u{200e}' | '\u{200f}' | '\u{202a}'..='\u{202e}' | '\u{2066}'..='\u{2069}'
}

// These usually show as nothing, whether or not the pairs say so.
fn is_unseen(c: Char) -> Bool {
  unicode.category(c) is :control or unicode.is_default_ignorable(c)
}

// This is what it means for a character to be invisible to a register. Each character of its NFD is
// then invisible by the register's pairs, as `swaps.is_invisible` defines that, since those are the
// characters that a table deletes.
fn Table.has_empty_key(self, c: Char) -> Bool { @key(unicode.nfd("{c}")).is_empty() }

fn Table.is_padding(self, c: Char) -> Bool { c.is_space() or @has_empty_key(c) }

pub spec fn Table.is_hidden(self, chars: [Char], index: Int) -> Bool {
  c = chars.get(index) else return false
  changes_direction(c)
    or (not @has_empty_key(c) and (is_unseen(c) or (c.is_space() and @is_at_end(chars, index))))
}

// Only white space and invisible characters lie between this character and one end or the other.
pub spec fn Table.is_at_end(self, chars: [Char], index: Int) -> Bool {
  (every before in 0..chars.size {
    if before < index { chars[before].is_space() or @has_empty_key(chars[before]) }
  })
    or every after in 0..chars.size {
      if after > index { chars[after].is_space() or @has_empty_key(chars[after]) }
    }
}

pub spec fn Table.hides_any(self, chars: [Char]) -> Bool {
  any index in 0..chars.size { @is_hidden(chars, index) }
}

// The name hides this character at this place, and none before it.
pub spec fn Table.is_first_hidden(self, name: Str, hidden: Hidden) -> Bool {
  if not is_char_at(name, hidden.at, hidden.char) { return false }
  chars = name.char_list()
  index = chars.size - utf8_chars(name.bytes[hidden.at..]).size
  chars.get(index) == hidden.char
    and @is_hidden(chars, index)
    and every earlier in 0..index { not @is_hidden(chars, earlier) }
}
