// Finds the accents in a text, and puts each run of them in one order.

part of lookalike

// Sorts each run of accents by class, as NFD does, and then by code point. The characters have to
// be decomposed already.
fn with_accents_sorted(take chars: List<Char>) -> Text {
  var start: Size = 0
  for end in 0..=chars.size {
    if end < chars.size and is_accent(chars[end]) { continue }
    if end > start + 1 { chars[start..end].sort() }
    start = end + 1
  }

  unicode.nfd(Text.from_chars(chars))
}

// Whether a character that NFD doesn't decompose has a combining class other than 0.
fn is_accent(c: Char) -> Bool { accent_flags.get(Int(c)) == true }

// Whether each code point is an accent, as far as the last one that is.
const accent_flags: List<Bool> = find_accents()

// `unicode` doesn't give a character's class. But U+0345 has a higher one than U+0334, so NFD
// reorders them unless a character of class 0 stands between. Only a mark can have another class.
fn find_accents() -> List<Bool> {
  var flags = List<Bool>()
  marks = unicode.category_ranges("M") else panic("marks are a category")
  for range in marks.chunks(2) {
    [first, last] = range else panic("a range has two ends")
    for code in first..=last {
      bits = u32.of(code) else panic("a code point fits in 32 bits")
      mark = Char.of(bits) else panic("a mark is a character")
      probe = "\u{345}{mark}\u{334}"
      if unicode.nfd(probe) != probe {
        flags.grow_to(Int(bits), false)
        flags.push(true)
      }
    }
  }

  flags
}
