import system { FakeLog, FakeStdout }
import unicode

test "honest names are welcome, and disguised ones are told why they aren't" {
  var stdout = FakeStdout.new()
  code = with Console = edit stdout, Log = FakeLog.new() { main() }
  expect code == 0
  expect stdout.out.utf8_lossy().lines() == [
    "modern is welcome",
    "paypal is welcome",
    "Jos\u{e9} is welcome",
    "иван84 is welcome",
    "dj山田たろう is welcome",
    `modem looks like modern: "m" looks like "rn"`,
    "p\u{430}ypaI looks like paypal: " + `"<U+0430>" looks like "a", "I" looks like "l"`,
    "pay\u{200b}pal looks like paypal: " + `"<U+200B>" is invisible`,
    "Jose\u{301} is taken",
    "b\u{430}nk mixes scripts: " + `expected Latin, but "<U+0430>" is Cyrillic`,
    "Paypal is taken",
    `PaypaI looks like paypal: "I" looks like "l"`,
  ]
}

test "a name with nothing visible is turned away each time" {
  var desk = Desk.new()
  for name in ["\u{200b}", "", "\u{200b}"] { expect desk.sign_up(name) == "has nothing visible" }
  expect desk.register.members().is_empty()
  expect desk.sign_up("anna") == "is welcome"
}

// The zero-width space is the only character that the desk takes to be invisible.
test "a name is told that it has nothing visible exactly when that's so, whoever came before" (
  names: List<[Letter?; 2]>,
) {
  var desk = Desk.new()
  for letters in names {
    for size in 0..=letters.size {
      name = Text.from_chars(letters[..size].map(letter => letter?.char else '\u{200b}'))
      is_blank = letters[..size].all(letter => letter is none)
      members = desk.register.members()
      expect (desk.sign_up(name) == "has nothing visible") == is_blank
      if is_blank { expect desk.register.members() == members }
    }
  }
}

test "a name is told which character it hides" {
  var desk = Desk.new()
  expect desk.sign_up("paypal\u{34f}") == `hides "<U+034F>" at byte 6`
}

test "a Hiragana name with a voiced syllable is welcome" {
  var desk = Desk.new()
  expect desk.sign_up("やまだ") == "is welcome"
}

test "normalizing never makes a name mixed, for any character that the desk has a range for" {
  var desk = Desk.new()
  scripts = desk_scripts()
  for code in 0..0x11_0000 {
    c = Char.of(u32(code)) else continue
    if scripts.script_of(c) == lookalike.unknown_script { continue }
    for letter in "aяた山".chars {
      name = "{letter}{c}"
      if not scripts.is_mixed(name) { expect not desk.sign_up(name).starts_with("mixes scripts") }
    }
  }
}

test "accented Latin names are welcome, however they're typed" {
  for name in ["Zoë", "Dvořák", "Nguyễn", "Ștefan", "Åsa"] {
    for typed in [unicode.nfc(name), unicode.nfd(name)] {
      var desk = Desk.new()
      expect desk.sign_up(typed) == "is welcome"
    }
  }
}

test "a name that isn't mixed in NFD isn't mixed as it was typed" {
  scripts = desk_scripts()
  for code in 0..0x11_0000 {
    c = Char.of(u32(code)) else continue
    if unicode.nfd("{c}") == "{c}" { continue }
    for letter in "aяた山".chars {
      name = "{letter}{c}"
      if not scripts.is_mixed(unicode.nfd(name)) { expect not scripts.is_mixed(name) }
    }
  }
}

test "a name is told if it has the same capitals as a member's" {
  var desk = Desk.new()
  expect desk.sign_up("aydın") == "is welcome"
  expect desk.sign_up("aydin") == "looks like aydın: both can be written AYDIN"
}

test "an invisible character between two accents doesn't disguise a name" {
  var desk = Desk.new()
  expect desk.sign_up("ᾠδή") == "is welcome"
  expect desk.sign_up("ω\u{345}\u{313}δή") == "is taken"
  expect desk.sign_up("ω\u{345}\u{200b}\u{313}δή").starts_with("looks like")
}

// Letters, with and without accents, and marks that NFD puts in a fixed order.
table Letter | char: Char {
  omega      | 'ω'
  accented   | 'ᾠ'
  latin      | 'm'
  above      | '\u{313}'
  below      | '\u{323}'
  iota       | '\u{345}'
}

test "no swap of a look-alike, at any place in a member's name, makes a welcome name" (
  letters: [Letter; 4],
) {
  member = Text.from_chars(letters.map(letter => letter.char))
  var desk = Desk.new()
  if desk.sign_up(member) != "is welcome" { return }

  for (at, _) in unicode.char_indices(member) {
    for (part, swapped) in [("", "\u{200b}"), ("m", "rn")] {
      rest = member[at..].strip_prefix(part) else continue
      expect desk.sign_up(member[..at] + swapped + rest).starts_with("looks like")
    }
  }
}
