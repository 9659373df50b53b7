import system { FakeLog, FakeStdout }
import unicode

test "honest names are welcome, and disguised ones are told why they aren't" {
  var stdout = FakeStdout.new()
  code = with Console = edit stdout, Log = FakeLog.new() { main() }
  expect code == 0
  expect stdout.out.utf8_lossy().lines() == [
    "modern is welcome",
    "paypal is welcome",
    "Jos\u{e9} is welcome",
    "иван84 is welcome",
    "dj山田たろう is welcome",
    `modem looks like modern: "m" looks like "rn"`,
    "p\u{430}ypaI looks like paypal: " + `"<U+0430>" looks like "a", "I" looks like "l"`,
    "pay\u{200b}pal looks like paypal: " + `"<U+200B>" is invisible`,
    "Jose\u{301} is taken",
    "b\u{430}nk mixes scripts: " + `expected Latin, but "<U+0430>" is Cyrillic`,
    "Paypal is taken",
    `PaypaI looks like paypal: "I" looks like "l"`,
  ]
}

test "a name with nothing visible is turned away each time" {
  var desk = Desk.new()
  for name in ["\u{200b}", "", "\u{200b}"] { expect desk.sign_up(name) == "has nothing visible" }
  expect desk.register.members().is_empty()
  expect desk.sign_up("anna") == "is welcome"
}

test "a name is told which character it hides" {
  var desk = Desk.new()
  expect desk.sign_up("paypal\u{34f}") == `hides "<U+034F>" at byte 6`
}

test "a Hiragana name with a voiced syllable is welcome" {
  var desk = Desk.new()
  expect desk.sign_up("やまだ") == "is welcome"
}

test "accented Latin names are welcome, however they're typed" {
  for name in ["Zoë", "Dvořák", "Nguyễn", "Ștefan", "Åsa"] {
    for typed in [unicode.nfc(name), unicode.nfd(name)] {
      var desk = Desk.new()
      expect desk.sign_up(typed) == "is welcome"
    }
  }
}

test "the desk's ranges cover each other way to type the characters that they have" {
  scripts = desk_scripts()
  for code in 0..0x11_0000 {
    c = Char.of(u32(code)) else continue
    if unicode.nfd("{c}") == "{c}" { continue }
    for letter in "aяた山".chars {
      name = "{letter}{c}"
      if not scripts.is_mixed(unicode.nfd(name)) { expect not scripts.is_mixed(name) }
    }
  }
}

test "a name is told if it has the same capitals as a member's" {
  var desk = Desk.new()
  expect desk.sign_up("aydın") == "is welcome"
  expect desk.sign_up("aydin") == "looks like aydın: both can be written AYDIN"
}
