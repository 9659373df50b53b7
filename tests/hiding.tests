import lookalike { Answer, Hidden, Pair, Register, ScriptRange, Scripts }
import unicode
import ./sample { register_of, usual_pairs, usual_scripts }

fn hides(char: Char, at: Size) -> Answer { :hides(Hidden { at, char }) }

test "a name that's typed backward can't pass for a member's" {
  var register = register_of(["paypal"], usual_pairs + [("\u{202e}", "")])
  expect register.sign_up("\u{202e}lapyap") == hides('\u{202e}', 0)
  expect register.sign_up("pay\u{202e}lap") == hides('\u{202e}', 3)
  expect register.sign_up("paypal\u{202e}") is :looks_like([collision])
    and collision.name == "paypal"
  expect register.sign_up("\u{202e}") == :blank
  expect register.members() == ["paypal"]
}

test "a space at either end doesn't make a new name" {
  var register = register_of(["paypal", "anna lee"])
  expect register.sign_up("paypal ") == hides(' ', 6)
  expect register.sign_up(" paypal") == hides(' ', 0)
  expect register.sign_up(" ") == hides(' ', 0)
  expect register.sign_up("paypal \u{200b}\u{a0}") == hides(' ', 6)
  expect register.sign_up("\u{200b}\u{a0}paypal") == hides('\u{a0}', 3)
  expect register.sign_up("b\u{430}nk ") is :mixed(_)
  expect register.members() == ["paypal", "anna lee"]
}

// U+2000 is U+2002 in NFD.
test "a space is invisible if its key is empty, however it was paired" {
  register = register_of([], [(each("\u{2000}", "\u{2002}"), "")])
  expect register.ask("bob\u{2000}\u{2002}") == :welcome
  expect register.ask("bob\u{2000} \u{2002}") == hides(' ', 6)
}

test "nobody can restyle a space to the end of their name" {
  var register = register_of(["i x"], [("I", "")])
  restyling = register.restyle("I x")
  expect restyling == :hides(Hidden { at: 1, char: ' ' })
  expect "{restyling}" == `hides " " at byte 1`
  expect register.members() == ["i x"]
}

test "an unseen character that isn't paired doesn't make a new name" {
  var register = register_of(["paypal"])
  expect register.sign_up("paypal\u{34f}") == hides('\u{34f}', 6)
  expect register.sign_up("jos\u{e9}\tlee") == hides('\t', 5)
  expect register.sign_up("bo\u{200c}b") == hides('\u{200c}', 2)
  expect register.sign_up("bo\u{200b}b") == :welcome
  register.reserve("eve\u{200c}")
  expect register.ask("eve\u{200c}") is :reserved(collision) and collision.name == "eve\u{200c}"
}

test "a space isn't at an end if an unseen character comes after it" {
  expect register_of([]).ask("bob \u{34f}") == hides('\u{34f}', 4)
}

test "a move turns away the members who would hide a character" {
  register =
    register_of(["bob ", "an\u{200c}na", "eve"], usual_pairs + [(" ", ""), ("\u{200c}", "")])
  expect register.ask("bob") is :looks_like([collision]) and collision.name == "bob "
  (moved, report) = register.moved_to(usual_pairs, usual_scripts())
  expect moved.members() == ["eve"]
  expect report.map(member => (member.name, member.answer))
    == [("bob ", hides(' ', 3)), ("an\u{200c}na", hides('\u{200c}', 2))]
  expect moved.reserved() == ["bob ", "an\u{200c}na"]
}

// No name is mixed here, so scripts don't help.
test "nothing that shows as blank makes a new name out of a member's, however it's paired" {
  scripts = Scripts.new([ScriptRange { first: '\u{0}', last: '\u{10ffff}', script: "Common" }])
  partner: Text? = each(none, "", "\u{200b}", " ", "x")
  for code in 0..0x11_0000 {
    c = Char.of(u32(code)) else continue
    if not (c.is_space() or unicode.is_default_ignorable(c) or unicode.category(c) is :control) {
      continue
    }

    pairs: List<Pair> = if partner is some(text) { [("{c}", text)] } else { [] }
    var register = Register.new(pairs, scripts)
    expect register.sign_up("paypal") == :welcome
    for name in ["{c}paypal", "paypal{c}", "{c}"] { expect register.ask(name) != :welcome }
  }
}

test "a hidden character is put into words" {
  expect "{register_of([]).ask("\u{e9}\u{200f}a\u{202e}")}" == `hides "<U+200F>" at byte 2`
}
