import lookalike { Answer, Hidden }
import ./sample { register_of, usual_pairs }

fn hides(char: Char, at: Size) -> Answer { :hides(Hidden { at, char }) }

test "a name that's typed backward can't pass for a member's" {
  var register = register_of(["paypal"], usual_pairs + [("\u{202e}", "")])
  expect register.sign_up("\u{202e}lapyap") == hides('\u{202e}', 0)
  expect register.sign_up("pay\u{202e}lap") == hides('\u{202e}', 3)
  expect register.sign_up("paypal\u{202e}") is :looks_like([collision])
    and collision.name == "paypal"
  expect register.sign_up("\u{202e}") == :blank
  expect register.members() == ["paypal"]
}

test "a space at either end doesn't make a new name" {
  var register = register_of(["paypal", "anna lee"])
  expect register.sign_up("paypal ") == hides(' ', 6)
  expect register.sign_up(" paypal") == hides(' ', 0)
  expect register.sign_up(" ") == hides(' ', 0)
  expect register.sign_up("paypal \u{200b}\u{a0}") == hides(' ', 6)
  expect register.sign_up("\u{200b}\u{a0}paypal") == hides('\u{a0}', 3)
  expect register.sign_up("b\u{430}nk ") is :mixed(_)
  expect register.members() == ["paypal", "anna lee"]
}

// U+2000 is U+2002 in NFD.
test "a space is invisible if its key is empty, however it was paired" {
  register = register_of([], [(each("\u{2000}", "\u{2002}"), "")])
  expect register.ask("bob\u{2000}\u{2002}") == :welcome
  expect register.ask("bob\u{2000} \u{2002}") == hides(' ', 6)
}

test "nobody can restyle a space to the end of their name" {
  var register = register_of(["i x"], [("I", "")])
  restyling = register.restyle("I x")
  expect restyling == :hides(Hidden { at: 1, char: ' ' })
  expect "{restyling}" == `hides " " at byte 1`
  expect register.members() == ["i x"]
}

test "an unseen character that isn't paired doesn't make a new name" {
  var register = register_of(["paypal"])
  expect register.sign_up(each("paypal\u{34f}", "jos\u{e9}\tlee", "bo\u{200c}b")) != :welcome
}

test "a hidden character is put into words" {
  expect "{register_of([]).ask("\u{e9}\u{200f}a\u{202e}")}" == `hides "<U+200F>" at byte 2`
}
