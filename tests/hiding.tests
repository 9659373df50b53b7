import lookalike { Answer, Hidden }
import ./sample { register_of, usual_pairs }

fn hides(char: Char, at: Size) -> Answer { :hides(Hidden { at, char }) }

test "a name that's typed backward can't pass for a member's" {
  var register = register_of(["paypal"], usual_pairs + [("\u{202e}", "")])
  expect register.sign_up("\u{202e}lapyap") == hides('\u{202e}', 0)
  expect register.sign_up("pay\u{202e}lap") == hides('\u{202e}', 3)
  expect register.sign_up("paypal\u{202e}") is :looks_like([collision])
    and collision.name == "paypal"
  expect register.sign_up("\u{202e}") == :blank
  expect register.members() == ["paypal"]
}

test "a space at either end doesn't make a new name" {
  var register = register_of(["paypal", "anna lee"])
  expect register.sign_up(each("paypal ", " paypal", " ")) != :welcome
}

test "a hidden character is put into words" {
  expect "{register_of([]).ask("\u{e9}\u{200f}a\u{202e}")}" == `hides "<U+200F>" at byte 2`
}
