import ./sample { register_of, usual_pairs }

test "a name that's typed backward can't pass for a member's" {
  var register = register_of(["paypal"], usual_pairs + [("\u{202e}", "")])
  expect register.sign_up("\u{202e}lapyap") != :welcome
  expect register.members() == ["paypal"]
}
