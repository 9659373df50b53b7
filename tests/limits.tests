// Holds a register to the limits that README.md gives. Those on accents and on chains of collisions
// are tested with their subjects.
import lookalike { Pair, Register }
import ./sample { register_of, usual_pairs, usual_scripts }

test "a reserved name that hides a character doesn't protect the name that it shows as" {
  var register = register_of([])
  register.reserve("bob ")
  expect register.ask("bob ") is :reserved(collision) and collision.name == "bob "
  expect register.ask("bob") == :welcome
  register.reserve("bob")
  expect register.ask("bob") is :reserved(collision) and collision.name == "bob"
}

test "a reserved name only protects the capitalizations that are its forms" {
  var register = register_of([])
  register.reserve("paypal")
  expect register.ask("PaypaI") is :reserved(collision) and collision.forms == ("PaypaI", "Paypal")
  expect register.ask("PayPaI") == :welcome
  register.reserve("PayPal")
  expect register.ask("PayPaI") is :reserved(collision) and collision.name == "PayPal"
}

test "an invisible first character turns off the first capital" {
  register = register_of(["\u{200b}paypal"])
  expect register.ask("paypal") is :looks_like([collision]) and collision.name == "\u{200b}paypal"
  expect register.ask("PaypaI") == :welcome
}

test "doubled spaces and a dotless i with a dot get past, though a permitted joiner doesn't" {
  names: List<Text> = ["anna lee", "anna  lee", "bo\u{200c}b", "admin"]
  register = register_of(names, usual_pairs + [("\u{200c}", "")])
  expect register.ask("bob") is :looks_like([collision]) and collision.name == "bo\u{200c}b"
  expect register.ask("adm\u{131}\u{307}n") == :welcome
}

test "a dotless i can be paired with an i either with its dot or without it, but not both ways" {
  dotted: List<Pair> = [("i", "\u{131}\u{307}")]
  expect register_of(["admin"], dotted).ask("adm\u{131}\u{307}n") is :looks_like(_)
  expect Register.new(dotted + [("\u{131}", "i")], usual_scripts()) fails :expands_forever(_)
}

test "an impostor can keep a member from their own capitals" {
  var register = register_of(["paypal", "PayPaI"])
  expect register.restyle("PayPal") is :looks_like([collision]) and collision.name == "PayPaI"
}

test "Turkish and Greek capitals don't always find their member" {
  var register = register_of(["\u{131}l\u{131}k", "ismail", "οδός"])
  for name in ["Il\u{131}k", "\u{130}smail", "ΟΔΟΣ"] {
    expect register.restyle(name) == :no_such_member
  }

  expect register.restyle("Ismail") == :restyled("ismail")
}

test "two names can print alike in a message" {
  register = register_of(["\u{430}", "<U+0430>"])
  for name in register.members() {
    expect register.ask(name) == :taken(name)
    expect "{register.ask(name)}" == `is taken by "<U+0430>"`
  }
}
