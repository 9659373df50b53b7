import lookalike { Hidden, Mixing, Register, Restyling, Stray }
import ./sample { register_of, summary, usual_pairs, usual_scripts }

// Tries a spelling that has to be refused, and checks that the register is as it was.
fn refusal(edit register: Register, name: Str) -> Restyling {
  before = (register.members(), register.reserved(), register.ask(name))
  restyling = register.restyle(name)
  expect restyling is not :restyled(_)
  expect (register.members(), register.reserved(), register.ask(name)) == before
  restyling
}

fn reserved_for(restyling: Restyling) -> Text? {
  if restyling is :reserved(collision) { collision.name } else { none }
}

test "a restyled member keeps their place, and goes by the new spelling" {
  var register = register_of(["anna", "paypal", "bob"])
  expect register.restyle("PayPal") == :restyled("paypal")
  expect register.members() == ["anna", "PayPal", "bob"]
  expect register.find("PAYPAL") == "PayPal"
  expect register.sign_up("paypal") == :taken("PayPal")
  expect register.remove("paypal") == "PayPal"
  expect register.members() == ["anna", "bob"]
}

test "newcomers are compared with the new spelling, and the old one is forgotten" {
  var register = register_of(["paypal"])
  expect register.restyle("PayPal") == :restyled("paypal")
  expect register.ask("PayPaI") is :looks_like([collision])
    and summary(collision) == ("PayPal", "PayPaI", "PayPal")
  expect register.restyle("paypal") == :restyled("PayPal")
  expect register.ask("PayPaI") == :welcome
}

test "a look-alike restyles nobody, and the same spelling changes nothing" {
  var register = register_of(["modern"])
  for name in ["Modem", "Anna", ""] { expect refusal(edit register, name) == :no_such_member }
  expect register.restyle("modern") == :restyled("modern")
  expect register.members() == ["modern"]
}

test "a spelling can differ in how its accents are typed, and in length" {
  var register = register_of(["jos\u{e9}", "strasse"])
  expect register.restyle("Jose\u{301}") == :restyled("jos\u{e9}")
  expect register.restyle("Straße") == :restyled("strasse")
  expect register.members() == ["Jose\u{301}", "Straße"]
}

test "a reserved name that the member already collides with isn't in the way" {
  var register = register_of(["anna"])
  register.reserve("ANNA")
  expect register.restyle("Anna") == :restyled("anna")
  expect register.members() == ["Anna"] and register.reserved() == ["ANNA"]
}

test "a restyled member keeps their seniority in a move" {
  var register = register_of(["modern", "modem"], pairs: [])
  expect register.restyle("Modern") == :restyled("modern")
  var (moved, report) = register.moved_to(usual_pairs, usual_scripts())
  expect moved.members() == ["Modern"] and moved.reserved() == ["modem"]
  expect report.map(member => member.name) == ["modem"]
  expect report[0].answer is :looks_like([collision]) and collision.name == "Modern"
  expect moved.restyle("MODERN") == :restyled("Modern")
  expect register.members() == ["Modern", "modem"]
}

test "nobody can restyle to look like another member, whichever is older" {
  var register = register_of(each(["PayPal", "paypai"], ["paypai", "PayPal"]))
  expect refusal(edit register, "PayPaI") is :looks_like([collision])
    and summary(collision) == ("PayPal", "PayPaI", "PayPal")
  expect register.restyle("paypal") == :restyled("PayPal")
  expect register.restyle("PayPaI") == :restyled("paypai")
}

test "nobody can restyle to a blank or mixed spelling" {
  var register = register_of(["A", "kim"], [("a", "")])
  expect refusal(edit register, "a") == :blank

  // The Kelvin sign's small form is "k".
  strays: List<Stray> = [Stray { at: 0, char: '\u{212a}', script: "Unknown" }]
  expect refusal(edit register, "\u{212a}im") == :mixed(Mixing { expected: ["Latin"], strays })
}

test "any other reserved name is in the way, even behind one that isn't" {
  var register = register_of(["paypai"])
  for name in ["PayPaI", "PayPal", "PayPa\u{200b}l"] { register.reserve(name) }
  expect reserved_for(refusal(edit register, "PayPaI")) == "PayPal"
  expect register.release("PayPal")
  expect reserved_for(refusal(edit register, "PayPaI")) == "PayPa\u{200b}l"
  expect register.release("PayPa\u{200b}l")
  expect register.restyle("PayPaI") == :restyled("paypai")
}

test "a member who restyles away from a reserved name can't go back" {
  var register = register_of(["PayPaI"])
  register.reserve("PayPal")
  expect register.restyle("PayPaI") == :restyled("PayPaI")
  expect register.restyle("paypai") == :restyled("PayPaI")
  expect reserved_for(refusal(edit register, "PayPaI")) == "PayPal"
}

test "a spelling is refused as mixed before it's refused for what it hides" {
  var register = register_of(["i k"], [("I", "")])
  register.reserve(" k")
  strays: List<Stray> = [Stray { at: 2, char: '\u{212a}', script: "Unknown" }]
  expect refusal(edit register, "I \u{212a}") == :mixed(Mixing { expected: ["Latin"], strays })

  // The member already collides with the reserved name, so that isn't the reason.
  expect refusal(edit register, "I k") == :hides(Hidden { at: 1, char: ' ' })
  expect register.restyle("i K") == :restyled("i k")
}

test "the reserved names that a member may pass over still stop a newcomer" {
  var register = register_of(["anna", "paypai"])
  for name in ["PayPaI", "PAYPAI", "PayPal"] { register.reserve(name) }
  expect register.restyle("Anna") == :restyled("anna")
  expect reserved_for(refusal(edit register, "PayPaI")) == "PayPal"
  expect register.restyle("PayPai") == :restyled("paypai")
  expect register.remove("paypai") == "PayPai"
  expect register.sign_up("PayPaI") is :reserved(collision) and collision.name == "PayPaI"
}

test "a restyling is put into words" {
  var register = register_of(["X", "abi", "aBl", "cdi", "kim"], usual_pairs + [("x", "")])
  register.reserve("cDl")
  names = ["bob", "x", "aBI", "cDI", "\u{212a}im", "Kim"]
  expect names.map(name => "{register.restyle(name)}") == [
    "is no member's name",
    "has nothing visible",
    `looks like "aBl" (in "aBI" and "aBl", "I" looks like "l")`,
    `is reserved for "cDl" (in "cDI" and "cDl", "I" looks like "l")`,
    `mixes scripts: expected Latin, but "<U+212A>" is Unknown`,
    `replaces "kim"`,
  ]
}
