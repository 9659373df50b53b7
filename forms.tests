test "a name has four forms, each in NFD" {
  expect name_forms("PayPal") == ["PayPal", "paypal", "PAYPAL", "Paypal"]
  expect name_forms("\u{e9}\u{c9}")
    == ["e\u{301}E\u{301}", "e\u{301}e\u{301}", "E\u{301}E\u{301}", "E\u{301}e\u{301}"]
  expect name_forms("aaa") == ["aaa", "aaa", "AAA", "Aaa"]
  expect name_forms("") == ["", "", "", ""]
}

test "capitals are made from the small form, which is folded in full" {
  expect name_forms("ßa") == ["ßa", "ssa", "SSA", "Ssa"]
  expect name_forms("ΟΣς") == ["ΟΣς", "οσσ", "ΟΣΣ", "Οσσ"]
  expect name_forms("ǅa") == ["ǅa", "ǆa", "ǄA", "Ǆa"]
  expect name_forms("İı") == ["I\u{307}ı", "i\u{307}ı", "I\u{307}I", "I\u{307}ı"]
}

// U+0345 is an accent that folds to a letter, so it has to be put in its place first.
test "a name is normalized before it's folded" {
  expect small_form("ω\u{345}\u{313}") == "ω\u{313}ι"
}

test "the first character is the one in capitals, even if it isn't a letter" {
  expect name_forms("1a")[3] == "1a" and name_forms("\u{200b}a")[3] == "\u{200b}a"
}

test "each form has its key" {
  keyed = Table.new([("I", "l"), ("m", "rn")]).keyed("mI")
  expect keyed.forms == ["mI", "mi", "MI", "Mi"] and keyed.keys == ["rnI", "rni", "MI", "Mi"]
  expect keyed.typed_key() == "rnI" and keyed.small_key() == "rni"
}
