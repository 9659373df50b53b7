fn sample_table() -> Table {
  Table.new([("rn", "m"), ("I", "l"), ("l", "1"), ("0", "O"), ("\u{200b}", "")])
}

test "a name has four forms, each in NFD" {
  expect name_forms("PayPal") == ["PayPal", "paypal", "PAYPAL", "Paypal"]
  expect name_forms("\u{e9}\u{c9}")
    == ["e\u{301}E\u{301}", "e\u{301}e\u{301}", "E\u{301}E\u{301}", "E\u{301}e\u{301}"]
  expect name_forms("aaa") == ["aaa", "aaa", "AAA", "Aaa"]
  expect name_forms("") == ["", "", "", ""]
}

test "capitals are made from the small form, which is folded in full" {
  expect name_forms("ßa") == ["ßa", "ssa", "SSA", "Ssa"]
  expect name_forms("ΟΣς") == ["ΟΣς", "οσσ", "ΟΣΣ", "Οσσ"]
  expect name_forms("ǅa") == ["ǅa", "ǆa", "ǄA", "Ǆa"]
  expect name_forms("İı") == ["I\u{307}ı", "i\u{307}ı", "I\u{307}I", "I\u{307}ı"]
}

// U+0345 is an accent that folds to a letter, so it has to be put in its place first.
test "a name is normalized before it's folded" {
  expect small_form("ω\u{345}\u{313}") == "ω\u{313}ι"
}

test "the first character is the one in capitals, even if it isn't a letter" {
  expect name_forms("1a")[3] == "1a" and name_forms("\u{200b}a")[3] == "\u{200b}a"
}

test "a collision is explained by the newcomer's earliest form, and then by the other's" {
  table = sample_table()
  expect table.collision("paypaI", "paypal")?.forms == ("paypaI", "paypal")
  expect table.collision("PaypaI", "paypal")?.forms == ("PaypaI", "Paypal")
  expect table.collision("paypal", "PaypaI")?.forms == ("Paypal", "PaypaI")
  expect table.collision("1", "L")?.forms == ("1", "l")
  expect table.collision("1", "i")?.forms == ("1", "I")
  expect table.collision("PayPaI", "paypal") is none
}

test "a collision is put into words" {
  table = sample_table()
  disguised = table.collision("g0ogle", "google") else panic("the names collide")
  expect "{disguised}" == `"google" (in "G0OGLE" and "GOOGLE", "0" looks like "O")`
  dotless = table.collision("maıd", "maid") else panic("the names collide")
  expect "{dotless}" == `"maid" (both can be written "MAID")`
}
