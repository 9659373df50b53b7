// Tries a test on every character, against Unicode's lists of those with any of these properties.
fn expect_properties(properties: [Text], is_listed: fn(Char) -> Bool) {
  var listed = Set<Int>()
  for property in properties {
    ends = unicode.property_ranges(property) else panic("Unicode has the property")
    for range in ends.chunks(2) {
      for code in range[0]..=range[1] { listed.add(code) }
    }
  }

  for code in 0..0x11_0000 {
    c = Char.of(u32(code)) else continue
    expect is_listed(c) == listed.has(code)
  }
}

test "the characters that change direction are Unicode's" {
  expect_properties(["Bidi_Control"], c => changes_direction(c))
}

test "the unseen characters are the control characters and the default ignorable ones" {
  expect_properties(["Cc", "Default_Ignorable_Code_Point"], c => is_unseen(c))
}
