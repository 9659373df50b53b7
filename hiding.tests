test "the characters that change direction are Unicode's" {
  ends = unicode.property_ranges("Bidi_Control") else panic("Unicode has the property")
  for code in 0..0x11_0000 {
    c = Char.of(u32(code)) else continue
    expect changes_direction(c) == ends.chunks(2).any(range => range[0] <= code <= range[1])
  }
}
