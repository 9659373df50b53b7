// Says what a character's place in a name is, for the claims about strays and hidden characters.

part of lookalike

// The name can be cut `at` bytes from its start, and this character comes next.
pub spec fn is_char_at(name: Str, at: Int, c: Char) -> Bool {
  name.bytes.is_boundary(at) and utf8_chars(name.bytes[at..]).first() == Int(c)
}

// A loop that adds up the sizes of a name's characters has the place of each.
proof fn next_char(name: Str, at: Int, rest: [Char]) {
  require name.bytes.is_boundary(at), rest.size > 0
  require utf8_chars(name.bytes[at..]) == rest.map(c => Int(c))
  claim is_char_at(name, at, rest[0]) and name.bytes.is_boundary(at + rest[0].utf8_size())
  claim utf8_chars(name.bytes[at + rest[0].utf8_size()..]) == rest[1..].map(c => Int(c))
}
