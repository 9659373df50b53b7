// What the tests of a table's pieces and of a register's share.
import lookalike { Pair, Piece }
import unicode

pub fn sides(pieces: [Piece]) -> List<Pair> { pieces.map(piece => (piece.left, piece.right)) }

// Every two names in NFD, of up to four of these letters, that have the same key.
pub fn short_look_alikes(letters: Str, key: fn(Str) -> Text) -> List<Pair> {
  var names: List<Text> = [""], pairs = List<Pair>()
  for _ in 0..4 {
    names = [""] + names.flat_map(name => letters.char_list().map(c => "{name}{c}"))
  }

  names.retain(name => name == unicode.nfd(name))
  for _, group in names.group_by(name => key(name)) {
    for left in group {
      for right in group { pairs.push((left, right)) }
    }
  }

  pairs
}

// The pieces join up to the two names, and each has its sides' key and couldn't be cut smaller.
pub fn expect_smallest_pieces(left: Str, right: Str, pieces: [Piece], key: fn(Str) -> Text) {
  expect pieces.map(piece => piece.left).join("") == left
  expect pieces.map(piece => piece.right).join("") == right
  for piece in pieces {
    expect key(piece.left) == piece.skeleton and key(piece.right) == piece.skeleton
    expect is_smallest(piece, key)
  }
}

// A character that's in both names is kept as one piece, even if it's invisible.
fn is_smallest(piece: Piece, key: fn(Str) -> Text) -> Bool {
  lefts = piece.left.char_list()
  rights = piece.right.char_list()
  if lefts == rights { return lefts.size == 1 }
  var cuts = 0
  for i in 0..=lefts.size {
    for j in 0..=rights.size {
      if key(Text.from_chars(lefts[..i])) == key(Text.from_chars(rights[..j])) { cuts += 1 }
    }
  }

  cuts == 2  // One is before the piece, and one after it.
}
