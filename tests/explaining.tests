import lookalike { Piece, Table }

fn sample_table() -> Table {
  Table.new([("rn", "m"), ("а", "a"), ("w", "vv"), ("_", ""), ("-", "")])
}

fn sides(left: Str, right: Str) -> List<Text>? {
  sample_table().explain(left, right)?.map(piece => "{piece.left}/{piece.right}")
}

test "a clash is cut into pieces that look alike" {
  pieces = sample_table().explain("аrnp", "amp") else panic("the names clash")
  expect pieces == [
    Piece { left: "а", right: "a", skeleton: "a" },
    Piece { left: "rn", right: "m", skeleton: "rn" },
    Piece { left: "p", right: "p", skeleton: "p" },
  ]
}

test "names that don't clash have no explanation" {
  expect sides("am", "arm") is none and sides("", "a") is none
  expect sides("", "") == []
}

test "spellings that overlap make one piece" { expect sides("awwv", "avww") == ["a/a", "wwv/vww"] }

test "an invisible character is its own piece, unless it's inside a spelling" {
  expect sides("_a", "a-") == ["_/", "a/a", "/-"]
  expect sides("a_", "a_") == ["a/a", "_/_"]
  expect sides("r_n_", "m") == ["r_n/m", "_/"]
}

test "a piece is put into words" {
  pieces = sample_table().explain("аrnp", "amp_") else panic("the names clash")
  expect pieces.map(piece => "{piece}")
    == [`"<U+0430>" looks like "a"`, `"rn" looks like "m"`, `"p" is in both`, `"_" is invisible`]
}

test "no piece could be cut smaller, for any two short names" {
  table = sample_table()
  var names: List<Text> = [""]
  for _ in 0..4 {
    names = [""] + names.flat_map(name => ["r", "n", "m", "v", "w", "_"].map(c => name + c))
  }

  for _, group in names.group_by(name => table.skeleton(name)) {
    for left in group {
      for right in group {
        pieces = table.explain(left, right) else panic("the names clash")
        expect pieces.map(piece => piece.left).join("") == left
        expect pieces.map(piece => piece.right).join("") == right
        expect pieces.all(piece => is_smallest(table, piece))
      }
    }
  }
}

// A character that's in both names is kept as one piece, even if it's invisible.
fn is_smallest(table: Table, piece: Piece) -> Bool {
  if piece.left == piece.right { return piece.left.size == 1 }
  var cuts = 0
  for i in 0..=piece.left.size {
    for j in 0..=piece.right.size {
      if table.clashes(piece.left[..i], piece.right[..j]) { cuts += 1 }
    }
  }

  cuts == 2  // One is before the piece, and one after it.
}
