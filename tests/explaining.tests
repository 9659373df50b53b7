import lookalike { Piece, Table }
import ./pieces { expect_smallest_pieces, short_look_alikes, sides }

fn sample_table() -> Table {
  Table.new([("rn", "m"), ("а", "a"), ("w", "vv"), ("_", ""), ("-", "")])
}

fn explained(left: Str, right: Str) -> List<Piece> {
  sample_table().explain(left, right) else panic("the names clash")
}

test "a clash is cut into pieces that look alike" {
  expect explained("аrnp", "amp") == [
    Piece { left: "а", right: "a", skeleton: "a" },
    Piece { left: "rn", right: "m", skeleton: "rn" },
    Piece { left: "p", right: "p", skeleton: "p" },
  ]
}

test "names that don't clash have no explanation" {
  table = sample_table()
  expect table.explain("am", "arm") is none and table.explain("", "a") is none
  expect table.explain("", "") == []
}

test "spellings that overlap make one piece" {
  expect sides(explained("awwv", "avww")) == [("a", "a"), ("wwv", "vww")]
}

test "an invisible character is its own piece, unless it's inside a spelling" {
  expect sides(explained("_a", "a-")) == [("_", ""), ("a", "a"), ("", "-")]
  expect sides(explained("a_", "a_")) == [("a", "a"), ("_", "_")]
  expect sides(explained("r_n_", "m")) == [("r_n", "m"), ("_", "")]
}

test "a piece is put into words" {
  expect explained("аrnp", "amp_").map(piece => "{piece}")
    == [`"<U+0430>" looks like "a"`, `"rn" looks like "m"`, `"p" is in both`, `"_" is invisible`]
}

test "no piece could be cut smaller, for any two short names" {
  table = sample_table()
  for (left, right) in short_look_alikes("rnmvw_", name => table.skeleton(name)) {
    pieces = table.explain(left, right) else panic("the names clash")
    expect_smallest_pieces(left, right, pieces, name => table.skeleton(name))
  }
}
