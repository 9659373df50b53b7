// Explains a clash by lining the two names up.

part of lookalike

// A part of each name, and the skeleton that the two parts share. A side is empty if the other is
// an invisible character.
pub data Piece { left: Text, right: Text, skeleton: Text }

pub Piece is Shown {
  fn text(self) -> Text {
    if @left == @right { return "{quoted(@left)} is in both" }
    if @left.is_empty() or @right.is_empty() { return "{quoted(@left + @right)} is invisible" }

    "{quoted(@left)} looks like {quoted(@right)}"
  }
}

// Cuts two names that clash into the smallest pieces that look alike, in order. It returns none if
// they don't clash. The pieces that are to blame are those whose sides differ.
pub fn Table.explain(self, left: Str, right: Str) -> List<Piece>? {
  claim (result is not none) == @clashes(left, right)
  claim if result is some(pieces) {
    pieces.flat_map(piece => piece.left.char_list()) == left.char_list()
      and pieces.flat_map(piece => piece.right.char_list()) == right.char_list()
      and every piece in pieces { @is_alike(piece) }
  }

  claim terminates

  if not @clashes(left, right) { return none }
  @cut(left, right, is_reordered: false)
}

// Cuts two names into their smallest pieces. They have to clash, unless they're reordered.
//
// Reordered names are two of a register's forms that have the same key, but different skeletons.
// Both the forms and a register's pairs are in NFD, so the skeletons have the same characters, and
// differ only in the order of some accents.
fn Table.cut(self, left: Str, right: Str, is_reordered: Bool) -> List<Piece> {
  proved require is_reordered or @reduced(left.char_list()) == @reduced(right.char_list())
  claim result.flat_map(piece => piece.left.char_list()) == left.char_list()
  claim result.flat_map(piece => piece.right.char_list()) == right.char_list()
  claim is_reordered or every piece in result { @is_alike(piece) }

  lefts = left.char_list()
  rights = right.char_list()
  var pieces = List<Piece>(), left_at: Size = 0, right_at: Size = 0
  while left_at < lefts.size or right_at < rights.size {
    // What's left of two names that clash still does, so there's always another piece to find.
    invariant is_reordered or @reduced(lefts[left_at..]) == @reduced(rights[right_at..])
    invariant pieces.flat_map(piece => piece.left.char_list()) == lefts[..left_at]
    invariant pieces.flat_map(piece => piece.right.char_list()) == rights[..right_at]
    decreases lefts.size - left_at + rights.size - right_at

    (left_size, right_size) = @first_piece_sizes(lefts[left_at..], rights[right_at..], is_reordered)
    var piece = @piece_of(lefts[left_at..][..left_size], rights[right_at..][..right_size])
    if is_reordered {
      piece.skeleton = with_accents_sorted(piece.skeleton.char_list())
    }

    pieces.push(piece)
    left_at += left_size
    right_at += right_size
  }

  pieces
}

// Both sides of the piece reduce to its skeleton.
pub spec fn Table.is_alike(self, piece: Piece) -> Bool {
  @reduced(piece.left.char_list()) == piece.skeleton.char_list()
    and @reduced(piece.right.char_list()) == piece.skeleton.char_list()
}

fn Table.piece_of(self, left: [Char], right: [Char]) -> Piece {
  claim result.left.char_list() == left and result.right.char_list() == right
  claim result.skeleton.char_list() == @reduced(left)

  Piece {
    left: Text.from_chars(left),
    right: Text.from_chars(right),
    skeleton: Text.from_chars(@reduce(left)),
  }
}

// How many characters the first piece takes from each name.
fn Table.first_piece_sizes(self, left: [Char], right: [Char], is_reordered: Bool) -> (Size, Size) {
  proved require left.size + right.size > 0 and (is_reordered or @reduced(left) == @reduced(right))
  claim result.0 <= left.size and result.1 <= right.size and result.0 + result.1 > 0
  claim is_reordered or @reduced(left[..result.0]) == @reduced(right[..result.1])
  claim is_reordered or @reduced(left[result.0..]) == @reduced(right[result.1..])

  if left.first() == right.first() { return (1, 1) }
  if left.first() is some(c) and @skeleton_size(c) == 0 { return (1, 0) }
  if right.first() is some(c) and @skeleton_size(c) == 0 { return (0, 1) }
  if is_reordered {
    @sizes_with_same_chars(left, right)
  } else {
    @sizes_with_same_length(left, right)
  }
}

// The side whose skeleton is behind takes a character, until the two end at the same place.
fn Table.sizes_with_same_length(self, left: [Char], right: [Char]) -> (Size, Size) {
  proved require left.size > 0 and @reduced(left) == @reduced(right)
  claim 1 <= result.0 <= left.size and result.1 <= right.size
  claim @reduced(left[..result.0]) == @reduced(right[..result.1])
  claim @reduced(left[result.0..]) == @reduced(right[result.1..])

  var left_size: Size = 1, right_size: Size = 0, left_lead: Int = @skeleton_size(left[0])
  while left_lead != 0 {
    invariant 1 <= left_size <= left.size and right_size <= right.size
    invariant left_lead == @reduced(left[..left_size]).size - @reduced(right[..right_size]).size
    decreases left.size - left_size + right.size - right_size

    if left_lead < 0 {
      left_lead += @skeleton_size(left[left_size])
      left_size += 1
    } else {
      left_lead -= @skeleton_size(right[right_size])
      right_size += 1
    }
  }

  (left_size, right_size)
}

// The side whose skeleton is behind takes a character, until neither has had one that the other
// hasn't. That would do for names that clash too, but it's slower than comparing lengths.
fn Table.sizes_with_same_chars(self, left: [Char], right: [Char]) -> (Size, Size) {
  claim 1 <= result.0 <= left.size and result.1 <= right.size

  // How many more of each character the left side's skeleton has had, where that isn't 0.
  var surplus = Map<Char, Int>()
  var left_size: Size = 0, right_size: Size = 0, left_lead = 0
  loop {
    decreases left.size - left_size + right.size - right_size

    is_left = left_lead <= 0
    c = (if is_left { left.get(left_size) } else { right.get(right_size) })
      else panic("the two skeletons have the same characters")
    if is_left { left_size += 1 } else { right_size += 1 }

    for part in @reduce([c]) {
      edit count = surplus.get_or_insert(part, 0)
      if is_left {
        count += 1
        left_lead += 1
      } else {
        count -= 1
        left_lead -= 1
      }

      if count == 0 { surplus.swap_remove(part) }
    }

    if surplus.is_empty() { return (left_size, right_size) }
  }
}

fn Table.skeleton_size(self, c: Char) -> Size {
  if @skeletons.get(c) is some(skeleton) { skeleton.size } else { 1 }
}
