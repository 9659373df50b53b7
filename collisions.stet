// Says which forms of two names collide, and how they line up.

part of lookalike

// The member or reserved `name` that a newcomer collides with. `forms` are the two that matched,
// with the newcomer's first, and the left and right sides of the `pieces` join up to them.
pub data Collision { name: Text, forms: (Text, Text), pieces: List<Piece> }

pub Collision is Shown {
  fn text(self) -> Text {
    if @forms.0 == @forms.1 {
      return "{quoted(@name)} (both can be written {quoted(@forms.0)})"
    }

    reasons = @pieces.filter(piece => piece.left != piece.right).map(piece => "{piece}")
    "{quoted(@name)} (in {both_quoted(@forms)}, {reasons.join(", ")})"
  }
}

pub spec fn Collision.joins_up(self) -> Bool {
  @pieces.flat_map(piece => piece.left.char_list()) == @forms.0.char_list()
    and @pieces.flat_map(piece => piece.right.char_list()) == @forms.1.char_list()
}

// Explains by the newcomer's earliest form that matches, and the name's earliest that matches that.
// It returns none if the two don't collide.
fn Table.collision(self, newcomer: KeyedName, name: Str) -> Collision? {
  claim if result is some(collision) { collision.name == name and collision.joins_up() }

  other = @keyed(name)
  for at, left in newcomer.forms {
    other_at = other.keys.find(newcomer.keys[at]) else continue
    right = other.forms[other_at]
    pieces = @explain(left, right) else @explain_reordered(left, right)
    return Collision { name, forms: (left, right), pieces }
  }

  none
}

// Cuts two forms that have the same key, but different skeletons, into their smallest pieces.
//
// Both the forms and a register's pairs are in NFD, so the skeletons have the same characters, and
// differ only in the order of some accents. They can be cut wherever they've had the same ones.
fn Table.explain_reordered(self, left: Str, right: Str) -> List<Piece> {
  claim result.flat_map(piece => piece.left.char_list()) == left.char_list()
  claim result.flat_map(piece => piece.right.char_list()) == right.char_list()

  lefts = left.char_list()
  rights = right.char_list()
  var pieces = List<Piece>(), left_at: Size = 0, right_at: Size = 0
  while left_at < lefts.size or right_at < rights.size {
    invariant pieces.flat_map(piece => piece.left.char_list()) == lefts[..left_at]
    invariant pieces.flat_map(piece => piece.right.char_list()) == rights[..right_at]

    (left_size, right_size) = @first_reordered_sizes(lefts[left_at..], rights[right_at..])
    piece = @piece_of(lefts[left_at..][..left_size], rights[right_at..][..right_size])
    pieces.push(Piece { ..piece, skeleton: with_accents_sorted(piece.skeleton.char_list()) })
    left_at += left_size
    right_at += right_size
  }

  pieces
}

// Like `first_piece_sizes`, but the piece goes on until neither side has a character to spare.
fn Table.first_reordered_sizes(self, left: [Char], right: [Char]) -> (Size, Size) {
  if left.first() is some(c) and right.first() == c { return (1, 1) }
  if left.first() is some(c) and @form_size(c) == 0 { return (1, 0) }
  if right.first() is some(c) and @form_size(c) == 0 { return (0, 1) }

  // How many more of each character the left side's skeleton has had, where that isn't 0.
  var surplus = Map<Char, Int>()
  var left_size: Size = 0, right_size: Size = 0, left_lead = 0
  loop {
    is_left = left_lead <= 0
    c = (if is_left { left.get(left_size) } else { right.get(right_size) })
      else panic("the two skeletons have the same characters")
    if is_left { left_size += 1 } else { right_size += 1 }

    for part in @reduce([c]) {
      edit count = surplus.get_or_insert(part, 0)
      if is_left {
        count += 1
        left_lead += 1
      } else {
        count -= 1
        left_lead -= 1
      }

      if count == 0 { surplus.swap_remove(part) }
    }

    if surplus.is_empty() { return (left_size, right_size) }
  }
}
