// Says which forms of two names collide, and how they line up.

part of lookalike

// The member or reserved `name` that a newcomer collides with. `forms` are the two that matched,
// with the newcomer's first, and the left and right sides of the `pieces` join up to them.
pub data Collision { name: Text, forms: (Text, Text), pieces: List<Piece> }

pub Collision is Shown {
  fn text(self) -> Text {
    if @forms.0 == @forms.1 {
      return "{quoted(@name)} (both can be written {quoted(@forms.0)})"
    }

    reasons = @pieces.filter(piece => piece.left != piece.right).map(piece => "{piece}")
    "{quoted(@name)} (in {both_quoted(@forms)}, {reasons.join(", ")})"
  }
}

pub spec fn Collision.joins_up(self) -> Bool {
  @pieces.flat_map(piece => piece.left.char_list()) == @forms.0.char_list()
    and @pieces.flat_map(piece => piece.right.char_list()) == @forms.1.char_list()
}

// Explains by the newcomer's earliest form that matches, and the name's earliest that matches that.
// It returns none if the two don't collide.
fn Table.collision(self, newcomer: KeyedName, name: Str) -> Collision? {
  claim if result is some(collision) { collision.name == name and collision.joins_up() }

  other = @keyed(name)
  for at, left in newcomer.forms {
    other_at = other.keys.find(newcomer.keys[at]) else continue
    right = other.forms[other_at]
    pieces = @explain(left, right) else @cut(left, right, is_reordered: true)
    return Collision { name, forms: (left, right), pieces }
  }

  none
}
