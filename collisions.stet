// Compares names in each of four capitalizations, as a register does.

part of lookalike

// The member or reserved `name` that a newcomer collides with. `forms` are the two that matched,
// with the newcomer's first, and the left and right sides of the `pieces` join up to them.
pub data Collision { name: Text, forms: (Text, Text), pieces: List<Piece> }

pub Collision is Shown {
  fn text(self) -> Text {
    if @forms.0 == @forms.1 {
      return "{quoted(@name)} (both can be written {quoted(@forms.0)})"
    }

    reasons = @pieces.filter(piece => piece.left != piece.right).map(piece => "{piece}")
    "{quoted(@name)} (in {both_quoted(@forms)}, {reasons.join(", ")})"
  }
}

fn small_form(name: Str) -> Text { unicode.nfd(unicode.fold_full(unicode.nfd(name))) }

// A name as typed, in small letters, in capitals and with a first capital, each in NFD.
fn name_forms(name: Str) -> [Text; 4] {
  small = small_form(name)
  initial = Text.from_chars(small.char_list().first_items(1))
  [
    unicode.nfd(name),
    small,
    unicode.nfd(unicode.upper(small)),
    unicode.nfd(unicode.upper(initial) + small.trim_prefix(initial)),
  ]
}

// Texts in NFD look alike if they have the same key. Their skeletons are normalized again for the
// sake of any accents that an invisible character kept apart.
fn Table.key(self, form: Str) -> Text { unicode.nfd(@skeleton(form)) }

// The key of each form, in the same order. Two names collide if they share any.
fn Table.keys_of(self, name: Str) -> List<Text> { name_forms(name).map(form => @key(form)) }

// Explains by the newcomer's earliest form that matches, and the name's earliest that matches that.
// It returns none if the two don't collide.
fn Table.collision(self, newcomer: Str, name: Str) -> Collision? {
  forms = name_forms(name)
  keys = forms.map(form => @key(form))
  for left in name_forms(newcomer) {
    at = keys.find(@key(left)) else continue
    right = forms[at]
    pieces = @explain(left, right) else [Piece { left, right, skeleton: keys[at] }]
    return Collision { name, forms: (left, right), pieces }
  }

  none
}
