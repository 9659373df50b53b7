// Compares names in each of four capitalizations, as a register does.

part of lookalike

// The member or reserved `name` that a newcomer collides with. `forms` are the two that matched,
// with the newcomer's first, and the left and right sides of the `pieces` join up to them.
pub data Collision { name: Text, forms: (Text, Text), pieces: List<Piece> }

pub Collision is Shown {
  fn text(self) -> Text {
    if @forms.0 == @forms.1 {
      return "{quoted(@name)} (both can be written {quoted(@forms.0)})"
    }

    reasons = @pieces.filter(piece => piece.left != piece.right).map(piece => "{piece}")
    "{quoted(@name)} (in {both_quoted(@forms)}, {reasons.join(", ")})"
  }
}

pub spec fn Collision.joins_up(self) -> Bool {
  @pieces.flat_map(piece => piece.left.char_list()) == @forms.0.char_list()
    and @pieces.flat_map(piece => piece.right.char_list()) == @forms.1.char_list()
}

fn small_form(name: Str) -> Text { unicode.nfd(unicode.fold_full(unicode.nfd(name))) }

// A name as typed, in small letters, in capitals and with a first capital, each in NFD.
fn name_forms(name: Str) -> [Text; 4] {
  small = small_form(name)
  initial = Text.from_chars(small.char_list().first_items(1))
  [
    unicode.nfd(name),
    small,
    unicode.nfd(unicode.upper(small)),
    unicode.nfd(unicode.upper(initial) + small.trim_prefix(initial)),
  ]
}

// Texts in NFD look alike if they have the same key. It ignores the order of the accents in a run,
// since NFD orders them by class, and an accent's look-alike may be of another class.
fn Table.key(self, form: Str) -> Text { with_accents_sorted(@reduce(form.char_list())) }

// Sorts each run of accents by class, as NFD does, and then by code point. The characters have to
// be decomposed already.
fn with_accents_sorted(take chars: List<Char>) -> Text {
  var start: Size = 0
  for end in 0..=chars.size {
    if end < chars.size and is_accent(chars[end]) { continue }
    if end > start + 1 { chars[start..end].sort() }
    start = end + 1
  }

  unicode.nfd(Text.from_chars(chars))
}

// Whether a character that NFD doesn't decompose has a combining class other than 0.
fn is_accent(c: Char) -> Bool { accent_flags.get(Int(c)) == true }

// Whether each code point is an accent, as far as the last one that is.
const accent_flags: List<Bool> = find_accents()

// `unicode` doesn't give a character's class. But U+0345 has a higher one than U+0334, so NFD
// reorders them unless a character of class 0 stands between. Only a mark can have another class.
fn find_accents() -> List<Bool> {
  var flags = List<Bool>()
  marks = unicode.category_ranges("M") else panic("marks are a category")
  for range in marks.chunks(2) {
    [first, last] = range else panic("a range has two ends")
    for code in first..=last {
      bits = u32.of(code) else panic("a code point fits in 32 bits")
      mark = Char.of(bits) else panic("a mark is a character")
      probe = "\u{345}{mark}\u{334}"
      if unicode.nfd(probe) != probe {
        flags.grow_to(Int(bits), false)
        flags.push(true)
      }
    }
  }

  flags
}

// The key of each form, in the same order. Two names collide if they share any.
fn Table.keys_of(self, name: Str) -> List<Text> {
  claim result.size == 4
  claim result[0] == @key(unicode.nfd(name)) and result[1] == @key(small_form(name))

  name_forms(name).map(form => @key(form))
}

// Explains by the newcomer's earliest form that matches, and the name's earliest that matches that.
// It returns none if the two don't collide.
fn Table.collision(self, newcomer: Str, name: Str) -> Collision? {
  claim if result is some(collision) { collision.name == name and collision.joins_up() }

  forms = name_forms(name)
  keys = forms.map(form => @key(form))
  for left in name_forms(newcomer) {
    at = keys.find(@key(left)) else continue
    right = forms[at]
    pieces = @explain(left, right) else @explain_reordered(left, right)
    return Collision { name, forms: (left, right), pieces }
  }

  none
}

// Cuts two forms that have the same key, but different skeletons, into their smallest pieces.
//
// Both the forms and a register's pairs are in NFD, so the skeletons have the same characters, and
// differ only in the order of some accents. They can be cut wherever they've had the same ones.
fn Table.explain_reordered(self, left: Str, right: Str) -> List<Piece> {
  claim result.flat_map(piece => piece.left.char_list()) == left.char_list()
  claim result.flat_map(piece => piece.right.char_list()) == right.char_list()

  lefts = left.char_list()
  rights = right.char_list()
  var pieces = List<Piece>(), left_at: Size = 0, right_at: Size = 0
  while left_at < lefts.size or right_at < rights.size {
    invariant pieces.flat_map(piece => piece.left.char_list()) == lefts[..left_at]
    invariant pieces.flat_map(piece => piece.right.char_list()) == rights[..right_at]

    (left_size, right_size) = @first_reordered_sizes(lefts[left_at..], rights[right_at..])
    piece = @piece_of(lefts[left_at..][..left_size], rights[right_at..][..right_size])
    pieces.push(Piece { ..piece, skeleton: with_accents_sorted(piece.skeleton.char_list()) })
    left_at += left_size
    right_at += right_size
  }

  pieces
}

// Like `first_piece_sizes`, but the piece goes on until neither side has a character to spare.
fn Table.first_reordered_sizes(self, left: [Char], right: [Char]) -> (Size, Size) {
  if left.first() is some(c) and right.first() == c { return (1, 1) }
  if left.first() is some(c) and @form_size(c) == 0 { return (1, 0) }
  if right.first() is some(c) and @form_size(c) == 0 { return (0, 1) }

  // How many more of each character the left side's skeleton has had, where that isn't 0.
  var surplus = Map<Char, Int>()
  var left_size: Size = 0, right_size: Size = 0, left_lead = 0
  loop {
    is_left = left_lead <= 0
    c = (if is_left { left.get(left_size) } else { right.get(right_size) })
      else panic("the two skeletons have the same characters")
    if is_left { left_size += 1 } else { right_size += 1 }

    for part in @reduce([c]) {
      edit count = surplus.get_or_insert(part, 0)
      if is_left {
        count += 1
        left_lead += 1
      } else {
        count -= 1
        left_lead -= 1
      }

      if count == 0 { surplus.swap_remove(part) }
    }

    if surplus.is_empty() { return (left_size, right_size) }
  }
}
