// Writes a name in the four forms that a register compares, and gives each form its key.

part of lookalike

// A name's forms, and the key of each in the same order. Two names collide if they share a key.
type KeyedName { forms: [Text; 4], keys: List<Text> } where keys.size == 4

fn KeyedName.typed_key(self) -> Str { @keys[0] }

fn KeyedName.small_key(self) -> Str { @keys[1] }

fn Table.keyed(self, name: Str) -> KeyedName {
  claim result.typed_key() == @key(unicode.nfd(name))
  claim result.small_key() == @key(small_form(name))

  forms = name_forms(name)
  keys: List<Text> = forms.map(form => @key(form))
  KeyedName { forms, keys }
}

fn small_form(name: Str) -> Text { unicode.nfd(unicode.fold_full(unicode.nfd(name))) }

// A name as typed, in small letters, in capitals and with a first capital, each in NFD.
fn name_forms(name: Str) -> [Text; 4] {
  small = small_form(name)
  initial = Text.from_chars(small.char_list().first_items(1))
  [
    unicode.nfd(name),
    small,
    unicode.nfd(unicode.upper(small)),
    unicode.nfd(unicode.upper(initial) + small.trim_prefix(initial)),
  ]
}

// Texts in NFD look alike if they have the same key. It ignores the order of the accents in a run,
// since NFD orders them by class, and an accent's look-alike may be of another class.
fn Table.key(self, form: Str) -> Text { with_accents_sorted(@reduce(form.char_list())) }
