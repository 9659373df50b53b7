// Compares a register with a slow model that keeps two lists, and compares every two names.
import lookalike { Answer, Collision, Hidden, Pair, Register, Restyling, Scripts, Table }
import random
import unicode
import ./sample { restored, usual_pairs, usual_scripts }

type Model { table: Table, scripts: Scripts, members: List<Text> = [], reserved: List<Text> = [] }

fn Model.new(pairs: [Pair], take scripts: Scripts) -> Model {
  Model { table: Table.new(pairs.map(pair => (unicode.nfd(pair.0), unicode.nfd(pair.1)))), scripts }
}

fn forms(name: Str) -> List<Text> {
  small = unicode.nfd(unicode.fold_full(unicode.nfd(name)))
  var first_capital = ""
  for at, c in small.char_list() {
    first_capital.add(if at == 0 { unicode.upper("{c}") } else { "{c}" })
  }

  texts: List<Text> = [name, small, unicode.upper(small), first_capital]
  texts.map(text => unicode.nfd(text))
}

// These are all the accents that the names below can have.
fn is_accent(c: Char) -> Bool {
  c is '\u{301}' | '\u{302}' | '\u{323}' | '\u{345}' | '\u{64e}'
}

fn Model.key(self, text: Str) -> Text {
  skeleton = @table.skeleton(unicode.nfd(text)).char_list()
  runs = skeleton.chunks_by(c => is_accent(c))
  Text.from_chars(runs.flat_map(run => if is_accent(run[0]) { run.sorted() } else { copy run }))
}

// Its pieces are empty where the table has none.
fn Model.collision(self, newcomer: Str, name: Str) -> Collision? {
  for left in forms(newcomer) {
    for right in forms(name) {
      if @key(left) == @key(right) {
        return Collision { name, forms: (left, right), pieces: @table.explain(left, right) else [] }
      }
    }
  }

  none
}

fn Model.find(self, name: Str) -> Text? {
  @members.first_where(member => forms(member)[1] == forms(name)[1])
}

const direction_changers =
  "\u{61c}\u{200e}\u{200f}\u{202a}\u{202b}\u{202c}\u{202d}\u{202e}\u{2066}\u{2067}\u{2068}\u{2069}"

fn Model.hidden(self, name: Str) -> Hidden? {
  for (at, c) in unicode.char_indices(name) {
    if direction_changers.contains("{c}") { return Hidden { at, char: c } }
    if @key("{c}") == "" { continue }
    if unicode.category(c).label == "Cc" or unicode.is_default_ignorable(c) {
      return Hidden { at, char: c }
    }

    if c.is_space() and (@is_padding(name[..at]) or @is_padding(name[at..])) {
      return Hidden { at, char: c }
    }
  }

  none
}

fn Model.is_padding(self, text: Str) -> Bool {
  text.char_list().all(c => c.is_space() or @key("{c}") == "")
}

fn Model.ask(self, name: Str) -> Answer {
  if @key(name) == "" { return :blank }
  if @find(name) is some(member) { return :taken(member) }
  collisions = @members.filter_map(member => @collision(name, member))
  if not collisions.is_empty() { return :looks_like(collisions) }
  for reserved in @reserved {
    if @collision(name, reserved) is some(collision) { return :reserved(collision) }
  }

  if @scripts.mixing(name) is some(mixing) { return :mixed(mixing) }
  if @hidden(name) is some(hidden) { :hides(hidden) } else { :welcome }
}

// Signs the name up, and checks the answer that the register gave it.
fn Model.sign_up(edit self, name: Str, given: Answer) {
  comparable: Answer = match given {
    :looks_like(collisions) => :looks_like(collisions.map(each => @checked(each)))
    :reserved(collision) => :reserved(@checked(collision))
    else => given
  }

  expect comparable == @ask(name)
  if given is :welcome { @members.push(name) }
}

fn Model.restyling(self, name: Str) -> Restyling {
  member = @find(name) else return :no_such_member
  if @key(name) == "" { return :blank }
  others = @members.filter(other => other != member)
  collisions = others.filter_map(other => @collision(name, other))
  if not collisions.is_empty() { return :looks_like(collisions) }
  for reserved in @reserved {
    if @collision(member, reserved) is not none { continue }
    if @collision(name, reserved) is some(collision) { return :reserved(collision) }
  }

  if @scripts.mixing(name) is some(mixing) { return :mixed(mixing) }
  if @hidden(name) is some(hidden) { :hides(hidden) } else { :restyled(member) }
}

// Restyles a member, and checks what the register said of it.
fn Model.restyle(edit self, name: Str, given: Restyling) {
  comparable: Restyling = match given {
    :looks_like(collisions) => :looks_like(collisions.map(each => @checked(each)))
    :reserved(collision) => :reserved(@checked(collision))
    else => given
  }

  expect comparable == @restyling(name)
  if given is :restyled(former) {
    for edit member in @members {
      if member == former { member = name }
    }
  }
}

// Checks a collision's pieces, and then drops any that aren't the table's.
fn Model.checked(self, collision: Collision) -> Collision {
  (left, right) = collision.forms
  expect collision.pieces.map(piece => piece.left).join("") == left
  expect collision.pieces.map(piece => piece.right).join("") == right
  expect collision.pieces.all(piece => @key(piece.left) == @key(piece.right))
  if @table.clashes(left, right) { collision } else { Collision { ..collision, pieces: [] } }
}

// Each part of a name comes from one of these groups, so that names often collide.
const groups: List<List<Text>> = [
  ["i", "I", "l", "L", "1", "ı"],
  ["a", "A", "\u{430}", "\u{410}", "\u{200b}"],
  ["m", "M", "rn", "RN", "ß", "ss"],
  ["\u{e9}", "E\u{323}\u{301}", "e\u{301}\u{200b}\u{323}", "\u{345}", "\u{200b}"],
  ["\u{1ebf}", "\u{ea}\u{64e}", "\u{e9}\u{302}", "\u{301}", "\u{302}"],
  ["i", "I", "\u{202e}", " ", " i", "I\u{2000}", "\t"],
]

fn any_name(edit rng: random.Rng) -> Text {
  var name = ""
  for _ in 0..=rng.below(2) {
    group = groups[rng.below(groups.size)]
    name.add(group[rng.below(group.size)])
  }

  name
}

// Half of the time, it's one of the names.
fn likely_name(edit rng: random.Rng, names: [Text]) -> Text {
  if rng.below(2) == 0 and rng.choice(names) is some(name) { name } else { any_name(edit rng) }
}

// Each character is left alone, or put in capitals or in small letters.
fn recased(edit rng: random.Rng, name: Str) -> Text {
  var text = ""
  for c in name.chars {
    text.add(match rng.below(3) {
      0 => "{c}"
      1 => unicode.upper("{c}")
      else => unicode.fold_full("{c}")
    })
  }

  text
}

fn any_rules(edit rng: random.Rng) -> (List<Pair>, Scripts) {
  pairs = (
    usual_pairs
      + [("L", "\u{c9}"), ("ı", ""), ("\u{202e}", ""), ("\u{2002}", ""), ("\u{301}", "\u{64e}")]
  ).filter(_ => rng.below(3) > 0)
  (pairs, if rng.below(2) == 0 { usual_scripts() } else { usual_scripts([["Latin", "Cyrillic"]]) })
}

fn move(edit register: Register, edit model: Model, pairs: [Pair], scripts: Scripts) {
  (moved, report) = register.moved_to(pairs, scripts)
  var next = Model.new(pairs, scripts)
  for name in model.members {
    next.sign_up(name, report.first_where(member => member.name == name)?.answer else :welcome)
  }

  turned_away = model.members.filter(name => not next.members.has(name))
  expect report.map(member => member.name) == turned_away
  for name in model.reserved + turned_away { next.reserved.push_unique(name) }

  // Restoring under the new rules comes to the same thing.
  (fresh, refused) = restored(model.members, model.reserved, pairs, scripts)
  expect (fresh.members(), fresh.reserved(), refused) == (next.members, next.reserved, report)
  register = moved
  model = next
}

test "a register agrees with the model, and its members never collide" (seed: u32) {
  var rng = random.new(seed)
  var rules = any_rules(edit rng)
  var register = Register.new(rules.0, rules.1), model = Model.new(rules.0, rules.1)
  for _ in 0..72 {
    match rng.below(24) {
      0 => {
        rules = any_rules(edit rng)
        move(edit register, edit model, rules.0, rules.1)
      }
      1 => {
        (fresh, report) = restored(register.members(), register.reserved(), rules.0, rules.1)
        expect report.is_empty()
        register = fresh
      }
      2..=4 => {
        name = likely_name(edit rng, model.members)
        member = model.find(name)
        expect register.find(name) == member and register.remove(name) == member
        model.members.retain(each => each != member)
      }
      5..=7 => {
        name = any_name(edit rng)
        register.reserve(name)
        model.reserved.push_unique(name)
      }
      8..=9 => {
        name = likely_name(edit rng, model.reserved)
        expect register.release(name) == model.reserved.has(name)
        model.reserved.retain(each => each != name)
      }
      10..=13 => {
        member = likely_name(edit rng, model.members)
        name = recased(edit rng, member)
        model.restyle(name, register.restyle(name))
      }
      else => {
        name = any_name(edit rng)
        asked = register.ask(name)
        expect register.sign_up(name) == asked
        model.sign_up(name, asked)
      }
    }

    expect register.members() == model.members and register.reserved() == model.reserved
  }

  members = register.members()
  for at, member in members {
    expect model.key(member) != "" and not model.scripts.is_mixed(member)
    expect model.hidden(member) is none
    expect members[..at].all(older => model.collision(member, older) is none)
  }
}

// These names often collide only as they're typed, which is what a restyle changes.
fn crowded_name(edit rng: random.Rng) -> Text {
  letters = ["i", "I", "l", "L", "1"]
  "aB" + letters[rng.below(letters.size)] + letters[rng.below(letters.size)]
}

test "restyling agrees with the model among names that nearly collide" {
  var outcomes = List<Restyling>()
  for seed in 0..100 {
    var rng = random.new(u32(seed))
    var register = Register.new(usual_pairs, usual_scripts())
    var model = Model.new(usual_pairs, usual_scripts())
    for _ in 0..4 {
      name = crowded_name(edit rng).lower_ascii()
      model.sign_up(name, register.sign_up(name))
    }

    for _ in 0..40 {
      name = crowded_name(edit rng)
      match rng.below(4) {
        0 => {
          register.reserve(name)
          model.reserved.push_unique(name)
        }
        1 => {
          _ = register.release(name)
          model.reserved.retain(each => each != name)
        }
        else => {
          member = rng.choice(model.members) else panic("the first name was welcome")
          spelling = recased(edit rng, member)
          restyling = register.restyle(spelling)
          model.restyle(spelling, restyling)
          outcomes.push(restyling)
        }
      }

      expect register.members() == model.members and register.reserved() == model.reserved
    }
  }

  expect outcomes.count(each => each is :looks_like(_)) >= 100
  expect outcomes.count(each => each is :reserved(_)) >= 100
}
