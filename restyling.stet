// Lets a member change their capitals, or how their accents are typed, and keep their place.

part of lookalike

// What came of restyling a member. It's the first of these that applies, and only the last one
// changes the register.
pub type Restyling =
  // Finding the new spelling gives nobody.
  | no_such_member
  // The new spelling has nothing visible.
  | blank
  // It collides with these other members, oldest first.
  | looks_like(List<Collision>)
  // This is the earliest reserved name that it collides with, and that the member doesn't already.
  | reserved(Collision)
  // It mixes scripts. The places are in the new spelling.
  | mixed(Mixing)
  // It's done, and this is the spelling that the member had.
  | restyled(Text)

// The text goes after the new spelling, as in "{name} {restyling}".
pub Restyling is Shown {
  fn text(self) -> Text {
    match self {
      :no_such_member => "is no member's name"
      :blank => "{Answer.blank}"
      :looks_like(collisions) => "{Answer.looks_like(collisions)}"
      :reserved(collision) => "{Answer.reserved(collision)}"
      :mixed(mixing) => "{Answer.mixed(mixing)}"
      :restyled(former) => "replaces {quoted(former)}"
    }
  }
}

// Gives this spelling to the member that `find` would return, who keeps their place.
//
// The form as typed is new, so it's checked as a newcomer's would be. Only the member, and the
// reserved names that they already collide with, don't count against it.
pub fn Register.restyle(edit self, name: Str) -> Restyling {
  member = @find(name) else return :no_such_member
  if member == name { return :restyled(member) }

  keys = @table.keys_of(name)
  if @objection_to(name, keys, member) is some(objection) { return objection }
  @member_roll.replace(member, name, keys)
  :restyled(member)
}

// Says why the member can't have this spelling, or returns none if they can.
fn Register.objection_to(self, name: Str, keys: [Text], member: Str) -> Restyling? {
  if keys[0] == "" { return :blank }

  // No two members share a key, so the first with each key is the only one.
  others = @member_roll.firsts_with(keys).filter(other => other != member)
  if not others.is_empty() {
    return :looks_like(others.map(other => @explained(name, other)))
  }

  // The other three forms are made from the small form, so the member has their keys already.
  if @reserved_roll.first_with_but(keys[0], @table.keys_of(member)) is some(reserved) {
    return :reserved(@explained(name, reserved))
  }

  :mixed(try @scripts.mixing(name))
}
