// Lets a member change their capitals, or how their accents are typed, and keep their place.

part of lookalike

// What came of restyling a member. It's the first of these that applies, and only the last one
// changes the register.
pub type Restyling =
  // Finding the new spelling gives nobody.
  | no_such_member
  // The new spelling has nothing visible.
  | blank
  // It collides with these other members, oldest first.
  | looks_like(List<Collision>)
  // This is the earliest reserved name that it collides with, and that the member doesn't already.
  | reserved(Collision)
  // It mixes scripts. The places are in the new spelling.
  | mixed(Mixing)
  // This is the first character that it hides. The place is in the new spelling.
  | hides(Hidden)
  // It's done, and this is the spelling that the member had.
  | restyled(Text)

// The text goes after the new spelling, as in "{name} {restyling}".
pub Restyling is Shown {
  fn text(self) -> Text {
    match self {
      :no_such_member => "is no member's name"
      :blank => "{Answer.blank}"
      :looks_like(collisions) => "{Answer.looks_like(collisions)}"
      :reserved(collision) => "{Answer.reserved(collision)}"
      :mixed(mixing) => "{Answer.mixed(mixing)}"
      :hides(hidden) => "{Answer.hides(hidden)}"
      :restyled(former) => "replaces {quoted(former)}"
    }
  }
}

// Gives this spelling to the member that `find` would return, who keeps their place.
//
// The form as typed is new, so it's checked as a newcomer's would be. Only the member, and the
// reserved names that they already collide with, don't count against it.
pub fn Register.restyle(edit self, name: Str) -> Restyling {
  claim (result is :no_such_member) == ((old self).find(name) is none)
  claim if (old self).find(name) is some(member) { (old self).is_due_to(member, name, result) }
  claim identical(self, Register { ..old self, member_roll: @member_roll })
  claim if result is not :restyled(_) or (old self).is_member(name) { identical(self, old self) }
  claim if (old self).is_member(name) { result is :restyled(former) and former == name }

  // The new spelling takes the old one's place, and every other member keeps theirs.
  claim if result is :restyled(former) {
    @place_of(name) == (old self).place_of(former) and every other: Text {
      if other != name {
        @place_of(other) == if other == former { none } else { (old self).place_of(other) }
      }
    }
  }

  member = @find(name) else return :no_such_member
  if member == name { return :restyled(member) }

  keys = @table.keys_of(name)
  if @objection_to(name, keys, member) is some(objection) { return objection }
  @member_roll.replace(member, name, keys)
  :restyled(member)
}

// Says why the member can't have this spelling, or returns none if they can.
fn Register.objection_to(self, name: Str, keys: [Text], member: Str) -> Restyling? {
  proved require @table.keys_of(name) returns _ and keys == @table.keys_of(name)
  proved require @is_member(member) and small_form(member) == small_form(name)
  claim if result is some(objection) {
    @is_due_to(member, name, objection)
  } else {
    @is_due_to(member, name, :restyled(member))
  }

  claim result is not some(:restyled(_))

  if keys[0] == "" { return :blank }

  // No two members share a key, so the first with each key is the only one.
  others = @member_roll.firsts_with(keys).filter(other => other != member)
  prove every other: Text {
    if @is_member(other) and other != member and @collides(name, other) { others.has(other) }
  }

  if not others.is_empty() {
    collisions = others.map(other => @explained(name, other))
    prove every at, other in others { collisions[at].name == other }
    return :looks_like(collisions)
  }

  // The other three forms are made from the small form, so the member has their keys already.
  if @reserved_roll.first_with_but(keys[0], @table.keys_of(member)) is some(reserved) {
    return :reserved(@explained(name, reserved))
  }

  if @scripts.mixing(name) is some(mixing) { return :mixed(mixing) }
  :hides(try @table.first_hidden(name))
}

// An older member has a lower place. It's none for anyone else.
pub spec fn Register.place_of(self, name: Str) -> Int? { @member_roll.place_of(name) }

pub spec fn Register.is_unlike_others(self, member: Str, name: Str) -> Bool {
  every other: Text {
    if @is_member(other) and other != member { not @collides(name, other) }
  }
}

// The outcome's reason is true of the member's new spelling, and no earlier reason is. This leaves
// out that no reserved name was missed.
pub spec fn Register.is_due_to(self, member: Str, name: Str, restyling: Restyling) -> Bool {
  (restyling is :blank) == @is_blank(name) and match restyling {
    :no_such_member => false
    :blank => true
    :looks_like(collisions) => not collisions.is_empty()
      and (every collision in collisions {
        @is_member(collision.name)
          and collision.name != member
          and @collides(name, collision.name)
          and collision.joins_up()
      })
      and every other: Text {
        if @is_member(other) and other != member and @collides(name, other) {
          any collision in collisions { collision.name == other }
        }
      }
    :reserved(collision) => @is_unlike_others(member, name)
      and @is_reserved(collision.name)
      and @collides(name, collision.name)
      and not @collides(member, collision.name)
      and collision.joins_up()
    :mixed(mixing) => @is_unlike_others(member, name) and @scripts.mixing(name) == mixing
    :hides(hidden) => @is_unlike_others(member, name)
      and not @scripts.is_mixed(name)
      and @table.is_first_hidden(name, hidden)
    :restyled(former) => former == member
      and @is_unlike_others(member, name)
      and not @scripts.is_mixed(name)
      and not @hides(name)
  }
}
