// The checks that a name has to pass, whether it's a newcomer's or a member's new spelling.
//
// Here `member` is the one who's restyling, and is none for a newcomer. It makes two differences:
// the name may collide with that member, and with the reserved names that they already do.

part of lookalike

// The cases that an `Answer` and a `Restyling` share, which are described there.
type Refusal =
  | blank
  | looks_like(List<Collision>)
  | reserved(Collision)
  | mixed(Mixing)
  | hides(Hidden)

// Gives the first reason to refuse the name, or none if there's none.
fn Register.refusal(self, name: Str, keyed: KeyedName, member: Str?) -> Refusal? {
  proved require @table.keyed(name) returns _ and keyed == @table.keyed(name)
  proved require if member is some(present) {
    @is_member(present) and small_form(present) == small_form(name)
  }

  claim @is_right_refusal(member, name, result)
  claim if member is none { (result is none) == @admits(name) }

  if keyed.typed_key() == "" { return :blank }

  rivals = @rivals_of(name, keyed, member)
  if not rivals.is_empty() {
    prove @is_rival(member, name, rivals[0])
    collisions = rivals.map(rival => @explained(keyed, rival))
    return :looks_like(collisions)
  }

  if @reserved_against(keyed, member) is some(reserved) {
    return :reserved(@explained(keyed, reserved))
  }

  if @scripts.mixing(name) is some(mixing) { return :mixed(mixing) }
  if @table.first_hidden(name) is some(hidden) { return :hides(hidden) }
  none
}

// The other members that this name collides with, oldest first. `_name` is only for claims.
fn Register.rivals_of(self, _name: Str, keyed: KeyedName, member: Str?) -> List<Text> {
  proved require @table.keyed(_name) returns _ and keyed == @table.keyed(_name)
  claim every rival in result { @is_rival(member, _name, rival) }
  claim every other: Text {
    if @is_rival(member, _name, other) { result.has(other) }
  }

  // No two members share a key, so the first with each key is the only one.
  var rivals = @member_roll.firsts_with(keyed.keys)
  prove every rival in rivals { @is_member(rival) and @collides(_name, rival) }
  prove every other: Text {
    if @is_member(other) and @collides(_name, other) { rivals.has(other) }
  }

  rivals.retain(rival => rival != member)
  rivals
}

// The earliest reserved name that stands in the way of this name.
fn Register.reserved_against(self, keyed: KeyedName, member: Str?) -> Text? {
  present = member else return @reservations.roll.firsts_with(keyed.keys).first()

  // The other three forms are made from the small form, so the member has their keys already.
  @reservations.first_with_but(keyed.typed_key(), @table.keyed(present).keys)
}

fn Register.explained(self, newcomer: KeyedName, name: Str) -> Collision {
  claim result.name == name and result.joins_up()

  @table.collision(newcomer, name) else panic("names that share a key collide")
}

// The refusal's reason is true of the name, and no earlier reason is. If it's none, no reason is.
spec fn Register.is_right_refusal(self, member: Str?, name: Str, refusal: Refusal?) -> Bool {
  (refusal is some(:blank)) == @is_blank(name) and match refusal {
    some(:blank) => true
    some(:looks_like(collisions)) => not collisions.is_empty()
      and (every collision in collisions {
        @is_rival(member, name, collision.name) and collision.joins_up()
      })
      and every other: Text {
        if @is_rival(member, name, other) {
          any collision in collisions { collision.name == other }
        }
      }
    some(:reserved(collision)) => @has_no_rival(member, name)
      and @is_reserved(collision.name)
      and @collides(name, collision.name)
      and (if member is some(present) { not @collides(present, collision.name) })
      and collision.joins_up()
    some(:mixed(mixing)) => @is_available(member, name) and @scripts.mixing(name) == mixing
    some(:hides(hidden)) => @is_available(member, name)
      and not @scripts.is_mixed(name)
      and @table.is_first_hidden(name, hidden)
    none => @is_available(member, name) and not @scripts.is_mixed(name) and not @hides(name)
  }
}

// A rival is any other member that the name collides with.
spec fn Register.is_rival(self, member: Str?, name: Str, other: Str) -> Bool {
  @is_member(other) and other != member and @collides(name, other)
}

spec fn Register.has_no_rival(self, member: Str?, name: Str) -> Bool {
  every other: Text {
    if @is_member(other) and other != member { not @collides(name, other) }
  }
}

// Nobody else has the name. For a member, this leaves out that no reserved name was missed.
spec fn Register.is_available(self, member: Str?, name: Str) -> Bool {
  @has_no_rival(member, name) and (member is not none or @is_unlike_reserved(name))
}
