// Who is inside the dragon, and the legs that it stands on.
import ./people { Folk, Person }

// The head is the player, and never leaves.
pub type Member = head | guest(Person)

pub type Errand = wanted | promised | done | missed

pub data Guest {
  key person: Person,
  errand: Errand = :wanted,
  // This counts the votes that they've lost since they last won one, or had their errand run.
  losses: Int = 0,
}

// The guests are in the order that they joined, and nobody is inside twice.
pub type Dragon { pub readonly guests: List<Guest> }
  claim every person: Person { @guests.count(guest => guest.person == person) <= 1 }

pub type Foot = left | right

// `position` counts back from the head, which is 0.
pub data Leg { owner: Member, position: Int, foot: Foot }

pub fn Dragon.new() -> Dragon {
  claim result.guests.is_empty()

  Dragon { guests: [] }
}

pub fn Dragon.size(self) -> Int { @guests.size + 1 }

pub fn Dragon.has(self, member: Member) -> Bool {
  match member {
    :head => true
    :guest(person) => @guests.any(guest => guest.person == person)
  }
}

pub fn Dragon.guest(self, person: Person) -> Guest? {
  claim (result is not none) == @has(:guest(person))
  claim if result is some(found) { found.person == person and @guests.has(found) }
  claim every guest in @guests {
    if guest.person == person { result == guest }
  }

  @guests.first_where(guest => guest.person == person)
}

pub fn headcount(dragon: Dragon, folk: Folk) -> Int {
  dragon.guests.count(guest => guest.person.folk == folk)
}

// Lists everyone inside, from the head to the tail.
pub fn Dragon.members(self) -> List<Member> {
  claim result.size == @size()
  claim every member: Member {
    result.count(other => other == member) == if @has(member) { 1 } else { 0 }
  }

  var members: List<Member> = [:head]
  for guest in @guests { members.push(:guest(guest.person)) }
  members
}

// The picture draws these legs, and the obstacles count them.
pub fn Dragon.legs(self) -> List<Leg> {
  claim result.size == 2 * @size()
  claim every member: Member {
    every foot: Foot {
      result.count(leg => leg.owner == member and leg.foot == foot)
        == if @has(member) { 1 } else { 0 }
    }
  }

  var legs = List<Leg>()
  members = @members()
  for position, owner in members {
    invariant every member: Member {
      every foot: Foot {
        legs.count(leg => leg.owner == member and leg.foot == foot)
          == members[..position].count(other => other == member)
      }
    }

    legs.push(Leg { owner, position, foot: :left })
    legs.push(Leg { owner, position, foot: :right })
  }

  legs
}

pub fn Dragon.admit(edit self, person: Person) {
  claim @has(:guest(person))
  claim if not old @has(:guest(person)) { @guests == old @guests + [Guest { person }] }
  claim @guest(person) == (old @guest(person) else Guest { person })
  claim every other: Person { other == person or @guest(other) == old @guest(other) }

  if not @has(:guest(person)) { @guests.push(Guest { person }) }
}

pub fn Dragon.let_out(edit self, person: Person) {
  claim not @has(:guest(person))
  claim @guests == (old @guests).filter(guest => guest.person != person)
  claim every other: Person { other == person or @guest(other) == old @guest(other) }

  @guests.retain(guest => guest.person != person)
}

// Replaces what's known of a guest who is inside.
pub fn Dragon.update(edit self, changed: Guest) {
  claim @size() == old @size()
  claim every folk: Folk { headcount(self, folk) == headcount(old self, folk) }
  claim @guest(changed.person)
    == if old @has(:guest(changed.person)) { some(changed) } else { none }
  claim every other: Person {
    other == changed.person or @guest(other) == old @guest(other)
  }

  position = @guests.find_where(guest => guest.person == changed.person) else return
  @guests[position] = changed
}
