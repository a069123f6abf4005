// When a by-law is moved, begins and lapses.
import ./by_laws { ByLaw }
import ./dragon { Dragon, headcount }
import ./events { Event }
import ./parade { Parade }
import ./people { Person }

// It takes this many of a folk to move their by-law, and to keep it standing.
pub const quorum = 2

// Gives the by-law that has to be voted on before the dragon comes to a fork.
pub fn due_motion(dragon: Dragon, moved: [ByLaw]) -> ByLaw? {
  claim if result is some(by_law) { has_two_inside(by_law, dragon) and not moved.has(by_law) }
  claim if result is none {
    every by_law: ByLaw { moved.has(by_law) or not has_two_inside(by_law, dragon) }
  }

  ByLaw.all.first_where(by_law => not moved.has(by_law) and has_quorum(by_law, dragon))
}

// Gives the by-law that this recruit's folk could move with them inside, and not without.
pub fn by_law_brought_by(recruit: Person, parade: Parade) -> ByLaw? {
  has_fork_to_come = parade.block() < parade.town.forks.size
  if not has_fork_to_come or headcount(parade.dragon, recruit.folk) != quorum - 1 { return none }
  ByLaw.all.first_where(by_law => by_law.folk == recruit.folk and not parade.moved.has(by_law))
}

// Begins the by-law that has just been adopted, if any, and then lets those lapse that have too few
// of their folk inside. Returns what there is to tell about that.
pub fn amend(edit by_laws: List<ByLaw>, adopted: ByLaw?, dragon: Dragon) -> List<Event> {
  claim every by_law: ByLaw {
    by_laws.has(by_law)
      == ((old by_laws.has(by_law) or adopted == by_law) and has_two_inside(by_law, dragon))
  }

  claim every event in result { event is :lapsed(_) }

  if adopted is some(by_law) { by_laws.push(by_law) }
  spec voted_in = by_laws
  lapsed = by_laws.filter(by_law => not has_quorum(by_law, dragon))
  by_laws.retain(by_law => has_quorum(by_law, dragon))
  prove every by_law: ByLaw {
    by_laws.has(by_law) == (voted_in.has(by_law) and has_quorum(by_law, dragon))
  }

  lapsed.map(by_law => Event.lapsed(by_law))
}

fn has_quorum(by_law: ByLaw, dragon: Dragon) -> Bool {
  claim result == has_two_inside(by_law, dragon)

  headcount(dragon, by_law.folk) >= quorum
}

// This counts for itself, so that a slip in `headcount` would show.
pub spec fn has_two_inside(by_law: ByLaw, dragon: Dragon) -> Bool {
  dragon.guests.count(guest => guest.person.folk == by_law.folk) >= 2
}
