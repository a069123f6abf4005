// Makes every promise, the head's and the lawyers'. aftermath.stet keeps or breaks them.
import ./by_laws { ByLaw }
import ./dragon { Dragon, Guest, headcount }
import ./events { Event }
import ./motions { has_two_inside }
import ./people { Folk, Person }
import ./specs/honor { in_writing }

pub fn make_promise(edit dragon: Dragon, person: Person) {
  claim every by_law: ByLaw {
    has_two_inside(by_law, dragon) == has_two_inside(by_law, old dragon)
  }

  guest = dragon.guest(person) else panic("a promise is only offered to someone inside")
  dragon.update(Guest { ..guest, errand: :promised })
}

// Makes the lawyers' promises if their by-law stands, and returns what there is to tell about that.
pub fn promise_in_writing(edit dragon: Dragon, by_laws: [ByLaw]) -> List<Event> {
  claim every person: Person {
    dragon.guest(person) == in_writing(old dragon.guest(person), by_laws)
  }

  claim dragon.size() == old dragon.size()
  claim every by_law: ByLaw {
    has_two_inside(by_law, dragon) == has_two_inside(by_law, old dragon)
  }

  claim every event in result { event is :promised_in_writing(_) }

  if not by_laws.has(:in_writing) { return [] }
  promised = promise_every_errand(edit dragon)
  if promised.is_empty() { [] } else { [:promised_in_writing(promised)] }
}

// Promises every errand that's still wanted on the way, and returns whose they are.
fn promise_every_errand(edit dragon: Dragon) -> List<Person> {
  claim dragon.size() == old dragon.size()
  claim every folk: Folk { headcount(dragon, folk) == headcount(old dragon, folk) }
  claim every person: Person {
    dragon.guest(person) == match old dragon.guest(person) {
      some(guest) if is_hopeful(guest) => some(Guest { ..guest, errand: :promised })
      unchanged => unchanged
    }
  }

  hopefuls = dragon.guests.filter(is_hopeful).map(guest => guest.person)
  prove every person: Person {
    hopefuls.has(person) == (dragon.guest(person) is some(guest) and is_hopeful(guest))
  }

  for at, hopeful in hopefuls {
    invariant every person: Person {
      dragon.guest(person) == match old dragon.guest(person) {
        some(guest) if hopefuls[..at].has(person) => some(Guest { ..guest, errand: :promised })
        unchanged => unchanged
      }
    }

    make_promise(edit dragon, hopeful)
  }

  hopefuls
}

fn is_hopeful(guest: Guest) -> Bool { guest.errand == :wanted and guest.person.errand is not none }
