// What a promise means, for the claims of `Parade.play`. None of this is built into the page.
import ../by_laws { ByLaw }
import ../dragon { Dragon, Errand, Guest }
import ../events { Event }
import ../people { Person }
import ../questions { Question }
import ../voting { Tally }

pub spec fn is_held(dragon: Dragon, person: Person) -> Bool {
  dragon.guest(person) is some(guest) and guest.errand == :promised
}

// While the lawyers' by-law stands, an errand that's wanted on the way is promised.
pub spec fn errand_in_writing(person: Person, errand: Errand, by_laws: [ByLaw]) -> Errand {
  is_taken_down = by_laws.has(:in_writing) and errand == :wanted and person.errand is not none
  if is_taken_down { :promised } else { errand }
}

pub spec fn in_writing(guest: Guest?, by_laws: [ByLaw]) -> Guest? {
  inside = guest else return none
  Guest { ..inside, errand: errand_in_writing(inside.person, inside.errand, by_laws) }
}

// Says what becomes of someone's promise as the dragon acts on a count. Only the lawyers can make a
// new one then, and `meets_fates` and `takes_in` say to whom.
pub spec fn is_honored(
  person: Person,
  before: Dragon,
  after: Dragon,
  news: [Event],
  question: Question,
  count: Tally,
  by_laws_after: [ByLaw],
) -> Bool {
  has_walked_out = news.has(:parted(person, :promise_broken))
  is_stopping_there =
    question is :adventure(stop) and person.errand == stop.place and count.winner() == :left
  if not is_held(before, person) {
    (not is_held(after, person) or by_laws_after.has(:in_writing)) and not has_walked_out
  } else if question.rules_out(count.winner(), person.errand) {
    has_walked_out and not after.has(:guest(person))
  } else if is_stopping_there {
    news.has(:ran_errand(person)) and not is_held(after, person) and not has_walked_out
  } else {
    is_held(after, person) and not has_walked_out
  }
}
