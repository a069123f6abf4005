// What a promise means, for the claims of `Parade.play`. None of this is built into the page.
import ./dragon { Dragon }
import ./events { Event }
import ./people { Person }
import ./questions { Question }
import ./voting { Tally }

pub spec fn is_held(dragon: Dragon, person: Person) -> Bool {
  dragon.guest(person) is some(guest) and guest.errand == :promised
}

// Says what becomes of someone's promise as the dragon acts on a count.
pub spec fn is_honored(
  person: Person,
  before: Dragon,
  after: Dragon,
  news: [Event],
  question: Question,
  count: Tally,
) -> Bool {
  has_walked_out = news.has(:parted(person, :promise_broken))
  is_stopping_there =
    question is :adventure(stop) and person.errand == stop.place and count.winner() == :left
  if not is_held(before, person) {
    not is_held(after, person) and not has_walked_out
  } else if question.rules_out(count.winner(), person.errand) {
    has_walked_out and not after.has(:guest(person))
  } else if is_stopping_there {
    news.has(:ran_errand(person)) and not is_held(after, person) and not has_walked_out
  } else {
    is_held(after, person) and not has_walked_out
  }
}
