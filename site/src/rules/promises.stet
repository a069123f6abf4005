// What a promise means, for the claims of `Parade.play`. None of this is built into the page.
import ./aftermath { is_settled }
import ./dragon { Dragon }
import ./events { Event }
import ./people { Person }
import ./questions { Question }
import ./voting { Tally }

pub spec fn is_held(dragon: Dragon, person: Person) -> Bool {
  dragon.guest(person) is some(guest) and guest.errand == :promised
}

// Says what becomes of someone's promise as the dragon acts on a count.
pub spec fn is_honored(
  person: Person,
  before: Dragon,
  after: Dragon,
  news: [Event],
  question: Question,
  count: Tally,
) -> Bool {
  has_walked_out = news.has(:parted(person, :promise_broken))
  is_stopping_there =
    question is :adventure(place) and person.errand == place and count.winner() == :left
  if not is_held(before, person) {
    not is_held(after, person) and not has_walked_out
  } else if question.rules_out(count.winner(), person.errand) {
    has_walked_out and not after.has(:guest(person))
  } else if is_stopping_there {
    news.has(:ran_errand(person)) and not is_held(after, person) and not has_walked_out
  } else {
    is_held(after, person) and not has_walked_out
  }
}

// Settling a count honors the promise of anyone who had a ballot in it.
pub proof fn settling_honors(
  person: Person,
  before: Dragon,
  after: Dragon,
  events: [Event],
  question: Question,
  count: Tally,
) {
  require is_settled(person, before.guest(person), after.guest(person), events, question, count)
  require count.ballot_of(:guest(person)) is not none or not is_held(before, person)
  claim is_honored(person, before, after, events, question, count)

  prove events.has(:ran_errand(person))
    == (events.count(event => event is :ran_errand(who) and who == person) > 0)
}
