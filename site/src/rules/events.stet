// What can happen on the way. The narrator puts these into words.
import ./by_laws { ByLaw }
import ./obstacles { Obstacle }
import ./people { Person }
import ./places { Place }
import ./questions { Pair, Road }
import ./voting { Tally }

pub type Parting = errand_done | promise_broken | outvoted(losses: Int)

pub type Event =
  | set_out
  | blocked(Obstacle, is_short_of_legs: Bool)
  | voted(Tally)
  | joined(Person, is_only_guest: Bool)
  | cleared(Obstacle)
  | delayed(Obstacle, minutes: Int)
  | reached(Place)
  | stopped_at(Place)
  | passed_by(Place)
  | ran_errand(Person)
  | parted(Person, Parting)
  | moved(ByLaw)
  | adopted(ByLaw)
  | rejected(ByLaw)
  | lapsed(ByLaw)
  | promised_in_writing(List<Person>)
  | came_to_fork(Pair<Road>)
  | turned(Road, is_under_sail: Bool)
  | dusk_fell
  | arrived

// The news is what the dragon did, what became of its guests, and what it found next. So a stop can
// only be told in the first part, and an errand or a parting in the second.
pub proof fn news_has_three_parts(news: [Event], deeds: [Event], fates: [Event], finds: [Event]) {
  require identical(news, deeds + fates + finds)
  require every event in deeds { event is not :ran_errand(_) | :parted(_, _) }
  require every event in fates { event is :ran_errand(_) | :parted(_, _) }
  require every event in finds { event is not :stopped_at(_) | :ran_errand(_) | :parted(_, _) }
  claim every place: Place {
    news.has(:stopped_at(place)) == deeds.has(:stopped_at(place))
  }

  claim every person: Person {
    news.count(event => event is :ran_errand(who) and who == person)
      == fates.count(event => event is :ran_errand(who) and who == person)
  }

  claim every person: Person {
    news.has(:ran_errand(person)) == fates.has(:ran_errand(person))
  }

  claim every person: Person {
    every why: Parting {
      news.has(:parted(person, why)) == fates.has(:parted(person, why))
    }
  }
}
