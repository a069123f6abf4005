// What it means for the dragon to do as it has voted, for the claims of `Parade.play`. None of this
// is built into the page.
import ../by_laws { ByLaw }
import ../dragon { Guest }
import ../motions { has_two_inside }
import ../parade { Parade }
import ../people { Person }
import ../places { Place }
import ../questions { Question, Side }
import ./honor { in_writing }

// The dragon does what has won a vote, and nothing that hasn't.
pub spec fn obeys(before: Parade, after: Parade, question: Question, winner: Side) -> Bool {
  takes_in(before, after, question, winner)
    and (every place: Place {
      after.news().has(:stopped_at(place)) == stops_at(place, question, winner)
    })
    and after.minutes
      == before.minutes
        + minutes_for(before, question, winner)
        + (if after.step == :arrived { 10 } else { 0 })
    and (question is :turn(_) or after.route == before.route)
}

pub spec fn is_amended(before: Parade, after: Parade, question: Question, winner: Side) -> Bool {
  every by_law: ByLaw {
    is_moved = question == :motion(by_law)
    is_voted_in = before.by_laws.has(by_law) or (is_moved and winner == :left)
    after.moved.has(by_law) == (before.moved.has(by_law) or is_moved)
      and after.by_laws.has(by_law) == (is_voted_in and has_two_inside(by_law, after.dragon))
  }
}

pub spec fn stops_at(place: Place, question: Question, winner: Side) -> Bool {
  question is :adventure(stop) and stop.place == place and winner == :left
}

// Nobody gets in but the recruit, who has no promise but the lawyers'.
pub spec fn takes_in(before: Parade, after: Parade, question: Question, winner: Side) -> Bool {
  every person: Person {
    before.dragon.has(:guest(person))
      or after.dragon.guest(person) == in_writing(newcomer(person, question, winner), after.by_laws)
  }
}

// A recruit starts out with no lost votes. This gives none for anyone else.
pub spec fn newcomer(person: Person, question: Question, winner: Side) -> Guest? {
  if question is :recruit(bystanders) and bystanders.on(winner) == person {
    Guest { person }
  } else {
    none
  }
}

// An obstacle is tackled with the recruit's legs, and with those of anyone who is about to leave.
pub spec fn minutes_for(before: Parade, question: Question, winner: Side) -> Int {
  match question {
    :recruit(bystanders) => {
      members = before.dragon.size()
        + if before.dragon.has(:guest(bystanders.on(winner))) { 0 } else { 1 }
      10 * max(before.obstacle().legs / 2 - members, 0)
    }
    :turn(roads) => roads.on(winner).minutes
    :adventure(stop) => if winner == :left { stop.minutes } else { 0 }
    :motion(_) => 0
  }
}
