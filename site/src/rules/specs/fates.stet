// What a vote should do to each guest, for the claims. None of this is built into the page.
import ../by_laws { ByLaw }
import ../dragon { Dragon, Errand, Guest }
import ../events { Event, Parting }
import ../people { Person }
import ../questions { Question }
import ../voting { Tally }
import ./honor { errand_in_writing, in_writing, is_held, is_honored }

// An errand is run if the dragon stops there, and missed if it's ruled out. Until then it stays as
// it was, promised or not.
pub spec fn errand_after(guest: Guest, question: Question, tally: Tally) -> Errand {
  if guest.errand is :done | :missed { return guest.errand }
  if question is :adventure(stop)
      and guest.person.errand == stop.place
      and tally.winner() == :left {
    return :done
  }

  if question.rules_out(tally.winner(), guest.person.errand) { :missed } else { guest.errand }
}

spec fn runs_errand(guest: Guest, question: Question, tally: Tally) -> Bool {
  guest.errand != :done and errand_after(guest, question, tally) == :done
}

pub spec fn losses_after(guest: Guest, question: Question, tally: Tally) -> Int {
  has_lost = tally.ballot_of(:guest(guest.person))?.side != tally.winner()
  if has_lost and not runs_errand(guest, question, tally) { guest.losses + 1 } else { 0 }
}

// These are the only three ways to leave.
pub spec fn parting_after(
  guest: Guest,
  question: Question,
  tally: Tally,
  by_laws: [ByLaw],
) -> Parting? {
  is_show = by_laws.has(:show_goes_on)
  if runs_errand(guest, question, tally) and guest.person.gets_off() and not is_show {
    return Parting.errand_done
  }

  if guest.errand == :promised {
    if errand_after(guest, question, tally) == :missed { Parting.promise_broken } else { none }
  } else {
    losses = losses_after(guest, question, tally)
    is_fed_up = not by_laws.has(:second_helpings) and losses >= if is_show { 2 } else { 3 }

    // A proof's numbers have no limit, and a parting's does.
    if is_fed_up and losses <= Int.max_value() { Parting.outvoted(losses) } else { none }
  }
}

// Someone who voted is inside afterward just if their fate has no parting, and the events tell that
// fate. Nothing happens to anyone else. Their fate follows `by_laws`, and then the lawyers'
// promises follow `by_laws_after`.
pub spec fn is_settled(
  person: Person,
  before: Guest?,
  after: Guest?,
  events: [Event],
  question: Question,
  tally: Tally,
  by_laws: [ByLaw],
  by_laws_after: [ByLaw],
) -> Bool {
  if before is some(guest) and tally.ballot_of(:guest(person)) is not none {
    parting = parting_after(guest, question, tally, by_laws)
    is_told(person, runs_errand(guest, question, tally), parting, events) and match after {
      none => parting is not none
      some(stayer) => parting is none
        and stayer.errand
          == errand_in_writing(person, errand_after(guest, question, tally), by_laws_after)
        and stayer.losses == losses_after(guest, question, tally)
    }
  } else {
    after == before and is_told(person, false, none, events)
  }
}

pub spec fn is_told(
  person: Person,
  has_run_errand: Bool,
  parting: Parting?,
  events: [Event],
) -> Bool {
  events.count(event => event is :ran_errand(who) and who == person)
      == (if has_run_errand { 1 } else { 0 })
    and every why: Parting { events.has(:parted(person, why)) == (parting == why) }
}

// The lawyers' promises change nothing else about anyone's fate, so every promise is still honored.
pub proof fn writing_comes_last(
  before: Dragon,
  stayers: Dragon,
  after: Dragon,
  events: [Event],
  question: Question,
  tally: Tally,
  by_laws: [ByLaw],
  by_laws_after: [ByLaw],
) {
  require every person: Person {
    (tally.ballot_of(:guest(person)) is not none) == before.has(:guest(person))
  }

  require every person: Person {
    after.guest(person) == in_writing(stayers.guest(person), by_laws_after)
  }

  require every person: Person {
    if before.guest(person) is some(guest) {
      is_settled(person, guest, stayers.guest(person), events, question, tally, by_laws, [])
    } else {
      not events.has(:parted(person, :promise_broken)) and not is_held(stayers, person)
    }
  }

  claim every person: Person {
    if before.guest(person) is some(guest) {
      is_settled(
        person,
        guest,
        after.guest(person),
        events,
        question,
        tally,
        by_laws,
        by_laws_after,
      )
    }
  }

  claim every person: Person {
    is_honored(person, before, after, events, question, tally, by_laws_after)
  }
}
