// What a vote should do to each guest, for the claims. None of this is built into the page.
import ../by_laws { ByLaw }
import ../dragon { Dragon, Errand, Guest }
import ../events { Event, Parting }
import ../people { Person }
import ../questions { Question }
import ../voting { Tally }
import ./honor { errand_in_writing, in_writing, is_held, is_honored }

// A vote that has been counted, with the by-laws that stood when it was called.
pub spec data Vote { question: Question, tally: Tally, by_laws: [ByLaw] }

// An errand is run if the dragon stops there, and missed if it's ruled out. Until then it stays as
// it was, promised or not.
pub spec fn errand_after(guest: Guest, question: Question, tally: Tally) -> Errand {
  if guest.errand is :done | :missed { return guest.errand }
  if question is :adventure(stop)
      and guest.person.errand == stop.place
      and tally.winner() == :left {
    return :done
  }

  if question.rules_out(tally.winner(), guest.person.errand) { :missed } else { guest.errand }
}

spec fn runs_errand(guest: Guest, question: Question, tally: Tally) -> Bool {
  guest.errand != :done and errand_after(guest, question, tally) == :done
}

pub spec fn losses_after(guest: Guest, question: Question, tally: Tally) -> Int {
  has_lost = tally.ballot_of(:guest(guest.person))?.side != tally.winner()
  if has_lost and not runs_errand(guest, question, tally) { guest.losses + 1 } else { 0 }
}

// These are the only three ways to leave.
pub spec fn parting_after(
  guest: Guest,
  question: Question,
  tally: Tally,
  by_laws: [ByLaw],
) -> Parting? {
  is_show = by_laws.has(:show_goes_on)
  if runs_errand(guest, question, tally) and guest.person.gets_off() and not is_show {
    return Parting.errand_done
  }

  if guest.errand == :promised {
    if errand_after(guest, question, tally) == :missed { Parting.promise_broken } else { none }
  } else {
    losses = losses_after(guest, question, tally)
    is_fed_up = not by_laws.has(:second_helpings) and losses >= if is_show { 2 } else { 3 }

    // A proof's numbers have no limit, and a parting's does.
    if is_fed_up and losses <= Int.max_value() { Parting.outvoted(losses) } else { none }
  }
}

// A guest is still inside just if their fate has no parting, and then has their lost votes counted.
// The events tell that fate. This leaves out their errand, which the lawyers may go on to promise.
spec fn has_met_fate(guest: Guest, after: Guest?, vote: Vote, events: [Event]) -> Bool {
  Vote { question, tally, by_laws } = vote
  parting = parting_after(guest, question, tally, by_laws)
  is_told(guest.person, runs_errand(guest, question, tally), parting, events) and match after {
    none => parting is not none
    some(stayer) => parting is none and stayer.losses == losses_after(guest, question, tally)
  }
}

pub spec fn is_told(
  person: Person,
  has_run_errand: Bool,
  parting: Parting?,
  events: [Event],
) -> Bool {
  events.count(event => event is :ran_errand(who) and who == person)
      == (if has_run_errand { 1 } else { 0 })
    and every why: Parting { events.has(:parted(person, why)) == (parting == why) }
}

// Someone who voted has met their fate, and the events tell it. Nothing happens to anyone else.
pub spec fn is_settled(
  person: Person,
  before: Dragon,
  after: Dragon,
  vote: Vote,
  events: [Event],
) -> Bool {
  if before.guest(person) is some(guest) and vote.tally.ballot_of(:guest(person)) is not none {
    has_met_fate(guest, after.guest(person), vote, events)
      and if after.guest(person) is some(stayer) {
        stayer.errand == errand_after(guest, vote.question, vote.tally)
      }
  } else {
    is_untouched(person, before, after, events)
  }
}

pub spec fn is_untouched(person: Person, before: Dragon, after: Dragon, events: [Event]) -> Bool {
  after.guest(person) == before.guest(person) and is_told(person, false, none, events)
}

// Everyone who was inside has met their fate, and then has any promise that the lawyers owe them.
pub spec fn meets_fates(
  before: Dragon,
  after: Dragon,
  vote: Vote,
  events: [Event],
  by_laws_after: [ByLaw],
) -> Bool {
  every person: Person {
    if before.guest(person) is some(guest) {
      errand = errand_after(guest, vote.question, vote.tally)
      has_met_fate(guest, after.guest(person), vote, events)
        and if after.guest(person) is some(stayer) {
          stayer.errand == errand_in_writing(person, errand, by_laws_after)
        }
    }
  }
}

// The lawyers' promises change nothing else about anyone's fate, so every promise is still honored.
// `stayers` is the dragon just before they're made.
pub proof fn writing_comes_last(
  before: Dragon,
  stayers: Dragon,
  after: Dragon,
  vote: Vote,
  events: [Event],
  by_laws_after: [ByLaw],
) {
  require every person: Person {
    (vote.tally.ballot_of(:guest(person)) is not none) == before.has(:guest(person))
  }

  require every person: Person {
    after.guest(person) == in_writing(stayers.guest(person), by_laws_after)
  }

  require every person: Person {
    if before.has(:guest(person)) {
      is_settled(person, before, stayers, vote, events)
    } else {
      not events.has(:parted(person, :promise_broken)) and not is_held(stayers, person)
    }
  }

  claim meets_fates(before, after, vote, events, by_laws_after)
  claim every person: Person {
    is_honored(person, before, after, events, vote.question, vote.tally, by_laws_after)
  }
}
