// What the result of a vote does to each guest.
import ./by_laws { ByLaw }
import ./dragon { Dragon, Guest }
import ./events { Event, Parting }
import ./people { Person }
import ./questions { Question, Side }
import ./specs/fates {
  Vote, errand_after, is_settled, is_told, is_untouched, losses_after, parting_after,
}
import ./voting { Tally }

// A guest who loses this many votes in a row leaves, unless a promise holds them or the last of
// those votes runs their errand. It takes fewer under the actors' by-law, and under the cooks' no
// number is enough.
pub const patience = 3
pub const patience_in_a_show = 2

// Gives none if nobody leaves for being outvoted.
fn patience_under(by_laws: [ByLaw]) -> Int? {
  if by_laws.has(:second_helpings) { return none }
  if by_laws.has(:show_goes_on) { patience_in_a_show } else { patience }
}

pub fn gets_off_under(by_laws: [ByLaw], person: Person) -> Bool {
  person.gets_off() and not by_laws.has(:show_goes_on)
}

pub data Fate { guest: Guest, parting: Parting? }

// `by_laws` are those that stood when the vote was called.
pub fn fate(guest: Guest, question: Question, tally: Tally, by_laws: [ByLaw]) -> Fate {
  claim result.guest.person == guest.person
  claim result.guest.errand == errand_after(guest, question, tally)
  claim result.guest.losses == losses_after(guest, question, tally)
  claim result.parting == parting_after(guest, question, tally, by_laws)

  var after = Guest { ..guest, losses: if has_won(guest, tally) { 0 } else { guest.losses + 1 } }
  is_pending = guest.errand is :wanted | :promised
  if is_pending and question.rules_out(tally.winner(), guest.person.errand) {
    after.errand = :missed
    if guest.errand == :promised { return Fate { guest: after, parting: :promise_broken } }
  } else if is_pending and tally.winner() == :left and is_errand_here(guest, question) {
    after = Guest { ..guest, errand: :done, losses: 0 }
    if gets_off_under(by_laws, guest.person) { return Fate { guest: after, parting: :errand_done } }
  }

  has_had_enough =
    patience_under(by_laws) is some(limit) and after.losses >= limit and guest.errand != :promised
  Fate { guest: after, parting: if has_had_enough { Parting.outvoted(after.losses) } else { none } }
}

// Says whether a guest will have had enough if `winner` beats their vote. The roster warns by this.
pub fn would_give_up(guest: Guest, question: Question, winner: Side, by_laws: [ByLaw]) -> Bool {
  limit = patience_under(by_laws) else return false
  gets_errand = guest.errand == :wanted and winner == :left and is_errand_here(guest, question)
  guest.losses >= limit - 1 and guest.errand != :promised and not gets_errand
}

// No warning is empty, and nobody gives up without one.
pub proof fn warnings_come_true(guest: Guest, question: Question, tally: Tally, by_laws: [ByLaw]) {
  spec has_lost = tally.ballot_of(:guest(guest.person))?.side != tally.winner()
  claim (fate(guest, question, tally, by_laws).parting is some(:outvoted(_)))
    == (has_lost and would_give_up(guest, question, tally.winner(), by_laws))
}

fn has_won(guest: Guest, tally: Tally) -> Bool {
  tally.ballot_of(:guest(guest.person))?.side == tally.winner()
}

fn is_errand_here(guest: Guest, question: Question) -> Bool {
  question is :adventure(stop) and guest.person.errand == stop.place
}

// Gives everyone who voted their fate, and returns what there is to tell about it.
pub fn settle(
  edit dragon: Dragon,
  question: Question,
  tally: Tally,
  by_laws: [ByLaw],
) -> List<Event> {
  spec vote = Vote { question, tally, by_laws }
  claim every person: Person { is_settled(person, old dragon, dragon, vote, result) }
  claim every event in result { event is :ran_errand(_) | :parted(_, _) }
  claim dragon.size() <= old dragon.size()

  var events = List<Event>()
  voters = dragon.guests.filter(guest => tally.ballot_of(:guest(guest.person)) is not none)
  for at, voter in voters {
    invariant every person: Person {
      if voters[..at].any(earlier => earlier.person == person) {
        is_settled(person, old dragon, dragon, vote, events)
      } else {
        is_untouched(person, old dragon, dragon, events)
      }
    }

    prove voters.count(other => other.person == voter.person) <= 1
    prove not voters[..at].any(earlier => earlier.person == voter.person)
    meet_fate(edit dragon, edit events, voter, fate(voter, question, tally, by_laws))
  }

  events
}

// The claims are what the loop of `settle` needs to know about one guest's turn.
fn meet_fate(edit dragon: Dragon, edit events: List<Event>, before: Guest, outcome: Fate) {
  proved require dragon.guest(before.person) == before and outcome.guest.person == before.person
  proved require is_told(before.person, false, none, events)
  spec has_run_errand = outcome.guest.errand == :done and before.errand != :done
  claim dragon.guest(before.person)
    == if outcome.parting is none { some(outcome.guest) } else { none }
  claim is_told(before.person, has_run_errand, outcome.parting, events)
  claim dragon.size() <= old dragon.size()
  claim every event in events {
    (old events).has(event) or event is :ran_errand(_) | :parted(_, _)
  }

  // Nothing changes for anyone else.
  claim every other: Person {
    other == before.person or dragon.guest(other) == old dragon.guest(other)
  }

  claim every other: Person {
    other == before.person
      or events.count(event => event is :ran_errand(who) and who == other)
        == (old events).count(event => event is :ran_errand(who) and who == other)
  }

  claim every other: Person {
    every why: Parting {
      other == before.person
        or events.has(:parted(other, why)) == (old events).has(:parted(other, why))
    }
  }

  Fate { guest, parting } = outcome
  dragon.update(guest)
  if guest.errand == :done and before.errand != :done { events.push(:ran_errand(guest.person)) }
  if parting is some(why) {
    dragon.let_out(guest.person)
    events.push(:parted(guest.person, why))
  }
}
