// What the result of a vote does to each guest.
import ./dragon { Dragon, Guest }
import ./events { Event, Parting }
import ./questions { Question }
import ./voting { Tally }

// A guest who loses this many votes in a row leaves, unless a promise holds them.
pub const patience = 3

pub data Fate { guest: Guest, parting: Parting? }

pub fn fate(guest: Guest, question: Question, tally: Tally) -> Fate {
  spec is_let_down = question.rules_out(tally.winner(), guest.person.errand)
  claim result.guest.person == guest.person

  // Someone walks out over a promise exactly when they had one and the dragon broke it.
  claim (result.parting == Parting.promise_broken) == (guest.errand == :promised and is_let_down)

  // Nobody gives up while they hold a promise, or just after getting their way.
  claim if result.parting == Parting.outvoted {
    guest.errand != :promised and not has_won(guest, tally)
  }

  var after = Guest { ..guest, losses: if has_won(guest, tally) { 0 } else { guest.losses + 1 } }
  is_pending = guest.errand is :wanted | :promised
  if is_pending and question.rules_out(tally.winner(), guest.person.errand) {
    after.errand = :missed
    if guest.errand == :promised { return Fate { guest: after, parting: :promise_broken } }
  } else if is_pending and tally.winner() == :left and is_errand_here(guest, question) {
    after = Guest { ..guest, errand: :done, losses: 0 }
    if guest.person.gets_off() { return Fate { guest: after, parting: :errand_done } }
  }

  has_had_enough = after.losses >= patience and guest.errand != :promised
  Fate { guest: after, parting: if has_had_enough { Parting.outvoted } else { none } }
}

fn has_won(guest: Guest, tally: Tally) -> Bool {
  tally.ballot_of(:guest(guest.person))?.side == tally.winner()
}

fn is_errand_here(guest: Guest, question: Question) -> Bool {
  question is :adventure(place) and guest.person.errand == place
}

// Gives everyone who voted their fate, and returns what there is to tell about it.
pub fn settle(edit dragon: Dragon, question: Question, tally: Tally) -> List<Event> {
  var events = List<Event>()
  voters = dragon.guests.filter(guest => tally.ballot_of(:guest(guest.person)) is not none)
  for before in voters {
    Fate { guest, parting } = fate(before, question, tally)
    dragon.update(guest)
    if guest.errand == :done and before.errand != :done { events.push(:ran_errand(guest.person)) }
    if parting is some(why) {
      dragon.let_out(guest.person)
      events.push(:parted(guest.person, why))
    }
  }

  events
}
