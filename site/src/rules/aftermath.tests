import ./by_laws { stop_under }
import ./dragon { Errand }
import ./questions { Pair, Road, Side }
import ./voting { Ballot }

// Makes a count in which the head and Pip carry `winner`, and the guest votes for `side`.
fn count(guest: Guest, side: Side, winner: Side) -> Tally {
  ballots: List<Ballot> = [
    Ballot { voter: :head, side: winner },
    Ballot { voter: :guest(:pip), side: winner },
    Ballot { voter: :guest(guest.person), side },
  ]

  Tally { ballots, head: winner, plea: :silence }
}

const elsewhere: Question = :adventure(stop_under([], :library))

test "the third loss in a row is the last, and a win starts the count again" {
  twice = Guest { person: :ada, losses: 2 }
  once = Guest { person: :ada, losses: 1 }
  expect fate(once, elsewhere, count(once, :left, :right), [])
    == Fate { guest: twice, parting: none }
  expect fate(twice, elsewhere, count(twice, :left, :right), []).parting == Parting.outvoted(3)
  expect fate(twice, elsewhere, count(twice, :right, :right), []).guest.losses == 0
}

test "a promise keeps someone inside however often they lose" {
  guest = Guest { person: :ada, errand: :promised, losses: 5 }
  expect fate(guest, elsewhere, count(guest, :left, :right), []).parting is none
}

test "an errand is missed by turning away or by pressing on, and only a promise makes that final" {
  fork: Question = :turn(Pair {
    left: Road { to: :bell_tower, minutes: 10 },
    right: Road { to: :market, minutes: 15 },
  })

  for question in [fork, :adventure(stop_under([], :bell_tower))] {
    hoping = Guest { person: :ada }
    promised = Guest { person: :ada, errand: :promised }
    expect fate(hoping, question, count(hoping, :left, :right), [])
      == Fate { guest: Guest { person: :ada, errand: :missed, losses: 1 }, parting: none }
    expect fate(promised, question, count(promised, :left, :right), []).parting
      == Parting.promise_broken
  }
}

test "once their errand is done, some stay and some get off" {
  ada = Guest { person: :ada, errand: :promised }
  finn = Guest { person: :finn }
  expect fate(ada, :adventure(stop_under([], :bell_tower)), count(ada, :left, :left), [])
    == Fate { guest: Guest { person: :ada, errand: :done }, parting: none }
  expect fate(finn, :adventure(stop_under([], :baths)), count(finn, :left, :left), []).parting
    == Parting.errand_done
}

// Gives what becomes of Ada when she loses a vote, after losing `losses` in a row.
fn after_losing(losses: Int, by_laws: [ByLaw], errand: Errand = :wanted) -> Fate {
  guest = Guest { person: :ada, errand, losses }
  fate(guest, elsewhere, count(guest, :left, :right), by_laws)
}

test "while the show goes on, the second loss is the last, unless a promise holds the guest" {
  expect after_losing(0, [:show_goes_on]).parting is none
  expect after_losing(1, [:show_goes_on]).parting == Parting.outvoted(2)
  expect after_losing(1, [:show_goes_on], errand: :promised).parting is none
}

test "second helpings keep everyone, even in a show, and the losses still add up" {
  stayer = Fate { guest: Guest { person: :ada, losses: 5 }, parting: none }
  expect after_losing(4, [:second_helpings]) == stayer
  expect after_losing(4, [:show_goes_on, :second_helpings]) == stayer
  expect after_losing(4, []).parting == Parting.outvoted(5)
}

test "someone with losses in hand stays for a vote that they win, or that runs their errand" {
  guest = Guest { person: :ada, losses: 4 }
  tower: Question = :adventure(stop_under([], :bell_tower))
  expect fate(guest, elsewhere, count(guest, :right, :right), [:show_goes_on]).parting is none
  expect fate(guest, tower, count(guest, :right, :left), [:show_goes_on]).parting is none
}

test "nobody gets off while the show goes on, or afterward" {
  finn = Guest { person: :finn }
  stayer = Fate { guest: Guest { person: :finn, errand: :done }, parting: none }
  bath: Question = :adventure(stop_under([], :baths))
  expect fate(finn, bath, count(finn, :left, :left), [:show_goes_on]) == stayer
  expect fate(stayer.guest, elsewhere, count(finn, :left, :left), []) == stayer
}
