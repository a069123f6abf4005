import ./by_laws { stop_under }
import ./questions { Pair, Road, Side }
import ./voting { Ballot }

// Makes a count in which the head and Pip carry `winner`, and the guest votes for `side`.
fn count(guest: Guest, side: Side, winner: Side) -> Tally {
  ballots: List<Ballot> = [
    Ballot { voter: :head, side: winner },
    Ballot { voter: :guest(:pip), side: winner },
    Ballot { voter: :guest(guest.person), side },
  ]

  Tally { ballots, head: winner, plea: :silence }
}

const elsewhere: Question = :adventure(stop_under([], :library))

test "the third loss in a row is the last, and a win starts the count again" {
  twice = Guest { person: :ada, losses: 2 }
  once = Guest { person: :ada, losses: 1 }
  expect fate(once, elsewhere, count(once, :left, :right)) == Fate { guest: twice, parting: none }
  expect fate(twice, elsewhere, count(twice, :left, :right)).parting == Parting.outvoted
  expect fate(twice, elsewhere, count(twice, :right, :right)).guest.losses == 0
}

test "a promise keeps someone inside however often they lose" {
  guest = Guest { person: :ada, errand: :promised, losses: 5 }
  expect fate(guest, elsewhere, count(guest, :left, :right)).parting is none
}

test "an errand is missed by turning away or by pressing on, and only a promise makes that final" {
  fork: Question = :turn(Pair {
    left: Road { to: :bell_tower, minutes: 10 },
    right: Road { to: :market, minutes: 15 },
  })

  for question in [fork, :adventure(stop_under([], :bell_tower))] {
    hoping = Guest { person: :ada }
    promised = Guest { person: :ada, errand: :promised }
    expect fate(hoping, question, count(hoping, :left, :right))
      == Fate { guest: Guest { person: :ada, errand: :missed, losses: 1 }, parting: none }
    expect fate(promised, question, count(promised, :left, :right)).parting
      == Parting.promise_broken
  }
}

test "once their errand is done, some stay and some get off" {
  ada = Guest { person: :ada, errand: :promised }
  finn = Guest { person: :finn }
  expect fate(ada, :adventure(stop_under([], :bell_tower)), count(ada, :left, :left))
    == Fate { guest: Guest { person: :ada, errand: :done }, parting: none }
  expect fate(finn, :adventure(stop_under([], :baths)), count(finn, :left, :left)).parting
    == Parting.errand_done
}
