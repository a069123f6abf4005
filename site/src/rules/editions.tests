// Fails when a save would reopen differently, unless the rules have been marked as changed.
import codec
import json
import sha256 { Sha256 }
import ./by_laws { ByLaw }
import ./diary { Diary, TownNumber, current_edition }
import ./obstacles { Obstacle }
import ./outcome { Lantern, is_lit }
import ./parade { Move, Parade }
import ./people { Person }
import ./places { Place }
import ./saves { diary_in }
import ./town { Town }
import ./walks { last_move, random_walk }

// There's one for each edition of the rules. Players have saves from these, so never change one. If
// the rules are meant to change, raise `current_edition`, and add the new fingerprint at the end.
const fingerprints: List<Text> = ["bcbfb49db839933d", "13d70f2e0e2ca7fb"]

test "the rules play out just as they did when their edition was marked" {
  set_time_limit(120s)
  expect fingerprints.size == current_edition
  expect fingerprint() == fingerprints[current_edition - 1]
}

// Sums up every row of the tables, how each town is dealt, and every move of an afternoon there.
fn fingerprint() -> Text {
  var sum = Sha256()
  for person in Person.all {
    sum.add("{person.name} {person.folk.name} {person.errand?.name else "-"} {person.gets_off()}")
    sum.add("{person.loves.name} {person.likes.name} {person.hates.name}")
  }

  for place in Place.all {
    sum.add("{place.name} {place.offers.name} {place.also_offers.name} {place.minutes}")
  }

  for by_law in ByLaw.all {
    sum.add("{by_law.name} {by_law.folk.name} {by_law.offers.name} {by_law.also_offers.name}")
  }

  for obstacle in Obstacle.all { sum.add("{obstacle.name} {obstacle.legs}") }
  for number in 1..=9999 {
    sum.add(describe_town(Town(number)))
    for parade in random_walk(number, number) { sum.add(describe(parade)) }
  }

  codec.hex(sum.digest()[..8])
}

fn describe_town(town: Town) -> Text {
  forks = town.forks.map(fork => {
    "{fork.left.to.name} {fork.left.minutes} {fork.right.to.name} {fork.right.minutes}"
  })

  (forks + town.bystanders.map(two => "{two.left.name} {two.right.name}")).join(",")
}

fn describe(parade: Parade) -> Text {
  var facts: List<Text> = [parade.step.name, "{parade.minutes}"]
  for place in parade.route { facts.push(place.name) }
  for by_law in parade.by_laws { facts.push(by_law.name) }
  for guest in parade.dragon.guests {
    facts.push("{guest.person.name} {guest.errand.name} {guest.losses}")
  }

  if parade.tally is some(tally) {
    facts.push(json.encode(Move.vote(tally.head, tally.plea)))
    for ballot in tally.ballots {
      facts.push("{ballot.side.name} {ballot.motive?.name else "-"}")
    }
  }

  for lantern in Lantern.all { facts.push("{is_lit(lantern, parade)}") }
  facts.join(",")
}

test "an afternoon that's saved after any move reopens just as it was left" (
  town: TownNumber,
  seed: Int,
) {
  var diary = Diary(town)
  states = random_walk(town, seed)
  for parade in states[1..] {
    diary.moves.push(last_move(parade))
    reopened = diary_in(json.encode(diary)) else panic("a save can be read")
    replay = reopened.replay()
    expect replay.parade == parade and not replay.has_refused_move
  }

  expect diary.replay().chapters == states.filter(parade => parade.tally is none)
}
