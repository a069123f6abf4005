import ../rules/places { Place }
import ../rules/questions { Side }
import ../rules/town { Town }
import ../rules/voting { Ballot, Plea }
import ../rules/walks { end_of_walk, random_walk, vote_and_go_on }
import ./narrator { tokens }
import ./vocabulary { Term }

fn text_of(parade: Parade) -> Text {
  passage(parade).flat_map(paragraph => paragraph.phrases).map(phrase => phrase.text()).join("")
}

// Spaces the words out, so that a search for one doesn't find it inside another.
fn spaced(text: Str) -> Text {
  var words = " {text.lower_ascii()} "
  for mark in [".", ",", "!", ":", "?"] { words = words.replace(mark, " ") }
  words
}

test "the story starts with I, and turns to we with the first recruit" {
  var parade = Parade(Town(1))
  expect text_of(parade).starts_with("I made the dragon")
  vote_and_go_on(edit parade, :left, :silence)
  expect text_of(parade).contains("there was a we.")
}

test "the vote that leaves the head alone isn't told as the head's own" {
  var parade = Parade(Town(1))

  // Luca is outvoted three times, and then the head turns away from Tariq's promised errand.
  votes: List<(Side, Plea)> = [
    (:right, :silence),
    (:left, :appeal(:haste)),
    (:right, :appeal(:mischief)),
    (:left, :promise(:tariq)),
    (:left, :appeal(:mischief)),
  ]

  for (side, plea) in votes { vote_and_go_on(edit parade, side, plea) }
  expect text_of(parade)
    .starts_with("Everyone voted, 1 to 1, and the head had the last word. I walked")
}

test "nothing that's told has the wrong pronoun, or a word of a folk who aren't inside" (
  town: Int,
  seed: Int,
) {
  set_time_limit(120s)
  for parade in random_walk(town, seed).filter(parade => parade.tally is none) {
    words = spaced(text_of(parade))
    wrong = if parade.dragon.size() == 1 {
      [" we ", " us ", " our "]
    } else {
      [" i ", " me ", " my "]
    }

    expect not wrong.any(pronoun => words.contains(pronoun))
    for folk in Folk.all {
      if parade.dragon.guests.any(guest => guest.person.folk == folk) { continue }
      for term in Term.all { expect not words.contains(spaced(term.as_said_by(folk))) }
    }
  }
}

test "a count of several ballots is always told as several people's" (town: Int, seed: Int) {
  for parade in random_walk(town, seed).filter(parade => parade.tally is none) {
    if parade.news()[0] is :voted(tally) and tally.ballots.size > 1 {
      expect text_of(parade).starts_with(if parade.dragon.size() > 1 { "We " } else { "Everyone " })
    }
  }
}

// Lists each thing that can happen, with every place, person, obstacle and by-law in it.
fn every_event() -> List<Event> {
  var events: List<Event> = [:set_out, :dusk_fell]
  for obstacle in Obstacle.all {
    events.extend([
      :blocked(obstacle, true),
      :blocked(obstacle, false),
      :cleared(obstacle),
      :delayed(obstacle, 10),
    ])
  }

  for place in Place.all {
    roads = Pair { left: Road { to: place, minutes: 10 }, right: Road { to: place, minutes: 20 } }
    events.extend([
      :reached(place),
      :stopped_at(place),
      :passed_by(place),
      :came_to_fork(roads),
      :turned(roads.left, false),
      :turned(roads.right, false),
      :turned(roads.left, true),
    ])
  }

  for by_law in ByLaw.all {
    events.extend([:moved(by_law), :adopted(by_law), :rejected(by_law), :lapsed(by_law)])
  }

  for person in Person.all {
    events.extend([:promised_in_writing([person]), :promised_in_writing([person, :pip])])
    events.extend([:joined(person, true), :joined(person, false), :ran_errand(person)])
    for why in [Parting.errand_done, :promise_broken, :outvoted(2), :outvoted(3)] {
      events.push(:parted(person, why))
    }
  }

  events
}

// The claims only cover the gaps, and a walk may never come to a line that has a word outside one.
test "outside its gaps, no line of the script has a pronoun for the dragon, or any folk's word" {
  parade = Parade(Town(1))
  var written = every_event().map(event => write(event, parade))
  for place in Place.all { written.push(sights.keepsake(place)) }
  for minutes in [0, 30, 70, 110, 151] { written.push(write_sun(minutes)) }
  written.extend([vote_with([:left]), vote_with([:right]), vote_with([:right, :right])])

  // The first of these is alone and on time, and most of the rest are tall and late.
  ends = [parade].list() + List.filled_by(10, seed => end_of_walk(1, seed))
  for end in ends { written.extend([write_arrival(end), farewell(end)]) }
  var banned: List<Text> = [" i ", " me ", " my ", " we ", " us ", " our "]
  for term in Term.all {
    banned.append(Folk.all.map(folk => spaced(term.as_said_by(folk))))
  }

  for line in written {
    words = spaced(
      tokens(line).map(((token, _)) => if token is :fixed(text) { text } else { " * " }).join("")
    )
    expect banned.filter(word => words.contains(word)) == []
  }
}

// The head votes left, and the guests vote as given.
fn vote_with(sides: [Side]) -> Text {
  var ballots: List<Ballot> = [Ballot { voter: :head, side: :left }]
  for i, side in sides { ballots.push(Ballot { voter: :guest(Person.all[i]), side }) }
  write_vote(Tally { ballots, head: :left, plea: :silence }, false)
}

test "the story gives the score, and says how the head fared" {
  expect vote_with([]) == ""
  expect vote_with([:left]) == "[We] [voted], and nobody disagreed."
  expect vote_with([:right]) == "[We] [voted], 1 to 1, and the head had the last word."
  expect vote_with([:left, :right]) == "[We] [voted], 2 to 1."
  expect vote_with([:right, :right]).ends_with("2 to 1, and the head was carried along backward.")
}

test "every gap in the script is one that the narrator can fill" {
  for place in Place.all {
    expect tokens("{sights.approach(place)}{sights.adventure(place)}").size > 0
  }

  for person in Person.all { expect tokens(cast.errand_done(person)).size > 0 }
  for it in Obstacle.all {
    expect tokens("{sights.warning(it)}{sights.triumph(it)}{sights.setback(it)}").size > 0
  }
}

fn scenes(by_law: ByLaw) -> List<Text> {
  [
    motions.argument(by_law),
    motions.adoption(by_law),
    motions.rejection(by_law),
    motions.lapse(by_law),
  ]
}

test "each by-law has four scenes of its own" {
  expect Set.of(ByLaw.all.flat_map(by_law => scenes(by_law))).size == 4 * 5
}

test "no gap follows a or an, since the word that fills it may need the other" {
  var written = Place.all.map(place => "{sights.approach(place)} {sights.adventure(place)}")
  for it in Obstacle.all {
    written.push("{sights.warning(it)} {sights.triumph(it)} {sights.setback(it)}")
  }

  for person in Person.all { written.push(cast.errand_done(person)) }
  for by_law in ByLaw.all { written.append(scenes(by_law)) }
  for line in written {
    expect not spaced(line).contains(" a [") and not spaced(line).contains(" an [")
  }
}

test how_often {
  2  => "twice"
  3  => "three times"
  4  => "four times"
  12 => "twelve times"
  13 => "13 times"
}
