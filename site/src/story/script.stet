// Writes up the latest events, with gaps for the narrator to fill.
import ../english { list_in_words }
import ../rules/by_laws { ByLaw }
import ../rules/dragon { headcount }
import ../rules/events { Event, Parting }
import ../rules/obstacles { Obstacle }
import ../rules/outcome { adventures, is_lit }
import ../rules/parade { Parade, minutes_until_dusk }
import ../rules/people { Folk, Person }
import ../rules/questions { Pair, Road }
import ../rules/town { minutes_by_short_road }
import ../rules/voting { Tally }
import ./cast
import ./motions
import ./narrator { Phrase, tell, tell_by }
import ./sights

const opening = "[We] made the [dragon] out of a cardboard box and three bedsheets. [Grandmother] "
  + "can't get down to the parade any more, so [we] meant to take the parade to her window, by "
  + "dusk. [We] put the box over [our] head and [went] out, on both [our] [legs]."

pub data Paragraph { phrases: List<Phrase> }

// Tells the news in the voice of the dragon as it is now, so someone who has just left has no say
// in how that's told.
pub fn passage(parade: Parade) -> List<Paragraph> {
  // Every lender is inside. They're of a largest group, unless it's the stop for their own errand.
  claim every at, paragraph in result {
    every phrase in paragraph.phrases {
      if phrase.wording is :borrowed(_, lender) {
        is_own_stop = at == 0 and parade.news().has(:ran_errand(lender))
        parade.dragon.has(:guest(lender))
          and (is_own_stop or every folk: Folk {
            headcount(parade.dragon, lender.folk) >= headcount(parade.dragon, folk)
          })
      }
    }
  }

  claim result.size == lines(parade).size
  claim every at, paragraph in result {
    paragraph.phrases
      == if at == 0 and not tellers(parade).is_empty() {
        tell_by(tellers(parade), lines(parade)[at], parade.dragon)
      } else {
        tell(lines(parade)[at], parade.dragon)
      }
  }

  guests = tellers(parade)
  var paragraphs = List<Paragraph>()
  for at, line in lines(parade) {
    phrases = if at == 0 and not guests.is_empty() {
      tell_by(guests, line, parade.dragon)
    } else {
      tell(line, parade.dragon)
    }

    paragraphs.push(Paragraph { phrases })
  }

  paragraphs
}

// Lists the guests who tell the first paragraph, because it's the stop that ran their errand. One
// who got off there can't, since the narrator borrows only from people who are still inside.
pub fn tellers(parade: Parade) -> List<Person> {
  claim every person: Person {
    result.has(person)
      == (parade.news().has(:ran_errand(person)) and parade.dragon.has(:guest(person)))
  }

  inside = parade.dragon.guests.map(guest => guest.person)
  inside.filter(person => parade.news().has(:ran_errand(person)))
}

// The first paragraph is what came of the last vote, and the rest is what the dragon faces now.
fn lines(parade: Parade) -> List<Text> {
  written = parade.news().map(event => write(event, parade)).filter(line => not line.is_empty())
  last = written.size - 1
  paragraphs: List<Text> = [written[..last].join(" "), written[last]]
  if parade.step == :arrived { paragraphs + [farewell(parade)] } else { paragraphs }
}

fn write(event: Event, parade: Parade) -> Text {
  match event {
    :set_out => opening
    :blocked(obstacle, is_short_of_legs) => write_obstacle(obstacle, is_short_of_legs)
    :voted(tally) => write_vote(tally, parade.dragon.size() == 1)
    :joined(person, is_only_guest) => write_welcome(person, is_only_guest)
    :cleared(obstacle) => sights.triumph(obstacle)
    :delayed(obstacle, minutes) => {
      "[Alas] Still too few [legs]. {sights.setback(obstacle)} It cost {minutes} minutes."
    }
    :reached(place) => sights.approach(place)
    :stopped_at(place) => sights.adventure(place)
    :passed_by(place) => "[We] [hurried], and the {place.title} had to manage without the [dragon]."
    :ran_errand(person) => cast.errand_done(person)
    :parted(person, why) => write_parting(person, why)
    :moved(by_law) => write_motion(by_law)
    :adopted(by_law) => "“{by_law.title}” was adopted. {motions.adoption(by_law)}"
    :rejected(by_law) => "“{by_law.title}” was rejected. {motions.rejection(by_law)}"
    :lapsed(by_law) => "{motions.lapse(by_law)} “{by_law.title}” had lapsed."
    :promised_in_writing(people) => write_promises(people)
    :came_to_fork(roads) => "{write_sun(parade.minutes)} {write_fork(roads)}"
    :turned(road, true) =>
      "The wind took the sail, and blew [us] all the way to the {road.to.title}."
    :turned(road, false) if road.minutes > minutes_by_short_road =>
      "[We] [went] the long way, to the {road.to.title}."
    :turned(road, false) => "[We] [hurried], by the short way to the {road.to.title}."
    :dusk_fell => "[Alas] [Sun] went down, and the lamps came on along the [street]."
    :arrived => write_arrival(parade)
  }
}

fn write_obstacle(obstacle: Obstacle, is_short_of_legs: Bool) -> Text {
  remedy: Text = if is_short_of_legs {
    "It would take {obstacle.legs} [legs]. Two of the [crowd] stood watching, with a pair each."
  } else {
    "[We] had the [legs] for it, but two of the [crowd] were already lifting the hem."
  }

  "{sights.warning(obstacle)} {remedy}"
}

fn write_welcome(person: Person, is_only_guest: Bool) -> Text {
  change = if is_only_guest { ", and just like that, there was a [we]" } else { "" }
  "{person.title} crawled under the sheet{change}. [Our] new [friend] had {cast.errand(person)}."
}

fn write_motion(by_law: ByLaw) -> Text {
  "Just short of the corner, the {by_law.folk.plural} moved a by-law: “{by_law.title}”. {motions.argument(by_law)}"
}

fn write_promises(people: [Person]) -> Text {
  names = list_in_words(people.map(person => person.title))
  "The lawyers took down {if people.size == 1 { "a promise" } else { "promises" }} to {names}, and had [us] sign."
}

fn write_fork(roads: Pair<Road>) -> Text {
  "At the corner [we] [saw] a signpost, with the {roads.left.to.title} one way and the "
    + "{roads.right.to.title} the other."
}

// A vote may leave the head alone, and then there's no "we" left to have taken it.
fn write_vote(tally: Tally, is_now_alone: Bool) -> Text {
  if tally.ballots.size == 1 { return "" }
  winner = tally.winner()
  voters = if is_now_alone { "Everyone" } else { "[We]" }
  score = "{voters} [voted], {tally.votes_for(winner)} to {tally.votes_for(winner.other())}"
  if tally.is_tied() { return "{score}, and the head had the last word." }
  if winner != tally.head { return "{score}, and the head was carried along backward." }
  if tally.votes_for(winner.other()) == 0 {
    "{voters} [voted], and nobody disagreed."
  } else {
    "{score}."
  }
}

fn write_parting(person: Person, why: Parting) -> Text {
  match why {
    :errand_done => "With that, {person.title} thanked [us] and [left]."
    :promise_broken => "[Alas] {person.title} had been promised, and said so, and [left]."
    :outvoted(losses) =>
      "{person.title}, outvoted {how_often(losses)} running, [left] with great dignity."
  }
}

const numbers = [
  "three", "four", "five", "six", "seven", "eight", "nine", "ten", "eleven", "twelve",
]

fn how_often(times: Int) -> Text {
  if times == 2 { return "twice" }
  if numbers.get(times - 3) is some(number) { "{number} times" } else { "{times} times" }
}

// The sun begins to sink at 5:20.
const minutes_until_last_light = 110

fn write_sun(minutes: Int) -> Str {
  if minutes < 30 { return "[Sun] was still high." }
  if minutes < 70 { return "[Sun] had begun to lean." }
  if minutes < minutes_until_last_light { return "[Sun] hung just over the chimneys." }
  if minutes <= minutes_until_dusk {
    return "[Sun] was sinking, and it wasn't waiting for a vote."
  }

  "The stars were coming out."
}

fn write_arrival(parade: Parade) -> Text {
  sight = if is_lit(:by_dusk, parade) {
    is_early = parade.minutes < minutes_until_last_light
    light = if is_early { "with daylight to spare" } else { "gold in the last of the light" }
    "And there was the window, {light}, and there in it was [grandmother]."
  } else {
    "[We] came to the window in the dark. But a lamp was lit, for [grandmother] had waited up."
  }

  reach = if is_lit(:tall_enough, parade) {
    "[We] braced all [our] [legs], and hoisted the head until it was nose to nose with her. [Wow]"
  } else {
    "[We] hadn't the [legs] to reach so high, so she leaned out as far as she dared."
  }

  visitors = parade.dragon.guests.filter(guest => guest.person.errand is none)
  visits = visitors.map(guest => " {cast.errand_done(guest.person)}").join("")
  "{sight} {reach}{visits}"
}

fn farewell(parade: Parade) -> Text {
  keepsakes = adventures(parade).map(place => sights.keepsake(place))
  gift = if keepsakes.is_empty() {
    "[We] had brought her nothing but the [dragon], and she said that it was plenty."
  } else {
    "[We] handed up {list_in_words(keepsakes)}, and she was [happy]."
  }

  // The head is never alone here. The last recruit has no errand on the way, and only one vote to
  // lose, so they can't have left.
  "{gift} “And which of you is the grandchild?” she asked. [We] put it to a vote."
}
