// Builds dragons and plays whole afternoons, for the tests of other files.
import random
import ./dragon { Dragon }
import ./forecast { least_minutes_left }
import ./outcome { Lantern, is_lit, promises_broken }
import ./parade { Move, Parade, minutes_until_dusk }
import ./people { Person }
import ./places { Place }
import ./questions { Question, Side }
import ./town { Town }
import ./voting { Plea, Tally, pleas, take_vote }

pub fn dragon_of(people: [Person]) -> Dragon {
  var dragon = Dragon()
  for person in people { dragon.admit(person) }
  dragon
}

pub fn side_of(letter: u8) -> Side {
  if letter == 'A' { :left } else { :right }
}

pub fn vote_and_go_on(edit parade: Parade, side: Side, plea: Plea) {
  expect parade.play(:vote(side, plea))
  expect parade.play(:go_on)
}

// Lists the parade at the start and after each move, for a head who votes and pleads at random.
pub fn random_walk(town: Int, seed: Int) -> List<Parade> {
  var rng = random.new(seed), parade = Parade(Town(town))
  var states: List<Parade> = [parade]
  while parade.question() is some(question) {
    side = rng.choice(Side.all) else panic("there are two sides")
    plea = rng.choice(pleas(parade.dragon, question, side, parade.by_laws))
      else panic("silence is always allowed")
    expect parade.play(:vote(side, plea))
    states.push(parade)
    expect parade.play(:go_on)
    states.push(parade)
  }

  states
}

pub fn end_of_walk(town: Int, seed: Int) -> Parade {
  var states = random_walk(town, seed)
  states.pop() else panic("a walk has a start")
}

// One vote of a walk, with the parade before it, while its count is on show, and after going on.
pub data Round {
  question: Question,
  tally: Tally,
  asked: read Parade,
  counted: read Parade,
  after: read Parade,
}

pub fn rounds(walk: [Parade]) -> List<Round> {
  List.filled_by(walk.size / 2, nth => Round {
    question: walk[2 * nth + 1].question() else panic("a count has a question"),
    tally: walk[2 * nth + 1].tally else panic("every other state has a count"),
    asked: walk[2 * nth],
    counted: walk[2 * nth + 1],
    after: walk[2 * nth + 2],
  })
}

// Gives the length of a stop that was voted for in one of these states.
pub fn minutes_at(place: Place, states: [Parade]) -> Int {
  asked = states.first_where(parade => parade.step == :stopping and parade.route.last() == place)
  by_laws = (asked else panic("a stop is voted on")).by_laws
  place.minutes
    + (if by_laws.has(:sail) { 5 } else { 0 })
    - (if by_laws.has(:no_speeches) { 10 } else { 0 })
}

// Gives the parade once the head has voted for these letters in turn, without a word.
pub fn after_votes(town: Int, letters: Str) -> Parade {
  var parade = Parade(Town(town))
  for letter in letters.bytes { vote_and_go_on(edit parade, side_of(letter), :silence) }
  parade
}

// Gives the move that a walk has just made.
pub fn last_move(parade: Parade) -> Move {
  if parade.tally is some(tally) { :vote(tally.head, tally.plea) } else { :go_on }
}

// Searches for a way to light every lantern, trying the first plea that carries each answer.
pub fn can_light_all(parade: Parade) -> Bool {
  question = parade.question() else return Lantern.all.all(lantern => is_lit(lantern, parade))
  is_too_late = parade.minutes + least_minutes_left(parade) > minutes_until_dusk
  is_too_short = parade.events.count(event => event is :parted(_, _)) > 2
  if is_too_late or is_too_short or promises_broken(parade) > 0 { return false }
  for side in Side.all {
    plea = pleas(parade.dragon, question, side, parade.by_laws).first_where(plea => {
      take_vote(parade.dragon, question, side, plea).winner() == side
    })

    var next = copy parade
    if next.play(:vote(side, plea else continue)) and next.play(:go_on) and can_light_all(next) {
      return true
    }
  }

  false
}
