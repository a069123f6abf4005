// One afternoon's journey, from the doorstep to Grandmother's window.
import json { Json }
import ./aftermath { settle }
import ./by_laws { ByLaw, fork_under, minutes_under_sail, stop_under }
import ./dragon { Dragon, Guest, Member }
import ./events { Event, news_has_three_parts }
import ./motions { amend, due_motion, has_two_inside }
import ./obstacles { Obstacle }
import ./outcome { Lantern }
import ./people { Person }
import ./places { Place }
import ./promises { make_promise, promise_in_writing }
import ./questions { Question, Side }
import ./specs/deeds { is_amended, minutes_for, newcomer, obeys, stops_at }
import ./specs/fates { Vote, meets_fates, writing_comes_last }
import ./specs/honor { is_held, is_honored }
import ./specs/prospects { arrival_only_slips, earliest_arrival, is_out_of_reach, most_members }
import ./town { Town, block_count }
import ./voting { Plea, Tally, pleas, take_vote }

pub const minutes_until_dusk = 150
pub const minutes_from_last_block = 10

pub type Move = vote(Side, Plea) | go_on
pub Move is Json

// Each block asks for a recruit, then offers its adventure, and then forks. A motion is part of
// turning, and comes before the roads.
pub type Step = recruiting | stopping | turning | arrived

pub type Parade {
  pub readonly town: Town,
  pub readonly dragon: Dragon = Dragon(),
  pub readonly step: Step = :recruiting,
  pub readonly minutes: Int = 0,
  // This has the place in each block so far, apart from the first, which has only the doorstep.
  pub readonly route: List<Place> = [],
  // These are the by-laws that stand, in the order that they were adopted.
  pub readonly by_laws: List<ByLaw> = [],
  // These have been voted on, and can't be moved again.
  pub readonly moved: List<ByLaw> = [],
  // A vote that has been counted waits here until the dragon goes on.
  pub readonly tally: Tally? = none,
  pub readonly events: List<Event>,
  // The events from here on have happened since the dragon last went on.
  news_from: Int = 0,
}
  // The count that's on show has one ballot from everyone who is inside now, and no others.
  claim if @tally is some(tally) {
    every member: Member {
      tally.ballots.count(ballot => ballot.voter == member)
        == if @dragon.has(member) { 1 } else { 0 }
    }
  }
  claim @route.size <= @town.forks.size == block_count - 1
  // No by-law stands without a vote on it, or without two of its folk inside.
  claim every by_law: ByLaw {
    if @by_laws.has(by_law) { @moved.has(by_law) and has_two_inside(by_law, @dragon) }
  }
  // A sail is never quicker than the short road, so it can't win back the first lantern.
  claim every fork in @town.forks {
    min(fork.left.minutes, fork.right.minutes) <= minutes_under_sail
  }

pub fn Parade.new(town: Town) -> Parade {
  require town.forks.size == block_count - 1
  require town.forks.all(fork => min(fork.left.minutes, fork.right.minutes) <= minutes_under_sail)
  claim result.by_laws.is_empty() and result.moved.is_empty()

  Parade { town, events: [:set_out, :blocked(Obstacle.all[0], is_short_of_legs: true)] }
}

pub fn Parade.block(self) -> Int { @route.size }

pub fn Parade.obstacle(self) -> Obstacle { Obstacle.all[@block()] }

pub fn Parade.news(self) -> [Event] { @events[@news_from..] }

pub fn Parade.is_past_dusk(self) -> Bool { @minutes > minutes_until_dusk }

pub fn Parade.question(self) -> Question? {
  // The adventure on offer is the one at the place that the dragon last turned to.
  claim if result is some(:adventure(stop)) { @route.last() == stop.place }

  // The stop and the roads are as the standing by-laws make them.
  claim if result is some(:adventure(stop)) { stop == stop_under(@by_laws, stop.place) }
  claim if result is some(:turn(roads)) { roads == fork_under(@by_laws, @town.forks[@route.size]) }

  // A folk moves its by-law just before a fork, with two inside, and only once. The roads wait for
  // every such motion.
  claim if result is some(:motion(by_law)) {
    @step == :turning and has_two_inside(by_law, @dragon) and not @moved.has(by_law)
  }

  claim if result is some(:turn(_)) {
    every by_law: ByLaw { @moved.has(by_law) or not has_two_inside(by_law, @dragon) }
  }

  match @step {
    :recruiting => Question.recruit(@town.bystanders[@block()])
    :stopping => Question.adventure(stop_under(@by_laws, @route[@block() - 1]))
    :turning => match due_motion(@dragon, @moved) {
      some(by_law) => Question.motion(by_law)
      none => Question.turn(fork_under(@by_laws, @town.forks[@block()]))
    }
    :arrived => none
  }
}

// Returns false, and changes nothing, if the move can't be made now.
pub fn Parade.play(edit self, move: Move) -> Bool {
  claim result or identical(self, old self)

  // The head can't have a vote taken again, or go anywhere without one.
  claim if result { (move is :go_on) == (old @tally is not none) }
  claim if result { (move is :go_on) == (@tally is none) }

  // Until the dragon arrives, every move that comes in its turn and has a fair plea is taken.
  claim result
    == (old @step != :arrived and match move {
      :vote(side, plea) => old @tally is none
        and old @question() is some(asked)
        and pleas(old @dragon, asked, side, old @by_laws).has(plea)
      :go_on => old @tally is not none
    })

  // Nothing comes of a vote until the dragon goes on.
  claim if move is :vote(_, _) {
    identical(self, Parade { ..old self, dragon: @dragon, tally: @tally })
  }

  // The count is the one that `take_vote` gives, and the dragon takes the road that wins it.
  claim if result and move is :vote(side, plea) and old @question() is some(asked) {
    @tally == take_vote(@dragon, asked, side, plea)
  }

  claim if result and old @tally is some(count) and old @question() is some(:turn(roads)) {
    @route == old @route + [roads.on(count.winner()).to]
  }

  // It takes in the recruit who wins, and stops or presses on as voted.
  claim if result and old @tally is some(count) and old @question() is some(asked) {
    obeys(old self, self, asked, count.winner())
  }

  // A promise is recorded as it's made, and wins that guest's ballot. A vote does nothing else to
  // anyone.
  claim if result and move is :vote(_, plea) {
    every person: Person {
      @dragon.guest(person) == match old @dragon.guest(person) {
        some(guest) if plea == :promise(person) => some(Guest { ..guest, errand: :promised })
        unchanged => unchanged
      }
    }
  }

  claim if result and move is :vote(side, :promise(person)) {
    is_held(@dragon, person)
      and @tally is some(count)
      and count.ballots.any(ballot => ballot.voter == :guest(person) and ballot.side == side)
  }

  // It then lasts until it's kept or broken, and whoever is let down leaves.
  claim if result and old @tally is some(count) and old @question() is some(asked) {
    every person: Person {
      is_honored(person, old @dragon, @dragon, @news(), asked, count, @by_laws)
    }
  }

  // Everyone who voted meets their fate, so nobody leaves without a reason that's told.
  claim if result and old @tally is some(count) and old @question() is some(asked) {
    vote = Vote { question: asked, tally: count, by_laws: old @by_laws }
    meets_fates(old @dragon, @dragon, vote, @news(), @by_laws)
  }

  // A by-law begins just when its motion wins, and stands for just as long as two of its folk are
  // inside.
  claim if result and old @tally is some(count) and old @question() is some(asked) {
    is_amended(old self, self, asked, count.winner())
  }

  // One that has been rejected, or has lapsed, never comes back.
  claim every by_law: ByLaw {
    if old @moved.has(by_law) and not old @by_laws.has(by_law) {
      @moved.has(by_law) and not @by_laws.has(by_law)
    }
  }

  // What has happened stays on record, for the lanterns.
  claim if result and move is :go_on { identical(@events, old @events + @news()) }

  // No move wins back a lantern that's lost.
  claim every lantern: Lantern {
    if is_out_of_reach(lantern, old self) { is_out_of_reach(lantern, self) }
  }

  question = @question() else return false
  match move {
    :vote(side, plea) => {
      if @tally is not none or not pleas(@dragon, question, side, @by_laws).has(plea) {
        return false
      }

      if plea is :promise(person) { make_promise(edit @dragon, person) }
      @tally = take_vote(@dragon, question, side, plea)
    }
    :go_on => {
      tally = @tally.take() else return false
      @carry_out(question, tally)
    }
  }

  true
}

// The order matters. Whatever comes of a vote follows the by-laws that stood when it was called.
// Then by-laws begin and lapse, and only then are the lawyers' promises made.
fn Parade.carry_out(edit self, question: Question, tally: Tally) {
  // These are the claims that `play` makes about going on.
  proved require @tally is none and @step != :arrived and @question() == question
  proved require every person: Person {
    (tally.ballot_of(:guest(person)) is not none) == @dragon.has(:guest(person))
  }

  claim every person: Person {
    is_honored(person, old @dragon, @dragon, @news(), question, tally, @by_laws)
  }

  claim most_members(self) <= most_members(old self)
  claim earliest_arrival(self) >= earliest_arrival(old self)
  claim obeys(old self, self, question, tally.winner())
  claim is_amended(old self, self, question, tally.winner())
  claim identical(@events, old @events + @news())
  spec vote = Vote { question, tally, by_laws: old @by_laws }
  claim meets_fates(old @dragon, @dragon, vote, @news(), @by_laws)

  was_past_dusk = @is_past_dusk()
  winner = tally.winner()
  deeds = @act(question, winner)
  fates = settle(edit @dragon, question, tally, @by_laws)
  spec stayers = @dragon
  lapses = amend(edit @by_laws, question.adopts(winner), @dragon)
  promises = promise_in_writing(edit @dragon, @by_laws)
  next = @advance(has_turned: question is :turn(_))

  spec parts = ([Event.voted(tally)] + deeds, fates)
  @news_from = @events.size
  @events.push(:voted(tally))
  @events.append(deeds)
  @events.append(fates)
  @events.append(lapses)
  @events.append(promises)
  if @is_past_dusk() and not was_past_dusk { @events.push(:dusk_fell) }
  @events.push(next)

  proof news_has_three_parts(@news(), parts.0, parts.1, @news()[parts.0.size + parts.1.size..])
  proof writing_comes_last(old @dragon, stayers, @dragon, vote, @news(), @by_laws)
  proof arrival_only_slips(old self, self)
}

// Does what has won the vote, and returns what there is to tell about that.
fn Parade.act(edit self, question: Question, winner: Side) -> List<Event> {
  proved require @tally is none and @question() == question
  claim identical(self, Parade {
    ..old self,
    dragon: @dragon,
    minutes: @minutes,
    route: @route,
    moved: @moved,
  })

  claim @route
    == if question is :turn(roads) { old @route + [roads.on(winner).to] } else { old @route }
  claim every by_law: ByLaw {
    @moved.has(by_law) == (old @moved.has(by_law) or question == :motion(by_law))
  }

  claim every event in result { event is not :ran_errand(_) | :parted(_, _) }
  claim every place: Place {
    result.has(:stopped_at(place)) == stops_at(place, question, winner)
  }

  claim @minutes == old @minutes + minutes_for(old self, question, winner)
  claim @dragon.size() <= old @dragon.size() + if question is :recruit(_) { 1 } else { 0 }
  claim every person: Person {
    @dragon.guest(person) == (old @dragon.guest(person) else newcomer(person, question, winner))
  }

  match question {
    :recruit(bystanders) => {
      person = bystanders.on(winner)
      @dragon.admit(person)
      joining: Event = :joined(person, is_only_guest: @dragon.size() == 2)
      [joining, @tackle_obstacle()]
    }
    :adventure(stop) if winner == :left => {
      @minutes += stop.minutes
      [:stopped_at(stop.place)]
    }
    :adventure(stop) => [:passed_by(stop.place)]
    :turn(roads) => {
      road = roads.on(winner)
      @minutes += road.minutes
      @route.push(road.to)
      [:turned(road, is_under_sail: @by_laws.has(:sail))]
    }
    :motion(by_law) => {
      @moved.push(by_law)
      [if winner == :left { :adopted(by_law) } else { :rejected(by_law) }]
    }
  }
}

fn Parade.tackle_obstacle(edit self) -> Event {
  delay = @obstacle().delay(@dragon.legs().size)
  @minutes += delay
  if delay == 0 { :cleared(@obstacle()) } else { :delayed(@obstacle(), minutes: delay) }
}

// Moves on to the next step, and returns what the dragon finds there.
fn Parade.advance(edit self, has_turned: Bool) -> Event {
  claim result is :blocked(_, _) | :reached(_) | :moved(_) | :came_to_fork(_) | :arrived
  claim identical(self, Parade { ..old self, step: @step, minutes: @minutes })
  claim @minutes == old @minutes + if @step == :arrived { 10 } else { 0 }
  claim (@step == :recruiting) == has_turned
  claim if @step == :arrived { @route.size == 6 }

  if has_turned {
    @step = :recruiting
    return :blocked(@obstacle(), is_short_of_legs: @dragon.legs().size < @obstacle().legs)
  }

  if @step == :recruiting and @route.last() is some(place) {
    @step = :stopping
    return :reached(place)
  }

  if @block() < block_count - 1 {
    @step = :turning
    if due_motion(@dragon, @moved) is some(by_law) { return :moved(by_law) }
    return :came_to_fork(@town.forks[@block()])
  }

  @step = :arrived
  @minutes += minutes_from_last_block
  :arrived
}
