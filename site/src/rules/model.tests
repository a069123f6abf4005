// A plain model of an afternoon under the by-laws, written from their rules and not from the code.
// It takes the town and each count's ballots as given, and works out everything else.
import ./by_laws { ByLaw }
import ./dragon { Errand, Guest }
import ./obstacles { Obstacle }
import ./outcome { Lantern, is_lit, is_lost }
import ./parade { Parade }
import ./people { Folk, Person }
import ./places { Place }
import ./questions { Pair, Question, Road, Side, Stop }
import ./town { Town }
import ./voting { Tally }
import ./walks { Round, random_walk, rounds }

type Agenda = recruit | stop | fork | nothing

data Model {
  town: Town,
  block: Int = 0,
  agenda: Agenda = :recruit,
  place: Place? = none,
  minutes: Int = 0,
  guests: List<Guest> = [],
  have_moved: List<Folk> = [],
  in_force: List<Folk> = [],
}

fn Model.has_two(self, folk: Folk) -> Bool { @guests.count(it => it.person.folk == folk) >= 2 }

fn Model.road(self, road: Road) -> Road {
  Road { to: road.to, minutes: if @in_force.has(:sailor) { 10 } else { road.minutes } }
}

fn Model.question(self) -> Question? {
  match @agenda {
    :recruit => Question.recruit(@town.bystanders[@block])
    :stop => {
      place = @place else panic("a road leads to each stop")
      var minutes = place.minutes
      if @in_force.has(:sailor) { minutes += 5 }
      if @in_force.has(:child) { minutes -= 10 }
      Question.adventure(Stop { place, minutes, is_passing_hasty: not @in_force.has(:cook) })
    }
    :fork => {
      due = ByLaw.all.filter(it => @has_two(it.folk) and not @have_moved.has(it.folk))

      // Only one guest comes in between two forks, so the rules needn't say who moves first.
      expect due.size <= 1
      if due is [by_law] { return Question.motion(by_law) }
      fork = @town.forks[@block]
      Question.turn(Pair { left: @road(fork.left), right: @road(fork.right) })
    }
    :nothing => none
  }
}

fn Model.act_on(edit self, question: Question, tally: Tally) {
  is_a = tally.winner() == :left
  var recruit: Person? = none, visited: Place? = none, missed: Place? = none
  match question {
    :recruit(two) => {
      recruit = if is_a { two.left } else { two.right }
      @minutes += 10 * max(Obstacle.all[@block].legs / 2 - @guests.size - 2, 0)
      @agenda = if @block == 0 { :fork } else { :stop }
    }
    :adventure(stop) => {
      if is_a { visited = stop.place } else { missed = stop.place }
      @minutes += (if is_a { stop.minutes } else { 0 }) + (if @block == 6 { 10 } else { 0 })
      @agenda = if @block == 6 { :nothing } else { :fork }
    }
    :turn(two) => {
      (taken, other) = if is_a { (two.left, two.right) } else { (two.right, two.left) }
      missed = other.to
      @place = taken.to
      @minutes += taken.minutes
      @block += 1
      @agenda = :recruit
    }
    :motion(by_law) => @have_moved.push(by_law.folk)
  }

  stayers = @guests.filter_map(guest => @after_vote(guest, tally, visited, missed))
  @guests = stayers
  if recruit is some(person) { @guests.push(Guest { person }) }
  if question is :motion(by_law) and is_a { @in_force.push(by_law.folk) }
  lasting = @in_force.filter(folk => @has_two(folk))
  @in_force = lasting
  if not @in_force.has(:lawyer) { return }
  for edit guest in @guests {
    if guest.errand == :wanted and guest.person.errand is not none { guest.errand = :promised }
  }
}

// Returns none if the guest leaves.
fn Model.after_vote(self, guest: Guest, tally: Tally, visited: Place?, missed: Place?) -> Guest? {
  person = guest.person
  var errand: Errand = if tally.plea == :promise(person) { :promised } else { guest.errand }
  if person.errand is some(place) {
    if visited == place {
      if person.gets_off() and not @in_force.has(:actor) { return none }
      return Guest { person, errand: :done, losses: 0 }
    }

    if missed == place and errand == :promised { return none }
    if missed == place { errand = :missed }
  }

  if tally.ballot_of(:guest(person))?.side == tally.winner() { return Guest { person, errand } }
  losses = guest.losses + 1
  is_kept = errand == :promised or @in_force.has(:cook)
  if not is_kept and losses >= if @in_force.has(:actor) { 2 } else { 3 } { return none }
  Guest { person, errand, losses }
}

fn expect_agreement(states: [Parade]) {
  var model = Model { town: states[0].town }
  for round in rounds(states) {
    Round { question, tally, after, .. } = round
    expect model.question() == question
    expect not (model.in_force.has(:child) and tally.plea is :appeal(_))
    model.act_on(question, tally)
    expect after.dragon.guests == model.guests and after.minutes == model.minutes
    expect after.by_laws.map(by_law => by_law.folk) == model.in_force
  }

  expect model.question() is none
}

test "an afternoon goes as the model says" (town: Int, seed: Int) {
  expect_agreement(random_walk(town, seed))
}

test "so does one in each town, where every two by-laws meet, and no lost lantern is ever lit" {
  set_time_limit(120s)
  var met = Set<(ByLaw, ByLaw)>(), lapsed_at_once = 0
  for town in 1..=9999 {
    states = random_walk(town, town)
    expect_agreement(states)
    end = states[states.size - 1]
    for parade in states {
      expect not Lantern.all.any(lantern => is_lost(lantern, parade) and is_lit(lantern, end))
      for first in parade.by_laws {
        for second in parade.by_laws { met.add((first, second)) }
      }

      if parade.news().any(event => event is :adopted(it) and not parade.by_laws.has(it)) {
        lapsed_at_once += 1
      }
    }
  }

  expect met.size == 5 * 5 and lapsed_at_once > 0
}
