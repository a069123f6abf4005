import ./dragon { headcount }
import ./outcome { votes_taken }
import ./walks { can_light_all, end_of_walk, minutes_at, random_walk, rounds }

test "every afternoon ends at the window, with a recruit from each block" (town: Int, seed: Int) {
  parade = end_of_walk(town, seed)
  partings = parade.events.count(event => event is :parted(_, _))
  expect parade.step == :arrived and votes_taken(parade) == 19 + parade.moved.size
  expect parade.dragon.legs().size == 2 + 2 * 7 - 2 * partings

  // The story has no ending for a head that arrives alone.
  last_two = parade.town.bystanders[6]
  expect parade.dragon.guests.last()?.person is some(last)
    and [last_two.left, last_two.right].has(last)
}

test "each block votes on its own bystanders, its own adventure, any motion, and then its own fork" (
  town: Int,
  seed: Int,
) {
  end = end_of_walk(town, seed)
  counts = random_walk(town, seed).filter(parade => parade.tally is not none)
  var expected = List<Question>()
  for block, bystanders in end.town.bystanders {
    expected.push(:recruit(bystanders))
    if block > 0 {
      expected.push(:adventure(stop_under(counts[expected.size].by_laws, end.route[block - 1])))
    }

    if block == 6 { continue }
    for by_law in ByLaw.all {
      has_two = headcount(counts[expected.size].dragon, by_law.folk) >= 2
      if has_two and not expected.has(:motion(by_law)) { expected.push(:motion(by_law)) }
    }

    expected.push(:turn(fork_under(counts[expected.size].by_laws, end.town.forks[block])))
  }

  expect counts.filter_map(parade => parade.question()) == expected
  var ended = copy end
  expect not ended.play(:go_on) and not ended.play(:vote(:left, :silence))
}

test "the clock is the sum of the roads, the stops and the delays" (town: Int, seed: Int) {
  states = random_walk(town, seed)
  for parade in states {
    expect parade.minutes == parade.events.sum(event => match event {
      :turned(road, _) => road.minutes
      :stopped_at(place) => minutes_at(place, states)
      :delayed(_, minutes) => minutes
      :arrived => 10
      else => 0
    })

    expect parade.events.count(event => event is :dusk_fell)
      == if parade.minutes > 150 { 1 } else { 0 }
  }
}

test "every promise is either kept or paid for with a pair of legs" (town: Int, seed: Int) {
  parade = end_of_walk(town, seed)
  for event in parade.events {
    promised: List<Person> = match event {
      :voted(tally) => if tally.plea is :promise(person) { [person] } else { [] }
      :promised_in_writing(people) => people
      else => []
    }

    for person in promised {
      expect parade.events.has(:ran_errand(person))
        != parade.events.has(:parted(person, :promise_broken))
    }
  }
}

test "the dragon does what wins each vote" (town: Int, seed: Int) {
  for round in rounds(random_walk(town, seed)) {
    (is_left, after) = (round.tally.winner() == :left, round.after)
    match round.question {
      :recruit(two) => expect after.dragon.has(:guest(if is_left { two.left } else { two.right }))
      :turn(two) => expect after.route.last() == if is_left { two.left.to } else { two.right.to }
      :adventure(stop) => expect after.news().has(:stopped_at(stop.place)) == is_left
      :motion(by_law) => expect after.news().has(:adopted(by_law)) == is_left
    }
  }
}

test "an obstacle takes ten minutes for each pair of legs that's missing" {
  expect [12, 10, 6, 16].map(legs => Obstacle.ox.delay(legs)) == [0, 10, 30, 0]
}

test "moves that come out of turn are refused" {
  var parade = Parade(Town(1))
  expect not parade.play(:go_on)
  expect not parade.play(:vote(:left, :promise(:ada)))
  expect parade.play(:vote(:left, :silence))
  expect not parade.play(:vote(:right, :silence))
  expect parade.play(:go_on)
  expect not parade.play(:go_on)
}

test "all three lanterns can be lit in each of the first twenty towns" {
  set_time_limit(120s)
  expect can_light_all(Parade(Town(each(1..=20))))
}
