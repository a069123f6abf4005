import ./walks { minutes_at, random_walk }

// Nothing is left at the window, so at each move the forecast is the time of the quickest way
// there.
test "the earliest arrival slips only by a long road, a stop or someone's leaving" (
  town: Int,
  seed: Int,
) {
  states = random_walk(town, seed)
  for at, before in states[..states.size - 1] {
    after = states[at + 1]
    slip = after.minutes + least_minutes_left(after) - before.minutes - least_minutes_left(before)
    news = after.events[before.events.size..]
    dawdling = news.sum(event => match event {
      :turned(road, _) => road.minutes - 10
      :stopped_at(place) => minutes_at(place, states)
      else => 0
    })

    if news.any(event => event is :parted(_, _)) {
      expect slip >= dawdling
    } else {
      expect slip == dawdling
    }
  }

  expect least_minutes_left(states[states.size - 1]) == 0
}
