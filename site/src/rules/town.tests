fn expect_fair_roads(town: Town) {
  expect town.forks.size == 6
  expect Set.of(town.forks.flat_map(fork => [fork.left.to, fork.right.to].list())).size == 12
  expect town.forks.all(fork => fork.left.minutes != fork.right.minutes)
}

fn expect_fair_bystanders(town: Town) {
  expect Set.of(town.bystanders.flat_map(pair => [pair.left, pair.right].list())).size == 14
  for block, pair in town.bystanders {
    ahead = town.forks[block..].flat_map(fork => [fork.left.to, fork.right.to].list())
    for person in [pair.left, pair.right] {
      if person.errand is some(place) { expect ahead.has(place) }
    }
  }
}

test "every town has each place once, and a short and a long road at each fork" (number: Int) {
  expect_fair_roads(Town(number))
}

test "no bystander turns up twice, or after their errand has gone by" (number: Int) {
  expect_fair_bystanders(Town(number))
}

// The claims about recruits rely on nobody turning up twice. And a promise is only sure to be
// settled by the end because its errand lies ahead.
test "that goes for each of the 9,999 towns that can be played" {
  set_time_limit(120s)
  for number in 1..=9999 {
    town = Town(number)
    expect_fair_roads(town)
    expect_fair_bystanders(town)
  }
}

test "a town's number decides it" {
  expect Town(7) == Town(7)
  expect Town(7).forks != Town(8).forks
}

test "an errand is found in the block after its fork" {
  town = Town(1)
  expect block_of(town.forks, town.forks[0].right.to) == 1
  expect block_of(town.forks, town.forks[5].left.to) == 6
  expect block_of(town.forks, none) == 7
}
