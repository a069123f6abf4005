// What it means for a lantern to be lost, for the claims. None of this is built into the page.
import ../obstacles { Obstacle }
import ../outcome { Lantern }
import ../parade { Parade }
import ../questions { Pair, Road }

pub spec fn is_out_of_reach(lantern: Lantern, parade: Parade) -> Bool {
  match lantern {
    :by_dusk => earliest_arrival(parade) > 150
    :tall_enough => 2 * most_members(parade) < 12
    :good_neighbor => parade.events.any(event => event is :parted(_, :promise_broken))
  }
}

spec fn recruits_to_come(parade: Parade) -> Int {
  6 - parade.route.size + if parade.step == :recruiting { 1 } else { 0 }
}

pub spec fn most_members(parade: Parade) -> Int { parade.dragon.size() + recruits_to_come(parade) }

pub spec fn earliest_arrival(parade: Parade) -> Int {
  if parade.step == :arrived { return parade.minutes }
  roads = parade.town.forks[parade.route.size..].sum(shortest)
  parade.minutes + roads + least_delays(recruits_to_come(parade), most_members(parade)) + 10
}

spec fn shortest(fork: Pair<Road>) -> Int { min(fork.left.minutes, fork.right.minutes) }

// Each obstacle that's still ahead is tackled without the recruits who come after it.
spec fn least_delays(ahead: Int, members_at_end: Int) -> Int {
  Obstacle.all.sum(obstacle => {
    later = 6 - Int(obstacle)
    if later < ahead { 10 * max(obstacle.legs / 2 - (members_at_end - later), 0) } else { 0 }
  })
}

// A step can't bring the arrival forward if it takes at least the time that was allowed for it, and
// nobody gets in but the recruit.
pub proof fn arrival_only_slips(before: Parade, after: Parade) {
  require identical(after.town, before.town) and most_members(after) <= most_members(before)
  require after.step != :arrived or before.route.size == 6
  require match before.step {
    :recruiting => after.step != :recruiting
      and after.route.size == before.route.size
      and after.minutes - before.minutes - (if after.step == :arrived { 10 } else { 0 })
        >= 10 * max(before.obstacle().legs / 2 - before.dragon.size() - 1, 0)
    :stopping => after.step != :recruiting
      and after.route.size == before.route.size
      and after.minutes - before.minutes >= if after.step == :arrived { 10 } else { 0 }
    // A motion leaves the dragon at the same fork.
    :turning if after.step != :recruiting => after.route.size == before.route.size
      and after.minutes - before.minutes >= if after.step == :arrived { 10 } else { 0 }
    :turning => after.step == :recruiting
      and after.route.size == before.route.size + 1
      and after.minutes - before.minutes >= shortest(before.town.forks[before.route.size])
    :arrived => false
  }

  claim earliest_arrival(after) >= earliest_arrival(before)
}
