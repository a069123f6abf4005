// The best that the rest of the afternoon could bring, in minutes and in legs.
import ./obstacles { Obstacle }
import ./parade { Parade, minutes_from_last_block, minutes_until_dusk }
import ./specs/prospects { earliest_arrival }
import ./town { block_count }

// Gives the legs that would reach the window if nobody else left.
pub fn most_legs(parade: Parade) -> Int {
  parade.dragon.legs().size + 2 * (block_count - next_obstacle(parade))
}

// This is negative if even the quickest way would be late.
pub fn minutes_to_spare(parade: Parade) -> Int {
  minutes_until_dusk - parade.minutes - least_minutes_left(parade)
}

// Gives the minutes to the window by the short roads, with no more stops and nobody else leaving.
// Even with a recruit at each obstacle, the dragon may be too short for some.
pub fn least_minutes_left(parade: Parade) -> Int {
  claim parade.minutes + result == earliest_arrival(parade)

  if parade.step == :arrived { return 0 }
  forks = parade.town.forks[parade.block()..]
  roads = forks.sum(fork => min(fork.left.minutes, fork.right.minutes))
  var legs = parade.dragon.legs().size, delays = 0
  for block in next_obstacle(parade)..block_count {
    legs += 2
    delays += Obstacle.all[block].delay(legs)
  }

  roads + delays + minutes_from_last_block
}

// Gives the block of the next obstacle, which is also that of the next recruit.
fn next_obstacle(parade: Parade) -> Int {
  if parade.step == :recruiting { parade.block() } else { parade.block() + 1 }
}
