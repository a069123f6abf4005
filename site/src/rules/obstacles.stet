// What stands in the way, one thing in each block.

// Each missing pair of legs costs this long.
const minutes_per_missing_pair = 10

pub table Obstacle | title: Str             | legs: Int {
  cart             | "A cabbage cart"       | 4
  flood            | "A flooded street"     | 6
  geese            | "A gang of geese"      | 8
  piano            | "A stuck piano"        | 8
  inspector        | "The Parade Inspector" | 10
  gate             | "A rusted gate"        | 12
  ox               | "A sleeping ox"        | 12
}

pub fn Obstacle.delay(self, legs: Int) -> Int {
  require legs >= 0
  claim (result == 0) == (legs >= @legs) and result >= 0

  max(@legs - legs, 0).ceil_div(2) * minutes_per_missing_pair
}
