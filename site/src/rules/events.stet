// What can happen on the way. The narrator puts these into words.
import ./obstacles { Obstacle }
import ./people { Person }
import ./places { Place }
import ./questions { Pair, Road }
import ./voting { Tally }

pub type Parting = errand_done | promise_broken | outvoted

pub type Event =
  | set_out
  | blocked(Obstacle, is_short_of_legs: Bool)
  | voted(Tally)
  | joined(Person, is_only_guest: Bool)
  | cleared(Obstacle)
  | delayed(Obstacle, minutes: Int)
  | reached(Place)
  | stopped_at(Place)
  | passed_by(Place)
  | ran_errand(Person)
  | parted(Person, Parting)
  | came_to_fork(Pair<Road>)
  | turned(Road)
  | dusk_fell
  | arrived
