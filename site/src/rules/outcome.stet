// How well the afternoon has gone.
import ./forecast { minutes_to_spare, most_legs }
import ./parade { Parade }
import ./places { Place }
import ./specs/prospects { is_out_of_reach }

pub const legs_to_reach_window = 12
pub const errands_for_lantern = 3

// Grandmother lights a lantern for each of these.
pub type Lantern = by_dusk | tall_enough | good_neighbor

pub fn is_lit(lantern: Lantern, parade: Parade) -> Bool {
  claim if parade.step == :arrived and is_out_of_reach(lantern, parade) { not result }

  match lantern {
    :by_dusk => not parade.is_past_dusk()
    :tall_enough => parade.dragon.legs().size >= legs_to_reach_window
    :good_neighbor => errands_run(parade) >= errands_for_lantern and promises_broken(parade) == 0
  }
}

// The goals show a lantern as dark by this, while the dragon is still on its way.
pub fn is_lost(lantern: Lantern, parade: Parade) -> Bool {
  // `Parade.play` claims that it then stays lost, and `is_lit` that it isn't lit at the window.
  claim result == is_out_of_reach(lantern, parade)

  match lantern {
    :by_dusk => minutes_to_spare(parade) < 0
    :tall_enough => most_legs(parade) < legs_to_reach_window
    :good_neighbor => promises_broken(parade) > 0
  }
}

pub fn errands_run(parade: Parade) -> Int { parade.events.count(event => event is :ran_errand(_)) }

pub fn promises_broken(parade: Parade) -> Int {
  parade.events.count(event => event is :parted(_, :promise_broken))
}

pub fn votes_taken(parade: Parade) -> Int { parade.events.count(event => event is :voted(_)) }

pub fn votes_lost(parade: Parade) -> Int {
  parade.events.count(event => event is :voted(tally) and tally.winner() != tally.head)
}

pub fn adventures(parade: Parade) -> List<Place> {
  parade.events.filter_map(event => if event is :stopped_at(place) { place } else { none })
}
