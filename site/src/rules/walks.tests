// Plays whole afternoons, for the tests of other files.
import random
import ./parade { Parade }
import ./questions { Side }
import ./town { Town }
import ./voting { pleas }

// Lists the parade at the start and after each move, for a head who votes and pleads at random.
pub fn random_walk(town: Int, seed: Int) -> List<Parade> {
  var rng = random.new(seed), parade = Parade(Town(town))
  var states: List<Parade> = [parade]
  while parade.question() is some(question) {
    side = rng.choice(Side.all) else panic("there are two sides")
    plea = rng.choice(pleas(parade.dragon, question, side)) else panic("silence is always allowed")
    expect parade.play(:vote(side, plea))
    states.push(parade)
    expect parade.play(:go_on)
    states.push(parade)
  }

  states
}
