// Lays out a town. The same number always gives the same one.
import random { Rng }
import ./people { Person }
import ./places { Place }
import ./questions { Pair, Road }

pub const block_count = 7
pub const minutes_by_short_road = 10

// There's a fork after every block but the last, and it decides which place the next block has.
pub data Town { number: Int, forks: List<Pair<Road>>, bystanders: List<Pair<Person>> }

pub fn Town.new(number: Int) -> Town {
  var rng = random.new(number)
  forks = lay_roads(edit rng)
  bystanders = place_bystanders(forks, edit rng)
  Town { number, forks, bystanders }
}

// Gives the block in which an errand could be run. Grandmother's house comes after them all.
pub fn block_of(forks: [Pair<Road>], errand: Place?) -> Int {
  place = errand else return block_count
  fork = forks.find_where(fork => fork.left.to == place or fork.right.to == place)
  (fork else panic("every place is in every town")) + 1
}

fn lay_roads(edit rng: Rng) -> List<Pair<Road>> {
  var places = Place.all.list(), forks = List<Pair<Road>>()
  rng.shuffle(edit places)
  for two in places.chunks(2) {
    short = Road { to: two[0], minutes: minutes_by_short_road }
    long = Road { to: two[1], minutes: 15 + 5 * rng.below(2) }
    is_left_short = rng.below(2) == 0
    forks.push(
      if is_left_short {
        Pair { left: short, right: long }
      } else {
        Pair { left: long, right: short }
      }
    )
  }

  forks
}

// Every bystander's errand lies ahead of them. The last block has the fewest such people to draw
// on, so it picks first.
fn place_bystanders(forks: [Pair<Road>], edit rng: Rng) -> List<Pair<Person>> {
  var crowd = Person.all.list(), pairs = List<Pair<Person>>()
  rng.shuffle(edit crowd)
  for block in reverse 0..block_count {
    // Errands that are close by come first, so that most of them are settled along the way.
    ahead = crowd
      .filter(person => block_of(forks, person.errand) > block)
      .sorted_by(person => block_of(forks, person.errand) > block + 2)
    left = ahead[0]
    right = ahead.first_where(person => person.folk != left.folk) else ahead[1]
    crowd.retain(person => person != left and person != right)
    pairs.push(Pair { left, right })
  }

  pairs.reversed()
}
