import ../rules/town { Town }
import ../rules/walks { random_walk }
import ./props { Subject }
import ./stage { spacing }

// Says how far each drawing reaches to the left and the right of where it stands. An obstacle is
// pushed to the right as it's cleared.
table reach(subject: Subject) -> (F64, F64) {
  :obstacle(_)     => (100.0, 160.0)
  :bystander(_, _) => (38.0, 38.0)
  :signpost(_)     => (115.0, 115.0)
  :leaver(_, _)    => (38.0, 38.0)
}

// A landmark has its name on a sign, at the height of the paddles.
const sign_reach = 80.0

// The tip of the tail and the whiskers reach this far past the feet, and further than any paddle.
const overhang = 118.0

fn expect_clear(parade: Parade, stage: Stage) {
  // The longest dragon has a guest from every block.
  (tail, nose) = (stage.head_x - spacing * F64(block_count) - overhang, stage.head_x + overhang)
  expect props.lineup(parade, stage).filter(prop => {
    (left, right) = reach(prop.subject)
    prop.x - left < nose and tail < prop.x + right
  }) == []

  for block in 1..=parade.route.size {
    expect landmark_x(block) + sign_reach < tail or nose < landmark_x(block) - sign_reach
  }
}

test "wherever the dragon stops, there's room for the longest one clear of everything else" (
  town: Int,
  seed: Int,
) {
  var stage = Stage.settled(Parade(Town(town)))
  for parade in random_walk(town, seed) {
    for _ in 0..30 { stage.advance(parade, 0.1) }
    expect stage.head_x == stage.goal_x
    expect_clear(parade, stage)

    // This is the stage after a reload, or with motion turned off.
    expect_clear(parade, Stage.settled(parade))
  }
}
