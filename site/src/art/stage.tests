import ../rules/town { Town }
import ../rules/walks { random_walk }
import ./camera { Camera }

test "the stage catches up with the parade, and seats just those inside" (town: Int, seed: Int) {
  var stage = Stage.settled(Parade(Town(town)))
  for parade in random_walk(town, seed).filter(parade => parade.tally is none) {
    stage.advance(parade, 0.1)
    expect stage.seats.keys() == parade.dragon.members()
    for _ in 0..30 { stage.advance(parade, 0.1) }
    expect stage.head_x == spot(parade.block(), parade.step)
    expect stage.length().is_near(spacing * F64(parade.dragon.guests.size), 0.1)
  }
}

test "the first and last legs are in view on any screen" {
  (width, height) = each((320.0, 200.0), (390.0, 240.0), (1280.0, 340.0), (3440.0, 460.0))
  length = spacing * F64(each(0..8))
  camera = Camera(width, height, 5000.0, length)
  expect camera.left < 5000.0 - length - spacing and 5000.0 + spacing < camera.right
}

test "the head is hoisted only at the window, and only on twelve legs or more" (
  town: Int,
  seed: Int,
) {
  for parade in random_walk(town, seed) {
    is_hoisted = parade.step == :arrived and parade.dragon.size() >= 6
    expect Stage.settled(parade).rise == if is_hoisted { 1.0 } else { 0.0 }
  }
}
