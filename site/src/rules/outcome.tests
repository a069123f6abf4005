import ./walks { end_of_walk }

test "the lanterns are lit by the clock, the head count, and the errands and promises" (
  town: Int,
  seed: Int,
) {
  parade = end_of_walk(town, seed)
  var inside = 1, errands = 0, has_kept_word = true
  for event in parade.events {
    match event {
      :joined(_, _) => inside += 1
      :parted(_, _) => inside -= 1
      :ran_errand(_) => errands += 1
      else => {}
    }

    if event is :parted(_, :promise_broken) { has_kept_word = false }
  }

  expect is_lit(:by_dusk, parade) == (parade.minutes <= 150)
  expect is_lit(:tall_enough, parade) == (inside >= 6)
  expect is_lit(:good_neighbor, parade) == (errands >= 3 and has_kept_word)
}
