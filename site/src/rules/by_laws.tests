import ./questions { Question }

test "the by-laws' minutes add up at a stop" {
  mixes: List<List<ByLaw>> = [
    [],
    [:sail],
    [:no_speeches],
    [:no_speeches, :sail],
    [:second_helpings, :in_writing, :show_goes_on],
  ]
  expect mixes.map(by_laws => stop_under(by_laws, :library).minutes) == [15, 20, 5, 10, 15]
}

test "under sail both roads take ten minutes, so neither offers haste" {
  fork = Pair { left: Road { to: :baths, minutes: 20 }, right: Road { to: :bakery, minutes: 10 } }
  sailed = fork_under([:sail], fork)
  expect sailed == Pair { left: Road { to: :baths, minutes: 10 }, right: fork.right }
  expect Question.turn(sailed).wishes(:right) == [:food, :calm]
  expect Question.turn(fork_under([:no_speeches], fork)).wishes(:right) == [:food, :calm, :haste]
}

test "with second helpings, pressing on offers nothing" {
  expect Question.adventure(stop_under([:second_helpings], :baths)).wishes(:right) == []
  expect Question.adventure(stop_under([:second_helpings], :baths)).wishes(:left) == [:calm, :music]
  expect Question.adventure(stop_under([:sail], :baths)).wishes(:right) == [:haste]
}

test "adopting a by-law offers its two wishes, and leaving things as they are offers calm" {
  expect ByLaw.all.map(by_law => (by_law.folk, Question.motion(by_law).wishes(:left))) == [
    (:sailor, [:haste, :music]),
    (:cook, [:food, :music]),
    (:child, [:mischief, :haste]),
    (:lawyer, [:applause, :mischief]),
    (:actor, [:applause, :music]),
  ]
  expect ByLaw.all.all(by_law => Question.motion(by_law).wishes(:right) == [:calm])
}
