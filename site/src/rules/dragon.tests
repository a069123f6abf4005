import ./walks { dragon_of }

test "alone, the dragon is a head on two legs" {
  dragon = Dragon()
  expect dragon.members() == [:head]
  expect dragon.legs().map(leg => leg.foot) == [:left, :right]
}

test "someone who is asked in twice brings one pair of legs" {
  expect dragon_of([:ada, :ada]).legs().size == 4
}

test "when someone leaves, those behind move up" {
  var dragon = dragon_of([:ada, :pip, :wen])
  dragon.let_out(:pip)
  expect dragon.members() == [:head, :guest(:ada), :guest(:wen)]
  expect dragon.legs().map(leg => leg.position) == [0, 0, 1, 1, 2, 2]
}
