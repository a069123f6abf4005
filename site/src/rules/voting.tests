import ./questions { Pair, Road }
import ./walks { dragon_of }

fn sides(tally: Tally) -> List<Side> { tally.ballots.map(ballot => ballot.side) }

// The bandstand offers music and food. The library offers calm and mischief, and is nearer.
const fork: Question = :turn(Pair {
  left: Road { to: :bandstand, minutes: 20 },
  right: Road { to: :library, minutes: 10 },
})

test "the head breaks a tie, whichever way it votes" {
  // Luca loves music, and Finn loves calm but hates haste.
  expect take_vote(dragon_of([:luca]), fork, :right, :silence).winner() == :right
  expect take_vote(dragon_of([:hobbs]), fork, :left, :silence).winner() == :left
  expect take_vote(dragon_of([:hobbs]), fork, :left, :silence).is_tied()
}

test "two guests outvote the head" {
  tally = take_vote(dragon_of([:luca, :zuzu]), fork, :right, :silence)
  expect sides(tally) == [:right, :left, :left]
  expect tally.winner() == :left
}

test "each ballot gives the strongest reason for it" {
  tally = take_vote(dragon_of([:luca, :winnie, :odile, :bruno]), fork, :left, :silence)
  expect tally.ballots.map(ballot => ballot.motive)
    == [none, Motive.loves, Motive.errand, none, Motive.likes]
}

test "an appeal wins over someone who likes what it names" {
  // Pho has food (3) less music (2) on the left, and haste (2) on the right.
  expect sides(take_vote(dragon_of([:pho]), fork, :left, :silence)) == [:left, :right]
  expect sides(take_vote(dragon_of([:pho]), fork, :left, :appeal(:food))) == [:left, :left]
}

test "an appeal backfires on someone who hates what it names" {
  // Fausto has music (3) less food (2) on the left, and Grandmother (3) on the right.
  expect sides(take_vote(dragon_of([:fausto]), fork, :left, :appeal(:music))) == [:left, :left]

  // Zuzu has her errand (4) and music (3) less food (2) on the left, and mischief (2) on the right.
  expect sides(take_vote(dragon_of([:zuzu]), fork, :left, :silence)) == [:left, :left]
  expect sides(take_vote(dragon_of([:zuzu]), fork, :left, :appeal(:food))) == [:left, :right]
}

test "a promise wins one vote and no other" {
  tally = take_vote(dragon_of([:luca, :remy]), fork, :right, :promise(:remy))
  expect sides(tally) == [:right, :left, :right]
  expect tally.ballots[2].motive == Motive.bargain
}

test "guests would rather recruit their own folk" {
  // Neither Finn nor Sam offers anything that Obi cares about.
  question: Question = :recruit(Pair { left: :finn, right: :sam })
  ballot = take_vote(dragon_of([:obi]), question, :right, :silence).ballots[1]
  expect ballot.side == :left and ballot.motive == Motive.own_folk
}

test "the head can't make a promise that its own vote would break, or one that's free" {
  dragon = dragon_of([:zuzu, :moss])
  expect pleas(dragon, fork, :left, []).has(:promise(:zuzu))
  expect not pleas(dragon, fork, :right, []).has(:promise(:zuzu))
  expect not pleas(dragon, fork, :left, []).has(:promise(:moss))
}

test "there's nobody to plead with alone" { expect pleas(Dragon(), fork, :left, []) == [:silence] }

test "with no speeches, the head can promise but can't mention a wish" {
  dragon = dragon_of([:zuzu, :moss])
  expect pleas(dragon, fork, :left, [:sail]).has(:appeal(:music))
  expect pleas(dragon, fork, :left, [:no_speeches]) == [:silence, :promise(:zuzu)]
}
