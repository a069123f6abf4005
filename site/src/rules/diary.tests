import ./dragon { Errand }
import ./questions { Side }
import ./voting { Plea }

// Lists the moves that take each of these votes and go on.
fn played(votes: [(Side, Plea)]) -> List<Move> {
  votes.flat_map(((side, plea)) => [Move.vote(side, plea), :go_on].list())
}

test "a save can't vote twice, or promise anything to someone who is outside" {
  honest = played([(:right, :silence), (:left, :silence)])
  forged: List<Move> = [
    :go_on,
    :vote(:right, :silence),
    :vote(:left, :silence),
    :go_on,
    :vote(:left, :promise(:lu)),
    :vote(:left, :silence),
    :go_on,
    :go_on,
  ]

  expect Diary { moves: forged }.parade() == Diary { moves: honest }.parade()
  expect Diary { moves: forged }.chapters() == Diary { moves: honest }.chapters()
  expect Diary { moves: forged }.parade().dragon.members() == [:head, :guest(:luca)]
  expect Diary { moves: forged }.has_refused_move()
    and not Diary { moves: honest }.has_refused_move()
}

test "the last chapter is the parade as it was before the vote that's on show" {
  before = Diary { moves: played([(:right, :silence)]) }
  counted = Diary { moves: before.moves + [Move.vote(:left, :promise(:luca))] }
  expect counted.parade().dragon.guest(:luca)?.errand == Errand.promised
  expect counted.chapters().last() == before.parade()
}

test "the towns go round" {
  expect Diary { town: 1 }.next_town() == 2 and Diary { town: 9999 }.next_town() == 1
}
