import ./dragon { Errand }
import ./questions { Side }
import ./voting { Plea }

// Lists the moves that take each of these votes and go on.
fn played(votes: [(Side, Plea)]) -> List<Move> {
  votes.flat_map(((side, plea)) => [Move.vote(side, plea), :go_on].list())
}

test "a save can't vote twice, or promise anything to someone who is outside" {
  honest = Diary { moves: played([(:right, :silence), (:left, :silence)]) }.replay()
  moves: List<Move> = [
    :go_on,
    :vote(:right, :silence),
    :vote(:left, :silence),
    :go_on,
    :vote(:left, :promise(:lu)),
    :vote(:left, :silence),
    :go_on,
    :go_on,
  ]

  forged = Diary { moves }.replay()
  expect forged.parade == honest.parade and forged.chapters == honest.chapters
  expect forged.parade.dragon.members() == [:head, :guest(:luca)]
  expect forged.has_refused_move and not honest.has_refused_move
}

test "the last chapter is the parade as it was before the vote that's on show" {
  before = Diary { moves: played([(:right, :silence)]) }
  counted = Diary { moves: before.moves + [Move.vote(:left, :promise(:luca))] }
  expect counted.replay().parade.dragon.guest(:luca)?.errand == Errand.promised
  expect counted.replay().chapters.last() == before.replay().parade
}

test "the towns go round" {
  expect Diary { town: 1 }.next_town() == 2 and Diary { town: 9999 }.next_town() == 1
}
