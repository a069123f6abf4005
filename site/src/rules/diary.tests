import ./dragon { Errand }
import ./questions { Side }
import ./voting { Plea }

// Lists the moves that take each of these votes and go on.
fn played(votes: [(Side, Plea)]) -> List<Move> {
  votes.flat_map(((side, plea)) => [Move.vote(side, plea), :go_on].list())
}

test "a save can't vote twice, or promise anything to someone who is outside" {
  honest = played([(:right, :silence), (:left, :silence)])
  forged: List<Move> = [
    :go_on,
    :vote(:right, :silence),
    :vote(:left, :silence),
    :go_on,
    :vote(:left, :promise(:lu)),
    :vote(:left, :silence),
    :go_on,
    :go_on,
  ]

  expect Diary { moves: forged }.parade() == Diary { moves: honest }.parade()
  expect Diary { moves: forged }.chapters() == Diary { moves: honest }.chapters()
  expect Diary { moves: forged }.parade().dragon.members() == [:head, :guest(:luca)]
  expect Diary { moves: forged }.has_refused_move()
    and not Diary { moves: honest }.has_refused_move()
}

test "the last chapter is the parade as it was before the vote that's on show" {
  before = Diary { moves: played([(:right, :silence)]) }
  counted = Diary { moves: before.moves + [Move.vote(:left, :promise(:luca))] }
  expect counted.parade().dragon.guest(:luca)?.errand == Errand.promised
  expect counted.chapters().last() == before.parade()
}

test "the towns go round" {
  expect Diary { town: 1 }.next_town() == 2 and Diary { town: 9999 }.next_town() == 1
}

test read_save {
  `{"town":8,"moves":["go_on"],"edition":0}`   => Diary { town: 8, moves: [], edition: 0 }
  `{"town":20000,"moves":["fly"],"edition":0}` => Diary { town: 1, moves: [], edition: 0 }
  `{"town":8,"edition":"new"}`                 => none
  "nonsense"                                   => none
}

test read_town {
  `{"town":8,"moves":["fly"],"edition":2}`     => 8
  `{"town":8,"moves":["go_on],"edition":2}`    => 8
  `{"town":8,"moves":["fly"],"edition":"new"}` => none
  `{"town":8,"moves":["go_on],"edition":2`     => none
}

test "a save that's cut short anywhere can't be read, and gives no town" {
  save =
    json.encode(Diary { ..Diary(25), moves: played([(:left, :silence), (:left, :promise(:lu))]) })
  expect read_town(save) == 25
  for size in 0..save.size {
    expect read_save(save[..size]) is none and read_town(save[..size]) is none
  }
}
