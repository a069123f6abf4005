// NOW stands for the current edition.
fn save_in(text: Str) -> Save { read_save(text.replace("NOW", "{current_edition}")) }

test save_in {
  `{"town":8,"moves":["go_on"],"edition":NOW}`     => Save.sound(Diary { town: 8, moves: [:go_on], .. })
  `{"edition": NOW, "moves": [], "town": 8}`       => Save.sound(Diary { town: 8, moves: [], .. })
  `{"town":8,"moves":["go_on"],"edition":0}`       => Save.from_other_rules(8, 0)
  `{"town":20000,"moves":["fly"],"edition":0}`     => Save.from_other_rules(1, 0)
  `{"town":8,"moves":["go_on"]}`                   => Save.from_other_rules(8, 1)
  `{"town":8,"edition":NOW}`                       => Save.damaged(8)
  `{"town":8,"moves":["fly"],"edition":NOW}`       => Save.damaged(8)
  `{"town":8,"moves":["go_on],"edition":NOW}`      => Save.damaged(8)
  `{"moves":[],"edition":NOW}`                     => Save.damaged(none)
  `{"town":8,"edition":"new"}`                     => Save.damaged(none)
  `{"town":8,"moves":["fly"],"edition":"new"}`     => Save.damaged(none)
  `{"town":8,"moves":["go_on],"edition":NOW`       => Save.damaged(none)
  `{"a":{"b":1,"moves":?,"edition":NOW},"town":8}` => Save.damaged(none)
  "nonsense"                                       => Save.damaged(none)
}

test diary_in {
  `{"town":8,"moves":["go_on"],"edition":0}` => Diary { town: 8, moves: [], edition: 0 }
  "nonsense"                                 => none
}

test "a save that's cut short anywhere can't be read, and gives no town" {
  moves: List<Move> = [:vote(:left, :silence), :go_on, :vote(:left, :promise(:lu)), :go_on]
  diary = Diary { ..Diary(25), moves }
  save = json.encode(diary)
  expect read_save(save) == :sound(diary)
  for size in 0..save.size { expect read_save(save[..size]) == :damaged(none) }
}
