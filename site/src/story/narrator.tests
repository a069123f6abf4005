import ../rules/walks { dragon_of }

fn told_by(people: [Person], without: Person? = none) -> Text {
  var dragon = dragon_of(people)
  if without is some(person) { dragon.let_out(person) }
  tell("[We] [went] on [our] [legs]. [Sun] shone.", dragon).map(phrase => phrase.text()).join("")
}

test "alone, the narrator says I, in plain words" {
  expect told_by([]) == "I walked on my legs. The sun shone."
}

test "one guest makes it we, and shares the words with the head" {
  expect told_by([:ada]) == "We sailed on our legs. The masthead lamp shone."
}

test "the largest group has all the words" {
  expect told_by([:ada, :hobbs, :wen])
    == "We proceeded on our lower limbs. The sun (Exhibit A) shone."
}

test "groups that tie take turns" {
  expect told_by([:ada, :pip, :finn, :zuzu, :wen]) == "We zoomed on our sea legs. Mister Sun shone."
}

test "they take turns even when each group came in together" {
  expect told_by([:ada, :obi, :finn, :pip, :bao, :zuzu])
    == "We zoomed on our sea legs. Mister Sun shone."
}

// The claims would let one of the tied groups, even the head, have every word.
test "in any dragon, each round of words has one from each of the largest groups" (
  people: List<Person>,
) {
  dragon = dragon_of(people)

  // The head's group is none.
  inside = dragon.guests.map(guest => some(guest.person.folk)) + [none]
  most = inside.map(group => inside.count(other => other == group)).max()
  largest = Set.of(inside.filter(group => most == inside.count(other => other == group)))
  heard = tell("[went]".repeat(3 * largest.size), dragon).map(phrase => {
    if phrase.wording is :borrowed(_, lender) { some(lender.folk) } else { none }
  })

  for round in heard.chunks(largest.size) { expect Set.of(round) == largest }
}

test "someone who leaves takes their words with them" {
  expect told_by([:ada], without: :ada) == "I walked on my legs. The sun shone."
  expect told_by([:ada, :pip, :finn, :zuzu], without: :pip)
    == "We sailed on our sea legs. The masthead lamp shone."
}

test "tellers lend every word in turn, from the first of them, whoever has the majority" {
  dragon = dragon_of([:ada, :obi, :tariq, :odile])
  line = "[We] [went] on [our] [legs]. [Sun] shone."
  expect tell_by([:tariq], line, dragon).map(phrase => phrase.text()).join("")
    == "We zoomed on our stompers. Mister Sun shone."
  expect tell_by([:odile, :tariq], line, dragon).map(phrase => phrase.text()).join("")
    == "We sashayed on our stompers. The great spotlight shone."
}

test "no two folks share a word, so a word always shows who lent it" {
  for term in Term.all {
    expect Set.of(Folk.all.map(folk => term.as_said_by(folk)) + [term.plain]).size == 6
  }
}
