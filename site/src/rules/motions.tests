import ./dragon { Errand }
import ./events { Parting }
import ./outcome { is_lost }
import ./questions { Question }
import ./walks { after_votes, random_walk, vote_and_go_on }

fn promised(parade: Parade) -> List<Person> {
  parade.dragon.guests.filter(guest => guest.errand == :promised).map(guest => guest.person)
}

test "two sailors move their by-law before the fork, and can carry it against the head" {
  var parade = after_votes(1, "AAAA")
  expect parade.question() == Question.motion(:sail) and parade.minutes == 40
  vote_and_go_on(edit parade, :right, :silence)
  expect parade.by_laws == [:sail] and parade.minutes == 40
  expect parade.question() is some(:turn(roads)) and roads.left.minutes == 10
}

test "a motion that's rejected is never moved again" {
  var parade = after_votes(1, "AAAA")
  vote_and_go_on(edit parade, :right, :appeal(:calm))
  expect parade.by_laws == [] and parade.minutes == 40
  expect parade.question() is some(:turn(roads)) and roads.left.minutes == 20
  while parade.step != :arrived {
    expect parade.question() != Question.motion(:sail)
    vote_and_go_on(edit parade, :left, :silence)
  }
}

test "a by-law stands while any two of its folk are inside, and lapses with the second" {
  bathed = after_votes(1, "A".repeat(8))
  expect bathed.minutes == 75 and bathed.by_laws == [:sail]
  expect bathed.dragon.members() == [:head, :guest(:lu), :guest(:obi)]

  // Obi gets off at the Harbor, but that stop was voted for under sail, and takes 25 + 5 minutes.
  raced = after_votes(1, "A".repeat(11))
  expect raced.minutes == 75 + 10 + 30 and raced.by_laws == [] and raced.news().has(:lapsed(:sail))
}

test "the lawyers promise each errand, and their promises count and outlast the by-law" {
  expect promised(after_votes(5, "BAAA")) == []
  expect promised(after_votes(5, "BAAAA")) == [:vale]
  expect promised(after_votes(5, "BAAAAAA")) == [:vale, :finn]
  parade = after_votes(5, "BAAAAAAB")
  expect parade.news().has(:parted(:vale, :promise_broken)) and is_lost(:good_neighbor, parade)
  expect parade.by_laws == [] and promised(parade) == [:finn]
}

test "while the show goes on, Kit stays past the errand and Winnie leaves after two losses" {
  expect after_votes(16, "A".repeat(8)).dragon.guest(:kit)?.errand == Errand.done
  parade = after_votes(16, "AAAAAAAAB")
  expect parade.news().has(:parted(:winnie, :outvoted(2))) and parade.minutes == 70
}

test "second helpings keep Pip on the vote that ends them, and no longer" {
  parade = after_votes(173, "ABABBBABABABAA")
  expect parade.news().has(:parted(:ines, Parting.errand_done)) and parade.by_laws == []
  expect parade.dragon.guest(:pip)?.losses == 3
  expect after_votes(173, "ABABBBABABABAAA").news().has(:parted(:pip, :outvoted(4)))
}

test "three by-laws can stand at once, and the cooks' rule on leaving beats the actors'" {
  letters = "ABAABABBBBABABABBAAABB"
  expect [10, 11, 15, 19].map(votes => after_votes(6, letters[..votes]).by_laws.size)
    == [0, 1, 2, 3]
  expect after_votes(6, letters[..18]).dragon.guest(:rosa)?.losses == 3
  expect after_votes(6, letters).by_laws == [:second_helpings, :show_goes_on, :no_speeches]
}

test "a recruit brings a by-law just if taking them in would make it due at a fork" (
  town: Int,
  seed: Int,
) {
  for parade in random_walk(town, seed) {
    some(:recruit(bystanders)) = parade.question() else continue
    for person in [bystanders.left, bystanders.right] {
      var with_them = copy parade.dragon
      with_them.admit(person)
      next = if parade.block() < 6 { due_motion(with_them, parade.moved) } else { none }
      expect by_law_brought_by(person, parade) == next
    }
  }
}
