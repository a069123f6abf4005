import ./by_laws { stop_under }
import ./people { Person }
import ./questions { Pair }

// Stopping offers music and food, and pressing on offers haste.
const stop: Question = :adventure(stop_under([], :bandstand))

fn both_answers(guest: Guest, question: Question, heard: Heard = :nothing) -> List<Int> {
  Side.all.map(side => desire(guest, question, side, heard))
}

test "a love is worth 3, a liking 2, a hate -2, and an errand 4" {
  expect both_answers(Guest { person: :luca }, stop) == [3 + 2, 0]
  expect both_answers(Guest { person: :pho }, stop) == [3 - 2, 2]
  expect both_answers(Guest { person: :vale }, stop) == [3 + 4, -2]
}

test "haste is worth 3 more to those who have nothing left to do on the way" {
  expect both_answers(Guest { person: :wen }, stop) == [0, 2 + 3]
  expect both_answers(Guest { person: :ada, errand: :done }, stop) == [3, 2 + 3]
  expect both_answers(Guest { person: :ada, errand: :missed }, stop) == [3, 2]
}

test "a recruit of one's own kind is worth 2" {
  question: Question = :recruit(Pair { left: Person.finn, right: Person.sam })
  expect both_answers(Guest { person: :obi }, question) == [2, 0]
}

test "a wish that's mentioned counts triple, and the rest count as before" {
  expect both_answers(Guest { person: :luca }, stop, heard: :appeal(:music)) == [9 + 2, 0]
  expect both_answers(Guest { person: :pho }, stop, heard: :appeal(:music)) == [3 - 6, 2]
  expect both_answers(Guest { person: :wen }, stop, heard: :appeal(:haste)) == [0, 6 + 9]
}

test "adopting a by-law is worth 6 more to its own folk, and no plea triples that" {
  sail: Question = :motion(:sail)
  expect both_answers(Guest { person: :finn }, sail) == [6 + 2 - 2, 3]
  expect both_answers(Guest { person: :finn }, sail, heard: :appeal(:calm)) == [6, 9]
  expect both_answers(Guest { person: :finn }, sail, heard: :appeal(:music)) == [6 + 6 - 2, 3]
  expect both_answers(Guest { person: :vale }, sail) == [3 - 2, 2]
}
