// Stopping at the Bandstand offers music and food, and pressing on offers haste.
const stop: Question = :adventure(:bandstand)

test "a plea praises what the head's answer offers, and warns against what the other does" {
  expect speech(:appeal(:music), stop, :left) == "Think of the music!"
  expect speech(:appeal(:music), stop, :right) == "Think of the racket!"
  expect speech(:appeal(:haste), stop, :left) == "What's the rush?"
  expect speech(:silence, stop, :left) is none
}

test "a promise names that person's own errand" {
  expect speech(:promise(:pip), stop, :left) == "Pip, we'll stop at the Funfair. I promise!"
}
