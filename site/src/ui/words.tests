import ../rules/by_laws { stop_under }

// Stopping at the Bandstand offers music and food, and pressing on offers haste.
const stop: Question = :adventure(stop_under([], :bandstand))

test "a plea praises what the head's answer offers, and warns against what the other does" {
  expect speech(:appeal(:music), stop, :left) == "Think of the music!"
  expect speech(:appeal(:music), stop, :right) == "Think of the racket!"
  expect speech(:appeal(:haste), stop, :left) == "What's the rush?"
  expect speech(:silence, stop, :left) is none
}

test "a promise names that person's own errand" {
  expect speech(:promise(:pip), stop, :left) == "Pip, we'll stop at the Funfair. I promise!"
}

// Pip is a child who loves mischief, likes music and hates calm.
test reason {
  :pip, none                   => "on a whim"
  :pip, Motive.promised_errand => "holds you to your word"
  :pip, Motive.bargain         => "takes your word"
  :pip, Motive.own_by_law      => "stands with the children"
  :pip, Motive.errand          => "has an errand there"
  :pip, Motive.loves           => "loves mischief"
  :pip, Motive.likes           => "likes music"
  :pip, Motive.hates           => "hates calm"
  :pip, Motive.grandmother     => "is keen to get there"
  :pip, Motive.own_folk        => "wants another child"
}
