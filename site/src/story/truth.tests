// Checks the story against what happened. That's worked out here from the parade before and after
// each vote, and not from the events that the story is written from.
import ../rules/outcome { is_lit }
import ../rules/parade { Parade }
import ../rules/walks { random_walk }
import ./narrator { Phrase }
import ./script { passage }

// Gives the passage in the head's own plain words, whoever lent them.
fn plain_story(parade: Parade) -> Text {
  passage(parade).map(paragraph => paragraph.phrases.map(plain_words).join("")).join(" ")
}

fn plain_words(phrase: Phrase) -> Text {
  :borrowed(term, _) = phrase.wording else return phrase.text()
  Phrase { ..phrase, wording: :own(term.plain) }.text()
}

test "the ending agrees with the clock, the legs and the lanterns, right up to their limits" {
  set_time_limit(120s)
  var seen = Set<(Int, Int)>()
  for town in 1..=2000 {
    end = random_walk(town, town).last() else panic("a walk has a start")
    story = plain_story(end)
    (is_light, is_tall) = (end.minutes <= 150, end.dragon.size() >= 6)
    expect is_lit(:by_dusk, end) == is_light and is_lit(:tall_enough, end) == is_tall
    expect story.contains("gold in the last of the light") == is_light
    expect story.contains("in the dark") == not is_light
    expect story.contains("hoisted the head") == is_tall
    expect story.contains("she leaned out") == not is_tall
    seen.add((end.minutes, end.dragon.legs().size))
  }

  expect [145, 150, 155].all(minutes => [10, 12, 14].all(legs => seen.has((minutes, legs))))
}
