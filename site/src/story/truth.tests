// Checks the story against what happened. That's worked out here from the parade before and after
// each vote, and not from the events that the story is written from.
import ../english { list_in_words }
import ../rules/by_laws { ByLaw }
import ../rules/dragon { Errand }
import ../rules/obstacles { Obstacle }
import ../rules/outcome { is_lit }
import ../rules/parade { Parade }
import ../rules/people { Person }
import ../rules/places { Place }
import ../rules/questions { Question, Side }
import ../rules/voting { Tally }
import ../rules/walks { end_of_walk, random_walk, rounds }
import ./cast
import ./motions
import ./narrator { Phrase, tell, voices }
import ./script { passage, tellers }
import ./sights

// Gives the passage in the head's own plain words, whoever lent them.
fn plain_story(parade: Parade) -> Text {
  passage(parade).map(paragraph => paragraph.phrases.map(plain_words).join("")).join(" ")
}

fn plain_words(phrase: Phrase) -> Text {
  :borrowed(term, _) = phrase.wording else return phrase.text()
  Phrase { ..phrase, wording: :own(term.plain) }.text()
}

test "the ending agrees with the clock, the legs and the lanterns, right up to their limits" {
  set_time_limit(120s)
  var seen = Set<(Int, Int)>()
  for town in 1..=2000 {
    end = end_of_walk(town, town)
    story = plain_story(end)
    (is_light, is_tall) = (end.minutes <= 150, end.dragon.size() >= 6)
    expect is_lit(:by_dusk, end) == is_light and is_lit(:tall_enough, end) == is_tall
    expect story.contains("with daylight to spare") == (end.minutes < 110)
    expect story.contains("gold in the last of the light") == (is_light and end.minutes >= 110)
    expect story.contains("in the dark") == not is_light
    expect story.contains("hoisted the head") == is_tall
    expect story.contains("she leaned out") == not is_tall
    seen.add((end.minutes, end.dragon.legs().size))
  }

  expect [145, 150, 155].all(minutes => [10, 12, 14].all(legs => seen.has((minutes, legs))))
  expect [105, 110].all(minutes => [10, 12, 14].any(legs => seen.has((minutes, legs))))
}

// One vote, and what came of it.
data Chapter { before: Parade, question: Question, tally: Tally, after: Parade, story: Text }

fn chapters(town: Int, seed: Int) -> List<Chapter> {
  rounds(random_walk(town, seed)).map(round => Chapter {
    before: round.counted,
    question: round.question,
    tally: round.tally,
    after: round.after,
    story: plain_story(round.after),
  })
}

// Expects a line of the script to be told once if it's true, and otherwise not at all.
fn Chapter.expect_told(self, line: Str, is_true: Bool) {
  words = tell(line, @after.dragon).map(plain_words).join("")
  expect (words, @story.split_text(words).list().size - 1) == (words, if is_true { 1 } else { 0 })
}

fn Chapter.ballots_for(self, side: Side) -> Int { @tally.ballots.count(it => it.side == side) }

fn Chapter.stop(self) -> Place? {
  if @question is :adventure(stop) and @tally.winner() == :left { stop.place } else { none }
}

fn is_about(question: Question?, place: Place) -> Bool {
  question is some(:adventure(stop)) and stop.place == place
}

// Gives the time that was lost at an obstacle, if one was tackled.
fn Chapter.delay(self) -> Int? {
  if @question is :recruit(_) { @after.minutes - @before.minutes } else { none }
}

fn Chapter.is_short_of_legs(self) -> Bool {
  @after.step == :recruiting and 2 * @after.dragon.size() < @after.obstacle().legs
}

test "the story's numbers are the score, the minutes that were lost and the legs that are needed" (
  town: Int,
  seed: Int,
) {
  for chapter in chapters(town, seed) {
    winner = chapter.tally.winner()
    (ayes, noes) = (chapter.ballots_for(winner), chapter.ballots_for(winner.other()))
    var numbers = List<Int>()
    if noes > 0 { numbers.extend([ayes, noes]) }
    if chapter.delay() is some(minutes) and minutes > 0 { numbers.push(minutes) }
    if chapter.is_short_of_legs() { numbers.push(chapter.after.obstacle().legs) }
    expect chapter.story.words()
        .list()
        .filter_map(word => word.replace(",", "").replace(".", "").to_int())
      == numbers
    chapter.expect_told("nobody disagreed", noes == 0 and ayes > 1)
    chapter.expect_told("the head had the last word", ayes == noes)
    chapter.expect_told("the head was carried along backward", winner != chapter.tally.head)
  }
}

const times: List<Text> = [
  "once", "twice", "three times", "four times", "five times", "six times", "seven times",
  "eight times", "nine times", "ten times", "eleven times", "twelve times",
] + List.filled_by(10, i => "{i + 13} times")

test "the story tells of just those who joined, ran an errand, left or visited" (
  town: Int,
  seed: Int,
) {
  set_time_limit(120s)
  for chapter in chapters(town, seed) {
    Chapter { before, question, after, .. } = chapter
    chapter.expect_told("there was a [we]", question is :recruit(_) and before.dragon.size() == 1)
    for person in Person.all {
      (was, now) = (before.dragon.guest(person), after.dragon.guest(person))
      has_joined = was is none and now is not none
      has_left = was is not none and now is none
      ran_errand = was is not none and person.errand is some(place) and chapter.stop() == place
      has_visited = after.step == :arrived and now is not none and person.errand is none
      was_promised = was?.errand == Errand.promised
      chapter.expect_told("{person.title} crawled under the sheet", has_joined)
      chapter.expect_told("had {cast.errand(person)}.", has_joined)
      chapter.expect_told(cast.errand_done(person), ran_errand or has_visited)
      chapter.expect_told("{person.title} thanked", has_left and ran_errand)
      chapter.expect_told(
        "{person.title} had been promised",
        has_left and not ran_errand and was_promised,
      )
      is_outvoted = has_left and not ran_errand and not was_promised
      chapter.expect_told("{person.title}, outvoted", is_outvoted)
      if is_outvoted and was is some(guest) {
        chapter.expect_told("{person.title}, outvoted {times[guest.losses]} running", true)
      }
    }
  }
}

fn lenders(phrases: [Phrase]) -> List<Person> {
  phrases.filter_map(phrase => if phrase.wording is :borrowed(_, lender) {
    some(lender)
  } else {
    none
  })
}

test "a stop is told in turn by those inside whose errand it is, and all else by a largest group" {
  set_time_limit(120s)
  var seen = Set<(Int, Int)>()
  for chapter in List.filled_by(300, town => town).flat_map(town => chapters(town, town)) {
    Chapter { before, after, .. } = chapter
    owners = before.dragon.guests
      .map(guest => guest.person)
      .filter(person => person.errand is some(place) and chapter.stop() == place)
    stayers = owners.filter(person => after.dragon.has(:guest(person)))
    expect tellers(after) == stayers
    for at, paragraph in passage(after) {
      heard = lenders(paragraph.phrases)
      if at == 0 and not stayers.is_empty() {
        expect heard.size >= 3
        expect heard == List.filled_by(heard.size, turn => stayers[turn % stayers.size])
      } else {
        expect heard.all(lender => voices(after.dragon).has(:guest(lender)))
      }
    }

    seen.add((owners.size, stayers.size))
  }

  expect seen == Set.of([(0, 0), (1, 0), (1, 1), (2, 0), (2, 1), (2, 2)])
}

test "the story tells of just the roads, stops and obstacles that the dragon met" (
  town: Int,
  seed: Int,
) {
  set_time_limit(120s)
  var stops = List<Place>()
  for chapter in chapters(town, seed) {
    Chapter { before, question, after, .. } = chapter
    if chapter.stop() is some(place) { stops.push(place) }
    is_under_sail = before.by_laws.has(:sail)
    for place in Place.all {
      has_turned = question is :turn(_) and after.route.last() == place
      is_long_way = after.minutes - before.minutes > 10
      (has_sailed, has_walked) = (has_turned and is_under_sail, has_turned and not is_under_sail)
      has_passed = is_about(question, place) and chapter.stop() is none
      chapter.expect_told("the long way, to the {place.title}", has_walked and is_long_way)
      chapter.expect_told("the short way to the {place.title}", has_walked and not is_long_way)
      chapter.expect_told("blew [us] all the way to the {place.title}", has_sailed)
      chapter.expect_told(sights.approach(place), is_about(after.question(), place))
      chapter.expect_told(sights.adventure(place), chapter.stop() == place)
      chapter.expect_told("the {place.title} had to manage without", has_passed)
      chapter.expect_told(sights.keepsake(place), after.step == :arrived and stops.has(place))
    }

    chapter.expect_told("nothing but the [dragon]", after.step == :arrived and stops.is_empty())
    if after.question() is some(:turn(roads)) {
      chapter.expect_told("{roads.left.to.title} one way and the {roads.right.to.title}", true)
    }

    for obstacle in Obstacle.all {
      delay = if before.obstacle() == obstacle { chapter.delay() } else { none }
      is_ahead = after.step == :recruiting and after.obstacle() == obstacle
      chapter.expect_told(sights.warning(obstacle), is_ahead)
      chapter.expect_told(sights.triumph(obstacle), delay == 0)
      chapter.expect_told(sights.setback(obstacle), delay is some(minutes) and minutes > 0)
    }

    has_the_legs = after.step == :recruiting and not chapter.is_short_of_legs()
    chapter.expect_told("had the [legs] for it", has_the_legs)
  }
}

test "the story tells of just the motions, results, lapses and written promises that there were" {
  set_time_limit(120s)
  var lapses = Set<ByLaw>(), rejections = Set<ByLaw>()
  for chapter in List.filled_by(300, town => town).flat_map(town => chapters(town, town)) {
    Chapter { before, question, after, .. } = chapter
    for by_law in ByLaw.all {
      is_next = after.question() == Question.motion(by_law)
      is_adopted = question == :motion(by_law) and chapter.tally.winner() == :left
      is_rejected = question == :motion(by_law) and not is_adopted
      has_lapsed = (is_adopted or before.by_laws.has(by_law)) and not after.by_laws.has(by_law)
      chapter.expect_told("the {by_law.folk.plural} moved a by-law: “{by_law.title}”", is_next)
      chapter.expect_told(motions.argument(by_law), is_next)
      chapter.expect_told("“{by_law.title}” was adopted. {motions.adoption(by_law)}", is_adopted)
      chapter.expect_told("“{by_law.title}” was rejected. {motions.rejection(by_law)}", is_rejected)
      chapter.expect_told("{motions.lapse(by_law)} “{by_law.title}” had lapsed", has_lapsed)
      if has_lapsed { lapses.add(by_law) }
      if is_rejected { rejections.add(by_law) }
    }

    names = after.dragon.guests
      .filter(
        guest => guest.errand == :promised
          and before.dragon.guest(guest.person)?.errand != Errand.promised
      )
      .map(guest => guest.person.title)
    chapter.expect_told("The lawyers took down", not names.is_empty())
    chapter.expect_told(" to {list_in_words(names)}, and had [us] sign", not names.is_empty())
  }

  expect lapses.size == 5 and rejections.size == 5
}

test "the story's sun keeps time with the clock" (town: Int, seed: Int) {
  for chapter in chapters(town, seed) {
    (now, is_at_fork) = (chapter.after.minutes, chapter.after.question() is some(:turn(_)))
    chapter.expect_told("[Sun] was still high", is_at_fork and now < 30)
    chapter.expect_told("[Sun] had begun to lean", is_at_fork and 30 <= now < 70)
    chapter.expect_told("[Sun] hung just over the chimneys", is_at_fork and 70 <= now < 110)
    chapter.expect_told("[Sun] was sinking", is_at_fork and 110 <= now <= 150)
    chapter.expect_told("The stars were coming out", is_at_fork and now > 150)
    chapter.expect_told("[Sun] went down", chapter.before.minutes <= 150 < now)
  }
}

// This goes by words and not by lines, so it also covers a line that's written later.
test "no chapter speaks of sunset before 5:20, of night by 6:00, or of day after that" {
  set_time_limit(120s)
  sunset = ["sinking", "last of the light", "sunset", "twilight", "evening"]
  night = ["went down", "the dark", "the stars", "the lamps", "moon", "night"]
  day = ["daylight", "still high", "begun to lean", "over the chimneys", "sunshine"]
  for chapter in List.filled_by(1000, town => town).flat_map(town => chapters(town, town)) {
    (now, story) = (chapter.after.minutes, chapter.story.lower_ascii().replace("moon cake", "cake"))
    for (words, is_true) in [
      (day.list(), now < 110),
      (sunset.list(), 110 <= now <= 150),
      (night.list(), now > 150),
    ] {
      if not is_true {
        expect (now, words.filter(word => story.contains(word))) == (now, [])
      }
    }
  }
}

// The tests above take these lines as given.
test "each line of the tables names its own person or place, and spells out the true number" {
  expect Person.all.all(person => cast.errand_done(person).starts_with(person.title))
  expect Place.all.all(place => sights.approach(place).contains(place.title))
  expect sights.warning(:inspector).contains("fewer than ten legs")
    and Obstacle.inspector.legs == 10
}
