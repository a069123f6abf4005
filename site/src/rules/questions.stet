// What the dragon votes on. Every question has two answers, a left one and a right one.
import json { Json }
import ./by_laws { ByLaw }
import ./people { Folk, Person }
import ./places { Place }
import ./wishes { Wish }

pub type Side = left | right
pub Side is Json

pub table Side.other(self) -> Side {
  :left  => :right
  :right => :left
}

claim every side: Side { side.other() != side }

pub table Side.letter(self) -> Str {
  :left  => "A"
  :right => "B"
}

// One thing for each answer to a question.
pub data Pair<T: Copy> { left: T, right: T }

pub fn Pair.on(self, side: Side) -> T {
  claim identical(result, match side {
    :left => @left
    :right => @right
  })

  if side == :left { @left } else { @right }
}

pub data Road { to: Place, minutes: Int }

pub data Stop { place: Place, minutes: Int, is_passing_hasty: Bool }

// For an adventure, the left answer is to stop and the right one is to press on. For a motion, the
// left one is to adopt it. Roads and stops are given as the by-laws have left them.
pub type Question = recruit(Pair<Person>) | turn(Pair<Road>) | adventure(Stop) | motion(ByLaw)

// Lists the wishes that an answer would satisfy. A recruit brings their own tastes along.
pub fn Question.wishes(self, side: Side) -> List<Wish> {
  // Haste is offered by the shorter road and by pressing on, and calm by rejecting a motion. The
  // rest are offered by the place, the person or the by-law.
  claim every wish: Wish {
    result.has(wish) == match self {
      :recruit(bystanders) => wish == bystanders.on(side).loves or wish == bystanders.on(side).likes
      :turn(roads) if wish == :haste => roads.on(side).minutes < roads.on(side.other()).minutes
      :turn(roads) => wish == roads.on(side).to.offers or wish == roads.on(side).to.also_offers
      :adventure(stop) if side == :right => wish == :haste and stop.is_passing_hasty
      :adventure(stop) => wish == stop.place.offers or wish == stop.place.also_offers
      :motion(_) if side == :right => wish == :calm
      :motion(by_law) => wish == by_law.offers or wish == by_law.also_offers
    }
  }

  match self {
    :recruit(bystanders) => [bystanders.on(side).loves, bystanders.on(side).likes]
    :turn(roads) => {
      road = roads.on(side)
      is_shorter = road.minutes < roads.on(side.other()).minutes
      if is_shorter { road.to.wishes() + [Wish.haste] } else { road.to.wishes() }
    }
    :adventure(stop) if side == :left => stop.place.wishes()
    :adventure(stop) => if stop.is_passing_hasty { [:haste] } else { [] }
    :motion(by_law) => if side == :left { [by_law.offers, by_law.also_offers] } else { [:calm] }
  }
}

// Gives the place whose errands an answer keeps alive.
pub fn Question.serves(self, side: Side) -> Place? {
  match self {
    :recruit(_) | :motion(_) => none
    :turn(roads) => roads.on(side).to
    :adventure(stop) => if side == :left { stop.place } else { none }
  }
}

// An answer rules out an errand if only the other answer would have served it.
pub fn Question.rules_out(self, side: Side, errand: Place?) -> Bool {
  claim result == match self {
    :recruit(_) | :motion(_) => false
    :turn(roads) => errand == roads.on(side.other()).to and errand != roads.on(side).to
    :adventure(stop) => errand == stop.place and side == :right
  }

  errand is not none and @serves(side.other()) == errand and @serves(side) != errand
}

pub fn Question.recruits(self, side: Side) -> Folk? {
  if self is :recruit(bystanders) { bystanders.on(side).folk } else { none }
}

pub fn Question.adopts(self, side: Side) -> ByLaw? {
  if self is :motion(by_law) and side == :left { by_law } else { none }
}
