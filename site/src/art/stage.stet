// Where things are in the picture, which glides after the parade as that jumps from step to step.
import ../rules/dragon { Member }
import ../rules/outcome { is_lit }
import ../rules/parade { Parade, Step }

// Distances are along the street, in units of which a person is about a hundred high.
pub const spacing = 62.0
pub const block_width = 3020.0

// This is where in its block the head stands for each step. They're far enough apart for the
// longest dragon to stand clear of whatever it has just passed.
pub table offset_of(step: Step) -> F64 {
  :recruiting => 0.0
  :stopping   => 1080.0
  :turning    => 2070.0
  :arrived    => 2340.0
}

pub fn spot(block: Int, step: Step) -> F64 { F64(block) * block_width + offset_of(step) }

pub data Stage {
  head_x: F64,
  // The head is walking from the first of these to the second.
  origin_x: F64,
  goal_x: F64,
  minutes: F64,
  // Each member is this far to the right of the head, so the numbers are negative.
  seats: Map<Member, F64>,
  seconds: F64 = 0.0,
  // These two run from 0 to 1: how briskly the legs move, and how far the head has been hoisted.
  pace: F64 = 0.0,
  rise: F64 = 0.0,
  seconds_since_vote: F64 = 0.0,
}

// Makes a stage on which everything has already got to where it's going.
pub fn Stage.settled(parade: Parade) -> Stage {
  x = spot(parade.block(), parade.step)
  var seats = Map<Member, F64>()
  for position, member in parade.dragon.members() { seats[member] = -spacing * F64(position) }
  Stage {
    head_x: x,
    origin_x: x - block_width,
    goal_x: x,
    minutes: F64(parade.minutes),
    seats,
    rise: rise_for(parade),
    seconds_since_vote: 10.0,
  }
}

pub fn Stage.seat(self, member: Member) -> F64 {
  @seats.get(member) else panic("the stage is advanced before it's drawn")
}

// Gives the distance from the head's feet to the last member's.
pub fn Stage.length(self) -> F64 { -(@seats.values().min() else panic("the head has a seat")) }

pub fn Stage.advance(edit self, parade: Parade, seconds: F64) {
  goal = Stage.settled(parade)

  // The dragon never walks backward, so this is a new afternoon.
  if goal.head_x < @goal_x { self = copy goal }
  if goal.head_x != @goal_x { (@origin_x, @goal_x) = (@goal_x, goal.head_x) }
  @seconds += seconds
  @seconds_since_vote = if parade.tally is none { 0.0 } else { @seconds_since_vote + seconds }
  @minutes = approach(@minutes, goal.minutes, 1.5 * seconds)
  @walk(seconds)
  if @head_x == @goal_x { @rise = approach(@rise, goal.rise, 2.0 * seconds) }

  // A newcomer starts out close behind the member in front, with both legs already showing.
  var seats = Map<Member, F64>(), in_front = 0.0
  for member, seat in goal.seats {
    in_front = approach(@seats.get(member) else (in_front - 0.9 * spacing), seat, 4.0 * seconds)
    seats[member] = in_front
  }

  @seats = seats
}

// The further behind the dragon is, the faster it goes, so it keeps up with a quick reader.
fn Stage.walk(edit self, seconds: F64) {
  distance = @goal_x - @head_x
  @pace = approach(@pace, if distance > 0.0 { 1.0 } else { 0.0 }, 6.0 * seconds)
  @head_x = min(@head_x + @pace * (220.0 + distance) * seconds, @goal_x)
}

fn rise_for(parade: Parade) -> F64 {
  if parade.step == :arrived and is_lit(:tall_enough, parade) { 1.0 } else { 0.0 }
}

fn approach(from: F64, to: F64, rate: F64) -> F64 { to + (from - to) * (-rate).exp() }
