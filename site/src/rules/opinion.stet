// How one guest makes up their mind. Nothing here can see the rest of the dragon.
import ./dragon { Guest }
import ./questions { Question, Side }
import ./wishes { Wish }

// A wish that's named in a plea counts this many times over, whether it's loved or hated.
pub const appeal_strength = 3

// What a guest took from the head's plea. A bargain is a promise that was made for this very vote.
pub type Heard = nothing | appeal(Wish) | bargain(Side)

// A promised errand outweighs a bargain, and a bargain outweighs everything else put together.
pub table Motive  | weight: Int {
  promised_errand | 100
  bargain         | 50
  own_by_law      | 6
  errand          | 4
  loves           | 3
  grandmother     | 3
  likes           | 2
  own_folk        | 2
  hates           | -2
}

// A guest who has no motive is acting on a whim.
pub data Opinion { side: Side, motive: Motive? }

pub fn opinion(guest: Guest, question: Question, heard: Heard) -> Opinion {
  // Nobody votes for the answer that they want less.
  claim desire(guest, question, result.side, heard)
    >= desire(guest, question, result.side.other(), heard)

  // Nobody can be talked out of an errand that they've been promised.
  claim if guest.errand == :promised { not question.rules_out(result.side, guest.person.errand) }

  // Short of that, a bargain always holds.
  claim if heard is :bargain(side) and not question.rules_out(side, guest.person.errand) {
    result.side == side
  }

  // With no promise at stake, they take the answer that's worth more, or else go by their whim.
  spec is_held = guest.errand == :promised
    and Side.all.any(side => question.rules_out(side, guest.person.errand))
  spec margin =
    worth(guest, question, result.side, heard) - worth(guest, question, result.side.other(), heard)
  claim if not is_held and heard is not :bargain(_) {
    margin >= 0 and (result.motive is none) == (margin == 0)
  }

  claim if result.motive is none { result.side == whim(guest) }

  // The reason that's given is true of the guest, and speaks for the answer that they chose.
  claim if result.motive is some(motive) { is_reason(motive, guest, question, result.side, heard) }

  lean = desire(guest, question, :left, heard) - desire(guest, question, :right, heard)
  if lean == 0 { return Opinion { side: whim(guest), motive: none } }
  side: Side = if lean > 0 { :left } else { :right }
  motive = Motive.all.max_by(motive => {
    pull(motive, guest, question, side, heard) - pull(motive, guest, question, side.other(), heard)
  })

  prove motive is some(it)
    and pull(it, guest, question, side, heard) > pull(it, guest, question, side.other(), heard)
  Opinion { side, motive }
}

// What an answer is worth to a guest, as "How to play" tells the player. The numbers are written
// out again here, so that a change to a weight can't go unnoticed.
spec fn worth(guest: Guest, question: Question, side: Side, heard: Heard) -> Int {
  person = guest.person
  offered = question.wishes(side)
  is_in_a_hurry = guest.errand == :done or person.errand is none
  saves_errand = guest.errand == :wanted and question.rules_out(side.other(), person.errand)
  is_own_kind = question is :recruit(bystanders) and bystanders.on(side).folk == person.folk
  is_own_by_law = question is :motion(by_law) and by_law.folk == person.folk and side == :left
  wish_worth(3, person.loves, offered, heard)
    + wish_worth(2, person.likes, offered, heard)
    + wish_worth(-2, person.hates, offered, heard)
    + (if is_in_a_hurry { wish_worth(3, :haste, offered, heard) } else { 0 })
    + (if saves_errand { 4 } else { 0 })
    + (if is_own_kind { 2 } else { 0 })
    + (if is_own_by_law { 6 } else { 0 })
}

spec fn wish_worth(points: Int, wish: Wish, offered: [Wish], heard: Heard) -> Int {
  if not offered.has(wish) { return 0 }
  if heard == :appeal(wish) { 3 * points } else { points }
}

spec fn is_reason(
  motive: Motive,
  guest: Guest,
  question: Question,
  side: Side,
  heard: Heard,
) -> Bool {
  person = guest.person
  saves_errand = question.rules_out(side.other(), person.errand)
  match motive {
    :promised_errand => guest.errand == :promised and saves_errand
    :bargain => heard == :bargain(side)
    :own_by_law => question is :motion(by_law) and by_law.folk == person.folk and side == :left
    :errand => guest.errand == :wanted and saves_errand
    :loves => alone_offers(question, side, person.loves)
    :likes => alone_offers(question, side, person.likes)
    :hates => alone_offers(question, side.other(), person.hates)
    :grandmother =>
      (guest.errand == :done or person.errand is none) and alone_offers(question, side, :haste)
    :own_folk => question is :recruit(bystanders)
      and bystanders.on(side).folk == person.folk
      and bystanders.on(side.other()).folk != person.folk
  }
}

spec fn alone_offers(question: Question, side: Side, wish: Wish) -> Bool {
  question.wishes(side).has(wish) and not question.wishes(side.other()).has(wish)
}

// Each person always jumps the same way when they're torn, so a whim owes nothing to the head.
fn whim(guest: Guest) -> Side {
  if Int(guest.person) % 2 == 0 { :left } else { :right }
}

fn desire(guest: Guest, question: Question, side: Side, heard: Heard) -> Int {
  claim result
    == worth(guest, question, side, heard)
      + pull(:promised_errand, guest, question, side, heard)
      + pull(:bargain, guest, question, side, heard)

  Motive.all.sum(motive => pull(motive, guest, question, side, heard))
}

fn pull(motive: Motive, guest: Guest, question: Question, side: Side, heard: Heard) -> Int {
  if not applies(motive, guest, question, side, heard) { return 0 }
  is_named = heard is :appeal(wish) and wish_behind(motive, guest) == wish
  if is_named { motive.weight * appeal_strength } else { motive.weight }
}

fn applies(motive: Motive, guest: Guest, question: Question, side: Side, heard: Heard) -> Bool {
  saves_errand = question.rules_out(side.other(), guest.person.errand)
  match motive {
    :promised_errand => guest.errand == :promised and saves_errand
    :errand => guest.errand == :wanted and saves_errand
    :bargain => heard == :bargain(side)
    :own_by_law =>
      side == :left and question is :motion(by_law) and by_law.folk == guest.person.folk
    :own_folk => question.recruits(side) == guest.person.folk
    :loves | :likes | :hates | :grandmother => {
      wish_behind(motive, guest) is some(wish) and question.wishes(side).has(wish)
    }
  }
}

// Those who are going to Grandmother's, and those whose errand is done, are in a hurry to get
// there.
pub fn wish_behind(motive: Motive, guest: Guest) -> Wish? {
  match motive {
    :loves => guest.person.loves
    :likes => guest.person.likes
    :hates => guest.person.hates
    :grandmother if guest.errand == :done or guest.person.errand is none => Wish.haste
    else => none
  }
}

pub fn cares_about(guest: Guest, wish: Wish) -> Bool {
  spec is_a_taste = [guest.person.loves, guest.person.likes, guest.person.hates].has(wish)
  spec is_in_a_hurry = guest.errand == :done or guest.person.errand is none
  claim result == (is_a_taste or (wish == :haste and is_in_a_hurry))

  Motive.all.any(motive => wish_behind(motive, guest) == wish)
}

// A plea can stir a wish that someone has, but it can't give them a new one.
pub proof fn appeals_move_only_those_who_care(guest: Guest, question: Question, wish: Wish) {
  claim if not cares_about(guest, wish) {
    opinion(guest, question, :appeal(wish)).side == opinion(guest, question, :nothing).side
  }
}
