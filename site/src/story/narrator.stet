// Tells a line of the script in the voice of whoever is inside the dragon.
import ../rules/dragon { Dragon, Member, headcount }
import ../rules/people { Folk, Person }
import ./vocabulary { Pronoun, Term }

pub type Token = fixed(Text) | pronoun(Pronoun) | term(Term)

// A folk's word can only be written together with the person who lent it.
pub type Wording = own(Text) | borrowed(Term, lender: Person)

pub data Phrase { wording: Wording, is_capital: Bool }

pub fn Phrase.text(self) -> Text {
  words: Text = match @wording {
    :own(text) => text
    :borrowed(term, lender) => term.as_said_by(lender.folk)
  }

  if @is_capital { words[..1].upper_ascii() + words[1..] } else { words }
}

// The head belongs to no folk, and so is a group of one.
fn group_size(dragon: Dragon, member: Member) -> Int {
  if member is :guest(person) { headcount(dragon, person.folk) } else { 1 }
}

// Lists the members of the largest group, or of all the groups that tie for largest.
pub fn voices(dragon: Dragon) -> List<Member> {
  claim not result.is_empty()
  claim every member: Member { result.has(member) == is_voice(dragon, member) }

  members = dragon.members()
  leader = members.max_by(member => group_size(dragon, member)) else panic("there is always a head")
  prove every folk: Folk { group_size(dragon, leader) >= headcount(dragon, folk) } by {
    if dragon.guests.first_where(guest => guest.person.folk == folk) is some(guest) {
      prove members.has(:guest(guest.person))
    }
  }

  prove every member: Member { members.has(member) == dragon.has(member) }
  prove every member: Member {
    is_voice(dragon, member)
      == (dragon.has(member) and group_size(dragon, member) == group_size(dragon, leader))
  }

  members.filter(member => group_size(dragon, member) == group_size(dragon, leader))
}

// Someone speaks for the dragon if they're inside, and no folk inside outnumbers their own group.
// This counts for itself, so that a slip in `headcount` would show.
spec fn is_voice(dragon: Dragon, member: Member) -> Bool {
  own = match member {
    :head => 1
    :guest(person) => dragon.guests.count(guest => guest.person.folk == person.folk)
  }

  dragon.has(member) and every folk: Folk {
    dragon.guests.count(guest => guest.person.folk == folk) <= own
  }
}

// It's "I" just when the head is alone. A term is borrowed from a voice, and is only left plain if
// the head is one of the voices.
spec fn fills(wording: Wording, token: Token, dragon: Dragon) -> Bool {
  match token {
    :fixed(text) => wording == :own(text)
    :pronoun(pronoun) => wording is :own(said)
      and said == if dragon.size() == 1 { pronoun.alone } else { pronoun.together }
    :term(term) => match wording {
      :borrowed(said, lender) => said == term and is_voice(dragon, :guest(lender))
      :own(said) => said == term.plain and is_voice(dragon, :head)
    }
  }
}

// The voices take turns to fill the gaps.
pub fn tell(line: Str, dragon: Dragon) -> List<Phrase> {
  // The narrator borrows only from people who are inside, and only from the largest groups.
  claim every phrase in result {
    if phrase.wording is :borrowed(_, lender) {
      dragon.has(:guest(lender))
        and every folk: Folk { headcount(dragon, lender.folk) >= headcount(dragon, folk) }
    }
  }

  // The whole line is told, and each gap is filled as it should be.
  claim result.size == tokens(line).size
  claim every at, phrase in result { fills(phrase.wording, tokens(line)[at].0, dragon) }

  // The head may be the first voice, and this way a guest is heard before it.
  fill_gaps(line, dragon, in_turns(voices(dragon)), first_turn: 1)
}

// The tellers lend every word, whoever has the majority.
pub fn tell_by(tellers: [Person], line: Str, dragon: Dragon) -> List<Phrase> {
  proved require not tellers.is_empty()
  proved require every teller in tellers { dragon.has(:guest(teller)) }

  // They take turns word by word, from the first of them, and the rest is told as it always is.
  claim result.size == tokens(line).size
  claim every at, phrase in result {
    match tokens(line)[at].0 {
      :term(term) =>
        phrase.wording == :borrowed(term, tellers[terms_before(at, line) % tellers.size])
      other => fills(phrase.wording, other, dragon)
    }
  }

  fill_gaps(line, dragon, tellers.map(teller => Member.guest(teller)))
}

spec fn terms_before(at: Int, line: Str) -> Int {
  tokens(line)[..at].count(token => token.0 is :term(_))
}

fn fill_gaps(line: Str, dragon: Dragon, speakers: [Member], first_turn: Int = 0) -> List<Phrase> {
  var phrases = List<Phrase>(), turn = first_turn
  for (token, is_capital) in tokens(line) {
    wording = word(token, speakers[turn % speakers.size], dragon)
    phrases.push(Phrase { wording, is_capital })
    if token is :term(_) { turn += 1 }
  }

  phrases
}

// Puts the first member of each group first, then the second of each, and so on. The groups are all
// of one size, so they come round in the same order each time.
fn in_turns(members: [Member]) -> List<Member> {
  members.sorted_by(member => {
    group = members.filter(other => folk_of(other) == folk_of(member))
    place = group.find(member) else panic("everyone is in their own group")
    (place, members.find(group[0]) else panic("a group is made of members"))
  })
}

fn folk_of(member: Member) -> Folk? {
  if member is :guest(person) { person.folk } else { none }
}

fn word(token: Token, voice: Member, dragon: Dragon) -> Wording {
  match token {
    :fixed(text) => :own(text)
    :pronoun(pronoun) =>
      :own(if dragon.guests.is_empty() { pronoun.alone } else { pronoun.together })
    :term(term) => if voice is :guest(lender) { :borrowed(term, lender) } else { :own(term.plain) }
  }
}

// Splits a line at its gaps. A gap that's written with a capital, as in [We], is filled with one.
pub fn tokens(line: Str) -> List<(Token, Bool)> {
  var found = List<(Token, Bool)>()
  for part in line.split(']') {
    (text, gap) = part.cut('[')
    if not text.is_empty() { found.push((:fixed(text), false)) }
    if gap is some(name) {
      found.push((token_named(name.lower_ascii()), name != name.lower_ascii()))
    }
  }

  found
}

fn token_named(name: Str) -> Token {
  if Pronoun.from_name(name) is some(pronoun) { return :pronoun(pronoun) }
  :term(Term.from_name(name) else panic("the script has an unknown gap"))
}
