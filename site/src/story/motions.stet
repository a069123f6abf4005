// What there is to say about each by-law. The narrator fills the gaps in brackets.
import ../rules/by_laws { ByLaw }

// This follows the line that names the folk and their motion.
pub table argument(by_law: ByLaw) -> Str {
  :sail            => "There was a perfectly good wind going to waste, they said, and one of the bedsheets was hardly being used."
  :second_helpings => "Nobody ever stormed off with their mouth full, they said, and they happened to have a pot."
  :no_speeches     => "The head had been talking for ages, they said, and none of it was about anything."
  :in_writing      => "They had been looking into [our] arrangements, and were alarmed to find them based on trust."
  :show_goes_on    => "One does not wander off in the middle of a performance, they said. One may, of course, flounce."
}

pub table adoption(by_law: ByLaw) -> Str {
  :sail            => "Up went a bedsheet on a broom, and it filled with a bang. [Wow]"
  :second_helpings => "The pot was hung from the tail and a ladle was passed up the [dragon]. It smelled [good]."
  :no_speeches     => "The head rose to reply, and was shushed. A pinwheel was stuck on the tail to mark the occasion."
  :in_writing      => "A scroll was unrolled, witnessed in three places, and pinned to [our] side."
  :show_goes_on    => "Nine yards of feather boa came out of somebody's sleeve, and [we] wore it all. [Wow]"
}

pub table rejection(by_law: ByLaw) -> Str {
  :sail            => "The bedsheet stayed where it was, and the wind went off to find somebody's hat."
  :second_helpings => "The lid went back on the pot, rather loudly."
  :no_speeches     => "The head kept the right to speak, and said a few words of thanks. There was groaning."
  :in_writing      => "The pen was capped again, and a note was made of who had voted how."
  :show_goes_on    => "The feathers went back up the sleeve, in a silence that had clearly been rehearsed."
}

// The head may be alone by now.
pub table lapse(by_law: ByLaw) -> Str {
  :sail            => "With too few sailors to hold the ropes, the sail came down on top of [us]."
  :second_helpings => "With too few cooks to stir it, the pot caught, and had to be left on a wall."
  :no_speeches     => "With too few children to do the shushing, the pinwheel blew away and the head cleared its throat."
  :in_writing      => "With too few lawyers to witness it, the scroll rolled itself up, though a promise was still a promise."
  :show_goes_on    => "With too few actors to carry it off, the boa molted all down the [street]."
}
