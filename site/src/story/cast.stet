// What there is to say about each person.
import ../rules/people { Person }

// This follows "had" in the story, and "Wants" on a bystander's card.
pub table errand(person: Person) -> Str {
  :ada     => "to splice a frayed bell rope"
  :obi     => "to find where he left his ship"
  :finn    => "to take his annual bath"
  :lu      => "to restock the distress flares"
  :yusuf   => "to get a picture taken for his mother"
  :marisol => "to return Grandmother's telescope"
  :bruno   => "to insult a rival's broth"
  :pho     => "to argue about a fish"
  :ines    => "to wake her sourdough"
  :jin     => "to return a very sticky cookbook"
  :remy    => "to steal one leaf of mint"
  :dot     => "to beg a recipe from Grandmother"
  :pip     => "to win a goldfish"
  :bao     => "to spend one entire coin"
  :zuzu    => "to play the triangle in public"
  :tariq   => "to get his kite back"
  :winnie  => "to find out how the book ends"
  :moss    => "to show Grandmother a beetle"
  :okafor  => "to investigate the coconut stall"
  :hobbs   => "to deliver a noise complaint"
  :priya   => "to cross-examine a soprano"
  :stig    => "to impound some dumplings"
  :vale    => "to propose to the tuba player"
  :wen     => "to have Grandmother sign page nine"
  :odile   => "to have her good side recorded"
  :luca    => "to steam his high C"
  :kit     => "to see if anyone has fallen ill"
  :rosa    => "to be seen avoiding her admirers"
  :fausto  => "to serenade Grandmother, forty years late"
  :sam     => "to remind Grandmother of something"
}

// This is the person's own voice, as they ask to be let in.
pub table greeting(person: Person) -> Str {
  :ada     => "Permission to come aboard? I know forty songs and I'm loud in all of them."
  :obi     => "I have commanded larger vessels, but none with such eyelashes."
  :finn    => "No hurry. I once drifted for a month, and I miss it."
  :lu      => "Is it flammable? Just asking."
  :yusuf   => "Dark, hot and cramped, you say? Sounds like home."
  :marisol => "I know every shortcut in this town, at high tide and low."
  :bruno   => "You have heard of me, naturally. Stand closer, people are looking."
  :pho     => "Look at those legs. Does nobody feed this dragon?"
  :ines    => "I've been up since three. Is it quiet in there?"
  :jin     => "Long, floppy and hard to steer. I can work with that."
  :remy    => "I hum while I stir. I also hum while I don't."
  :dot     => "Quick, quick, I've left something on the stove."
  :pip     => "I'm not allowed to do this! Can I be the tail?"
  :bao     => "Will there be snacks? Will people clap?"
  :zuzu    => "I've got a triangle and I'm not afraid to use it."
  :tariq   => "If anyone asks, I've been in here all day."
  :winnie  => "I can walk and read at the same time. Mostly."
  :moss    => "Race you! I've got something in my pocket."
  :okafor  => "Thirty years of order in court. I should like to try the other thing."
  :hobbs   => "I can spare you eleven minutes, and I've used one."
  :priya   => "I put it to you that this dragon lacks a star witness."
  :stig    => "I'm here to seize the dragon. Oh, it's a hat? Then move up."
  :vale    => "I have married nine hundred people, and never once been asked."
  :wen     => "I'll need to see the dragon's date of birth."
  :odile   => "I have played queens, darling. I can certainly play a kidney."
  :luca    => "Mi, mi, mi! Enough about you."
  :kit     => "I already know everyone else's steps, just in case."
  :rosa    => "Hide me! Not that well."
  :fausto  => "Is she still at the same window? Does she still throw things?"
  :sam     => "(Your line is: come in.)"
}

// The narrator fills the gaps in brackets. Those who are going to Grandmother's are told of there.
pub table errand_done(person: Person) -> Str {
  :ada     => "Bosun Ada spliced the rope with her teeth, and it was [good]."
  :obi     => "Captain Obi found his ship, just where he'd been standing on it."
  :finn    => "Old Finn had his bath, and turned out to be forty."
  :lu      => "Deckhand Lu bought six flares, and still had five on leaving."
  :yusuf   => "Stoker Yusuf got his picture, and was [happy]."
  :marisol => "Pilot Marisol returned the telescope."
  :bruno   => "Chef Bruno called the broth [bad], and had thirds."
  :pho     => "Auntie Pho won her argument, and the fish."
  :ines    => "Baker Ines woke her sourdough, which was pleased to see her."
  :jin     => "Noodle Jin returned the cookbook, as soon as it let go."
  :remy    => "Saucier Remy stole the mint leaf, and left a large tip."
  :dot     => "Dumpling Dot got the recipe, less one spice."
  :pip     => "Pip won a goldfish, and had to be told that it couldn't vote."
  :bao     => "Little Bao spent the coin, and was [happy]."
  :zuzu    => "Zuzu hit the triangle once, in the right place. [Wow]"
  :tariq   => "Tariq got his kite back, and three other people's."
  :winnie  => "Winnie read the last page. The horse was fine."
  :moss    => "Moss showed the beetle, which was much admired."
  :okafor  => "Judge Okafor found the coconuts glued down, and gave them six months."
  :hobbs   => "Clerk Hobbs delivered his complaint, though nobody could hear it."
  :priya   => "Counsel Priya got the soprano to confess, on a top E."
  :stig    => "Bailiff Stig impounded twelve dumplings, internally."
  :vale    => "Registrar Vale proposed, and the tuba said something low and affirmative. [Wow]"
  :wen     => "Notary Wen got page nine signed."
  :odile   => "Dame Odile had her good side recorded, and then her better one."
  :luca    => "Tenor Luca steamed his high C until it cracked a tile."
  :kit     => "Understudy Kit found that somebody had fallen ill, and was [happy]."
  :rosa    => "Diva Rosa was seen avoiding her admirers by every one of them."
  :fausto  => "Signor Fausto sang, and only a small flowerpot was thrown."
  :sam     => "Prompter Sam had forgotten what it was."
}
