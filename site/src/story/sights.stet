// What there is to say about each place and each obstacle. The narrator fills the gaps in brackets.
import ../rules/obstacles { Obstacle }
import ../rules/places { Place }

pub table approach(place: Place) -> Str {
  :market     => "[We] [went] into the Dumpling Market, where the eating contest was one entrant short. Nothing in the rules said that it couldn't be a dragon."
  :bandstand  => "At the Bandstand [we] [saw] a brass band with an enormous picnic and nobody dancing. The tuba looked at [us] hopefully."
  :fireworks  => "[We] [went] up to the Firework Shop. The owner, who had no eyebrows, asked whether the [dragon] had ever thought of breathing fire."
  :tea_garden => "Through a round gate [we] [saw] the Tea Garden, all willows and warm buns. It looked [good], and it looked as though it would take ages."
  :bell_tower => "[We] [went] beneath the Bell Tower. The ringer was out, the door was open, and nine ropes hung there doing nothing."
  :library    => "[We] [went] past the Library, where a notice banned dogs, drums and ice cream. It said nothing about dragons."
  :harbor     => "At the Harbor [we] [saw] the dragon boats lining up to race. The [crowd] on the quay took [us] for a late entry."
  :bakery     => "Outside the Bakery [we] [saw] the moon cakes going into the oven. There was a bench in the warm, just one [dragon] long."
  :opera      => "[We] [went] by the Opera House, where the manager was weeping on the steps. His dragon had mumps, and Act Two had begun."
  :studio     => "At the Portrait Studio, the photographer said that she had never seen so many [legs] with such [good] bone structure."
  :funfair    => "[We] [saw] the Funfair, turning and smelling of burnt sugar. The big wheel had exactly enough empty seats."
  :baths      => "Steam rolled out of the Bathhouse, and with it the sound of old men singing. By now the [dragon] did smell rather [bad]."
}

pub table invitation(place: Place) -> Str {
  :market     => "Enter the eating contest"
  :bandstand  => "Dance for a picnic"
  :fireworks  => "Try breathing fire"
  :tea_garden => "Take tea with the carp"
  :bell_tower => "Ring all the bells"
  :library    => "Tiptoe through"
  :harbor     => "Race the dragon boats"
  :bakery     => "Wait for the moon cakes"
  :opera      => "Go on in Act Two"
  :studio     => "Sit for a portrait"
  :funfair    => "Ride the big wheel"
  :baths      => "Give the dragon a bath"
}

pub table adventure(place: Place) -> Str {
  :market     => "[We] [stopped], and posted dumplings through the jaws until the judges begged for mercy. [Wow] Ninety-one, and every one [good]."
  :bandstand  => "[We] [stopped], and danced a polka on all [our] [legs], several of them in time. The band paid in sandwiches, and [we] [were] [happy]."
  :fireworks  => "[We] [stopped], and took a Roman candle between the teeth. [Wow] The [crowd] screamed in the nicest way, and only one whisker was lost."
  :tea_garden => "[We] [stopped] under the willows. The tea was poured [slowly], the carp came up to pay their respects, and [we] [were] [happy]."
  :bell_tower => "[We] [stopped], wound up the stairs and pulled every rope at once. [Wow] Half the town sat down to dinner, and two people got married."
  :library    => "[We] crept [slowly] between the shelves on the tips of [our] [legs]. The librarian never looked up, but she stamped the tail as it went by."
  :harbor     => "[We] borrowed a raft and [pushed]. [We] came in fourth out of three, and the [crowd] threw their hats in the water. [Wow]"
  :bakery     => "[We] [stopped] on the warm bench while the cakes rose [slowly]. They were so [good] that for a whole minute nobody had an opinion."
  :opera      => "[We] [went] on, [were] slain by a soprano, and died so well that [we] had to do it twice. [Wow] The [crowd] stood on their seats."
  :studio     => "[We] [stopped], and held still while the photographer took the [dragon] in three installments. The middle one came out especially [good]."
  :funfair    => "[We] [stopped], bought toffee, and rode the wheel draped over five seats. From the top [we] [saw] a very small window, with [grandmother] in it."
  :baths      => "[We] [stopped], sank up to the horns and joined in the chorus. The [dragon] came out two shades paler and [happy]."
}

pub table keepsake(place: Place) -> Str {
  :market     => "the ninety-second dumpling"
  :bandstand  => "a cucumber sandwich"
  :fireworks  => "a singed whisker"
  :tea_garden => "a sprig of jasmine"
  :bell_tower => "a yard of bell rope"
  :library    => "a book due back on Tuesday"
  :harbor     => "a damp rosette"
  :bakery     => "a warm moon cake"
  :opera      => "the soprano's spear"
  :studio     => "a portrait in three parts"
  :funfair    => "a toffee apple"
  :baths      => "a rubber duck"
}

pub table warning(obstacle: Obstacle) -> Str {
  :cart      => "Twenty steps from the door, [we] [saw] [trouble]: a cabbage cart, wedged across the [street]."
  :flood     => "Then came [trouble]. A water main had burst, and only a long dragon could keep one end dry while the other waded."
  :geese     => "Round the corner waited [trouble]: a gang of geese, who respect nothing that has fewer legs than they do."
  :piano     => "Next [we] [saw] [trouble]. Two movers had got a piano halfway across the [street] and gone to lunch."
  :inspector => "[Alas] It was the Parade Inspector. Anything on fewer than ten legs, he said, was not a parade but loitering."
  :gate      => "Ahead [we] [saw] [trouble]: the old town gate, rusted shut since before [grandmother] was born."
  :ox        => "One last corner, and across it lay [trouble]. It was an ox, and it was asleep."
}

pub table triumph(obstacle: Obstacle) -> Str {
  :cart      => "Together [we] [pushed], and the cart rolled aside in a shower of cabbages."
  :flood     => "[We] [went] straight through, with a dry end at all times. [Wow]"
  :geese     => "The geese counted [our] [legs], counted again, and remembered an appointment."
  :piano     => "[We] [pushed], and the piano rolled off downhill, playing something [good]."
  :inspector => "The Inspector counted [our] [legs], sighed, and raised his barrier."
  :gate      => "[We] [pushed]. [We] [pushed] again. [Wow] The gate swung open with a noise like a cow."
  :ox        => "[We] [pushed], very gently, and slid the ox aside without spoiling its dream."
}

pub table setback(obstacle: Obstacle) -> Str {
  :cart      => "[We] had to unload the cart, one [bad] cabbage at a time."
  :flood     => "[We] had to bail the [street] out with a shoe."
  :geese     => "[We] had to negotiate with the geese, whose terms were [bad]."
  :piano     => "[We] had to wait until the movers had finished their pudding."
  :inspector => "[We] had to fill in some [bad] form, in triplicate, without hands."
  :gate      => "[We] had to thread the [dragon] [slowly] through the bars."
  :ox        => "[We] had to climb over the ox, [slowly], in socks."
}
