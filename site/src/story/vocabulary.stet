// The words that the narrator can borrow. A line of the script leaves a gap such as [went] for
// each.
import ../rules/people { Folk }

pub table Term | plain: Str             | sailor: Str                       | cook: Str                  | child: Str                   | lawyer: Str                  | actor: Str {
  went         | "walked"               | "sailed"                          | "sizzled"                  | "zoomed"                     | "proceeded"                  | "sashayed"
  hurried      | "hurried on"           | "ran before the wind"             | "whisked along"            | "ran super fast"             | "made all due haste"         | "cut to the next scene"
  stopped      | "stopped"              | "dropped anchor"                  | "came off the boil"        | "did a big skid"             | "adjourned"                  | "struck a pose"
  saw          | "saw"                  | "sighted"                         | "got a whiff of"           | "spotted"                    | "took formal notice of"      | "beheld"
  voted        | "voted"                | "sang out"                        | "boiled it down"           | "did hands-up"               | "resolved"                   | "declaimed"
  pushed       | "pushed"               | "heaved ho"                       | "kneaded away"             | "did a giant shove"          | "applied reasonable force"   | "strove heroically"
  left         | "ducked out"           | "went ashore"                     | "slid off the plate"       | "stopped playing"            | "withdrew from the case"     | "exited stage left"
  slowly       | "slowly"               | "like a barge in a calm"          | "like cold molasses"       | "for a million years"        | "with regrettable delay"     | "like a bad third act"
  good         | "lovely"               | "shipshape"                       | "delicious"                | "mega brilliant"             | "wholly satisfactory"        | "sublime"
  bad          | "awful"                | "scurvy"                          | "half-baked"               | "stinky"                     | "inadmissible"               | "tragic"
  happy        | "as happy as could be" | "happy as gulls behind a trawler" | "puffed up like a soufflé" | "happier than two birthdays" | "content, without prejudice" | "drunk on bravos"
  wow          | "Well!"                | "Great gales!"                    | "Sweet mustard!"           | "No WAY!"                    | "Let the record show it."    | "Encore!"
  alas         | "Oh dear."             | "Barnacles!"                      | "Burnt toast!"             | "Not FAIR!"                  | "Objection!"                 | "O, woe!"
  trouble      | "a problem"            | "a reef"                          | "a real pickle"            | "a boss level"               | "an impediment"              | "a plot twist"
  dragon       | "dragon"               | "good ship"                       | "long sausage"             | "mega-dragon"                | "aforesaid dragon"           | "noble beast"
  legs         | "legs"                 | "sea legs"                        | "drumsticks"               | "stompers"                   | "lower limbs"                | "shapely calves"
  friend       | "friend"               | "shipmate"                        | "ingredient"               | "best-friend-ever"           | "junior partner"             | "co-star"
  crowd        | "neighbors"            | "landlubbers"                     | "customers"                | "grown-ups"                  | "members of the public"      | "groundlings"
  street       | "street"               | "channel"                         | "buffet line"              | "racetrack"                  | "public highway"             | "boards"
  sun          | "the sun"              | "the masthead lamp"               | "the great egg yolk"       | "Mister Sun"                 | "the sun (Exhibit A)"        | "the great spotlight"
  grandmother  | "Grandmother"          | "the Admiral"                     | "the Head Chef"            | "Granny"                     | "Her Honor"                  | "the Grande Dame"
}

pub fn Term.as_said_by(self, folk: Folk) -> Str {
  match folk {
    :sailor => @sailor
    :cook => @cook
    :child => @child
    :lawyer => @lawyer
    :actor => @actor
  }
}

pub table Pronoun | alone: Str | together: Str {
  we              | "I"        | "we"
  us              | "me"       | "us"
  our             | "my"       | "our"
  were            | "was"      | "were"
}

// The narrator's claims say which column a gap is filled from, and this says what that reads as.
claim Pronoun.we.alone == "I" and Pronoun.we.together == "we"
