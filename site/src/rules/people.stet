// Everyone who might be asked inside.
import json { Json }
import ./places { Place }
import ./wishes { Wish }

// People of one folk talk alike, and like to have more of their own kind about.
pub table Folk | singular: Str | plural: Str {
  sailor       | "sailor"      | "sailors"
  cook         | "cook"        | "cooks"
  child        | "child"       | "children"
  lawyer       | "lawyer"      | "lawyers"
  actor        | "actor"       | "actors"
}

// Someone whose errand is at no place on the way is going to Grandmother's too.
pub table Person | title: Str | folk: Folk | loves: Wish | likes: Wish | hates: Wish
    | errand: Place? {
  ada     | "Bosun Ada"      | :sailor | :music    | :haste    | :calm     | :bell_tower
  obi     | "Captain Obi"    | :sailor | :applause | :haste    | :mischief | :harbor
  finn    | "Old Finn"       | :sailor | :calm     | :music    | :haste    | :baths
  lu      | "Deckhand Lu"    | :sailor | :mischief | :food     | :calm     | :fireworks
  yusuf   | "Stoker Yusuf"   | :sailor | :food     | :calm     | :applause | :studio
  marisol | "Pilot Marisol"  | :sailor | :haste    | :music    | :food     | none
  bruno   | "Chef Bruno"     | :cook   | :applause | :food     | :haste    | :market
  pho     | "Auntie Pho"     | :cook   | :food     | :haste    | :music    | :harbor
  ines    | "Baker Ines"     | :cook   | :calm     | :food     | :mischief | :bakery
  jin     | "Noodle Jin"     | :cook   | :food     | :mischief | :calm     | :library
  remy    | "Saucier Remy"   | :cook   | :music    | :food     | :applause | :tea_garden
  dot     | "Dumpling Dot"   | :cook   | :haste    | :food     | :mischief | none
  pip     | "Pip"            | :child  | :mischief | :music    | :calm     | :funfair
  bao     | "Little Bao"     | :child  | :food     | :applause | :haste    | :bakery
  zuzu    | "Zuzu"           | :child  | :music    | :mischief | :food     | :bandstand
  tariq   | "Tariq"          | :child  | :mischief | :haste    | :applause | :bell_tower
  winnie  | "Winnie"         | :child  | :calm     | :haste    | :music    | :library
  moss    | "Moss"           | :child  | :haste    | :mischief | :calm     | none
  okafor  | "Judge Okafor"   | :lawyer | :calm     | :mischief | :applause | :funfair
  hobbs   | "Clerk Hobbs"    | :lawyer | :haste    | :calm     | :mischief | :fireworks
  priya   | "Counsel Priya"  | :lawyer | :applause | :haste    | :food     | :opera
  stig    | "Bailiff Stig"   | :lawyer | :food     | :haste    | :music    | :market
  vale    | "Registrar Vale" | :lawyer | :music    | :calm     | :haste    | :bandstand
  wen     | "Notary Wen"     | :lawyer | :calm     | :haste    | :mischief | none
  odile   | "Dame Odile"     | :actor  | :applause | :calm     | :haste    | :studio
  luca    | "Tenor Luca"     | :actor  | :music    | :food     | :mischief | :baths
  kit     | "Understudy Kit" | :actor  | :haste    | :applause | :calm     | :opera
  rosa    | "Diva Rosa"      | :actor  | :applause | :mischief | :music    | :tea_garden
  fausto  | "Signor Fausto"  | :actor  | :music    | :applause | :food     | none
  sam     | "Prompter Sam"   | :actor  | :calm     | :music    | :applause | none
}

pub Person is Json

claim every person: Person {
  person.loves != person.likes and person.hates != person.loves and person.hates != person.likes
}

// These people get off where their errand is done, unless the actors' by-law stands, which
// `gets_off_under` allows for. The rest stay on, out of gratitude.
pub fn Person.gets_off(self) -> Bool {
  self is :obi | :finn | :ines | :bao | :zuzu | :hobbs | :kit | :rosa
}
