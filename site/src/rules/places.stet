// The places that the dragon may pass. Each has one adventure, which offers two wishes.
import ./wishes { Wish }

pub table Place | title: Str        | offers: Wish | also_offers: Wish | minutes: Int {
  market        | "Dumpling Market" | :food        | :applause         | 20
  bandstand     | "Bandstand"       | :music       | :food             | 15
  fireworks     | "Firework Shop"   | :mischief    | :applause         | 20
  tea_garden    | "Tea Garden"      | :calm        | :food             | 25
  bell_tower    | "Bell Tower"      | :music       | :mischief         | 20
  library       | "Library"         | :calm        | :mischief         | 15
  harbor        | "Harbor"          | :applause    | :mischief         | 25
  bakery        | "Bakery"          | :food        | :calm             | 15
  opera         | "Opera House"     | :music       | :applause         | 25
  studio        | "Portrait Studio" | :applause    | :calm             | 15
  funfair       | "Funfair"         | :mischief    | :food             | 20
  baths         | "Bathhouse"       | :calm        | :music            | 20
}

pub fn Place.wishes(self) -> List<Wish> { [@offers, @also_offers] }
