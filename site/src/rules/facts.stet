// Everything that can be true of Hester. Exactly one fact of each topic is true at a time.

pub type Topic = bowls | clay | glaze | house | heart | young | looks | pots | father | homecoming

// How much she'll say, from least to most.
pub type Openness = closed | guarded | warm | confiding

pub fn Openness.reaches(self, needed: Openness) -> Bool { Int(self) >= Int(needed) }

// The claims on what she confides lean on `reaches`, so it's pinned down here.
claim every level: Openness {
  level.reaches(level)
    and level.reaches(:closed)
    and level.reaches(:guarded) == (level != :closed)
    and level.reaches(:warm) == (level is :warm | :confiding)
    and level.reaches(:confiding) == (level == :confiding)
}

// Whether something is a pleasure or a grief to the one who lives it.
pub type Tone = glad | sore

// `needs` is how open she has to be to tell you. `years` is about how long the fact lasts.
pub table Fact     | topic: Topic | tone: Tone | needs: Openness | years: Int {
  porridge_bowls   | :bowls       | :glad      | :closed         | 5
  salt_bowls       | :bowls       | :sore      | :closed         | 4
  tea_bowls        | :bowls       | :glad      | :closed         | 6
  soup_bowls       | :bowls       | :sore      | :closed         | 5
  fruit_bowls      | :bowls       | :glad      | :closed         | 6
  mixing_bowls     | :bowls       | :glad      | :closed         | 6
  bread_bowls      | :bowls       | :glad      | :closed         | 5

  red_clay         | :clay        | :glad      | :closed         | 7
  stoneware        | :clay        | :glad      | :closed         | 8
  porcelain        | :clay        | :sore      | :guarded        | 5
  river_clay       | :clay        | :glad      | :closed         | 8
  black_clay       | :clay        | :glad      | :closed         | 7
  scraps           | :clay        | :sore      | :warm           | 4

  honey            | :glaze       | :glad      | :closed         | 5
  tenmoku          | :glaze       | :glad      | :closed         | 6
  celadon          | :glaze       | :glad      | :closed         | 7
  cobalt           | :glaze       | :sore      | :closed         | 5
  wood_ash         | :glaze       | :glad      | :closed         | 7
  tin_white        | :glaze       | :glad      | :closed         | 6
  copper_red       | :glaze       | :sore      | :closed         | 4

  bakery           | :house       | :glad      | :guarded        | 5
  orchard          | :house       | :glad      | :guarded        | 9
  villa            | :house       | :sore      | :guarded        | 7
  caravan          | :house       | :sore      | :warm           | 4
  valley           | :house       | :glad      | :guarded        | 7
  beach            | :house       | :glad      | :guarded        | 10

  single           | :heart       | :glad      | :guarded        | 3
  pining           | :heart       | :sore      | :confiding      | 3
  courting         | :heart       | :glad      | :warm           | 3
  married          | :heart       | :glad      | :guarded        | 9
  strained         | :heart       | :sore      | :confiding      | 5
  mended           | :heart       | :glad      | :warm           | 9
  parted           | :heart       | :sore      | :warm           | 5
  widowed          | :heart       | :sore      | :guarded        | 6
  alone            | :heart       | :glad      | :warm           | 7
  ruth             | :heart       | :glad      | :confiding      | 12
  nursing_ruth     | :heart       | :sore      | :confiding      | 3

  childless        | :young       | :glad      | :guarded        | 5
  longing          | :young       | :sore      | :confiding      | 5
  baby             | :young       | :glad      | :guarded        | 4
  schoolgirl       | :young       | :glad      | :guarded        | 8
  teenager         | :young       | :sore      | :warm           | 6
  daughter_gone    | :young       | :sore      | :confiding      | 6
  daughter_potting | :young       | :glad      | :guarded        | 7
  grandson         | :young       | :glad      | :guarded        | 9
  apprentice       | :young       | :glad      | :guarded        | 8
  apprentice_gone  | :young       | :sore      | :warm           | 6
  saturday_class   | :young       | :glad      | :guarded        | 9

  plait            | :looks       | :glad      | :guarded        | 6
  cropped          | :looks       | :glad      | :guarded        | 7
  sunburnt         | :looks       | :glad      | :guarded        | 7
  spectacles       | :looks       | :sore      | :guarded        | 7
  ill              | :looks       | :sore      | :confiding      | 3
  grey             | :looks       | :glad      | :guarded        | 8
  white            | :looks       | :glad      | :guarded        | 9

  for_use          | :pots        | :glad      | :guarded        | 6
  for_art          | :pots        | :glad      | :warm           | 7
  for_money        | :pots        | :sore      | :warm           | 6
  for_protest      | :pots        | :glad      | :guarded        | 6
  for_nothing      | :pots        | :sore      | :confiding      | 4
  for_prayer       | :pots        | :glad      | :confiding      | 8

  unforgiven       | :father      | :sore      | :guarded        | 8
  forgotten        | :father      | :glad      | :warm           | 8
  missed           | :father      | :sore      | :confiding      | 6
  echoed           | :father      | :sore      | :warm           | 7
  forgiven         | :father      | :glad      | :confiding      | 10

  back_soon        | :homecoming  | :glad      | :guarded        | 4
  homesick         | :homecoming  | :sore      | :confiding      | 5
  some_day         | :homecoming  | :glad      | :guarded        | 7
  rooted           | :homecoming  | :glad      | :warm           | 10
  afraid           | :homecoming  | :sore      | :confiding      | 6
  come_here        | :homecoming  | :glad      | :warm           | 9
}

// What is true of her in the year that you part.
pub table first_fact(topic: Topic) -> Fact {
  :bowls      => :porridge_bowls
  :clay       => :red_clay
  :glaze      => :honey
  :house      => :bakery
  :heart      => :single
  :young      => :childless
  :looks      => :plait
  :pots       => :for_use
  :father     => :unforgiven
  :homecoming => :back_soon
}

claim every topic: Topic { first_fact(topic).topic == topic }

// However badly things have gone, she'll answer about her bowls and her glaze, so there's a way
// back.
claim every fact: Fact {
  if fact.topic is :bowls | :glaze { fact.needs == :closed }
}
