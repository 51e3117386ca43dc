// Your own forty years. Each brings one piece of good news and one of bad, whose words are in
// words/tidings.stet.
import ./calendar { WritingYear, last_year, parting_year }
import ./facts { Tone, Topic }

// One of the eighty. Anything that has to know which of your news is meant takes one of these.
pub data Piece { year: WritingYear, tone: Tone }

// How a piece bears on her: the part of her life that it touches, and whether it's good or bad.
// That's all that the score goes by, and all that a save keeps of news that went in its own year.
pub data News { topic: Topic, tone: Tone }

pub fn Piece.topic(self) -> Topic {
  (good, bad) = subjects(@year)
  if @tone == :glad { good } else { bad }
}

pub fn Piece.news(self) -> News { News { topic: @topic(), tone: @tone } }

// The piece that you meant, if you shared this news in that year.
pub fn News.piece_in(self, year: WritingYear) -> Piece { Piece { year, tone: @tone } }

// What last happened to you on this subject, whether or not she heard of it.
pub fn last_news_on(topic: Topic) -> Piece {
  claim result.topic() == topic
  claim every other: Piece { other.topic() != topic or other.year <= result.year }

  for year in reverse parting_year + 1..=last_year {
    for tone in Tone.all {
      piece = Piece { year, tone }
      if piece.topic() == topic { return piece }
    }
  }

  panic("you have news on every subject")
}

// The subjects of each year's good news and bad. Saved games go by these, so they have to stay put.
table subjects(year: WritingYear) -> (Topic, Topic) {
  1960 => (:glaze, :father)
  1961 => (:house, :bowls)
  1962 => (:heart, :homecoming)
  1963 => (:heart, :clay)
  1964 => (:pots, :young)
  1965 => (:young, :looks)
  1966 => (:clay, :house)
  1967 => (:looks, :pots)
  1968 => (:father, :young)
  1969 => (:homecoming, :glaze)
  1970 => (:bowls, :heart)
  1971 => (:house, :bowls)
  1972 => (:young, :father)
  1973 => (:pots, :clay)
  1974 => (:glaze, :homecoming)
  1975 => (:heart, :looks)
  1976 => (:clay, :house)
  1977 => (:bowls, :pots)
  1978 => (:homecoming, :young)
  1979 => (:looks, :glaze)
  1980 => (:father, :heart)
  1981 => (:house, :bowls)
  1982 => (:glaze, :father)
  1983 => (:young, :homecoming)
  1984 => (:pots, :house)
  1985 => (:heart, :clay)
  1986 => (:looks, :pots)
  1987 => (:clay, :house)
  1988 => (:bowls, :looks)
  1989 => (:homecoming, :heart)
  1990 => (:young, :glaze)
  1991 => (:father, :heart)
  1992 => (:glaze, :homecoming)
  1993 => (:house, :young)
  1994 => (:pots, :father)
  1995 => (:bowls, :clay)
  1996 => (:clay, :looks)
  1997 => (:father, :glaze)
  1998 => (:looks, :bowls)
  1999 => (:homecoming, :pots)
}
