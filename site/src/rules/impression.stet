// Her picture of you. It's worked out from your letters and nothing else.
import ./calendar { Year, last_year, parting_year }
import ./diary { Piece }
import ./facts { Tone, Topic }
import ./game { Exchange }

pub data Impression { piece: Piece, learned: Year }

// The latest news that you told her on this subject, going by the year that it happened.
pub fn impression_of(topic: Topic, exchanges: [Exchange]) -> Impression? {
  claim never panics
  claim if result is some(found) {
    found.piece.topic() == topic and any exchange in exchanges {
      exchange.reply.year == found.learned and exchange.tells(found.piece)
    }
  }

  claim every other: Piece {
    if other.topic() == topic and exchanges.any(exchange => exchange.tells(other)) {
      result is some(found) and other.year <= found.piece.year
    }
  }

  for year in reverse parting_year + 1..=last_year {
    for tone in Tone.all {
      piece = Piece { year, tone }
      if piece.topic() != topic { continue }
      if exchanges.first_where(it => it.tells(piece)) is some(exchange) {
        return Impression { piece, learned: exchange.reply.year }
      }
    }
  }

  none
}
