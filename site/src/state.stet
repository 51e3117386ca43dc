// The page's state. Only your own choices are stored, and the rest is worked out from them.
import storage
import ./rules/game { Game }
import ./rules/progress { Move, Progress }
import ./rules/visit { Visit }

live saved = storage.slot("correspondence", Progress {})
live seed = @saved.value.seed
live has_postscripts = @saved.value.has_postscripts
live sent = @saved.value.sent

pub live has_begun = @seed is not none
pub live is_save_unreadable = @saved.is_unreadable
pub live game = Game.replay(@seed else 0, @sent, has_postscripts: @has_postscripts)
pub live letter = @saved.value.letter
pub live lid = @saved.value.lid
pub live visit = if @saved.value.has_arrived { Visit.after(@game) } else { none }

pub fn make(move: Move) {
  seen = @saved.value
  @saved.change(it => it.make(move, seen))
}
