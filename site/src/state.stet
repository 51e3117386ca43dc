// The page's state. Only your own choices are stored, and the rest is worked out from them.
import storage
import ./rules/game { Game }
import ./rules/letter { Line }
import ./rules/lid { Lid }
import ./rules/progress { Progress }
import ./rules/visit { Visit }

live saved = storage.slot("correspondence", Progress {})
live seed = @saved.value.seed
live sent = @saved.value.sent

pub live has_begun = @seed is not none
pub live is_save_unreadable = @saved.is_unreadable
pub live game = Game.replay(@seed else 0, @sent)
pub live letter = @saved.value.letter
pub live lid = @saved.value.lid
pub live visit = if @saved.value.has_arrived { Visit.after(@game) } else { none }

pub fn begin() { @saved.set(Progress { seed: Random.below(1_000_000_000) }) }

pub fn toggle(line: Line) { @saved.change(it => it.letter.toggle(line)) }

pub fn shape(lid: Lid) { @saved.change(it => it.lid = lid) }

pub fn post() { @saved.change(it => it.post()) }

pub fn arrive() { @saved.change(it => it.has_arrived = true) }

pub fn forget() { @saved.set(Progress {}) }
