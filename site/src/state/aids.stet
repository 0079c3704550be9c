// The lesson, the hints and the lantern, which all work from the survey and never from the chain.
import ../rules/apprentice { Advice, advise }
import ../rules/census { Census }
import ./moves
import ./play
import ./progress
import ./sketching

// The apprentice talks the player through their first gate for nothing.
live is_lesson = play.commission == :gate and progress.journal.monument_for(:gate) is none

// A hint lasts until the next reading or answer, so it follows the player's sketch until then.
live is_advising = not play.game.is_solved and (@is_lesson or moves.latest == :ask_for_hint)
pub live advice: Advice? = if @is_advising { advise(play.survey, sketching.sketch) } else { none }

pub fn ask_for_hint() {
  if not @is_advising and not play.game.is_solved { moves.make(:ask_for_hint) }
}

live is_lantern_lit = play.game.is_lantern_lit
pub live lantern: Census? = if @is_lantern_lit { Census(play.survey) } else { none }

pub fn light_lantern() {
  if not @is_lantern_lit and not play.game.is_solved { moves.make(:light_lantern) }
}
